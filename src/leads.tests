import random

// Here a lead's `first` names it, and its `count` is what it turns out to save.
fn random_lead(edit rng: random.Rng, name: Int) -> Bounded {
  bound = rng.between(1, 6)
  count = u16(if rng.chance(0.5) { bound } else { rng.below(bound) })
  lead = Lead { group: 0, first: u32(name), count, parent_width: 0, width: 0 }
  Bounded { lead, bound: i32(bound) }
}

fn plain_best(all: [Bounded]) -> u32? {
  var heap = Heap.of(copy all, (a, b) => a.bound > b.bound), best: Lead? = none
  while heap.pop((a, b) => a.bound > b.bound) is some(each) {
    if each.lead.count > (best?.count else 0) { best = each.lead }
  }

  best?.first
}

test "as leads come and go, the best is the one that a fresh heap gives" (seed: u64) {
  var rng = random.new(seed), leads = Leads(0), by_key = List.filled(40, List<Bounded>())
  for step in 0..200 {
    key = rng.below(by_key.size)
    size = if step > 100 and rng.chance(0.8) { 0 } else { rng.below(8) }
    by_key[key] = List.filled_by(size, n => random_lead(edit rng, 8 * step + n))
    leads.put(u64(key), by_key[key])
    best: u32? = match leads.judge([false], (edit lead) => lead.count) {
      :nothing_saves | :stale(_) => none
      :won(lead) => lead.first
      :tied(saving) => leads.settle_tie(saving, (edit lead) => lead.count).first
    }

    expect best == plain_best(by_key.flatten())
  }
}

test "a stale group only holds things up if its old lead could win or tie" {
  ceiling = each(4, 5, 6)
  lead = Lead { group: 0, first: 0, count: 5, parent_width: 0, width: 0 }
  var leads = Leads(0)
  leads.put(1, [Bounded { lead, bound: 5 }])
  leads.put(2, [Bounded { lead: Lead { ..lead, group: 1 }, bound: i32(ceiling) }])
  expect leads.judge([false, true], (edit each) => each.count)
    == if ceiling < 5 { :won(Lead { ..lead, is_examined: true }) } else { :stale(1) }
}
