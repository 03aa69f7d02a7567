import random

// Small numbers make many ties. A lead's `first` is where its merit is in `merits`.
fn random_lead(edit rng: random.Rng, edit merits: List<Merit>) -> Lead {
  merit = Merit {
    saving: i32(rng.below(4)),
    size: u16(rng.between(4, 6)),
    start: u32(10_000 * rng.between(1, 3) + merits.size),
  }

  ceiling = Merit {
    saving: merit.saving + i32(rng.below(2)),
    size: merit.size + u16(rng.below(2)),
    start: merit.start - u32(10_000 * rng.below(2)),
  }

  merits.push(merit)
  Lead { ceiling, first: u32(merits.size - 1), count: 2, parent_width: 0, width: 0 }
}

test "as leads come and go, the winner saves most, then is longest, then is first" (seed: u64) {
  var rng = random.new(seed), leads = Leads(), merits = List<Merit>()
  var by_group = List.filled(40, List<Lead>())
  for step in 0..200 {
    group = rng.below(by_group.size)
    size = if step > 100 and rng.chance(0.8) { 0 } else { rng.below(8) }
    by_group[group] = List.filled_by(size, _ => random_lead(edit rng, edit merits))
    leads.put(u16(group), by_group[group])
    best: Merit? = match leads.judge([false; 40], lead => (merits[lead.first], lead.width)) {
      :nothing_saves | :stale(_) => none
      :won(lead) => merits[lead.first]
    }

    saving = by_group.flatten().map(lead => merits[lead.first]).filter(merit => merit.saving > 0)
    expect best == saving.max_by(merit => (merit.saving, merit.size, -Int(merit.start)))
  }
}

fn lead_of(ceiling: Merit) -> Lead {
  Lead { ceiling, first: 0, count: 2, parent_width: 0, width: 0 }
}

test "a stale group only holds things up if its old lead could win" {
  (saving, size, start, could_win) = each(
    (4, 9, 0, false),
    (5, 7, 0, false),
    (5, 8, 21, false),
    (5, 8, 19, true),
    (5, 9, 99, true),
    (6, 4, 99, true),
  )

  lead = lead_of(Merit { saving: 5, size: 8, start: 20 })
  var leads = Leads()
  leads.put(0, [lead])
  leads.put(1, [lead_of(Merit { saving: i32(saving), size: u16(size), start: u32(start) })])
  expect leads.judge([false, true], rival => (rival.ceiling, rival.width))
    == if could_win { :stale(1) } else { :won(Lead { ..lead, is_examined: true }) }
}
