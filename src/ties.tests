import random

test "the winner is the first to come out of a heap of all the leads" (seed: u64) {
  var rng = random.new(seed)
  (floor, spread) = (rng.between(1, 8), rng.between(0, 2))
  bounds = List.filled_by(rng.between(1, 400), _ => i32(rng.between(1, floor + spread)))
  ranks = List.filled_by(bounds.size, rank => u16(rank))
  rivals =
    ranks.filter(rank => bounds[rank] >= floor).map(rank => Rival { rank, bound: bounds[rank] })
  rarity = rng.between(1, 30)
  winners = Set.of(rivals.map(rival => rival.rank).filter(_ => rng.below(rarity) == 0))
  if winners.is_empty() { return }

  var heap = Heap.of(ranks, (a, b) => bounds[a] > bounds[b])
  while heap.pop((a, b) => bounds[a] > bounds[b]) is some(rank) {
    if not winners.has(rank) { continue }
    expect rivals[first_out(rivals, bounds.size, n => winners.has(rivals[n].rank))].rank == rank
    return
  }
}
