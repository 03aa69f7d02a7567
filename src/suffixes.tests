type Token = u32 where it < 3

fn closed(tokens: [u32]) -> List<u32> { tokens + [u32(99)] + List.filled(padding, u32(0)) }

fn plainly_sorted(tokens: [u32], starts: [Int]) -> List<Suffix> {
  order = starts.sorted_by(start => copy tokens[start..])
  List.filled_by(order.size, rank => {
    if rank == 0 { return suffix(u32(order[0])) }
    shared = tokens[order[rank]..].common_prefix(tokens[order[rank - 1]..]).size
    suffix(u32(order[rank]), u16(shared))
  })
}

fn expect_sorted(tokens: [u32], starts: [Int]) {
  var suffixes = starts.map(start => suffix(u32(start)))
  var matches = Matches()
  sort(tokens, edit matches, edit suffixes)
  expect suffixes == plainly_sorted(tokens, starts)
}

test "suffixes are sorted, with what each shares" (drawn: List<Token>) {
  expect_sorted(closed(drawn.map(token => u32(token))), List.filled_by(drawn.size, start => start))
}

test "the suffixes of a long stretch that repeats itself are sorted" (unit: List<Token>, flaw: u8) {
  var tokens = (unit.first_items(5).map(token => u32(token)) + [u32(1)]).repeat(300)
  tokens.truncate(300)
  tokens[flaw] = 2
  starts = List.filled_by(300, start => start)
  expect_sorted(closed(tokens), starts)
  expect_sorted(closed(tokens), starts.filter(start => tokens[start] == 1).reversed())
}

test "two sorted lists merge into one" (drawn: List<(Token, Bool)>) {
  tokens = closed(drawn.map(((token, _)) => u32(token)))
  starts = List.filled_by(drawn.size, start => start)
  more = plainly_sorted(tokens, starts.filter(start => drawn[start].1))
  var suffixes = List.filled(more.size, suffix(0))
  suffixes.extend(plainly_sorted(tokens, starts.filter(start => not drawn[start].1)))
  var matches = Matches()
  merge(tokens, edit matches, edit suffixes, more)
  expect suffixes == plainly_sorted(tokens, starts)
}

test "loose suffixes are put back, whatever their order" (drawn: List<(Token, Bool)>) {
  tokens = closed(drawn.map(((token, _)) => u32(token)))
  starts = List.filled_by(drawn.size, start => start)
  var loose = starts.filter(start => drawn[start].1).map(start => suffix(u32(start)))
  var suffixes = copy loose
  suffixes.extend(plainly_sorted(tokens, starts.filter(start => not drawn[start].1)))
  var matches = Matches()
  put_back(tokens, edit matches, edit suffixes, edit loose)
  expect suffixes == plainly_sorted(tokens, starts)
}
