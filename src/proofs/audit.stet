// What the audit knows as it goes. Targets are checked late, so all that it has found so far holds
// only if the jumps and calls that it has noted turn out to be right.
part of audit

spec fn are_linked(pasting: Pasting, body: Body, links: [Link]) -> Bool {
  every link in links {
    leads_to(pasting.original, link, pasting.place(body, link.target))
  }
}

spec fn leads_to(original: [u8], link: Link, address: Int) -> Bool {
  link.address + 3 <= original.size
    and original[link.address + 1] + 256 * original[link.address + 2] == address
}

spec fn are_jumps_right(pasting: Pasting, body: Body, jumps: [Link]) -> Bool {
  are_linked(pasting, body, jumps)
    and every jump in jumps { body.entry <= jump.target <= pasting.end(body) }
}

spec fn fits_up_to(pasting: Pasting, body: Body, end: Int) -> Bool {
  every index in body.entry..end {
    if pasting.is_added_call(index) {
      pasting.fits(pasting.inner(body, index))
    } else {
      pasting.is_copied(body, index)
    }
  }
}

// `places` has gained those of the body's instructions from `first` up to `end`.
spec fn adds_places(
  pasting: Pasting,
  body: Body,
  earlier: [u16],
  places: [u16],
  first: Int,
  end: Int,
) -> Bool {
  earlier.is_prefix_of(places)
    and places.size == earlier.size + end - first
    and every at in earlier.size..places.size {
      places[at] == pasting.place(body, first + at - earlier.size)
    }
}

spec fn are_plain_copies(pasting: Pasting, body: Body, first: Int, end: Int) -> Bool {
  first <= end
    and (every index in first..end {
      pasting.is_copied(body, index) and pasting.code[index].op.is_plain()
    })
    and is_jumpless(pasting, body.entry, end, body.nesting)
      == is_jumpless(pasting, body.entry, first, body.nesting)
}

spec fn is_jumpless(pasting: Pasting, entry: Int, end: Int, nesting: Int) -> Bool {
  decreases (9 - nesting, end - entry)

  if nesting > 8 { return false }
  if end <= entry { return true }
  Instruction { op, operand } = pasting.code.get(end - 1) else return false
  is_jumpless(pasting, entry, end - 1, nesting)
    and not op.is_jump()
    and if pasting.is_added_call(end - 1) {
      is_jumpless(pasting, operand, next_return(pasting.code, operand), nesting + 1)
    }
}

spec fn remembers(pasting: Pasting, entry: Int, pasted: Pasted, are_calls_right: Bool) -> Bool {
  body = Body { entry, start: pasted.address, nesting: pasted.nesting }
  if body.nesting == 0 { return true }
  is_jumpless(pasting, entry, pasting.end(body), body.nesting)
    and pasted.size == pasting.pasted_size(entry, pasting.end(body), body.nesting)
    and if are_calls_right { pasting.fits(body) }
}

spec fn Paster.are_calls_right(self, pasting: Pasting) -> Bool {
  are_linked(pasting, outermost(), @calls)
}

spec fn Paster.is_sound(self, pasting: Pasting) -> Bool {
  @first_added == pasting.first_added and every number, pasted in @jumpless_bodies {
    remembers(pasting, @first_added + number, pasted, @are_calls_right(pasting))
  }
}

// What comes of pasting a body that ends at the address `end`.
spec fn Paster.has_pasted(self, earlier: Paster, pasting: Pasting, body: Body, end: Int) -> Bool {
  @is_sound(pasting)
    and @jumps == earlier.jumps
    and end == pasting.place(body, pasting.end(body))
    and (if @are_calls_right(pasting) { earlier.are_calls_right(pasting) and pasting.fits(body) })
    and @jumps_seen >= earlier.jumps_seen
    and if @jumps_seen == earlier.jumps_seen {
      is_jumpless(pasting, body.entry, pasting.end(body), body.nesting)
    }
}

// The same, partway through a body.
spec fn Paster.has_walked(self, earlier: Paster, pasting: Pasting, body: Body, end: Int) -> Bool {
  @is_sound(pasting)
    and earlier.jumps.is_prefix_of(@jumps)
    and body.entry <= end <= max(body.entry, pasting.end(body))
    and (if @are_calls_right(pasting) { earlier.are_calls_right(pasting) })
    and (if @are_calls_right(pasting)
        and are_jumps_right(pasting, body, @jumps[earlier.jumps.size..]) {
          fits_up_to(pasting, body, end)
        })
    and @jumps_seen >= earlier.jumps_seen
    and if @jumps_seen == earlier.jumps_seen { is_jumpless(pasting, body.entry, end, body.nesting) }
}

// Less nesting changes nothing about a body that had room.
proof fn needs_no_nesting(pasting: Pasting, entry: Int, end: Int, nesting: Int, less: Int) {
  require is_jumpless(pasting, entry, end, nesting), less <= nesting
  claim is_jumpless(pasting, entry, end, less)
  claim pasting.pasted_size(entry, end, less) == pasting.pasted_size(entry, end, nesting)
  decreases (9 - nesting, end - entry)

  if end > entry {
    needs_no_nesting(pasting, entry, end - 1, nesting, less)
    if pasting.is_added_call(end - 1) {
      inner = pasting.code[end - 1].operand
      needs_no_nesting(pasting, inner, next_return(pasting.code, inner), nesting + 1, less + 1)
    }
  }
}

spec fn has_again(bytes: [u8], start: Int, end: Int, shift: Int) -> Bool {
  0 <= start
    and end <= bytes.size
    and 0 <= start + shift
    and end + shift <= bytes.size
    and every at in start..end { bytes[at + shift] == bytes[at] }
}

// A body with no jumps fits wherever the original has the same bytes again.
proof fn fits_again(pasting: Pasting, first: Body, again: Body, end: Int) {
  require first.entry == again.entry, 0 < again.nesting <= first.nesting
  require is_jumpless(pasting, first.entry, end, first.nesting), fits_up_to(pasting, first, end)
  require has_again(
    pasting.original,
    first.start,
    pasting.place(first, end),
    again.start - first.start,
  )
  claim fits_up_to(pasting, again, end)
  decreases (9 - first.nesting, end - first.entry)

  if end > first.entry {
    fits_again(pasting, first, again, end - 1)
    needs_no_nesting(pasting, first.entry, end - 1, first.nesting, again.nesting)
    if pasting.is_added_call(end - 1) {
      inner = pasting.inner(first, end - 1)
      fits_again(pasting, inner, pasting.inner(again, end - 1), pasting.end(inner))
    }
  }
}

// The audit's shortcut is as good as walking the body again.
proof fn reuses(pasting: Pasting, body: Body, pasted: Pasted, are_calls_right: Bool) {
  require 0 < body.nesting <= pasted.nesting,
    remembers(pasting, body.entry, pasted, are_calls_right)
  require has_again(
    pasting.original,
    pasted.address,
    pasted.address + pasted.size,
    body.start - pasted.address,
  )
  claim is_jumpless(pasting, body.entry, pasting.end(body), body.nesting)
  claim pasting.place(body, pasting.end(body)) == body.start + pasted.size
  claim if are_calls_right { pasting.fits(body) }

  needs_no_nesting(pasting, body.entry, pasting.end(body), pasted.nesting, body.nesting)
  first = Body { ..body, start: pasted.address, nesting: pasted.nesting }
  if are_calls_right { fits_again(pasting, first, body, pasting.end(body)) }
}
