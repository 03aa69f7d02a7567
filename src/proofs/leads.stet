// The terms in which the leads' loops are described.
part of leads

spec fn are_in_order(keys: [u64]) -> Bool {
  every later in 0..keys.size {
    every earlier in 0..later { keys[earlier] <= keys[later] }
  }
}

spec fn are_under_highs(ceilings: [i32], highs: [i32], end: Int) -> Bool {
  end <= ceilings.size and every place in 0..min(end, block_size * highs.size) {
    ceilings[place] <= highs[place / block_size]
  }
}

// No lead has moved, and all that has changed is that some have been examined.
spec fn Leads.has_only_examined(self, earlier: Leads) -> Bool {
  @leads.size == earlier.leads.size
    and every place in 0..@leads.size { @entry(place).follows(earlier.entry(place)) }
}

// Of the places before `end`, only `chosen` has a ceiling of `most` or more. None after it is
// higher.
spec fn Leads.has_passed(self, end: Int, most: Int, chosen: Int) -> Bool {
  every place in 0..@leads.size {
    place == chosen or @ceilings[place] < most or (place >= end and @ceilings[place] == most)
  }
}

spec fn Leads.is_chosen(self, chosen: Int, winner: Lead?, most: Int) -> Bool {
  lead = winner else return chosen == -1
  0 <= chosen < @leads.size
    and @leads[chosen] == lead
    and lead.is_examined
    and (@ceilings[chosen] == most or @ceilings[chosen] > max(most, @bounds[chosen]))
}

// The leads from `first` up to `end` have given way to `fresh`, and the later ones have moved on by
// `shift` places. Of the places that are left between, any that held a lead is now empty.
spec fn Leads.has_replaced(
  self,
  earlier: Leads,
  key: u64,
  first: Int,
  end: Int,
  shift: Int,
  fresh: [Bounded],
) -> Bool {
  0 <= first <= end <= earlier.leads.size
    and shift >= 0
    and first + fresh.size <= end + shift
    and @keys.size == @leads.size == earlier.leads.size + shift
    and @bounds.size == @ceilings.size == @leads.size + block_size
    and (every place in first..end { earlier.keys[place] == key })
    and every place in 0..@leads.size {
      if place < first {
        @entry(place) == earlier.entry(place)
      } else if place < first + fresh.size {
        @entry(place) == new_entry(key, fresh[place - first])
      } else if place < end {
        @keys[place] == key and @bounds[place] == @ceilings[place] == 0
      } else {
        place < end + shift or @entry(place) == earlier.entry(place - shift)
      }
    }
}
