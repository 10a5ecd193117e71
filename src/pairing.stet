// Pairs the entries of a snapshot with earlier ones, one to one, by a series of weakening rules.
import ./snapshots { Entry }

pub type Pairing {
  pub readonly earlier: List<Entry>,
  pub readonly later: List<Entry>,
  is_paired: List<Bool>,  // for each earlier entry
  partners: List<Size?>,  // for each later entry, the position of its earlier one
}
  claim @is_paired.size == @earlier.size and @partners.size == @later.size

  // No earlier entry has two partners.
  claim every at, partner in @partners {
    if partner is some(position) {
      position < @is_paired.size
        and @is_paired[position]
        and every other in 0..at { @partners[other] != partner }
    }
  }

  // One that isn't left over has a partner.
  claim every position in 0..@earlier.size {
    if @is_paired[position] {
      any at in 0..@later.size { @partners[at] == some(position) }
    }
  }

pub fn Pairing.new(take earlier: List<Entry>, take later: List<Entry>) -> Pairing {
  is_paired = List.filled(earlier.size, false)
  partners = List<Size?>.filled(later.size, none)
  Pairing { earlier, later, is_paired, partners }
}

// Pairs those that are still single, where `rule(earlier, later)` holds. If there's an
// `only_first`, the rule is just for that many of the earlier entries.
pub fn Pairing.pair_where(edit self, rule: fn(Entry, Entry) -> Bool, only_first: Size? = none) {
  claim @earlier == old @earlier and @later == old @later
  claim every at, entry in @later {
    @partners[at] == (old @partners)[at]
      or (@partners[at] is some(position)
        and position < (only_first else @earlier.size)
        and rule(@earlier[position], entry))
  }

  for at, entry in @later {
    if @partners[at] is not none { continue }
    for position, candidate in @earlier[..(only_first else @earlier.size)] {
      if not @is_paired[position] and rule(candidate, entry) {
        @is_paired[position] = true
        @partners[at] = position
        break
      }
    }
  }
}

pub fn Pairing.partner_of(self, later_position: Size) -> Size? { @partners[later_position] }

pub fn Pairing.is_left_over(self, earlier_position: Size) -> Bool {
  not @is_paired[earlier_position]
}

// Returns the earlier entries that are still single.
pub fn Pairing.left_over(self) -> List<Entry> {
  claim every entry in result { @earlier.has(entry) }
  claim every position, entry in @earlier {
    if @is_left_over(position) { result.has(entry) }
  }

  var single = List<Entry>()
  for position, entry in @earlier {
    if @is_left_over(position) { single.push(entry) }
  }

  single
}
