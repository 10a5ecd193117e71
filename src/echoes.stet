// Echoes, which are a site's copies of other channels' stays. sorting.stet says how they're found.
part echo_terms

import ./background { Background }
import ./entries { parts_of }
import ./nights { covers, Nights }
import ./snapshots { Entry, Snapshot }
import ./stays { Day, Stay }

// Why something was taken for an echo.
pub type Evidence =
  | mark     // It has the mark of one of our blocks.
  | dates    // It names no guest, and has the nights of a block that the site had fetched.
  | uid      // It has the UID and the nights of another site's reservation or echo.
  | ruling   // An operator said so.
  | padding  // It names no guest, and only has nights that the site closes beside an echoed block.
  | window   // It names no guest, and only has nights that the site doesn't sell.

// The entry's stay is cut down to the nights that are an echo. A closure is kept as one too, since
// it holds nothing, and may be copied or ruled on in the same ways.
pub data Echo {
  entry: Entry,
  evidence: Evidence,
  is_relayed: Bool = false,  // The site got it, with its UID, from another site's feed.
  is_closure: Bool = false,
}

// Whether it could be a real reservation that only looks like an echo, so that it needs a review if
// its nights are for sale. Padding's and closures' are meant to be.
pub fn Echo.is_inferred(self) -> Bool {
  match @evidence {
    :dates | :uid => true
    :mark | :ruling | :padding | :window => false
  }
}

// What a step of sorting leaves as the site's `own`, and the echoes that have been taken out.
pub data Separated {
  own: List<Entry> = [],
  echoes: List<Echo> = [],
  remnants: Set<Entry> = Set(),  // those of `own` that have had a closure cut off
}

// Takes the first entry that has each of the `blocked` nights for its echo.
pub fn Separated.add_each_split(edit self, entries: [Entry], blocked: Nights, today: Day) {
  claim if entries.is_empty() { @own == old @own }
  claim every part in @own { (old @own).has(part) or is_worded_by(part, entries) }
  claim every part in @own { (old @own).has(part) or is_cut_from(part, entries) }
  claim every echo in @echoes { (old @echoes).has(echo) or is_worded_by(echo.entry, entries) }
  claim every echo in @echoes { (old @echoes).has(echo) or echo.evidence is :dates }
  claim every entry in old @own { @own.has(entry) }
  claim every night: Int {
    if night >= today {
      if lists(entries, night) {
        lists(@own, night) or blocked.has(night)
      } else {
        lists(@own, night) == lists(old @own, night)
      }
    }
  }

  claim every echo in old @echoes { @echoes.has(echo) }
  claim every entry in entries {
    every night: Int {
      if night >= today and blocked.has(night) and is_alone(entry, entries, night) {
        lists(@own, night) == lists(old @own, night) and echo_by_dates(@echoes, night)
      }
    }
  }

  claim every entry in entries {
    every night: Int {
      if night >= today and entry.stay.has(night) {
        lists_under(@own, entry.uid, night) or blocked.has(night)
      }
    }
  }

  var seen = Nights.of([])
  for at, entry in entries {
    invariant every night: Int { seen.has(night) == lists(entries[..at], night) }

    invariant every only in entries {
      every night: Int {
        if night >= today and blocked.has(night) and is_alone(only, entries, night) {
          lists(@own, night) == lists(old @own, night)
            and (echo_by_dates(@echoes, night) or not lists(entries[..at], night))
        }
      }
    }

    @add_split(entry, Nights.of(blocked.inside(entry.stay)).without(seen), :dates, today)
    seen = Nights.of(seen.runs + [entry.stay])
  }
}

pub fn nights_echoed(echoes: [Echo]) -> Nights {
  claim every night: Int {
    result.has(night) == any echo in echoes { echo.entry.stay.has(night) }
  }

  Nights.of(echoes.map(echo => echo.entry.stay))
}

pub fn nights_where(echoes: [Echo], is_wanted: fn(Echo) -> Bool) -> Nights {
  Nights.of(echoes.filter_map(echo => if is_wanted(echo) { some(echo.entry.stay) } else { none }))
}

// Adds the entry's nights that are among `copied` as echoes, and the rest as the site's own.
pub fn Separated.add_split(
  edit self,
  entry: Entry,
  copied: Nights,
  evidence: Evidence,
  today: Day,
) {
  claim every kept in old @own { @own.has(kept) }
  claim every part in @own { (old @own).has(part) or is_cut_from(part, [entry]) }
  claim every echo in @echoes { (old @echoes).has(echo) or is_worded_by(echo.entry, [entry]) }
  claim every echo in @echoes { (old @echoes).has(echo) or echo.evidence == evidence }
  claim every night: Int {
    if night >= today {
      lists(@own, night)
        == (lists(old @own, night) or (entry.stay.has(night) and not copied.has(night)))
    }
  }

  claim every part in @own {
    (old @own).has(part)
      or (part == Entry { ..entry, stay: part.stay } and every night: Int {
        if part.stay.has(night) { entry.stay.has(night) and not copied.has(night) }
      })
  }

  claim every night: Int {
    if night >= today and entry.stay.has(night) {
      lists_under(@own, entry.uid, night) or copied.has(night)
    }
  }

  claim every other: Entry {
    if other.mark != entry.mark { @own.count_of(other) == (old @own).count_of(other) }
  }

  claim every echo in old @echoes { @echoes.has(echo) }
  claim every night: Int {
    if @echoes_night(night) { (old self).echoes_night(night) or entry.stay.has(night) }
  }

  claim every night: Int {
    if evidence is :dates and night >= today and entry.stay.has(night) and copied.has(night) {
      echo_by_dates(@echoes, night)
    }
  }

  own = copied.outside(entry.stay)
  prove every part in own {
    covers(own, part.check_in) and covers(own, part.check_out - 1)
  }

  prove every part in own {
    entry.stay.has(part.check_in) and entry.stay.has(part.check_out - 1)
  }

  @own.append(parts_of(entry, own, today))
  for part in parts_of(entry, copied.inside(entry.stay), today) {
    @echoes.push(Echo { entry: part, evidence })
  }
}
