// Tells a site's own reservations from echoes, which are its copies of other channels' stays.
//
// It works night by night, since a site may join an echo and a reservation into one entry.
part echo_terms

import ./background { Background }
import ./block_echoes { without_blocks }
import ./copies { without_copies }
import ./entries { is_part_of_longer, is_unchanged, parts_of }
import ./marked_echoes { relays_mark, without_marked }
import ./nights { covers, Nights }
import ./pairing { Pairing }
import ./remembered_echoes { without_remembered }
import ./snapshots { Entry, Snapshot }
import ./stays { Day, Stay }

// Why something was taken for an echo.
pub type Evidence =
  | mark     // It has the mark of one of our blocks.
  | dates    // It names no guest, and has the nights of a block that the site had fetched.
  | uid      // It has the UID and the nights of another site's reservation or echo.
  | ruling   // An operator said so.
  | padding  // It names no guest, and only has nights that the site closes beside an echoed block.
  | window   // It names no guest, and only has nights that the site doesn't sell.

// The entry's stay is cut down to the nights that are an echo. A closure is kept as one too, since
// it holds nothing, and may be copied or ruled on in the same ways.
pub data Echo {
  entry: Entry,
  evidence: Evidence,
  is_relayed: Bool = false,  // The site got it, with its UID, from another site's feed.
  is_closure: Bool = false,
}

// Whether it could be a real reservation that only looks like an echo, so that it needs a review if
// its nights are for sale. Padding's and closures' are meant to be.
pub fn Echo.is_inferred(self) -> Bool {
  match @evidence {
    :dates | :uid => true
    :mark | :ruling | :padding | :window => false
  }
}

pub data Separated { own: List<Entry> = [], echoes: List<Echo> = [] }

pub fn separate(snapshot: Snapshot, background: Background) -> Separated {
  claim result.is_worded_by(snapshot.entries) and result.has_none_by_window()
  claim are_cut_from(result.own, snapshot.entries)

  // A marked copy is never the site's own, and any other night is unless something explains it.
  claim every night: Int {
    if night >= snapshot.today {
      if lists_unmarked(snapshot.entries, night) {
        lists(result.own, night) or background.explains(night)
      } else {
        not lists(result.own, night)
      }
    }
  }

  claim every entry in snapshot.entries {
    every night: Int {
      if night >= snapshot.today and entry.mark is none and entry.stay.has(night) {
        lists_under(result.own, entry.uid, night) or background.explains(night)
      }
    }
  }

  // A copy that's known by its UID is never the site's own.
  claim every night: Int {
    if night >= snapshot.today and lists(result.own, night) {
      any entry in snapshot.entries {
        has_unmarked(entry, night) and not background.knows_copy(entry, snapshot.today)
      }
    }
  }

  // Nor is an unmarked echo of a block, whether it's whole, split or joined.
  claim every entry in snapshot.entries {
    every night: Int {
      if background.only_echoes(snapshot, entry, night) {
        not lists(result.own, night)
          and (echo_by_dates(result.echoes, night) or background.may_be_copy(entry, snapshot.today))
      }
    }
  }

  // A named guest is never taken for an echo because of their dates.
  claim every entry in snapshot.entries {
    if entry.names_guest
        and entry.mark is none
        and not background.may_be_copy(entry, snapshot.today) {
      result.own.has(entry)
    }
  }

  today = snapshot.today
  by_mark = without_marked(snapshot.entries, today)
  marked = by_mark.echoes.map(echo => Echo {
    ..echo,
    is_relayed: relays_mark(background, echo.entry, today),
  })

  // Copies go first, so that they don't use up a block that the site has echoed as well.
  by_uid = without_copies(by_mark.own, background, today)
  so_far = Separated { own: by_uid.own, echoes: marked + by_uid.echoes }

  prove every entry in snapshot.entries {
    every night: Int {
      if background.only_echoes(snapshot, entry, night) {
        if so_far.own.has(entry) {
          so_far.leaves_echo(snapshot, background, entry, night)
        } else {
          not lists(so_far.own, night) and background.may_be_copy(entry, snapshot.today)
        }
      }
    }
  }

  by_dates = without_blocks(so_far, snapshot, background)

  // What's left of a split entry may be a copy too.
  late = without_copies(by_dates.own, background, today)
  rest = without_remembered(late.own, by_uid.echoes + late.echoes, background, snapshot)
  prove background.explains_all_but(so_far.own, by_mark.own, today)
  prove every entry in so_far.own {
    every night: Int {
      if night >= today and lists_under(by_dates.own, entry.uid, night) {
        lists_under(rest.own, entry.uid, night) or background.has_original(night)
      }
    }
  }

  prove every entry in snapshot.entries {
    every night: Int {
      if night >= today and entry.mark is none and entry.stay.has(night) {
        so_far.own.has(entry) or background.has_original(night)
      }
    }
  }

  Separated { own: rest.own, echoes: so_far.echoes + by_dates.echoes + late.echoes + rest.echoes }
}

// Takes the first entry that has each of the `blocked` nights for its echo.
pub fn Separated.add_each_split(edit self, entries: [Entry], blocked: Nights, today: Day) {
  claim if entries.is_empty() { @own == old @own }
  claim every part in @own { (old @own).has(part) or is_worded_by(part, entries) }
  claim every part in @own { (old @own).has(part) or is_cut_from(part, entries) }
  claim every echo in @echoes { (old @echoes).has(echo) or is_worded_by(echo.entry, entries) }
  claim every echo in @echoes { (old @echoes).has(echo) or echo.evidence is :dates }
  claim every entry in old @own { @own.has(entry) }
  claim every night: Int {
    if night >= today {
      if lists(entries, night) {
        lists(@own, night) or blocked.has(night)
      } else {
        lists(@own, night) == lists(old @own, night)
      }
    }
  }

  claim every echo in old @echoes { @echoes.has(echo) }
  claim every entry in entries {
    every night: Int {
      if night >= today and blocked.has(night) and is_alone(entry, entries, night) {
        lists(@own, night) == lists(old @own, night) and echo_by_dates(@echoes, night)
      }
    }
  }

  claim every entry in entries {
    every night: Int {
      if night >= today and entry.stay.has(night) {
        lists_under(@own, entry.uid, night) or blocked.has(night)
      }
    }
  }

  var seen = Nights.of([])
  for at, entry in entries {
    invariant every night: Int { seen.has(night) == lists(entries[..at], night) }

    invariant every only in entries {
      every night: Int {
        if night >= today and blocked.has(night) and is_alone(only, entries, night) {
          lists(@own, night) == lists(old @own, night)
            and (echo_by_dates(@echoes, night) or not lists(entries[..at], night))
        }
      }
    }

    @add_split(entry, Nights.of(blocked.inside(entry.stay)).without(seen), :dates, today)
    seen = Nights.of(seen.runs + [entry.stay])
  }
}

// Pairs reservations with the entries that still list them. What was real once stays real, but
// a `standing` echo isn't a reservation under a new UID.
pub fn follow_reservations(
  reservations: [Entry],
  entries: [Entry],
  today: Day,
  standing: [Entry] = [],
  known_by_uid: [Entry] = [],
) -> Pairing {
  claim result.earlier == reservations and result.later == entries
  claim every at, entry in entries {
    if result.partner_of(at) is not none {
      any own in reservations {
        own.stay.matches(entry.stay, today) and (own.has_same_uid(entry) or not own.names_guest)
      }
    }
  }

  // One that's part of a longer entry with its UID hasn't been renamed.
  not_renamed = Set.of(
    reservations.filter(own => entries.any(entry => is_part_of_longer(own, entry))) + known_by_uid
  )

  var pairing = Pairing(copy reservations, copy entries)
  pairing.pair_where((a, b) => a.stay.has_same_nights(b.stay, today) and a.has_same_uid(b))
  pairing.pair_where((a, b) => {
    a.stay.has_same_nights(b.stay, today)
      and not a.names_guest
      and not b.names_guest
      and not is_unchanged(b, standing, today)
      and not not_renamed.has(a)
  })

  pairing
}

pub fn nights_echoed(echoes: [Echo]) -> Nights {
  claim every night: Int {
    result.has(night) == any echo in echoes { echo.entry.stay.has(night) }
  }

  Nights.of(echoes.map(echo => echo.entry.stay))
}

pub fn nights_where(echoes: [Echo], is_wanted: fn(Echo) -> Bool) -> Nights {
  Nights.of(echoes.filter_map(echo => if is_wanted(echo) { some(echo.entry.stay) } else { none }))
}

// Adds the entry's nights that are among `copied` as echoes, and the rest as the site's own.
pub fn Separated.add_split(
  edit self,
  entry: Entry,
  copied: Nights,
  evidence: Evidence,
  today: Day,
) {
  claim every kept in old @own { @own.has(kept) }
  claim every part in @own { (old @own).has(part) or is_cut_from(part, [entry]) }
  claim every echo in @echoes { (old @echoes).has(echo) or is_worded_by(echo.entry, [entry]) }
  claim every echo in @echoes { (old @echoes).has(echo) or echo.evidence == evidence }
  claim every night: Int {
    if night >= today {
      lists(@own, night)
        == (lists(old @own, night) or (entry.stay.has(night) and not copied.has(night)))
    }
  }

  claim every part in @own {
    (old @own).has(part)
      or (part == Entry { ..entry, stay: part.stay } and every night: Int {
        if part.stay.has(night) { entry.stay.has(night) and not copied.has(night) }
      })
  }

  claim every night: Int {
    if night >= today and entry.stay.has(night) {
      lists_under(@own, entry.uid, night) or copied.has(night)
    }
  }

  claim every other: Entry {
    if other.mark != entry.mark { @own.count_of(other) == (old @own).count_of(other) }
  }

  claim every echo in old @echoes { @echoes.has(echo) }
  claim every night: Int {
    if @echoes_night(night) { (old self).echoes_night(night) or entry.stay.has(night) }
  }

  claim every night: Int {
    if evidence is :dates and night >= today and entry.stay.has(night) and copied.has(night) {
      echo_by_dates(@echoes, night)
    }
  }

  own = copied.outside(entry.stay)
  prove every part in own {
    covers(own, part.check_in) and covers(own, part.check_out - 1)
  }

  prove every part in own {
    entry.stay.has(part.check_in) and entry.stay.has(part.check_out - 1)
  }

  @own.append(parts_of(entry, own, today))
  for part in parts_of(entry, copied.inside(entry.stay), today) {
    @echoes.push(Echo { entry: part, evidence })
  }
}
