// Questions about entries that several steps of sorting a snapshot ask. Sites drop past nights, so
// nights are compared from `today` on.
import ./echoes { lists }
import ./nights { covers, Nights }
import ./pairing { Pairing }
import ./snapshots { Entry }
import ./stays { Day, Stay, stay_between }

// Whether it's one of the `earlier` entries, with the same nights, summary and UID, or lack of one.
pub fn is_unchanged(entry: Entry, earlier: [Entry], today: Day) -> Bool {
  earlier.any(before => {
    before.stay.has_same_nights(entry.stay, today)
      and before.uid == entry.uid
      and before.summary == entry.summary
  })
}

// Whether it has the UID and nights that it had `before`. Its summary may have changed, so long as
// it hasn't gained or lost a guest's name.
pub fn is_same_by_uid(entry: Entry, before: Entry, today: Day) -> Bool {
  before.stay.has_same_nights(entry.stay, today)
    and before.names_guest == entry.names_guest
    and before.has_same_uid(entry)
}

// Like `is_same_by_uid`, but an unnamed entry may have any UID, and a guest who has none is known
// by their summary.
pub fn is_same_or_renamed(entry: Entry, before: Entry, today: Day) -> Bool {
  before.stay.has_same_nights(entry.stay, today)
    and before.names_guest == entry.names_guest
    and (not entry.names_guest
      or before.has_same_uid(entry)
      or (before.uid == entry.uid and before.summary == entry.summary))
}

// Whether it lies within a longer entry that has its UID. Past nights count here too.
pub fn is_part_of_longer(part: Entry, whole: Entry) -> Bool {
  part.stay != whole.stay and whole.stay.has_all_of(part.stay) and part.has_same_uid(whole)
}

// Whether it's all or part of the `whole`, where both are unnamed, and have the same UID or none.
pub fn is_unnamed_within(piece: Entry, whole: Entry, today: Day) -> Bool {
  whole.stay.has_rest_of(piece.stay, today)
    and not piece.names_guest
    and not whole.names_guest
    and piece.uid == whole.uid
}

// Pairs reservations with the entries that still list them. An unnamed one may have a new UID,
// unless it's `known_by_uid`, or the entry is one of the echoes that are `due` to be listed again.
pub fn follow_reservations(
  reservations: [Entry],
  entries: [Entry],
  today: Day,
  due: [Entry] = [],
  known_by_uid: [Entry] = [],
) -> Pairing {
  claim result.earlier == reservations and result.later == entries
  claim every at, entry in entries {
    if result.partner_of(at) is not none {
      any own in reservations {
        own.stay.matches(entry.stay, today) and (own.has_same_uid(entry) or not own.names_guest)
      }
    }
  }

  // One that's part of a longer entry with its UID hasn't been renamed.
  not_renamed = Set.of(
    reservations.filter(own => entries.any(entry => is_part_of_longer(own, entry))) + known_by_uid
  )

  var pairing = Pairing(copy reservations, copy entries)
  pairing.pair_where((a, b) => a.stay.has_same_nights(b.stay, today) and a.has_same_uid(b))
  pairing.pair_where((a, b) => {
    a.stay.has_same_nights(b.stay, today)
      and not a.names_guest
      and not b.names_guest
      and not is_unchanged(b, due, today)
      and not not_renamed.has(a)
  })

  pairing
}

pub fn nights_shown(entries: [Entry]) -> Nights { Nights.of(entries.map(entry => entry.stay)) }

pub fn nights_shown_twice(entries: [Entry]) -> Nights {
  var overlaps = List<Stay>(), reach: Day? = none
  for stay in entries.map(entry => entry.stay).sorted_by(stay => stay.check_in) {
    end = reach else stay.check_in
    if stay_between(stay.check_in, min(end, stay.check_out)) is some(overlap) {
      overlaps.push(overlap)
    }

    reach = max(end, stay.check_out)
  }

  Nights.of(overlaps)
}

// Returns a piece of the entry for each of the `stays` that isn't over.
pub fn parts_of(entry: Entry, stays: [Stay], today: Day) -> List<Entry> {
  claim every night: Int {
    if night >= today { lists(result, night) == covers(stays, night) }
  }

  stays.filter(stay => not stay.is_over(today)).map(stay => Entry { ..entry, stay })
}
