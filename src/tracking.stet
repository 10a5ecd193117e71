// Follows reservations from one snapshot to the next, to tell which are new, moved or canceled.
import ./pairing { Pairing }
import ./snapshots { Entry }
import ./stays { Day, Stay }

// `number` is ours, and stays the same when the site changes the UID or the dates.
pub data Reservation { number: Int, entry: Entry }

pub type ChangeKind = new | moved | canceled

// `was` is the stay before a move.
pub data Change { kind: ChangeKind, reservation: Reservation, was: Stay? = none }

pub data Tracked {
  reservations: List<Reservation>,
  missing: List<Reservation>,
  changes: List<Change>,
  last_number: Int,
}

// Whether one of `listed` carries the missing reservation on.
pub spec fn is_followed(missing: Reservation, listed: [Reservation], today: Day) -> Bool {
  any after in listed {
    after.number == missing.number and is_same_stay(missing.entry, after.entry, today)
  }
}

spec fn is_same_stay(a: Entry, b: Entry, today: Day) -> Bool {
  (a.uid != "" and a.uid == b.uid) or (a.summary == b.summary and a.stay.matches(b.stay, today))
}

// Whether each reservation has a number of its own. That may be all that tells two of them apart.
pub spec fn are_numbered(listed: [Reservation], missing: [Reservation], last_number: Int) -> Bool {
  listed.all_distinct(reservation => reservation.number)
    and missing.all_distinct(reservation => reservation.number)
    and (every a in listed {
      every b in missing { a.number != b.number }
    })
    and (every reservation in listed { reservation.number <= last_number })
    and every reservation in missing { reservation.number <= last_number }
}

// Returns the reservations that `listed` stands for. New ones are numbered after `last_number`. One
// that isn't listed is canceled if it's `known`, but stays `missing` if it's that. If the feed
// `is_empty`, the known ones are treated as missing too. A known one that's over is neither.
pub fn track(
  known: [Reservation],
  listed: [Entry],
  today: Day,
  last_number: Int,
  missing: [Reservation] = [],
  is_empty: Bool = false,
) -> Tracked {
  // However they're paired, the reservations are exactly what the site lists.
  claim result.reservations.size == listed.size
  claim every at in 0..listed.size { result.reservations[at].entry == listed[at] }

  claim every change in result.changes {
    (known.has(change.reservation) and change.reservation.entry.stay.check_out > today)
      or result.reservations.has(change.reservation)
  }

  claim every reservation in result.missing {
    missing.has(reservation)
      or (is_empty and known.has(reservation) and reservation.entry.stay.check_out > today)
  }

  claim if is_empty {
    every reservation in known {
      reservation.entry.stay.check_out <= today
        or result.missing.has(reservation)
        or is_followed(reservation, result.reservations, today)
    }
  }

  claim every reservation in missing {
    result.missing.has(reservation) or is_followed(reservation, result.reservations, today)
  }

  claim if are_numbered(known, missing, last_number) {
    are_numbered(result.reservations, result.missing, result.last_number)
  }

  spec were_numbered = are_numbered(known, missing, last_number)
  earlier = known + missing
  first_missing = if is_empty { 0 } else { known.size }

  pairing = pair(earlier, first_missing, listed, today)
  var reservations = List<Reservation>(), changes = List<Change>(), number = last_number
  for at, entry in listed {
    invariant reservations.size == at
    invariant every done in 0..at {
      if pairing.partner_of(done) is some(position) {
        position < earlier.size and reservations[done].number == earlier[position].number
      } else {
        last_number < reservations[done].number <= number
      }
    }

    invariant if were_numbered { reservations.all_distinct(reservation => reservation.number) }

    if pairing.partner_of(at) is some(position) {
      before = earlier[position]
      reservation = Reservation { number: before.number, entry }
      if not before.entry.stay.has_same_nights(entry.stay, today) {
        changes.push(Change { kind: :moved, reservation, was: before.entry.stay })
      }

      reservations.push(reservation)
    } else {
      number += 1
      reservation = Reservation { number, entry }
      changes.push(Change { kind: :new, reservation })
      reservations.push(reservation)
    }
  }

  var still_missing = List<Reservation>()
  for position, reservation in missing {
    invariant every kept in still_missing {
      any done in 0..position {
        kept == missing[done] and pairing.is_left_over(known.size + done)
      }
    }

    if pairing.is_left_over(known.size + position) { still_missing.push(reservation) }
  }

  var dropped = List<Reservation>()
  for position, reservation in known {
    invariant every kept in dropped {
      any done in 0..position { kept == known[done] and pairing.is_left_over(done) }
    }

    if pairing.is_left_over(position) and not reservation.entry.stay.is_over(today) {
      dropped.push(reservation)
    }
  }

  if is_empty { still_missing.append(dropped) } else { changes.append(cancellations_of(dropped)) }
  Tracked { reservations, missing: still_missing, changes, last_number: number }
}

pub fn cancellations_of(reservations: [Reservation]) -> List<Change> {
  reservations.map(reservation => Change { kind: :canceled, reservation })
}

// The `earlier` reservations from `first_missing` on are the missing ones.
fn pair(earlier: [Reservation], first_missing: Size, listed: [Entry], today: Day) -> Pairing {
  claim result.later == listed and result.earlier.size == earlier.size
  claim every at, entry in listed {
    if result.partner_of(at) is some(position) and position >= first_missing {
      is_same_stay(earlier[position].entry, entry, today)
    }
  }

  var pairing = Pairing(earlier.map(reservation => reservation.entry), copy listed)

  // A guest and an unnamed copy of her may have the same UID and nights.
  pairing.pair_where((a, b) => {
    a.stay.has_same_nights(b.stay, today) and a.names_guest == b.names_guest and a.has_same_uid(b)
  })

  pairing.pair_where((a, b) => a.stay.has_same_nights(b.stay, today) and a.has_same_uid(b))
  pairing.pair_where(
    (a, b) => a.stay.is_over(today) and b.stay.check_in <= today and a.has_same_uid(b)
  )
  pairing.pair_where((a, b) => a.has_same_uid(b))
  pairing.pair_where((a, b) => a.stay.has_same_nights(b.stay, today) and a.summary == b.summary)

  // A site may give every stay one summary, so this is too weak to free a missing one's nights.
  pairing.pair_where(
    (a, b) => a.stay.overlaps(b.stay) and a.summary == b.summary,
    only_first: first_missing,
  )
  pairing
}
