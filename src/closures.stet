// Finds closures: the nights that a site lists as taken only because it doesn't sell them.
import ./echoes {
  are_cut_from, Background, Echo, is_cut_from, lists, nights_shown, parts_of, Separated,
  without_known_pieces,
}
import ./nights { Nights }
import ./snapshots { Entry, Snapshot }
import ./stays { Day }

// Whether the entry names a guest, is part of an event that does, or has one of the `guest_uids`.
spec fn is_exempt(entry: Entry, guest_uids: Set<Text>, snapshot: Snapshot) -> Bool {
  has_name(entry, snapshot) or guest_uids.has(entry.uid)
}

pub spec fn has_name(entry: Entry, snapshot: Snapshot) -> Bool {
  entry.names_guest
    or any event in snapshot.entries { event.names_guest and event.summary == entry.summary }
}

spec fn is_within(entry: Entry, nights: Nights, today: Day) -> Bool {
  every night: Int {
    if night >= today and entry.stay.has(night) { nights.has(night) }
  }
}

spec fn is_outside(entry: Entry, nights: Nights, today: Day) -> Bool {
  every night: Int {
    if night >= today and entry.stay.has(night) { not nights.has(night) }
  }
}

// Moves the `off_sale` nights from the site's own entries to its closures. That leaves out the
// events that name a guest, or have one of the `guest_uids`. Also returns the own entries that
// are left over from a cut.
pub fn without_closures(
  take separated: Separated,
  off_sale: Nights,
  guest_uids: Set<Text>,
  snapshot: Snapshot,
  background: Background,
) -> (Separated, Set<Entry>) {
  claim are_cut_from(result.0.own, separated.own)
  claim every echo in separated.echoes { result.0.echoes.has(echo) }
  claim if separated.is_worded_by(snapshot.entries) { result.0.is_worded_by(snapshot.entries) }

  // It takes out no guest, and no night that's on sale unless that may be an echo.
  claim every entry in separated.own {
    if is_exempt(entry, guest_uids, snapshot) { result.0.own.has(entry) }
  }

  claim every night: Int {
    if night >= snapshot.today and lists(separated.own, night) {
      lists(result.0.own, night) or off_sale.has(night) or background.explains(night)
    }
  }

  claim every echo in result.0.echoes {
    if echo.evidence is :window and not separated.echoes.has(echo) {
      not is_exempt(echo.entry, guest_uids, snapshot)
        and is_within(echo.entry, off_sale, snapshot.today)
    }
  }

  // It only leaves an off-sale night that a guest has.
  claim every night: Int {
    if night >= snapshot.today and off_sale.has(night) and lists(result.0.own, night) {
      any entry in separated.own {
        entry.stay.has(night) and is_exempt(entry, guest_uids, snapshot)
      }
    }
  }

  claim result.0.own.is_empty() or off_sale.runs.is_empty() or any entry in separated.own {
    is_exempt(entry, guest_uids, snapshot) or not is_within(entry, off_sale, snapshot.today)
  }

  if off_sale.runs.is_empty() { return (separated, Set()) }

  // An unnamed guest's new nights count at once, or the same calendar would be cut differently next
  // time.
  guests = separated.own.filter(entry => not entry.names_guest and guest_uids.has(entry.uid))
  closable = off_sale.without(nights_shown(guests))
  prove (any entry in separated.own { is_exempt(entry, guest_uids, snapshot) })
    or every night: Int { closable.has(night) == off_sale.has(night) }

  today = snapshot.today
  Sorted { whole, closed, pieces } = sort_out(separated.own, closable, guest_uids, snapshot)
  rest = without_known_pieces(pieces, whole, separated.echoes, background, today)
  cut_off = rest.own.filter(piece => closable.has_rest_of(piece.stay, today))
  left = rest.own.filter(piece => not closable.has_rest_of(piece.stay, today))
  prove every entry in whole {
    is_exempt(entry, guest_uids, snapshot) or not is_within(entry, closable, today)
  }

  prove left.is_empty() or any entry in separated.own { not is_within(entry, closable, today) }

  closures = (closed + cut_off).map(entry => Echo { entry, evidence: :window, is_closure: true })
  echoes = separated.echoes + rest.echoes + closures
  (Separated { own: whole + left, echoes }, Set.of(left))
}

// Entries that have no closure, entries that are all closure, and the pieces of the rest.
data Sorted { whole: List<Entry> = [], closed: List<Entry> = [], pieces: List<Entry> = [] }

fn sort_out(
  entries: [Entry],
  closable: Nights,
  guest_uids: Set<Text>,
  snapshot: Snapshot,
) -> Sorted {
  claim every entry in entries {
    if is_exempt(entry, guest_uids, snapshot) { result.whole.has(entry) }
  }

  claim every entry in result.whole {
    entries.has(entry)
      and (is_exempt(entry, guest_uids, snapshot)
        or (not is_within(entry, closable, snapshot.today)
          and is_outside(entry, closable, snapshot.today)))
  }

  claim every entry in result.closed {
    entries.has(entry)
      and not is_exempt(entry, guest_uids, snapshot)
      and is_within(entry, closable, snapshot.today)
  }

  claim every piece in result.pieces {
    is_cut_from(piece, entries)
      and not is_exempt(piece, guest_uids, snapshot)
      and (is_within(piece, closable, snapshot.today)
        or is_outside(piece, closable, snapshot.today))
  }

  claim every night: Int {
    if night >= snapshot.today and lists(entries, night) {
      lists(result.whole, night) or lists(result.pieces, night) or closable.has(night)
    }
  }

  // A marked event has lost its name by now, so it's known by its summary.
  names = Set.of(snapshot.entries.filter(event => event.names_guest).map(event => event.summary))
  var sorted = Sorted {}
  for entry in entries {
    is_guest = entry.names_guest or names.has(entry.summary) or guest_uids.has(entry.uid)
    prove is_guest == is_exempt(entry, guest_uids, snapshot)
    if not is_guest and closable.has_rest_of(entry.stay, snapshot.today) {
      sorted.closed.push(entry)
    } else if not is_guest and closable.has_any_of(entry.stay, snapshot.today) {
      sorted.pieces.append(cut_at(closable, entry, snapshot.today))
    } else {
      sorted.whole.push(entry)
    }
  }

  sorted
}

// Cuts the entry into pieces that are each all in the `nights`, or all outside them.
fn cut_at(nights: Nights, entry: Entry, today: Day) -> List<Entry> {
  claim are_cut_from(result, [entry])
  claim every night: Int {
    if night >= today { lists(result, night) == entry.stay.has(night) }
  }

  claim every piece in result {
    is_within(piece, nights, today) or is_outside(piece, nights, today)
  }

  parts = nights.outside(entry.stay) + nights.inside(entry.stay)
  prove every part in parts {
    entry.stay.has(part.check_in) and entry.stay.has(part.check_out - 1)
  }

  parts_of(entry, parts, today)
}
