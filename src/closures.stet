// Finds closures: the nights that a site lists as taken only because it doesn't sell them.
import ./echoes { Background, Echo, nights_shown, parts_of, Separated, without_known_pieces }
import ./nights { Nights }
import ./snapshots { Entry, Snapshot }
import ./stays { Day }

// Moves the `off_sale` nights from the site's own entries to its closures. That leaves out the
// events that name a guest, or have one of the `guest_uids`. Also returns the own entries that
// are left over from a cut.
pub fn without_closures(
  take separated: Separated,
  off_sale: Nights,
  guest_uids: Set<Text>,
  snapshot: Snapshot,
  background: Background,
) -> (Separated, Set<Entry>) {
  if off_sale.runs.is_empty() { return (separated, Set()) }

  // A marked event has lost its name by now, so it's known by its summary.
  names = Set.of(snapshot.entries.filter(event => event.names_guest).map(event => event.summary))

  // An unnamed guest's new nights count at once, or the same calendar would be cut differently next
  // time.
  guests = separated.own.filter(entry => not entry.names_guest and guest_uids.has(entry.uid))
  closable = off_sale.without(nights_shown(guests))

  today = snapshot.today
  var whole = List<Entry>(), closed = List<Entry>(), pieces = List<Entry>()
  for entry in separated.own {
    is_guest = entry.names_guest or names.has(entry.summary) or guest_uids.has(entry.uid)
    if not is_guest and closable.has_rest_of(entry.stay, today) {
      closed.push(entry)
    } else if not is_guest and closable.has_any_of(entry.stay, today) {
      pieces.append(cut_at(closable, entry, today))
    } else {
      whole.push(entry)
    }
  }

  rest = without_known_pieces(pieces, whole, separated.echoes, background, today)
  closed.append(rest.own.filter(piece => closable.has_rest_of(piece.stay, today)))
  left = rest.own.filter(piece => not closable.has_rest_of(piece.stay, today))
  closures = closed.map(entry => Echo { entry, evidence: :window, is_closure: true })
  echoes = separated.echoes + rest.echoes + closures
  (Separated { own: whole + left, echoes }, Set.of(left))
}

// Cuts the entry into pieces that are each all in the `nights`, or all outside them.
fn cut_at(nights: Nights, entry: Entry, today: Day) -> List<Entry> {
  parts_of(entry, nights.outside(entry.stay) + nights.inside(entry.stay), today)
}
