// Finds closures: the nights that a site lists as taken only because it doesn't sell them.
import ./echoes { Echo, nights_shown, parts_of, Separated }
import ./nights { Nights }
import ./snapshots { Entry, Snapshot }

// Moves the `off_sale` nights from the site's own entries to its closures. That leaves out the
// events that name a guest, or have one of the `guest_uids`.
pub fn without_closures(
  take separated: Separated,
  off_sale: Nights,
  guest_uids: Set<Text>,
  snapshot: Snapshot,
) -> Separated {
  if off_sale.runs.is_empty() { return separated }

  // A marked event has lost its name by now, so it's known by its summary.
  names = Set.of(snapshot.entries.filter(event => event.names_guest).map(event => event.summary))

  // An unnamed guest's new nights count at once, or the same calendar would be cut differently next
  // time.
  guests = separated.own.filter(entry => not entry.names_guest and guest_uids.has(entry.uid))
  closable = off_sale.without(nights_shown(guests))

  var rest = Separated { echoes: take separated.echoes }
  for entry in separated.own {
    is_guest = entry.names_guest or names.has(entry.summary) or guest_uids.has(entry.uid)
    if is_guest or not closable.has_any_of(entry.stay, snapshot.today) {
      rest.own.push(entry)
    } else {
      rest.own.append(parts_of(entry, closable.outside(entry.stay), snapshot.today))
      rest.echoes.append(
        parts_of(entry, closable.inside(entry.stay), snapshot.today).map(closure_of)
      )
    }
  }

  rest
}

fn closure_of(entry: Entry) -> Echo { Echo { entry, evidence: :window, is_closure: true } }
