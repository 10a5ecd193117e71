// Finds closures: the nights that a site lists as taken only because it doesn't sell them.
//
// One event may have both a closure and a reservation, and its closure rolls on every day. So that
// this isn't taken for the reservation moving, a feed remembers which UIDs have had a closure.
import ./background { Background }
import ./claimants { Claimant, find_claimants }
import ./copies { without_copies }
import ./echoes { are_cut_from, Echo, is_cut_from, is_worded_by, lists, Separated }
import ./entries { parts_of }
import ./nights { covers, Nights }
import ./remembered_echoes { without_remembered }
import ./snapshots { Entry, Snapshot }
import ./stays { Day }

// Whether the entry is unnamed, and all of its nights from `today` on are off sale.
pub fn could_be_closure(entry: Entry, off_sale: Nights, today: Day) -> Bool {
  not entry.names_guest and off_sale.has_rest_of(entry.stay, today)
}

// Whether the entry is unnamed, and any of its nights from `today` on is off sale.
pub fn could_have_closure(entry: Entry, off_sale: Nights, today: Day) -> Bool {
  not entry.names_guest and off_sale.has_any_of(entry.stay, today)
}

// Whether the entry names a guest, is part of an event that does, or has one of the `exempt_uids`.
spec fn is_exempt(entry: Entry, exempt_uids: Set<Text>, snapshot: Snapshot) -> Bool {
  has_name(entry, snapshot) or exempt_uids.has(entry.uid)
}

pub spec fn has_name(entry: Entry, snapshot: Snapshot) -> Bool {
  entry.names_guest
    or any event in snapshot.entries { event.names_guest and event.summary == entry.summary }
}

spec fn is_within(entry: Entry, nights: Nights, today: Day) -> Bool {
  every night: Int {
    if night >= today and entry.stay.has(night) { nights.has(night) }
  }
}

spec fn is_outside(entry: Entry, nights: Nights, today: Day) -> Bool {
  every night: Int {
    if night >= today and entry.stay.has(night) { not nights.has(night) }
  }
}

// Whether each of the part's nights is on sale, or kept by the claimant.
spec fn is_open(part: Entry, claimant: Claimant, off_sale: Nights, today: Day) -> Bool {
  every night: Int {
    if night >= today and part.stay.has(night) and off_sale.has(night) {
      covers(claimant.kept, night)
    }
  }
}

// Moves the off-sale nights from the site's own entries to its closures. That leaves out the
// events that name a guest or have an exempt UID, and the nights that an entry keeps for an unnamed
// reservation. `find_claimants` says which those are, and how they depend on `is_empty`.
pub fn without_closures(
  take separated: Separated,
  snapshot: Snapshot,
  background: Background,
  is_empty: Bool,
) -> Separated {
  claim are_cut_from(result.own, separated.own)
  claim every echo in separated.echoes { result.echoes.has(echo) }
  claim if separated.is_worded_by(snapshot.entries) { result.is_worded_by(snapshot.entries) }

  // It takes out no exempt entry, and no night that's on sale unless that may be an echo.
  claim every entry in separated.own {
    if is_exempt(entry, background.exempt_uids, snapshot) { result.own.has(entry) }
  }

  claim every night: Int {
    if night >= snapshot.today and lists(separated.own, night) {
      lists(result.own, night) or background.off_sale.has(night) or background.explains(night)
    }
  }

  claim every echo in result.echoes {
    if echo.evidence is :window and not separated.echoes.has(echo) {
      not is_exempt(echo.entry, background.exempt_uids, snapshot)
        and is_within(echo.entry, background.off_sale, snapshot.today)
    }
  }

  // Nor does it take an unnamed reservation's night from its own event, or from every other.
  claim every entry in separated.own {
    every night: Int {
      if night >= snapshot.today
          and entry.stay.has(night)
          and (background.has_unnamed_under(entry.uid, night)
            or (not is_empty and background.has_lost(separated.own, night))) {
        lists(result.own, night) or background.explains(night)
      }
    }
  }

  // It only leaves an off-sale night that an unnamed reservation or an exempt entry has.
  claim every night: Int {
    if night >= snapshot.today and background.off_sale.has(night) and lists(result.own, night) {
      background.has_unnamed(night) or any entry in separated.own {
        entry.stay.has(night) and is_exempt(entry, background.exempt_uids, snapshot)
      }
    }
  }

  off_sale = background.off_sale
  if off_sale.runs.is_empty() { return separated }

  today = snapshot.today
  claimants = find_claimants(separated.own, background, today, is_empty)
  Cuts { whole, closed, kept, pieces } =
    cut_by_window(claimants, off_sale, background.exempt_uids, snapshot)
  prove are_cut_from(whole, separated.own) and are_cut_from(closed, separated.own)
  prove are_cut_from(kept, separated.own) and are_cut_from(pieces, separated.own)
  rest = without_known_pieces(pieces, whole + kept, separated.echoes, background, snapshot)
  cut_off = rest.own.filter(piece => off_sale.has_rest_of(piece.stay, today))
  on_sale = rest.own.filter(piece => not off_sale.has_rest_of(piece.stay, today))
  left = (kept + on_sale).sorted_by(piece => piece.stay.check_in)
  prove every night: Int {
    if night >= today and off_sale.has(night) and lists(left, night) {
      background.has_unnamed(night)
    }
  }

  prove every entry in whole {
    every night: Int {
      if night >= today and off_sale.has(night) and entry.stay.has(night) {
        background.has_unnamed(night)
          or (separated.own.has(entry) and is_exempt(entry, background.exempt_uids, snapshot))
      }
    }
  }

  closures = (closed + cut_off).map(entry => Echo { entry, evidence: :window, is_closure: true })
  prove are_cut_from(left, separated.own)
  prove every echo in rest.echoes + closures { is_worded_by(echo.entry, separated.own) }
  prove every claimant in claimants {
    every night: Int {
      if night >= today
          and claimant.entry.stay.has(night)
          and (covers(claimant.kept, night) or not off_sale.has(night)) {
        lists(whole, night) or lists(left, night) or background.explains(night)
      }
    }
  }

  echoes = separated.echoes + rest.echoes + closures
  Separated { own: whole + left, echoes, remnants: Set.of(left) }
}

data Cuts {
  whole: List<Entry> = [],   // the entries that have no closure
  closed: List<Entry> = [],  // those that are all closure
  kept: List<Entry> = [],    // the pieces of the rest that keep a reservation's off-sale night
  pieces: List<Entry> = [],  // their other pieces, which are each all on sale or all off sale
}

fn cut_by_window(
  claimants: [Claimant],
  off_sale: Nights,
  exempt_uids: Set<Text>,
  snapshot: Snapshot,
) -> Cuts {
  claim every claimant in claimants {
    if is_exempt(claimant.entry, exempt_uids, snapshot) { result.whole.has(claimant.entry) }
  }

  claim every entry in result.whole {
    any claimant in claimants {
      claimant.entry == entry
        and (is_exempt(entry, exempt_uids, snapshot)
          or is_open(entry, claimant, off_sale, snapshot.today))
    }
  }

  claim every entry in result.closed {
    (any claimant in claimants { claimant.entry == entry })
      and not is_exempt(entry, exempt_uids, snapshot)
      and is_within(entry, off_sale, snapshot.today)
  }

  claim every piece in result.kept {
    any claimant in claimants {
      is_cut_from(piece, [claimant.entry]) and is_open(piece, claimant, off_sale, snapshot.today)
    }
  }

  claim every piece in result.pieces {
    (any claimant in claimants { is_cut_from(piece, [claimant.entry]) })
      and not is_exempt(piece, exempt_uids, snapshot)
      and (is_within(piece, off_sale, snapshot.today)
        or is_outside(piece, off_sale, snapshot.today))
  }

  claim every claimant in claimants {
    every night: Int {
      if night >= snapshot.today and claimant.entry.stay.has(night) {
        lists(result.whole, night)
          or lists(result.kept, night)
          or if off_sale.has(night) {
            not covers(claimant.kept, night)
          } else {
            lists(result.pieces, night)
          }
      }
    }
  }

  // A marked event has lost its name by now, so it's known by its summary.
  names = Set.of(snapshot.entries.filter(event => event.names_guest).map(event => event.summary))
  today = snapshot.today
  var cuts = Cuts {}
  for claimant in claimants {
    entry = claimant.entry
    stays_whole = entry.names_guest or names.has(entry.summary) or exempt_uids.has(entry.uid)
    prove stays_whole == is_exempt(entry, exempt_uids, snapshot)
    closable = off_sale.without(Nights.of(claimant.kept))
    if not stays_whole and closable.has_rest_of(entry.stay, today) {
      cuts.closed.push(entry)
    } else if not stays_whole and closable.has_any_of(entry.stay, today) {
      (kept, pieces) = cut_up(claimant, off_sale, today)
      cuts.kept.append(kept)
      cuts.pieces.append(pieces)
    } else {
      cuts.whole.push(entry)
    }
  }

  cuts
}

// Returns the pieces of its entry that keep an off-sale night, and then the others.
fn cut_up(claimant: Claimant, off_sale: Nights, today: Day) -> (List<Entry>, List<Entry>) {
  claim are_cut_from(result.0, [claimant.entry]) and are_cut_from(result.1, [claimant.entry])
  claim every piece in result.0 { is_open(piece, claimant, off_sale, today) }
  claim every piece in result.1 {
    is_within(piece, off_sale, today) or is_outside(piece, off_sale, today)
  }

  claim every night: Int {
    if night >= today and claimant.entry.stay.has(night) and not lists(result.0, night) {
      lists(result.1, night) and not (off_sale.has(night) and covers(claimant.kept, night))
    }
  }

  closable = off_sale.without(Nights.of(claimant.kept))
  pieces = cut_at(closable, claimant.entry, today)
  kept = pieces.filter(
    piece => off_sale.has_any_of(piece.stay, today) and not closable.has_any_of(piece.stay, today)
  )
  others = pieces.filter(
    piece => not off_sale.has_any_of(piece.stay, today) or closable.has_any_of(piece.stay, today)
  )
  (kept, others)
}

// Cuts the entry into pieces that are each all in the `nights`, or all outside them.
fn cut_at(nights: Nights, entry: Entry, today: Day) -> List<Entry> {
  claim are_cut_from(result, [entry])
  claim every night: Int {
    if night >= today { lists(result, night) == entry.stay.has(night) }
  }

  claim every piece in result {
    is_within(piece, nights, today) or is_outside(piece, nights, today)
  }

  parts = nights.outside(entry.stay) + nights.inside(entry.stay)
  prove every part in parts {
    entry.stay.has(part.check_in) and entry.stay.has(part.check_out - 1)
  }

  parts_of(entry, parts, today)
}

// Takes out the copies and earlier rulings among the `pieces` that the window has cut. Earlier
// steps `found` those echoes, and the `others` are the rest of the site's own entries.
fn without_known_pieces(
  pieces: [Entry],
  others: [Entry],
  found: [Echo],
  background: Background,
  snapshot: Snapshot,
) -> Separated {
  claim result.is_worded_by(pieces) and result.has_none_by_window()
  claim every piece in result.own { pieces.has(piece) }
  claim every night: Int {
    if night >= snapshot.today and lists(pieces, night) {
      lists(result.own, night) or background.explains(night)
    }
  }

  if pieces.is_empty() { return Separated {} }

  by_uid = without_copies(pieces, background, snapshot.today)
  known = found.filter(echo => echo.evidence is :uid | :ruling) + by_uid.echoes
  rest = without_remembered(by_uid.own, known, background, snapshot, others)
  Separated { own: rest.own, echoes: by_uid.echoes + rest.echoes }
}

// Returns the UIDs that count as having had a closure, once the snapshot has left a feed with these
// `echoes`. One from `before` is kept while its closure may be hidden under reservations or echoes,
// and while its event is away, because its reservation is `missing` or has just `ended`.
pub fn closure_uids_after(
  before: Set<Text>,
  snapshot: Snapshot,
  off_sale: Nights,
  echoes: [Echo],
  missing: [Entry],
  ended: [Entry],
) -> Set<Text> {
  claim every uid in result {
    before.has(uid) or any echo in echoes {
      echo.entry.uid == uid
        and (echo.is_closure
          or (echo.evidence is :uid | :ruling
            and not echo.entry.names_guest
            and is_within(echo.entry, off_sale, snapshot.today)))
    }
  }

  shown = snapshot.uids()
  away = missing + ended.filter(entry => not shown.has(entry.uid))
  closures = echoes.filter(echo => counts_as_closure(echo, off_sale, snapshot.today))
  var uids = rolling_uids(before, snapshot, off_sale)
  uids.extend(away.map(entry => entry.uid).filter(uid => before.has(uid)))
  uids.extend(closures.map(echo => echo.entry.uid))
  uids
}

// Returns those of the `closure_uids` whose events could still have a closure.
pub fn rolling_uids(closure_uids: Set<Text>, snapshot: Snapshot, off_sale: Nights) -> Set<Text> {
  rolling = snapshot.entries.filter(event => could_have_closure(event, off_sale, snapshot.today))
  Set.of(rolling.map(event => event.uid)).intersection(closure_uids)
}

// Whether the echo's event has had a closure by it. A copy or a ruled echo counts if it would
// otherwise be one, since only the window may part it from a reservation.
pub fn counts_as_closure(echo: Echo, off_sale: Nights, today: Day) -> Bool {
  echo.is_closure
    or (echo.evidence is :uid | :ruling and could_be_closure(echo.entry, off_sale, today))
}
