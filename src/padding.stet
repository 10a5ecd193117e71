// Finds padding: the nights that a site closes on both sides of each block that it imports, as for
// cleaning. If they counted as reservations, they'd be exported and padded in turn, without end.
import ./echoes {
  Background, copy_shown, Echo, is_among, nights_echoed, nights_shown, Separated, without_marked,
}
import ./nights { Nights }
import ./pairing { Pairing }
import ./snapshots { Entry, Padding, Snapshot }
import ./stays { Day, Stay, stay_between }

// Returns the blocks that may have padding, given the echoes that were `found` in the snapshot, and
// the blocks that this returned `before`.
pub fn padded_blocks(
  found: [Echo],
  snapshot: Snapshot,
  background: Background,
  before: [Stay],
) -> List<Stay> {
  if snapshot.padding == 0 { return [] }

  // Padding doesn't become a reservation just because its block is over, or that echo was ruled on.
  echoed_before = nights_echoed(background.echoes)
  ruled =
    nights_echoed(found.filter(echo => echo.evidence is :ruling | :uid and not echo.is_relayed))
  kept = before.filter(block => {
    (block.is_over(snapshot.today) or ruled.overlaps(block))
      and margins([block], snapshot.padding).runs.any(margin => echoed_before.overlaps(margin))
  })

  marked = found.filter(echo => echo.evidence is :mark).filter_map(echo => echo.entry.mark)
  by_dates = blocks_echoed_by_dates(found, snapshot, background)
  Set.of(marked + by_dates + blocks_just_ended(snapshot, background) + kept).keys()
}

// Blocks overlap when one has replaced another. The edge of one that isn't really echoed could hide
// a guest, so each echoed night is put down to the blocks that fit it best.
fn blocks_echoed_by_dates(found: [Echo], snapshot: Snapshot, background: Background) -> List<Stay> {
  today = snapshot.today
  by_dates = found.filter(echo => echo.evidence is :dates)
  echoed = Set.of(by_dates.map(echo => echo.entry.stay.nights_from(today)))
  shown = nights_shown(snapshot.entries)

  current = background.blocks.filter(block => background.current_blocks.has(block))
  echoed_exactly = current.filter(block => echoed.has(block.nights_from(today)))
  shown_in_full = background.blocks.filter(block => copy_shown(shown, block, today) is not none)

  var blocks = List<Stay>(), unexplained = nights_echoed(by_dates)
  for likely in [echoed_exactly, shown_in_full, current] {
    explaining = likely.filter(block => unexplained.overlaps(block))
    unexplained = unexplained.without(Nights.of(explaining))
    blocks.append(explaining)
  }

  blocks
}

// An echo's past nights are dropped, but an event that still shows them echoes that block.
fn blocks_just_ended(snapshot: Snapshot, background: Background) -> List<Stay> {
  closed = nights_shown(snapshot.entries.filter(entry => not entry.names_guest))
  snapshot.entries.filter_map(entry => entry.mark).filter(block => block.is_over(snapshot.today))
    + background.blocks.filter(block => block.is_over(snapshot.today) and closed.overlaps(block))
}

// Returns the `padding` nights just before and just after each block.
pub fn margins(blocks: [Stay], padding: Padding) -> Nights {
  before = blocks.filter_map(
    block => stay_between(max(block.check_in - padding, stays.first_day), block.check_in)
  )
  after = blocks.filter_map(
    block => stay_between(block.check_out, min(block.check_out + padding, stays.last_day))
  )
  Nights.of(before + after)
}

// Moves the padding of `blocks` from the site's own entries to its echoes. `reservations` are all
// of the feed's, including the missing ones, and `earlier` are its last snapshot's echoes.
pub fn without_padding(
  take separated: Separated,
  blocks: [Stay],
  snapshot: Snapshot,
  reservations: [Entry],
  earlier: [Echo],
) -> Separated {
  if blocks.is_empty() { return separated }

  today = snapshot.today
  padded = margins(blocks, snapshot.padding)
  guests = whole_guests(snapshot.entries, reservations)
  candidates = Set.of(separated.own.filter(entry => could_be_padding(entry, padded, guests, today)))

  // One event may be cut into thousands of pieces, and most have no reservation's nights.
  reserved = Set.of(reservations.map(entry => entry.stay.nights_from(today)))
  var found = List<Entry>(), rest = List<Entry>()
  for entry in separated.own {
    if candidates.has(entry) and not reserved.has(entry.stay.nights_from(today)) {
      found.push(entry)
    } else {
      rest.push(entry)
    }
  }

  carried_on = carry_on(reservations, rest, candidates, earlier, today)
  var own = List<Entry>()
  for at, entry in rest {
    if candidates.has(entry) and carried_on.partner_of(at) is none {
      found.push(entry)
    } else {
      own.push(entry)
    }
  }

  // Sites that keep our UID all have the same padding, so it isn't one's copy of another's.
  echoes = separated.echoes.map(echo => {
    is_padding = echo.evidence is :uid
      and echo.entry.has_exported_uid()
      and could_be_padding(echo.entry, padded, guests, today)
    if is_padding { Echo { ..echo, evidence: :padding } } else { echo }
  })

  Separated { own, echoes: echoes + found.map(entry => Echo { entry, evidence: :padding }) }
}

fn could_be_padding(entry: Entry, padded: Nights, guests: Set<Entry>, today: Day) -> Bool {
  not entry.names_guest and padded.has_rest_of(entry.stay, today) and not guests.has(entry)
}

// Returns the events that aren't padding for as long as they're whole. One that has a mark has lost
// its name by now, even if it has none of that block's nights, so they're all made unnamed.
fn whole_guests(events: [Entry], reservations: [Entry]) -> Set<Entry> {
  guests = events.filter(event => {
    event.names_guest or reservations.any(reservation => reservation.has_same_uid(event))
  })

  Set.of(guests.map(event => Entry { ..event, names_guest: false }))
}

// Pairs reservations with the entries that carry them on. One of the `candidates` for padding needs
// the same nights for that, and if it was padding before, it isn't a reservation under a new UID.
fn carry_on(
  reservations: [Entry],
  entries: [Entry],
  candidates: Set<Entry>,
  earlier: [Echo],
  today: Day,
) -> Pairing {
  standing = earlier
    .filter(echo => echo.evidence is :padding and echo.entry.uid != "")
    .map(echo => echo.entry)

  var pairing = Pairing(copy reservations, copy entries)
  pairing.pair_where((a, b) => a.stay.has_same_nights(b.stay, today) and a.has_same_uid(b))
  pairing.pair_where((a, b) => a.has_same_uid(b) and not candidates.has(b))
  pairing.pair_where((a, b) => {
    a.stay.has_same_nights(b.stay, today)
      and a.summary == b.summary
      and not is_among(b, standing, today)
  })

  pairing
}

// Returns the padded ends of the marked events. Another site's copy is cut into just these, though
// here an older block may cut them further.
pub fn ends_beyond_marks(snapshot: Snapshot) -> List<Entry> {
  if snapshot.padding == 0 { return [] }
  without_marked(snapshot.entries.filter(entry => entry.mark is not none), snapshot.today).own
}
