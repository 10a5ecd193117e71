// Finds padding: the nights that a site closes on both sides of each block that it imports, as for
// cleaning. If they counted as reservations, they'd be exported and padded in turn, without end.
import ./background { Background }
import ./block_echoes { copy_shown }
import ./echoes { Echo, echo_by_dates, nights_echoed, nights_where, Separated, show_all }
import ./entries { is_unchanged, nights_shown }
import ./marked_echoes { without_marked }
import ./nights { covers, Nights }
import ./pairing { Pairing }
import ./snapshots { Entry, Padding, Snapshot }
import ./stays { Day, Stay, stay_between }

// Whether the night is among the `padding` nights just before or just after the block.
pub spec fn is_beside(night: Int, block: Stay, padding: Padding) -> Bool {
  block.check_in - padding <= night < block.check_in
    or block.check_out <= night < block.check_out + padding
}

// Returns the blocks that may have padding, given the echoes that were `found` in the snapshot.
pub fn padded_blocks(found: [Echo], snapshot: Snapshot, background: Background) -> List<Stay> {
  claim every block in result {
    background.blocks.has(block)
      or background.padded_blocks.has(block)
      or any entry in snapshot.entries { entry.mark == some(block) }
  }

  claim every entry in snapshot.entries {
    if snapshot.padding > 0 and entry.mark is some(block) and entry.stay.overlaps(block) {
      result.has(block)
    }
  }

  claim every block in background.blocks {
    if snapshot.padding > 0 and is_only_fit(block, found, snapshot, background) {
      result.has(block)
    }
  }

  if snapshot.padding == 0 { return [] }

  kept = still_padded(found, snapshot, background)
  marked = snapshot.entries.filter_map(entry => {
    block = try entry.mark
    if entry.stay.overlaps(block) or block.is_over(snapshot.today) { some(block) } else { none }
  })

  by_dates = blocks_echoed_by_dates(found, snapshot, background)
  Set.of(marked + by_dates + blocks_just_ended(snapshot, background) + kept).keys()
}

// Padding doesn't become a reservation just because its block can no longer be found by a mark or
// by dates. So a block that had an echo beside it last time stays padded if it's over, or its echo
// has been ruled on, or its echo is now taken for a copy.
fn still_padded(found: [Echo], snapshot: Snapshot, background: Background) -> List<Stay> {
  claim every block in result { background.padded_blocks.has(block) }

  echoed = nights_echoed(background.echoes)
  had_padding = background.padded_blocks.filter(block => {
    margins([block], snapshot.padding).runs.any(margin => echoed.overlaps(margin))
  })

  // A ruled echo has evidence `uid` once it's back from a blank calendar.
  ruled = nights_where(found, echo => echo.evidence is :ruling | :uid and not echo.is_relayed)
  copied = now_echoed_by_copies(had_padding, found, background.echoes)
  had_padding.filter(block => {
    block.is_over(snapshot.today) or ruled.overlaps(block) or copied.has(block)
  })
}

// Returns the blocks that a copy has been `found` on, unless one of the `earlier` echoes on that
// block came from an event that isn't now a copy. Another block's padding doesn't count as one.
fn now_echoed_by_copies(blocks: [Stay], found: [Echo], earlier: [Echo]) -> Set<Stay> {
  copies = found.filter(echo => echo.evidence is :uid and echo.is_relayed).map(echo => echo.entry)
  (copied, uids) = (nights_shown(copies), Set.of(copies.map(entry => entry.uid)))
  by_other_events =
    nights_where(earlier, echo => echo.evidence is not :padding and not uids.has(echo.entry.uid))
  Set.of(blocks.filter(block => copied.overlaps(block) and not by_other_events.overlaps(block)))
}

// Whether the block is shown in full, and its last night is an echo that no other block explains.
spec fn is_only_fit(
  block: Stay,
  found: [Echo],
  snapshot: Snapshot,
  background: Background,
) -> Bool {
  show_all(snapshot.entries, block, snapshot.today)
    and echo_by_dates(found, block.check_out - 1)
    and every other in background.blocks { other == block or not other.has(block.check_out - 1) }
}

// Blocks overlap when one has replaced another. The edge of one that isn't really echoed could hide
// a reservation, so each echoed night is put down to the blocks that fit it best.
fn blocks_echoed_by_dates(found: [Echo], snapshot: Snapshot, background: Background) -> List<Stay> {
  claim every block in result { background.blocks.has(block) }
  claim every block in background.blocks {
    if is_only_fit(block, found, snapshot, background) { result.has(block) }
  }

  today = snapshot.today
  by_dates = found.filter(echo => echo.evidence is :dates)
  echoed = Set.of(by_dates.map(echo => echo.entry.stay.nights_from(today)))
  shown = nights_shown(snapshot.entries)

  current = background.blocks.filter(block => background.current_blocks.has(block))
  echoed_exactly = current.filter(block => echoed.has(block.nights_from(today)))
  shown_in_full = background.blocks.filter(block => copy_shown(shown, block, today) is not none)

  var unexplained = nights_echoed(by_dates)
  best = explain(edit unexplained, echoed_exactly)
  next_best = explain(edit unexplained, shown_in_full)
  best + next_best + explain(edit unexplained, current)
}

// Returns the blocks that have any of the `nights`, and takes theirs out.
fn explain(edit nights: Nights, blocks: [Stay]) -> List<Stay> {
  claim every block in result { blocks.has(block) }
  claim every night: Int {
    if (old nights).has(night) {
      if nights.has(night) { not covers(blocks, night) } else { covers(result, night) }
    }
  }

  explaining = blocks.filter(block => nights.overlaps(block))
  nights = nights.without(Nights.of(explaining))
  explaining
}

// An echo's past nights are dropped, but an event that still shows them echoes that block.
fn blocks_just_ended(snapshot: Snapshot, background: Background) -> List<Stay> {
  closed = nights_shown(snapshot.entries.filter(entry => not entry.names_guest))
  background.blocks.filter(block => block.is_over(snapshot.today) and closed.overlaps(block))
}

// Returns the `padding` nights just before and just after each block.
pub fn margins(blocks: [Stay], padding: Padding) -> Nights {
  claim every night: Int {
    result.has(night)
      == (stays.first_day <= night < stays.last_day
        and any block in blocks { is_beside(night, block, padding) })
  }

  before = blocks.filter_map(
    block => stay_between(max(block.check_in - padding, stays.first_day), block.check_in)
  )
  after = blocks.filter_map(
    block => stay_between(block.check_out, min(block.check_out + padding, stays.last_day))
  )
  Nights.of(before + after)
}

// Moves the padding of `blocks` from the site's own entries to its echoes.
pub fn without_padding(
  take separated: Separated,
  blocks: [Stay],
  snapshot: Snapshot,
  background: Background,
) -> Separated {
  claim every entry in result.own { separated.own.has(entry) }
  claim every echo in separated.echoes { echo.evidence is :uid or result.echoes.has(echo) }
  claim every echo in result.echoes { echo.evidence is :padding or separated.echoes.has(echo) }
  claim if separated.is_worded_by(snapshot.entries) { result.is_worded_by(snapshot.entries) }

  // What it takes out looks like padding, and what it leaves doesn't, or may be a reservation.
  claim every entry in separated.own {
    result.own.has(entry) or looks_like_padding(entry, blocks, snapshot)
  }

  claim every entry in result.own {
    blocks.is_empty()
      or not looks_like_padding(entry, blocks, snapshot)
      or may_be_reservation(entry, snapshot, background)
      or background.is_extended_uid(entry.uid)
      or (separated.remnants.has(entry) and any own: Entry {
        background.has_reservation(own) and entry.stay.includes(own.stay, snapshot.today)
      })
  }

  if blocks.is_empty() { return separated }

  today = snapshot.today
  extended = Set.of(background.extended.map(ended => ended.uid))
  extensions =
    separated.own.filter(entry => entry.stay.check_in <= today and extended.has(entry.uid))
  candidates =
    candidates_among(separated.own, blocks, snapshot, background).difference(Set.of(extensions))
  prove every entry in extensions { background.is_extended_uid(entry.uid) }

  // One event may be cut into thousands of pieces, and most have no reservation's nights.
  reserved = Set.of(background.reservations().map(entry => entry.stay.nights_from(today)))
  var found = separated.own.filter(
    entry => candidates.has(entry)
      and not reserved.has(entry.stay.nights_from(today))
      and not separated.remnants.has(entry)
  )
  rest = separated.own.filter(
    entry => not candidates.has(entry)
      or reserved.has(entry.stay.nights_from(today))
      or separated.remnants.has(entry)
  )

  carried_on = carry_on(rest, candidates, separated.remnants, background, today)
  var own = List<Entry>()
  for at, entry in rest {
    invariant every kept in own { rest.has(kept) }
    invariant every moved in found { separated.own.has(moved) }
    invariant every i in 0..at { own.has(rest[i]) or candidates.has(rest[i]) }
    invariant every kept in own {
      not candidates.has(kept) or could_carry_on(kept, separated.remnants, background, today)
    }

    if candidates.has(entry) and carried_on.partner_of(at) is none {
      found.push(entry)
    } else {
      own.push(entry)
    }
  }

  // Sites that keep our UID all have the same padding, so it isn't one's copy of another's.
  copies = separated.echoes.filter(echo => echo.evidence is :uid and echo.entry.has_exported_uid())
  shared = candidates_among(copies.map(echo => echo.entry), blocks, snapshot, background)
  Separated { own, echoes: plus_padding(separated.echoes, shared, found) }
}

// Returns the echoes, with the `copies` among them counted as padding, and `more` of that added.
fn plus_padding(echoes: [Echo], copies: Set<Entry>, more: [Entry]) -> List<Echo> {
  claim every echo in echoes { echo.evidence is :uid or result.has(echo) }
  claim every echo in result { echo.evidence is :padding or echoes.has(echo) }
  claim every echo in result {
    more.has(echo.entry) or any before in echoes { before.entry == echo.entry }
  }

  recounted = echoes.map(echo => {
    is_padding = echo.evidence is :uid and copies.has(echo.entry)
    if is_padding { Echo { ..echo, evidence: :padding } } else { echo }
  })

  recounted + more.map(entry => Echo { entry, evidence: :padding })
}

pub spec fn looks_like_padding(entry: Entry, blocks: [Stay], snapshot: Snapshot) -> Bool {
  not entry.names_guest and every night: Int {
    if night >= snapshot.today and entry.stay.has(night) {
      any block in blocks { is_beside(night, block, snapshot.padding) }
    }
  }
}

// Whether it has a reservation's nights, or is a whole event with a name or a reservation's UID.
pub spec fn may_be_reservation(entry: Entry, snapshot: Snapshot, background: Background) -> Bool {
  (any own: Entry {
    background.has_reservation(own) and own.stay.matches(entry.stay, snapshot.today)
  })
    or any event in snapshot.entries {
      event.stay == entry.stay and is_named_or_known(event, background)
    }
}

spec fn is_named_or_known(event: Entry, background: Background) -> Bool {
  event.names_guest
    or any own: Entry { background.has_reservation(own) and own.has_same_uid(event) }
}

// Returns the entries that are padding, unless they carry a reservation on.
fn candidates_among(
  entries: [Entry],
  blocks: [Stay],
  snapshot: Snapshot,
  background: Background,
) -> Set<Entry> {
  claim every entry in entries {
    if result.has(entry) {
      looks_like_padding(entry, blocks, snapshot)
    } else {
      not looks_like_padding(entry, blocks, snapshot)
        or may_be_reservation(entry, snapshot, background)
    }
  }

  padded = margins(blocks, snapshot.padding)
  exempt = exempt_events(snapshot.entries, background)
  Set.of(entries.filter(entry => {
    not entry.names_guest
      and padded.has_rest_of(entry.stay, snapshot.today)
      and not exempt.has(entry)
  }))
}

// Returns the events that aren't padding for as long as they're whole. One that has a mark has lost
// its name by now, even if it has none of that block's nights, so they're all made unnamed.
fn exempt_events(events: [Entry], background: Background) -> Set<Entry> {
  claim every exempt in result {
    any event in events {
      event.stay == exempt.stay and is_named_or_known(event, background)
    }
  }

  reservations = background.reservations()
  exempt = events.filter(event => {
    event.names_guest or reservations.any(reservation => reservation.has_same_uid(event))
  })

  Set.of(exempt.map(event => Entry { ..event, names_guest: false }))
}

// Pairs reservations with the entries that carry them on. One of the `candidates` for padding needs
// the same nights for that, and if it was padding before, it isn't a reservation under a new UID.
fn carry_on(
  entries: [Entry],
  candidates: Set<Entry>,
  remnants: Set<Entry>,
  background: Background,
  today: Day,
) -> Pairing {
  claim result.later == entries
  claim every at, entry in entries {
    if result.partner_of(at) is not none and candidates.has(entry) {
      could_carry_on(entry, remnants, background, today)
    }
  }

  old_padding = background.padding_on_reservations()
  var pairing = Pairing(background.reservations(), copy entries)
  pairing.pair_where((a, b) => a.stay.has_same_nights(b.stay, today) and a.has_same_uid(b))
  pairing.pair_where((a, b) => a.has_same_uid(b) and not candidates.has(b))
  pairing.pair_where((a, b) => {
    a.stay.has_same_nights(b.stay, today)
      and a.summary == b.summary
      and not is_unchanged(b, old_padding, today)
  })

  // A remnant may only be short enough for padding because of the window, which mustn't free a
  // reservation that's inside it.
  pairing.pair_where((a, b) => {
    not a.names_guest
      and b.stay.has_rest_of(a.stay, today)
      and remnants.has(b)
      and not is_unchanged(b, old_padding, today)
  })

  pairing
}

spec fn could_carry_on(
  entry: Entry,
  remnants: Set<Entry>,
  background: Background,
  today: Day,
) -> Bool {
  any own: Entry {
    background.has_reservation(own)
      and (own.stay.matches(entry.stay, today)
        or (remnants.has(entry) and entry.stay.includes(own.stay, today)))
  }
}

// Returns the padded ends of the marked events. Another site's copy is cut into just these, though
// here an older block may cut them further.
pub fn ends_beyond_marks(snapshot: Snapshot) -> List<Entry> {
  if snapshot.padding == 0 { return [] }
  without_marked(snapshot.entries.filter(entry => entry.mark is not none), snapshot.today).own
}
