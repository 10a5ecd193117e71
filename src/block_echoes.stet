// Finds the echoes of blocks that have lost their marks, and so are only known by their dates.
//
// A block explains only one copy of each of its nights, so a second one is a double booking. Each
// entry is decided by the first of these rules that fits it:
//
// 1. It's a reservation if it names a guest, or carries a reservation on.
// 2. It's an echo if it was one last time and its block is still current, or if it's the first to
//    have just the nights of a block. But it can't share a night with a marked echo, and in the
//    second case it can't be one that may be a lost reservation.
// 3. It's cut up. A night is an echo if its block is shown in full, and hasn't been used up by
//    another echo or kept by a lost reservation.
//
// An unnamed reservation is *lost* if no entry carries it on with just the nights that it had.
import ./background { Background }
import ./echoes {
  are_cut_from, Echo, echo_by_dates, is_alone, lists, lists_under, nights_echoed, nights_where,
  Separated, show_all,
}
import ./entries { follow_reservations, is_unchanged, nights_shown, nights_shown_twice }
import ./nights { covers, Nights }
import ./remembered_echoes { unseen_echoes }
import ./snapshots { Entry, Snapshot }
import ./stays { Day, Stay, stay_between }

pub fn without_blocks(so_far: Separated, snapshot: Snapshot, background: Background) -> Separated {
  claim result.is_worded_by(so_far.own) and result.has_none_by_window()
  claim are_cut_from(result.own, so_far.own)
  claim every entry in so_far.own {
    if entry.names_guest { result.own.has(entry) }
  }

  claim every night: Int {
    if night >= snapshot.today {
      if lists(so_far.own, night) {
        lists(result.own, night) or covers(background.blocks, night)
      } else {
        not lists(result.own, night)
      }
    }
  }

  claim every entry in so_far.own {
    every night: Int {
      if so_far.leaves_echo(snapshot, background, entry, night) {
        not lists(result.own, night) and echo_by_dates(result.echoes, night)
      }
    }
  }

  claim every entry in so_far.own {
    every night: Int {
      if night >= snapshot.today and entry.stay.has(night) {
        lists_under(result.own, entry.uid, night) or covers(background.blocks, night)
      }
    }
  }

  due = echoes_of_current_blocks(background, snapshot.today)
  followed = set_aside_reservations(so_far.own, due, snapshot, background)
  whole = without_whole_echoes(followed, due, so_far, snapshot, background)
  unused = nights_explained(so_far, snapshot, background)
    .without(still_reserved(followed.lost, so_far.own, background.echoes))
    .without(nights_echoed(directly_marked(so_far) + whole.echoes))

  prove every entry in so_far.own {
    every night: Int {
      if so_far.leaves_echo(snapshot, background, entry, night) {
        not lists(followed.reservations, night) and is_alone(entry, followed.others, night)
      }
    }
  }

  prove every entry in so_far.own {
    every night: Int {
      if so_far.leaves_echo(snapshot, background, entry, night) {
        if whole.echoes_night(night) {
          not lists(whole.own, night)
        } else {
          not followed.lost.has(night) and unused.has(night) and is_alone(entry, whole.own, night)
        }
      }
    }
  }

  var separated = Separated { own: followed.reservations, echoes: whole.echoes }
  separated.add_each_split(whole.own, unused, snapshot.today)
  separated
}

data Followed {
  reservations: List<Entry>,  // the entries that are reservations, whatever blocks they cover
  others: List<Entry>,
  lost: Nights,  // the lost reservations' nights
}

// This is rule 1. An entry carries a reservation on if it has its nights, or is it with new dates.
fn set_aside_reservations(
  entries: [Entry],
  due: [Entry],
  snapshot: Snapshot,
  background: Background,
) -> Followed {
  claim every entry: Entry {
    result.reservations.count_of(entry) + result.others.count_of(entry) == entries.count_of(entry)
  }

  claim every entry in entries { result.reservations.has(entry) or result.others.has(entry) }
  claim every entry in result.reservations { entries.has(entry) }
  claim every entry in result.others { entries.has(entry) and not entry.names_guest }
  claim every entry in result.reservations {
    every night: Int { not background.only_echoes(snapshot, entry, night) }
  }

  claim every night: Int {
    if result.lost.has(night) {
      any own: Entry {
        background.expects(own) and not own.names_guest and own.stay.has(night)
      }
    }
  }

  today = snapshot.today
  known_by_uid = known_only_by_uid(snapshot, background)
  pairing = follow_reservations(background.expected(), entries, today, due, known_by_uid)
  unlisted = pairing.left_over()
  var reservations = List<Entry>(), others = List<Entry>()
  for at, entry in entries {
    // A closure's dates change without the reservation beside it having moved.
    rolls = background.rolling_uids.has(entry.uid)
    is_reservation = entry.names_guest
      or pairing.partner_of(at) is not none
      or (not rolls and has_moved(entry, unlisted, background.echoes, today))
    if is_reservation { reservations.push(entry) } else { others.push(entry) }
  }

  lost = nights_shown(unlisted.filter(own => not own.names_guest))
  Followed { reservations, others, lost }
}

// Returns the reservations that a closure could cover, and whose UIDs the snapshot has. Another
// entry with the same nights could be that closure, so it isn't taken for one of them renamed.
fn known_only_by_uid(snapshot: Snapshot, background: Background) -> List<Entry> {
  uids = snapshot.uids()
  background.expected().filter(own => {
    background.off_sale.has_any_of(own.stay, snapshot.today) and uids.has(own.uid)
  })
}

// Whether the entry is one of the `unlisted` reservations with new dates. If it still has all of
// the old ones, or had an echo in it before, the site may only have joined or parted the two.
fn has_moved(entry: Entry, unlisted: [Entry], echoes: [Echo], today: Day) -> Bool {
  claim if result {
    any reservation in unlisted {
      entry.uid != ""
        and entry.uid == reservation.uid
        and reservation.stay.check_out > today
        and not entry.stay.includes(reservation.stay, today)
    }
  }

  before = unlisted.first_where(reservation => reservation.has_same_uid(entry)) else return false
  not before.stay.is_over(today)
    and copy_shown(Nights.of([entry.stay]), before.stay, today) is none
    and not echoes.any(echo => echo.evidence is not :window and echo.entry.has_same_uid(entry))
}

// This is rule 2. The echoes that are `due` are last time's, of blocks that are still current.
fn without_whole_echoes(
  followed: Followed,
  due: [Entry],
  so_far: Separated,
  snapshot: Snapshot,
  background: Background,
) -> Separated {
  claim every entry in result.own { followed.others.has(entry) }
  claim every entry: Entry {
    result.own.count_of(entry) + result.echoes.count(echo => echo.entry == entry)
      == followed.others.count_of(entry)
  }

  claim every entry in followed.others {
    every night: Int {
      if is_alone(entry, followed.others, night) {
        if result.echoes_night(night) {
          not lists(result.own, night)
        } else {
          is_alone(entry, result.own, night)
        }
      }
    }
  }

  claim every echo in result.echoes {
    echo.evidence is :dates and not echo.is_relayed and followed.others.has(echo.entry)
  }

  claim every entry in followed.others {
    result.own.has(entry) or every night: Int {
      if night >= snapshot.today and entry.stay.has(night) {
        lists(due, night) or covers(background.blocks, night)
      }
    }
  }

  today = snapshot.today
  marked = nights_echoed(directly_marked(so_far))
  doubtful = may_be_lost_reservations(followed, snapshot, background)
  var spare = spare_blocks(background.blocks, so_far.own, due, today)
  var separated = Separated {}
  for entry in followed.others {
    is_echo = not marked.overlaps(entry.stay)
      and (is_unchanged(entry, due, today)
        or (not doubtful.has(entry) and spare.swap_remove(entry.stay.nights_from(today))))
    if is_echo {
      separated.echoes.push(Echo { entry, evidence: :dates })
    } else {
      separated.own.push(entry)
    }
  }

  separated
}

// Returns the nights of each block that a new echo could use. One that's `due`, and is among the
// `entries`, has the first call on its block, whatever their order.
fn spare_blocks(blocks: [Stay], entries: [Entry], due: [Entry], today: Day) -> Set<(Day, Day)> {
  claim every nights in result {
    any block in blocks { block.nights_from(today) == nights }
  }

  echoed = nights_shown(entries.filter(entry => is_unchanged(entry, due, today)))
  spare = blocks.filter(block => not echoed.has_rest_of(block, today))
  Set.of(spare.map(block => block.nights_from(today)))
}

// Returns the entries that share a night with a lost reservation, unless they have just the nights
// of one of the site's own echoes in its last snapshot. A window can make that misleading, so it
// doesn't count if a reservation off sale had those nights too, or the window cut that entry's
// event.
fn may_be_lost_reservations(
  followed: Followed,
  snapshot: Snapshot,
  background: Background,
) -> Set<Entry> {
  sharing = followed.others.filter(entry => followed.lost.overlaps(entry.stay))
  if sharing.is_empty() { return Set() }

  today = snapshot.today
  var echoed = Set<(Day, Day)>(), cut_uids = Set<Text>()
  for echo in background.echoes {
    if echo.evidence is :window {
      cut_uids.add(echo.entry.uid)
    } else if not echo.is_relayed {
      echoed.add(echo.entry.stay.nights_from(today))
    }
  }

  for own in known_only_by_uid(snapshot, background) {
    if not own.names_guest { echoed.swap_remove(own.stay.nights_from(today)) }
  }

  Set.of(sharing.filter(entry => {
    not echoed.has(entry.stay.nights_from(today)) or cut_uids.has(entry.uid)
  }))
}

// For rule 3, returns the nights on which a block could explain one of the entries that are left.
fn nights_explained(so_far: Separated, snapshot: Snapshot, background: Background) -> Nights {
  claim every night: Int {
    if night >= snapshot.today and result.has(night) { covers(background.blocks, night) }
  }

  claim every entry in so_far.own {
    every night: Int {
      if so_far.leaves_echo(snapshot, background, entry, night) { result.has(night) }
    }
  }

  today = snapshot.today
  blocks = blocks_and_echoed_parts(background, snapshot, so_far.echoes)

  // A copy from another feed may stand in for part of a block, but isn't an echo of all of it.
  not_copied = so_far.own + directly_marked(so_far).map(echo => echo.entry)
  only_copied = nights_echoed(so_far.echoes)
    .without(blocks_shown(blocks, not_copied, today))
    .without(rest_of_ruled_blocks(background.blocks, not_copied, so_far.echoes, today))
  blocks_shown(blocks, snapshot.entries, today).without(only_copied)
}

// Returns the marked echoes that didn't come by way of another site.
fn directly_marked(so_far: Separated) -> List<Echo> {
  so_far.echoes.filter(echo => echo.evidence is :mark and not echo.is_relayed)
}

// A lost reservation keeps a night, unless that was an echo too and is still shown twice.
fn still_reserved(lost: Nights, entries: [Entry], earlier: [Echo]) -> Nights {
  claim every night: Int {
    if result.has(night) { lost.has(night) }
  }

  shown_twice = nights_shown_twice(entries.filter(entry => not entry.names_guest))
  was_echoed = nights_where(earlier, echo => echo.evidence is :dates)
  Nights.of(lost.without(shown_twice).runs + lost.without(was_echoed).runs)
}

// Returns the last snapshot's echoes of blocks that the site still has, and so still has to show.
fn echoes_of_current_blocks(background: Background, today: Day) -> List<Entry> {
  claim every entry in result {
    every night: Int {
      if night >= today and entry.stay.has(night) { covers(background.blocks, night) }
    }
  }

  current = current_nights(background)
  background.echoes.filter_map(echo => {
    is_current = echo.evidence is :dates and current.has_rest_of(echo.entry.stay, today)
    if is_current { some(echo.entry) } else { none }
  })
}

// A site may only have imported the nights that it hadn't closed, and have opened the rest since.
// So what it has echoed of a current block counts as a block, even if it's been renamed or joined.
// So does a ruled or remembered echo that wasn't `found` by its UID, if a block would cut it up.
fn blocks_and_echoed_parts(
  background: Background,
  snapshot: Snapshot,
  found: [Echo],
) -> List<Stay> {
  claim every block in background.blocks { result.has(block) }
  claim every night: Int {
    if night >= snapshot.today and covers(result, night) { covers(background.blocks, night) }
  }

  today = snapshot.today
  (current, shown) =
    (current_nights(background), blocks_shown(background.blocks, snapshot.entries, today))
  unseen = unseen_echoes(background, found, today)
    .filter(echo => echo.evidence is :ruling or not echo.is_relayed)
    .map(echo => echo.entry.stay)
  inferred = background.echoes.filter_map(echo => if echo.evidence is :dates {
    some(echo.entry.stay)
  } else {
    none
  })

  background.blocks
    + inferred.flat_map(stay => current.inside(stay))
    + unseen.filter(stay => current.has_rest_of(stay, today) and shown.overlaps(stay))
}

fn current_nights(background: Background) -> Nights {
  Nights.of(background.blocks.filter(block => background.current_blocks.has(block)))
}

// The site may have split a block, or joined it to its own nights. But one that it only shows part
// of wasn't copied, and that part is a double booking.
fn blocks_shown(blocks: [Stay], entries: [Entry], today: Day) -> Nights {
  claim every night: Int {
    if result.has(night) { covers(blocks, night) }
  }

  claim every block in blocks {
    every night: Int {
      if show_all(entries, block, today) and night >= today and block.has(night) {
        result.has(night)
      }
    }
  }

  shown = nights_shown(entries)
  Nights.of(blocks.filter_map(block => copy_shown(shown, block, today)))
}

// An operator may rule on one piece of a split block. Returns the nights of its other pieces.
fn rest_of_ruled_blocks(blocks: [Stay], pieces: [Entry], echoes: [Echo], today: Day) -> Nights {
  ruled = echoes.filter(echo => echo.evidence is :ruling and not echo.is_relayed)
  if ruled.is_empty() { return Nights.of([]) }
  blocks_shown(blocks, pieces + ruled.map(echo => echo.entry), today).without(nights_echoed(ruled))
}

// Returns what's left of `stay` if all of that is shown, and otherwise none. Its past nights may be
// missing, and so may tonight, which has already passed for a site that's further east.
pub fn copy_shown(shown: Nights, stay: Stay, today: Day) -> Stay? {
  claim if result is some(left) {
    stay.check_in <= left.check_in and left.check_out == stay.check_out
  }

  claim if stay.check_out > today and every night: Int {
    if night >= today and stay.has(night) { shown.has(night) }
  } {
    result is some(left) and left.includes(stay, today)
  }

  gap = shown.outside(stay).last() else return stay
  prove covers(shown.outside(stay), gap.check_out - 1)
  if gap.check_out <= today + 1 { stay_between(gap.check_out, stay.check_out) } else { none }
}
