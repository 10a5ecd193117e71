// Finds the echoes of blocks that have lost their marks, and so are only known by their dates.
import ./background { Background }
import ./echoes {
  are_cut_from, Echo, echo_by_dates, follow_reservations, is_alone, lists, lists_under,
  nights_echoed, nights_where, Separated, show_all,
}
import ./entries { is_unchanged, nights_shown, nights_shown_twice }
import ./nights { covers, Nights }
import ./remembered_echoes { unseen_echoes }
import ./snapshots { Entry, Snapshot }
import ./stays { Day, Stay, stay_between }

// Takes out the copies of blocks that have lost their marks. A block explains only one copy of each
// of its nights, so a second one is a double booking.
pub fn without_blocks(so_far: Separated, snapshot: Snapshot, background: Background) -> Separated {
  claim result.is_worded_by(so_far.own) and result.has_none_by_window()
  claim are_cut_from(result.own, so_far.own)
  claim every entry in so_far.own {
    if entry.names_guest { result.own.has(entry) }
  }

  claim every night: Int {
    if night >= snapshot.today {
      if lists(so_far.own, night) {
        lists(result.own, night) or covers(background.blocks, night)
      } else {
        not lists(result.own, night)
      }
    }
  }

  claim every entry in so_far.own {
    every night: Int {
      if so_far.leaves_echo(snapshot, background, entry, night) {
        not lists(result.own, night) and echo_by_dates(result.echoes, night)
      }
    }
  }

  claim every entry in so_far.own {
    every night: Int {
      if night >= snapshot.today and entry.stay.has(night) {
        lists_under(result.own, entry.uid, night) or covers(background.blocks, night)
      }
    }
  }

  today = snapshot.today
  standing = standing_echoes(background, today)
  (expected, uids) = (background.expected(), snapshot.uids())
  known_by_uid =
    expected.filter(own => background.off_sale.has_any_of(own.stay, today) and uids.has(own.uid))
  followed = follow_reservations(expected, so_far.own, today, standing, known_by_uid)
  unlisted = followed.left_over()
  still_own = nights_shown(unlisted.filter(entry => not entry.names_guest))
  prove every night: Int {
    if still_own.has(night) {
      any own in expected { not own.names_guest and own.stay.has(night) }
    }
  }

  direct = directly_marked(so_far)
  marked_nights = nights_echoed(direct)

  // Where a guest and an echo had the very same nights, an entry on them could be either.
  in_doubt =
    Set.of(known_by_uid.filter(own => not own.names_guest).map(own => own.stay.nights_from(today)))
  echoed_before = Set.of(background.echoes.filter_map(echo => {
    is_own_echo = not echo.is_relayed and echo.evidence is not :window
    if is_own_echo { some(echo.entry.stay.nights_from(today)) } else { none }
  })).difference(in_doubt)

  // A reservation that a window has cut short isn't `followed`, but mustn't take over an echo.
  var cut_short = Set<Text>()
  for echo in background.echoes {
    if echo.evidence is :window { cut_short.add(echo.entry.uid) }
  }

  // An echo that's listed again has the first call on its block, whatever the entries' order.
  used_up = nights_shown(so_far.own.filter(entry => is_unchanged(entry, standing, today)))
  unused = background.blocks.filter(block => not used_up.has_rest_of(block, today))
  var uncopied = Set.of(unused.map(block => block.nights_from(today)))
  var separated = Separated {}, undecided = List<Entry>()
  for at, entry in so_far.own {
    invariant every i in 0..at {
      every night: Int {
        if night >= today and so_far.own[i].stay.has(night) {
          separated.own.has(so_far.own[i])
            or undecided.has(so_far.own[i])
            or covers(background.blocks, night)
        }
      }
    }

    invariant every nights in uncopied {
      any block in background.blocks { block.nights_from(today) == nights }
    }

    invariant every night: Int {
      if night >= today {
        if lists(so_far.own[..at], night) {
          lists(separated.own, night) or lists(undecided, night) or covers(background.blocks, night)
        } else {
          not lists(separated.own, night) and not lists(undecided, night)
        }
      }
    }

    invariant every echo: Entry {
      every night: Int {
        if so_far.leaves_echo(snapshot, background, echo, night) {
          not lists(separated.own, night)
            and (if separated.echoes_night(night) {
              not lists(undecided, night)
            } else {
              undecided.count_of(echo) == so_far.own[..at].count_of(echo)
            })
        }
      }
    }

    invariant every echo in separated.echoes {
      echo.evidence is :dates and not echo.is_relayed and so_far.own[..at].has(echo.entry)
    }

    invariant every left in undecided { so_far.own[..at].has(left) }

    // A closure's dates change without the guest beside it having moved.
    rolls = background.rolling_uids.has(entry.uid)
    nights = entry.stay.nights_from(today)
    is_guest = entry.names_guest
      or followed.partner_of(at) is not none
      or (not rolls and has_moved(entry, unlisted, background.echoes, today))
    prove every night: Int {
      if so_far.leaves_echo(snapshot, background, entry, night) { not is_guest }
    }

    if is_guest {
      separated.own.push(entry)
    } else if is_unchanged(entry, standing, today) and not marked_nights.overlaps(entry.stay) {
      separated.echoes.push(Echo { entry, evidence: :dates })
    } else if uncopied.has(nights)
        and not marked_nights.overlaps(entry.stay)
        and ((echoed_before.has(nights) and not cut_short.has(entry.uid))
          or not still_own.overlaps(entry.stay)) {
      _ = uncopied.swap_remove(nights)
      separated.echoes.push(Echo { entry, evidence: :dates })
    } else {
      undecided.push(entry)
    }
  }

  unexplained = nights_explained(so_far, snapshot, background)
    .without(still_reserved(still_own, so_far.own, background.echoes))
    .without(nights_echoed(direct + separated.echoes))

  prove every entry in so_far.own {
    every night: Int {
      if so_far.leaves_echo(snapshot, background, entry, night)
          and not separated.echoes_night(night) {
        not still_own.has(night) and unexplained.has(night) and is_alone(entry, undecided, night)
      }
    }
  }

  separated.add_each_split(undecided, unexplained, today)
  separated
}

// Returns the nights on which a block could explain one of the entries that are left.
fn nights_explained(so_far: Separated, snapshot: Snapshot, background: Background) -> Nights {
  claim every night: Int {
    if night >= snapshot.today and result.has(night) { covers(background.blocks, night) }
  }

  claim every entry in so_far.own {
    every night: Int {
      if so_far.leaves_echo(snapshot, background, entry, night) { result.has(night) }
    }
  }

  today = snapshot.today
  blocks = blocks_and_echoed_parts(background, snapshot, so_far.echoes)

  // A copy from another feed may stand in for part of a block, but isn't an echo of all of it.
  not_copied = so_far.own + directly_marked(so_far).map(echo => echo.entry)
  only_copied = nights_echoed(so_far.echoes)
    .without(blocks_shown(blocks, not_copied, today))
    .without(rest_of_ruled_blocks(background.blocks, not_copied, so_far.echoes, today))
  blocks_shown(blocks, snapshot.entries, today).without(only_copied)
}

// Returns the marked echoes that didn't come by way of another site.
fn directly_marked(so_far: Separated) -> List<Echo> {
  so_far.echoes.filter(echo => echo.evidence is :mark and not echo.is_relayed)
}

// A night that was the site's `own` stays that, unless it was an echo too and is still shown twice.
fn still_reserved(own: Nights, entries: [Entry], earlier: [Echo]) -> Nights {
  claim every night: Int {
    if result.has(night) { own.has(night) }
  }

  shown_twice = nights_shown_twice(entries.filter(entry => not entry.names_guest))
  was_echoed = nights_where(earlier, echo => echo.evidence is :dates)
  Nights.of(own.without(shown_twice).runs + own.without(was_echoed).runs)
}

// Returns the last snapshot's echoes of blocks that the site still has, and so still has to show.
fn standing_echoes(background: Background, today: Day) -> List<Entry> {
  claim every entry in result {
    every night: Int {
      if night >= today and entry.stay.has(night) { covers(background.blocks, night) }
    }
  }

  current = current_nights(background)
  background.echoes.filter_map(echo => {
    is_standing = echo.evidence is :dates and current.has_rest_of(echo.entry.stay, today)
    if is_standing { some(echo.entry) } else { none }
  })
}

// A site may only have imported the nights that it hadn't closed, and have opened the rest since.
// So what it has echoed of a current block counts as a block, even if it's been renamed or joined.
// So does a ruled or remembered echo that wasn't `found` by its UID, if a block would cut it up.
fn blocks_and_echoed_parts(
  background: Background,
  snapshot: Snapshot,
  found: [Echo],
) -> List<Stay> {
  claim every block in background.blocks { result.has(block) }
  claim every night: Int {
    if night >= snapshot.today and covers(result, night) { covers(background.blocks, night) }
  }

  today = snapshot.today
  (current, shown) =
    (current_nights(background), blocks_shown(background.blocks, snapshot.entries, today))
  unseen = unseen_echoes(background, found, today)
    .filter(echo => echo.evidence is :ruling or not echo.is_relayed)
    .map(echo => echo.entry.stay)
  inferred = background.echoes.filter_map(echo => if echo.evidence is :dates {
    some(echo.entry.stay)
  } else {
    none
  })

  background.blocks
    + inferred.flat_map(stay => current.inside(stay))
    + unseen.filter(stay => current.has_rest_of(stay, today) and shown.overlaps(stay))
}

fn current_nights(background: Background) -> Nights {
  Nights.of(background.blocks.filter(block => background.current_blocks.has(block)))
}

// The site may have split a block, or joined it to its own nights. But one that it only shows part
// of wasn't copied, and that part is a double booking.
fn blocks_shown(blocks: [Stay], entries: [Entry], today: Day) -> Nights {
  claim every night: Int {
    if result.has(night) { covers(blocks, night) }
  }

  claim every block in blocks {
    every night: Int {
      if show_all(entries, block, today) and night >= today and block.has(night) {
        result.has(night)
      }
    }
  }

  shown = nights_shown(entries)
  Nights.of(blocks.filter_map(block => copy_shown(shown, block, today)))
}

// An operator may rule on one piece of a split block. Returns the nights of its other pieces.
fn rest_of_ruled_blocks(blocks: [Stay], pieces: [Entry], echoes: [Echo], today: Day) -> Nights {
  ruled = echoes.filter(echo => echo.evidence is :ruling and not echo.is_relayed)
  if ruled.is_empty() { return Nights.of([]) }
  blocks_shown(blocks, pieces + ruled.map(echo => echo.entry), today).without(nights_echoed(ruled))
}

// Whether the entry is one of the `unlisted` reservations with new dates. If it still has all of
// the old ones, or had an echo in it before, the site may only have joined or parted the two.
fn has_moved(entry: Entry, unlisted: [Entry], echoes: [Echo], today: Day) -> Bool {
  claim if result {
    any reservation in unlisted {
      entry.uid != ""
        and entry.uid == reservation.uid
        and reservation.stay.check_out > today
        and not entry.stay.includes(reservation.stay, today)
    }
  }

  before = unlisted.first_where(reservation => reservation.has_same_uid(entry)) else return false
  not before.stay.is_over(today)
    and copy_shown(Nights.of([entry.stay]), before.stay, today) is none
    and not echoes.any(echo => echo.evidence is not :window and echo.entry.has_same_uid(entry))
}

// Returns what's left of `stay` if all of that is shown, and otherwise none. Its past nights may be
// missing, and so may tonight, which has already passed for a site that's further east.
pub fn copy_shown(shown: Nights, stay: Stay, today: Day) -> Stay? {
  claim if result is some(left) {
    stay.check_in <= left.check_in and left.check_out == stay.check_out
  }

  claim if stay.check_out > today and every night: Int {
    if night >= today and stay.has(night) { shown.has(night) }
  } {
    result is some(left) and left.includes(stay, today)
  }

  gap = shown.outside(stay).last() else return stay
  prove covers(shown.outside(stay), gap.check_out - 1)
  if gap.check_out <= today + 1 { stay_between(gap.check_out, stay.check_out) } else { none }
}
