// Tells a site's own reservations from echoes, which are its copies of other channels' stays.
//
// It works night by night, since a site may join an echo and a reservation into one entry.
part echo_terms

import ./entries {
  is_part_of_longer, is_same_by_uid, is_same_or_renamed, is_unchanged, is_unnamed_within,
  nights_shown, nights_shown_twice, parts_of,
}
import ./marks
import ./nights { covers, Nights }
import ./pairing { Pairing }
import ./snapshots { Entry, Snapshot }
import ./stays { Day, Stay, stay_between }

// Why something was taken for an echo.
pub type Evidence =
  | mark     // It has the mark of one of our blocks.
  | dates    // It names no guest, and has the nights of a block that the site had fetched.
  | uid      // It has the UID and the nights of another site's reservation or echo.
  | ruling   // An operator said so.
  | padding  // It names no guest, and only has nights that the site closes beside an echoed block.
  | window   // It names no guest, and only has nights that the site doesn't sell.

// The entry's stay is cut down to the nights that are an echo. A closure is kept as one too, since
// it holds nothing, and may be copied or ruled on in the same ways.
pub data Echo {
  entry: Entry,
  evidence: Evidence,
  is_relayed: Bool = false,  // The site got it, with its UID, from another site's feed.
  is_closure: Bool = false,
}

// Whether it could be a real reservation that only looks like an echo, so that it needs a review if
// its nights are for sale. Padding's and closures' are meant to be.
pub fn Echo.is_inferred(self) -> Bool {
  match @evidence {
    :dates | :uid => true
    :mark | :ruling | :padding | :window => false
  }
}

pub data Separated { own: List<Entry> = [], echoes: List<Echo> = [] }

// What was known before the snapshot came.
pub data Background {
  reservations: List<Entry> = [],     // the site's own, even if they're over but extended
  known_by_uid: List<Entry> = [],     // those whose UIDs are listed, and that a closure could cover
  echoes: List<Echo> = [],            // those in its last snapshot
  blocks: List<Stay> = [],            // those that it had fetched when the snapshot was taken
  current_blocks: Set<Stay> = Set(),  // those of `blocks` that hadn't been withdrawn by then
  earlier_blocks: List<Stay> = [],    // those of `blocks` that it had by its last snapshot too
  elsewhere: List<Entry> = [],        // other sites' reservations and echoes, as they are or were
  rolling_uids: Set<Text> = Set(),    // those that had a closure, and are still partly off sale
  returned: Set<Entry> = Set(),       // the snapshot's copies of the site's own named guests
}

pub fn separate(snapshot: Snapshot, background: Background) -> Separated {
  claim if snapshot.entries.is_empty() { result.own.is_empty() }
  claim result.is_worded_by(snapshot.entries) and result.has_none_by_window()
  claim are_cut_from(result.own, snapshot.entries)

  // A marked copy is never the site's own, and any other night is unless something explains it.
  claim every night: Int {
    if night >= snapshot.today {
      if lists_unmarked(snapshot.entries, night) {
        lists(result.own, night) or background.explains(night)
      } else {
        not lists(result.own, night)
      }
    }
  }

  claim every entry in snapshot.entries {
    every night: Int {
      if night >= snapshot.today and entry.mark is none and entry.stay.has(night) {
        lists_under(result.own, entry.uid, night) or background.explains(night)
      }
    }
  }

  // A copy that's known by its UID is never the site's own.
  claim every night: Int {
    if night >= snapshot.today and lists(result.own, night) {
      any entry in snapshot.entries {
        has_unmarked(entry, night) and not background.knows_copy(entry, snapshot.today)
      }
    }
  }

  // Nor is an unmarked echo of a block, whether it's whole, split or joined.
  claim every entry in snapshot.entries {
    every night: Int {
      if background.only_echoes(snapshot, entry, night) {
        not lists(result.own, night)
          and (echo_by_dates(result.echoes, night) or background.may_be_copy(entry, snapshot.today))
      }
    }
  }

  // A named guest is never taken for an echo because of their dates.
  claim every entry in snapshot.entries {
    if entry.names_guest
        and entry.mark is none
        and not background.may_be_copy(entry, snapshot.today) {
      result.own.has(entry)
    }
  }

  today = snapshot.today
  by_mark = without_marked(snapshot.entries, today)
  marked = by_mark.echoes.map(echo => Echo {
    ..echo,
    is_relayed: background.relays_mark(echo.entry, today),
  })

  // Copies go first, so that they don't use up a block that the site has echoed as well.
  by_uid = without_copies(by_mark.own, background, today)
  so_far = Separated { own: by_uid.own, echoes: marked + by_uid.echoes }

  prove every entry in snapshot.entries {
    every night: Int {
      if background.only_echoes(snapshot, entry, night) {
        if so_far.own.has(entry) {
          so_far.leaves_echo(snapshot, background, entry, night)
        } else {
          not lists(so_far.own, night) and background.may_be_copy(entry, snapshot.today)
        }
      }
    }
  }

  by_dates = without_blocks(so_far, snapshot, background)

  // What's left of a split entry may be a copy too.
  late = without_copies(by_dates.own, background, today)
  rest = without_remembered(late.own, by_uid.echoes + late.echoes, background, snapshot)
  prove background.explains_all_but(so_far.own, by_mark.own, today)
  prove every entry in so_far.own {
    every night: Int {
      if night >= today and lists_under(by_dates.own, entry.uid, night) {
        lists_under(rest.own, entry.uid, night) or background.has_original(night)
      }
    }
  }

  prove every entry in snapshot.entries {
    every night: Int {
      if night >= today and entry.mark is none and entry.stay.has(night) {
        so_far.own.has(entry) or background.has_original(night)
      }
    }
  }

  Separated { own: rest.own, echoes: so_far.echoes + by_dates.echoes + late.echoes + rest.echoes }
}

// Takes out the copies and earlier rulings among `pieces` that were cut after `separate`. It had
// `found` those echoes, and the `others` are the entries that are still as it left them.
pub fn without_known_pieces(
  pieces: [Entry],
  others: [Entry],
  found: [Echo],
  background: Background,
  snapshot: Snapshot,
) -> Separated {
  claim result.is_worded_by(pieces) and result.has_none_by_window()
  claim every piece in result.own { pieces.has(piece) }
  claim every night: Int {
    if night >= snapshot.today and lists(pieces, night) {
      lists(result.own, night) or background.explains(night)
    }
  }

  if pieces.is_empty() { return Separated {} }

  by_uid = without_copies(pieces, background, snapshot.today)
  known = found.filter(echo => echo.evidence is :uid | :ruling) + by_uid.echoes
  rest = without_remembered(by_uid.own, known, background, snapshot, others)
  Separated { own: rest.own, echoes: by_uid.echoes + rest.echoes }
}

pub fn without_marked(entries: [Entry], today: Day) -> Separated {
  claim result.is_worded_by(entries) and result.has_none_by_window()
  claim are_cut_from(result.own, entries)
  claim if entries.is_empty() { result.own.is_empty() }
  claim every entry in entries {
    if entry.mark is none { result.own.has(entry) }
  }

  claim every night: Int {
    if night >= today { lists(result.own, night) == lists_unmarked(entries, night) }
  }

  claim every own in result.own {
    if own.mark is none {
      entries.has(own)
    } else {
      every night: Int {
        if own.stay.has(night) {
          any entry in entries { entry.mark is not none and has_unmarked(entry, night) }
        }
      }
    }
  }

  claim every entry: Entry {
    if entry.mark is none { result.own.count_of(entry) == entries.count_of(entry) }
  }

  claim every night: Int {
    if result.echoes_night(night) {
      any entry in entries { entry.mark is not none and entry.stay.has(night) }
    }
  }

  var separated = Separated {}
  for entry in entries {
    if entry.mark is some(block) {
      // Its summary came with our block, and says nothing about any nights beyond that.
      unnamed = Entry { ..entry, names_guest: false }
      separated.add_split(unnamed, Nights.of([block]), :mark, today)
    } else {
      separated.own.push(entry)
    }
  }

  separated
}

// Whether a marked entry is a copy of another site's echo. If it has the UID that we exported, only
// a summary that isn't ours can show that. It stays a copy even once the original is forgotten.
fn Background.relays_mark(self, entry: Entry, today: Day) -> Bool {
  was_relayed = @echoes.any(
    echo => echo.is_relayed and echo.evidence is :mark and is_unchanged(entry, [echo.entry], today)
  )

  has_our_uid = entry.has_exported_uid()
  was_relayed or @elsewhere.any(original => {
    is_copy_of(entry, original, today)
      and (not has_our_uid
        or (entry.summary == original.summary and entry.summary != marks.block_summary))
  })
}

// Takes out the entries that are known by their UIDs, as when one site imports another's feed. A
// new copy only passes for a reservation that's no longer listed if it has its summary too.
fn without_copies(entries: [Entry], background: Background, today: Day) -> Separated {
  claim result.is_worded_by(entries) and result.has_none_by_window()
  claim every entry in result.own {
    entries.has(entry) and not background.knows_copy(entry, today)
  }

  claim every entry in entries {
    result.own.has(entry) or background.has_original_of(entry, today)
  }

  claim every entry in entries {
    result.own.has(entry) or background.may_be_copy(entry, today)
  }

  claim every entry: Entry {
    result.own.count_of(entry) + result.echoes.count(echo => echo.entry == entry)
      == entries.count_of(entry)
  }

  claim every echo in result.echoes { entries.has(echo.entry) and echo.evidence is not :mark }

  upcoming = background.reservations.filter(own => not own.stay.is_over(today))
  var unlisted = List<Entry>()
  if entries.any(entry => background.is_copy(entry, today)) {
    others = entries.filter(
      entry => not background.returned.has(entry) and not background.is_copy(entry, today)
    )

    unlisted = follow_reservations(upcoming, others, today).left_over()
  }

  settled = settled_among(background.echoes)

  var separated = Separated {}
  for entry in entries {
    is_returned = background.returned.has(entry)
    if find_by_uid(entry, settled, today) is some(echo)
        and (is_returned or not upcoming.any(own => own.has_same_uid(entry))) {
      separated.echoes.push(Echo { ..echo, entry })
    } else if is_returned
        or (background.is_copy(entry, today)
          and not unlisted.any(reservation => could_be_renamed(reservation, entry, today))) {
      separated.echoes.push(Echo { entry, evidence: :uid, is_relayed: true })
    } else {
      separated.own.push(entry)
    }
  }

  separated
}

// Returns the copies and the ruled echoes, which stay echoes for as long as they're listed.
pub fn settled_among(echoes: [Echo]) -> List<Echo> {
  echoes.filter(echo => echo.evidence is :ruling or (echo.evidence is :uid and echo.is_relayed))
}

pub fn find_by_uid(entry: Entry, echoes: [Echo], today: Day) -> read Echo? {
  echoes.first_where(echo => is_same_by_uid(entry, echo.entry, today))
}

// A reservation doesn't become a copy when it moves, even if another site reports that first.
fn Background.is_copy(self, entry: Entry, today: Day) -> Bool {
  @elsewhere.any(original => is_copy_of(entry, original, today)) and not @reserves_uid_of(entry)
}

fn Background.reserves_uid_of(self, entry: Entry) -> Bool {
  @reservations.any(reservation => reservation.has_same_uid(entry))
}

fn could_be_renamed(reservation: Entry, entry: Entry, today: Day) -> Bool {
  is_same_or_renamed(entry, reservation, today) and reservation.summary == entry.summary
}

// Takes out the copies of blocks that have lost their marks. A block explains only one copy of each
// of its nights, so a second one is a double booking.
fn without_blocks(so_far: Separated, snapshot: Snapshot, background: Background) -> Separated {
  claim result.is_worded_by(so_far.own) and result.has_none_by_window()
  claim are_cut_from(result.own, so_far.own)
  claim if so_far.own.is_empty() { result.own.is_empty() }
  claim every entry in so_far.own {
    if entry.names_guest { result.own.has(entry) }
  }

  claim every night: Int {
    if night >= snapshot.today {
      if lists(so_far.own, night) {
        lists(result.own, night) or covers(background.blocks, night)
      } else {
        not lists(result.own, night)
      }
    }
  }

  claim every entry in so_far.own {
    every night: Int {
      if so_far.leaves_echo(snapshot, background, entry, night) {
        not lists(result.own, night) and echo_by_dates(result.echoes, night)
      }
    }
  }

  claim every entry in so_far.own {
    every night: Int {
      if night >= snapshot.today and entry.stay.has(night) {
        lists_under(result.own, entry.uid, night) or covers(background.blocks, night)
      }
    }
  }

  today = snapshot.today
  standing = background.standing_echoes(today)
  followed = follow_reservations(
    background.reservations, so_far.own, today, standing, background.known_by_uid,
  )
  unlisted = followed.left_over()
  still_own = nights_shown(unlisted.filter(entry => not entry.names_guest))
  prove every night: Int {
    if still_own.has(night) {
      any own in background.reservations { not own.names_guest and own.stay.has(night) }
    }
  }

  direct = so_far.directly_marked()
  marked_nights = nights_echoed(direct)

  // Where a guest and an echo had the very same nights, an entry on them could be either.
  in_doubt = Set.of(
    background.known_by_uid
      .filter(own => not own.names_guest)
      .map(own => own.stay.nights_from(today))
  )
  echoed_before = Set.of(background.echoes.filter_map(echo => {
    is_own_echo = not echo.is_relayed and echo.evidence is not :window
    if is_own_echo { some(echo.entry.stay.nights_from(today)) } else { none }
  })).difference(in_doubt)

  // A reservation that a window has cut short isn't `followed`, but mustn't take over an echo.
  var cut_short = Set<Text>()
  for echo in background.echoes {
    if echo.evidence is :window { cut_short.add(echo.entry.uid) }
  }

  // An echo that's listed again has the first call on its block, whatever the entries' order.
  used_up = nights_shown(so_far.own.filter(entry => is_unchanged(entry, standing, today)))
  unused = background.blocks.filter(block => not used_up.has_rest_of(block, today))
  var uncopied = Set.of(unused.map(block => block.nights_from(today)))
  var separated = Separated {}, undecided = List<Entry>()
  for at, entry in so_far.own {
    invariant every i in 0..at {
      every night: Int {
        if night >= today and so_far.own[i].stay.has(night) {
          separated.own.has(so_far.own[i])
            or undecided.has(so_far.own[i])
            or covers(background.blocks, night)
        }
      }
    }

    invariant every nights in uncopied {
      any block in background.blocks { block.nights_from(today) == nights }
    }

    invariant every night: Int {
      if night >= today {
        if lists(so_far.own[..at], night) {
          lists(separated.own, night) or lists(undecided, night) or covers(background.blocks, night)
        } else {
          not lists(separated.own, night) and not lists(undecided, night)
        }
      }
    }

    invariant every echo: Entry {
      every night: Int {
        if so_far.leaves_echo(snapshot, background, echo, night) {
          not lists(separated.own, night)
            and (if separated.echoes_night(night) {
              not lists(undecided, night)
            } else {
              undecided.count_of(echo) == so_far.own[..at].count_of(echo)
            })
        }
      }
    }

    invariant every echo in separated.echoes {
      echo.evidence is :dates and not echo.is_relayed and so_far.own[..at].has(echo.entry)
    }

    invariant every left in undecided { so_far.own[..at].has(left) }

    // A closure's dates change without the guest beside it having moved.
    rolls = background.rolling_uids.has(entry.uid)
    nights = entry.stay.nights_from(today)
    is_guest = entry.names_guest
      or followed.partner_of(at) is not none
      or (not rolls and has_moved(entry, unlisted, background.echoes, today))
    prove every night: Int {
      if so_far.leaves_echo(snapshot, background, entry, night) { not is_guest }
    }

    if is_guest {
      separated.own.push(entry)
    } else if is_unchanged(entry, standing, today) and not marked_nights.overlaps(entry.stay) {
      separated.echoes.push(Echo { entry, evidence: :dates })
    } else if uncopied.has(nights)
        and not marked_nights.overlaps(entry.stay)
        and ((echoed_before.has(nights) and not cut_short.has(entry.uid))
          or not still_own.overlaps(entry.stay)) {
      _ = uncopied.swap_remove(nights)
      separated.echoes.push(Echo { entry, evidence: :dates })
    } else {
      undecided.push(entry)
    }
  }

  unexplained = so_far.nights_explained(snapshot, background)
    .without(still_reserved(still_own, so_far.own, background.echoes))
    .without(nights_echoed(direct + separated.echoes))

  prove every entry in so_far.own {
    every night: Int {
      if so_far.leaves_echo(snapshot, background, entry, night)
          and not separated.echoes_night(night) {
        not still_own.has(night) and unexplained.has(night) and is_alone(entry, undecided, night)
      }
    }
  }

  separated.add_each_split(undecided, unexplained, today)
  separated
}

// Returns the nights on which a block could explain one of the entries that are left.
fn Separated.nights_explained(self, snapshot: Snapshot, background: Background) -> Nights {
  claim every night: Int {
    if night >= snapshot.today and result.has(night) { covers(background.blocks, night) }
  }

  claim every entry in @own {
    every night: Int {
      if @leaves_echo(snapshot, background, entry, night) { result.has(night) }
    }
  }

  today = snapshot.today
  blocks = background.blocks_and_remnants(snapshot, @echoes)

  // A copy from another feed may stand in for part of a block, but isn't an echo of all of it.
  not_copied = @own + @directly_marked().map(echo => echo.entry)
  only_copied = nights_echoed(@echoes)
    .without(blocks_shown(blocks, not_copied, today))
    .without(rest_of_ruled_blocks(background.blocks, not_copied, @echoes, today))
  blocks_shown(blocks, snapshot.entries, today).without(only_copied)
}

// Returns the marked echoes that didn't come by way of another site.
fn Separated.directly_marked(self) -> List<Echo> {
  @echoes.filter(echo => echo.evidence is :mark and not echo.is_relayed)
}

// A night that was the site's `own` stays that, unless it was an echo too and is still shown twice.
fn still_reserved(own: Nights, entries: [Entry], earlier: [Echo]) -> Nights {
  claim every night: Int {
    if result.has(night) { own.has(night) }
  }

  shown_twice = nights_shown_twice(entries.filter(entry => not entry.names_guest))
  was_echoed = nights_where(earlier, echo => echo.evidence is :dates)
  Nights.of(own.without(shown_twice).runs + own.without(was_echoed).runs)
}

// Returns the last snapshot's echoes of blocks that the site still has, and so still has to show.
fn Background.standing_echoes(self, today: Day) -> List<Entry> {
  claim every entry in result {
    every night: Int {
      if night >= today and entry.stay.has(night) { covers(@blocks, night) }
    }
  }

  current = @current_nights()
  @echoes.filter_map(echo => {
    is_standing = echo.evidence is :dates and current.has_rest_of(echo.entry.stay, today)
    if is_standing { some(echo.entry) } else { none }
  })
}

// A site may only have imported the nights that it hadn't closed, and have opened the rest since.
// So what it has echoed of a current block counts as a block, even if it's been renamed or joined.
// So does a ruled or remembered echo that wasn't `found` by its UID, if a block would cut it up.
fn Background.blocks_and_remnants(self, snapshot: Snapshot, found: [Echo]) -> List<Stay> {
  claim every block in @blocks { result.has(block) }
  claim every night: Int {
    if night >= snapshot.today and covers(result, night) { covers(@blocks, night) }
  }

  today = snapshot.today
  (current, shown) = (@current_nights(), blocks_shown(@blocks, snapshot.entries, today))
  unseen = @unseen_echoes(found, today)
    .filter(echo => echo.evidence is :ruling or not echo.is_relayed)
    .map(echo => echo.entry.stay)
  inferred =
    @echoes.filter_map(echo => if echo.evidence is :dates { some(echo.entry.stay) } else { none })
  @blocks
    + inferred.flat_map(stay => current.inside(stay))
    + unseen.filter(stay => current.has_rest_of(stay, today) and shown.overlaps(stay))
}

fn Background.current_nights(self) -> Nights {
  Nights.of(@blocks.filter(block => @current_blocks.has(block)))
}

// The site may have split a block, or joined it to its own nights. But one that it only shows part
// of wasn't copied, and that part is a double booking.
fn blocks_shown(blocks: [Stay], entries: [Entry], today: Day) -> Nights {
  claim every night: Int {
    if result.has(night) { covers(blocks, night) }
  }

  claim every block in blocks {
    every night: Int {
      if show_all(entries, block, today) and night >= today and block.has(night) {
        result.has(night)
      }
    }
  }

  shown = nights_shown(entries)
  Nights.of(blocks.filter_map(block => copy_shown(shown, block, today)))
}

// An operator may rule on one piece of a split block. Returns the nights of its other pieces.
fn rest_of_ruled_blocks(blocks: [Stay], pieces: [Entry], echoes: [Echo], today: Day) -> Nights {
  ruled = echoes.filter(echo => echo.evidence is :ruling and not echo.is_relayed)
  if ruled.is_empty() { return Nights.of([]) }
  blocks_shown(blocks, pieces + ruled.map(echo => echo.entry), today).without(nights_echoed(ruled))
}

// Takes the first entry that has each of the `blocked` nights for its echo.
fn Separated.add_each_split(edit self, entries: [Entry], blocked: Nights, today: Day) {
  claim if entries.is_empty() { @own == old @own }
  claim every part in @own { (old @own).has(part) or is_worded_by(part, entries) }
  claim every part in @own { (old @own).has(part) or is_cut_from(part, entries) }
  claim every echo in @echoes { (old @echoes).has(echo) or is_worded_by(echo.entry, entries) }
  claim every echo in @echoes { (old @echoes).has(echo) or echo.evidence is :dates }
  claim every entry in old @own { @own.has(entry) }
  claim every night: Int {
    if night >= today {
      if lists(entries, night) {
        lists(@own, night) or blocked.has(night)
      } else {
        lists(@own, night) == lists(old @own, night)
      }
    }
  }

  claim every echo in old @echoes { @echoes.has(echo) }
  claim every entry in entries {
    every night: Int {
      if night >= today and blocked.has(night) and is_alone(entry, entries, night) {
        lists(@own, night) == lists(old @own, night) and echo_by_dates(@echoes, night)
      }
    }
  }

  claim every entry in entries {
    every night: Int {
      if night >= today and entry.stay.has(night) {
        lists_under(@own, entry.uid, night) or blocked.has(night)
      }
    }
  }

  var seen = Nights.of([])
  for at, entry in entries {
    invariant every night: Int { seen.has(night) == lists(entries[..at], night) }

    invariant every only in entries {
      every night: Int {
        if night >= today and blocked.has(night) and is_alone(only, entries, night) {
          lists(@own, night) == lists(old @own, night)
            and (echo_by_dates(@echoes, night) or not lists(entries[..at], night))
        }
      }
    }

    @add_split(entry, Nights.of(blocked.inside(entry.stay)).without(seen), :dates, today)
    seen = Nights.of(seen.runs + [entry.stay])
  }
}

// Takes out the earlier copies and ruled echoes that weren't `found` by their UIDs, as when the
// site has renamed them. A reservation may be among the `others`, which are left alone.
fn without_remembered(
  entries: [Entry],
  found: [Echo],
  background: Background,
  snapshot: Snapshot,
  others: [Entry] = [],
) -> Separated {
  claim result.is_worded_by(entries) and result.has_none_by_window()
  claim every entry in result.own { entries.has(entry) }
  claim background.explains_all_but(result.own, entries, snapshot.today)

  claim every entry in entries {
    if entry.names_guest {
      result.own.has(entry) or background.may_be_copy(entry, snapshot.today)
    }
  }

  today = snapshot.today
  var remembered = background.unseen_echoes(found, today)
  if remembered.is_empty() { return Separated { own: copy entries } }

  followed = follow_reservations(background.reservations, others + entries, today)
  unlisted = followed.left_over()
  still_own = nights_shown(unlisted.filter(entry => not entry.names_guest))
  cut_up = echoes_cut_up(remembered, entries, snapshot, background)
  var separated = Separated {}
  for at, entry in entries {
    invariant every echo in remembered {
      background.echoes.has(echo) and echo.evidence is :uid | :ruling
    }

    // An entry with a reservation's UID, or only reservations' nights, isn't a renamed echo.
    may_be_renamed = not unlisted.any(reservation => reservation.has_same_uid(entry))
      and not still_own.has_rest_of(entry.stay, today)
    found_at = remembered.find_where(echo => {
      is_same_or_renamed(entry, echo.entry, today)
        and (may_be_renamed or echo.entry.has_same_uid(entry))
    })

    if followed.partner_of(others.size + at) is not none {
      separated.own.push(entry)
    } else if found_at is some(position) {
      separated.echoes.push(Echo { ..remembered.remove(position), entry, is_relayed: false })
    } else if cut_up.first_where(echo => is_unnamed_within(entry, echo.entry, today))
        is some(echo) {
      separated.echoes.push(Echo { ..echo, entry, is_relayed: false })
    } else {
      separated.own.push(entry)
    }
  }

  separated
}

// Returns those of the `remembered` echoes that are still listed in full, but may be in `pieces`. A
// block that left one whole last time cuts it up once no reservation shares their nights.
fn echoes_cut_up(
  remembered: [Echo],
  pieces: [Entry],
  snapshot: Snapshot,
  background: Background,
) -> List<Echo> {
  claim every echo in result { remembered.has(echo) }

  (blocked, today) = (Nights.of(background.earlier_blocks), snapshot.today)
  remembered.filter(echo => {
    whole = echo.entry
    if not blocked.overlaps(whole.stay) { return false }
    if not snapshot.entries.any(event => is_unnamed_within(whole, event, today)) { return false }

    // A piece may only reach past it if the window is about to cut that off.
    background.rolling_uids.has(whole.uid) or pieces.all(piece => {
      not piece.stay.overlaps(whole.stay)
        or piece.uid != whole.uid
        or is_unnamed_within(piece, whole, today)
    })
  })
}

// Returns the last snapshot's copies and ruled echoes that aren't among those already `found`.
fn Background.unseen_echoes(self, found: [Echo], today: Day) -> List<Echo> {
  // One that's found under a new UID may be an earlier one renamed, if it has that one's summary.
  uids = Set.of(@echoes.map(echo => echo.entry.uid))
  renamed = found.filter(again => not uids.has(again.entry.uid))
  @echoes.filter(echo => {
    echo.evidence is :uid | :ruling
      and not found.any(
        again => repeats_with_evidence(again, echo, today) and again.entry.uid == echo.entry.uid
      )
      and not renamed.any(
        again => repeats_with_evidence(again, echo, today)
          and again.entry.summary == echo.entry.summary
      )
  })
}

// Whether it's the echo from `before`, perhaps renamed, and has the same evidence.
fn repeats_with_evidence(again: Echo, before: Echo, today: Day) -> Bool {
  again.evidence == before.evidence and is_same_or_renamed(again.entry, before.entry, today)
}

spec fn Background.has_original_of(self, entry: Entry, today: Day) -> Bool {
  @returned.has(entry)
    or (any original in @elsewhere { is_copy_of(entry, original, today) })
    or any echo in @echoes {
      echo.evidence is :uid | :ruling and is_same_or_renamed(entry, echo.entry, today)
    }
}

// Two sites may both use a short UID such as "17". And a copy never says more than its original,
// though the same words may name a guest on only one of the sites.
pub fn is_copy_of(entry: Entry, original: Entry, today: Day) -> Bool {
  entry.stay.has_same_nights(original.stay, today)
    and entry.has_same_uid(original)
    and (entry.uid.has('@') or entry.uid.size >= 16)
    and (original.names_guest or not entry.names_guest or entry.summary == original.summary)
}

// Pairs reservations with the entries that still list them. What was real once stays real, but
// a `standing` echo isn't a reservation under a new UID.
fn follow_reservations(
  reservations: [Entry],
  entries: [Entry],
  today: Day,
  standing: [Entry] = [],
  known_by_uid: [Entry] = [],
) -> Pairing {
  claim result.earlier == reservations and result.later == entries
  claim every at, entry in entries {
    if result.partner_of(at) is not none {
      any own in reservations {
        own.stay.matches(entry.stay, today) and (own.has_same_uid(entry) or not own.names_guest)
      }
    }
  }

  // One that's part of a longer entry with its UID hasn't been renamed.
  not_renamed = Set.of(
    reservations.filter(own => entries.any(entry => is_part_of_longer(own, entry))) + known_by_uid
  )

  var pairing = Pairing(copy reservations, copy entries)
  pairing.pair_where((a, b) => a.stay.has_same_nights(b.stay, today) and a.has_same_uid(b))
  pairing.pair_where((a, b) => {
    a.stay.has_same_nights(b.stay, today)
      and not a.names_guest
      and not b.names_guest
      and not is_unchanged(b, standing, today)
      and not not_renamed.has(a)
  })

  pairing
}

// Whether the entry is one of the `unlisted` reservations with new dates. If it still has all of
// the old ones, or had an echo in it before, the site may only have joined or parted the two.
fn has_moved(entry: Entry, unlisted: [Entry], echoes: [Echo], today: Day) -> Bool {
  claim if result {
    any reservation in unlisted {
      entry.uid != ""
        and entry.uid == reservation.uid
        and reservation.stay.check_out > today
        and not entry.stay.includes(reservation.stay, today)
    }
  }

  before = unlisted.first_where(reservation => reservation.has_same_uid(entry)) else return false
  not before.stay.is_over(today)
    and copy_shown(Nights.of([entry.stay]), before.stay, today) is none
    and not echoes.any(echo => echo.evidence is not :window and echo.entry.has_same_uid(entry))
}

pub fn nights_echoed(echoes: [Echo]) -> Nights {
  claim every night: Int {
    result.has(night) == any echo in echoes { echo.entry.stay.has(night) }
  }

  Nights.of(echoes.map(echo => echo.entry.stay))
}

pub fn nights_where(echoes: [Echo], is_wanted: fn(Echo) -> Bool) -> Nights {
  Nights.of(echoes.filter_map(echo => if is_wanted(echo) { some(echo.entry.stay) } else { none }))
}

// Returns what's left of `stay` if all of that is shown, and otherwise none. Its past nights may be
// missing, and so may tonight, which has already passed for a site that's further east.
pub fn copy_shown(shown: Nights, stay: Stay, today: Day) -> Stay? {
  claim if result is some(left) {
    stay.check_in <= left.check_in and left.check_out == stay.check_out
  }

  claim if stay.check_out > today and every night: Int {
    if night >= today and stay.has(night) { shown.has(night) }
  } {
    result is some(left) and left.includes(stay, today)
  }

  gap = shown.outside(stay).last() else return stay
  prove covers(shown.outside(stay), gap.check_out - 1)
  if gap.check_out <= today + 1 { stay_between(gap.check_out, stay.check_out) } else { none }
}

// Adds the entry's nights that are among `copied` as echoes, and the rest as the site's own.
fn Separated.add_split(edit self, entry: Entry, copied: Nights, evidence: Evidence, today: Day) {
  claim every kept in old @own { @own.has(kept) }
  claim every part in @own { (old @own).has(part) or is_cut_from(part, [entry]) }
  claim every echo in @echoes { (old @echoes).has(echo) or is_worded_by(echo.entry, [entry]) }
  claim every echo in @echoes { (old @echoes).has(echo) or echo.evidence == evidence }
  claim every night: Int {
    if night >= today {
      lists(@own, night)
        == (lists(old @own, night) or (entry.stay.has(night) and not copied.has(night)))
    }
  }

  claim every part in @own {
    (old @own).has(part)
      or (part == Entry { ..entry, stay: part.stay } and every night: Int {
        if part.stay.has(night) { entry.stay.has(night) and not copied.has(night) }
      })
  }

  claim every night: Int {
    if night >= today and entry.stay.has(night) {
      lists_under(@own, entry.uid, night) or copied.has(night)
    }
  }

  claim every other: Entry {
    if other.mark != entry.mark { @own.count_of(other) == (old @own).count_of(other) }
  }

  claim every echo in old @echoes { @echoes.has(echo) }
  claim every night: Int {
    if @echoes_night(night) { (old self).echoes_night(night) or entry.stay.has(night) }
  }

  claim every night: Int {
    if evidence is :dates and night >= today and entry.stay.has(night) and copied.has(night) {
      echo_by_dates(@echoes, night)
    }
  }

  own = copied.outside(entry.stay)
  prove every part in own {
    covers(own, part.check_in) and covers(own, part.check_out - 1)
  }

  prove every part in own {
    entry.stay.has(part.check_in) and entry.stay.has(part.check_out - 1)
  }

  @own.append(parts_of(entry, own, today))
  for part in parts_of(entry, copied.inside(entry.stay), today) {
    @echoes.push(Echo { entry: part, evidence })
  }
}
