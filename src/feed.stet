// What's known about one property's calendar on one site, and how a snapshot changes that.
part departures, feed_background, feed_memory, returns, rulings, sorting
part feed_rules, feed_terms, harms, sorting_proofs

import server/store
import ./background { Background }
import ./block_echoes { copy_shown, without_blocks }
import ./closures {
  closure_uids_after, could_be_closure, could_have_closure, counts_as_closure, has_name,
  rolling_uids, without_closures,
}
import ./copies { find_by_uid, is_copy_of, settled_among, without_copies }
import ./deliveries { after_fetch, Delivery, records_fetch }
import ./echoes {
  are_cut_from, could_continue, could_replace, duplicates, Echo, echo_by_dates, has_unmarked,
  is_cut_from, is_settled, is_worded_by, lists, lists_under, lists_unmarked, nights_where,
  Separated, show_all, shows_block, was_echo,
}
import ./entries { is_part_of_longer, nights_shown }
import ./marked_echoes { with_relays_noted, without_marked }
import ./nights { covers, Nights }
import ./padding {
  ends_beyond_marks, is_beside, looks_like_padding, margins, may_be_reservation, padded_blocks,
  without_padding,
}
import ./remembered_echoes { without_remembered }
import ./snapshots { Entry, Snapshot }
import ./stays { Day, Stay }
import ./tracking { are_numbered, cancellations_of, Change, is_followed, Reservation, track }
import ./windows { Window }

pub type Feed {
  // These three describe the newest snapshot.
  pub readonly taken_at: Moment? = none,
  digest: Text = "",
  pub readonly end_of_sale: Day = stays.last_day,  // the first night beyond its horizon

  // Only reservations hold nights. They're `listed` in the newest snapshot, or else `missing`: they
  // vanished when the feed went suddenly empty, and nobody has accounted for them since.
  pub readonly listed: List<Reservation> = [],
  pub readonly missing: List<Reservation> = [],
  pub readonly echoes: List<Echo> = [],
  last_number: Int = 0,

  // When reservations last went missing, for as long as any is.
  pub readonly empty_since: Moment? = none,

  deliveries: List<Delivery> = [],

  // The latest stays that were canceled, moved from or renamed, since other sites may still copy
  // them.
  former: List<Entry> = [],

  // Likewise, the latest echoes that the site has dropped, or has shown as part of a longer event.
  former_echoes: List<Echo> = [],

  // The echoes that a blank calendar took away along with the reservations. That calendar isn't
  // believed, so they're kept until the site lists anything again, or none is missing.
  blanked_echoes: List<Echo> = [],

  // The blocks that the last calendar to be believed may have padded, since padding outlasts them.
  padded_blocks: List<Stay> = [],

  // The window that the next snapshot will be judged by.
  pub readonly window: Window = windows.always_on_sale,

  // The UIDs of the events that have had a closure, and so may roll on beside a reservation.
  closure_uids: Set<Text> = Set(),

  // The stays that have just ended, since they may still be extended.
  departed: List<Reservation> = [],
}
  claim every method {
    if (old self).is_numbered() { @is_numbered() }
  }

pub Feed is Equal

pub Feed is store.Row {
  version = 2
  fn upgrade(take old: FeedV1) -> Feed {
    is_held = old.empty_since is not none
    Feed {
      taken_at: old.taken_at,
      digest: old.digest,
      listed: if is_held { [] } else { old.reservations },
      missing: if is_held { old.reservations } else { [] },
      echoes: old.echoes,
      last_number: old.last_number,
      empty_since: old.empty_since,
      deliveries: old.deliveries,
      former: old.former,
    }
  }
}

// A feed as it was saved when its reservations were either all listed or all missing.
data FeedV1 {
  taken_at: Moment? = none,
  digest: Text = "",
  reservations: List<Reservation> = [],
  echoes: List<Echo> = [],
  last_number: Int = 0,
  empty_since: Moment? = none,
  deliveries: List<Delivery> = [],
  former: List<Entry> = [],
}

pub FeedV1 is store.Row

pub fn Feed.new() -> Feed {
  claim result.is_numbered()

  Feed {}
}

// A snapshot is `held` if any reservation is missing after it, and `conflicting` if another one was
// taken at the same time.
pub type Outcome = applied | held | repeated | stale | conflicting

pub data Receipt { outcome: Outcome, changes: List<Change> = [] }

pub fn Feed.apply(edit self, snapshot: Snapshot, elsewhere: Elsewhere) -> Receipt {
  // Only a snapshot that's newer than every one before it changes anything.
  claim if old @taken_at is some(newest) and snapshot.taken_at <= newest {
    identical(self, old self) and result.outcome is :repeated | :stale | :conflicting
  } else {
    @taken_at == some(snapshot.taken_at) and result.outcome is :applied | :held
  }

  claim if result.outcome is :applied | :held {
    (result.outcome is :held) == (not @missing.is_empty())
      and @frees_nothing_unconfirmed(old self, snapshot)
      and @lists_no_echo(old self, snapshot, elsewhere)
      and @lists_every_reservation(old self, snapshot, elsewhere)
      and @remembers_blocks(old self, snapshot)
  }

  claim if result.outcome is :applied | :held { @doubts_only_blanks(old self, snapshot) }
  claim if result.outcome is :applied | :held { @keeps_to_window(old self, snapshot) }
  claim if result.outcome is :applied | :held {
    reports_cancellations(result.changes, old self, snapshot)
      and @has_only_own_words(old self, snapshot, result.changes)
  }

  if @taken_at is some(newest) and snapshot.taken_at <= newest {
    if snapshot.taken_at < newest { return Receipt { outcome: :stale } }
    return Receipt { outcome: if snapshot.digest == @digest { :repeated } else { :conflicting } }
  }

  @retire_ended(snapshot.today)
  @departed.retain(ended => snapshot.may_extend(ended.entry))
  before = @reserved()
  canceled = @take_out_canceled(snapshot)
  prove reports_cancellations(canceled, old self, snapshot)
  prove every own: Entry {
    @has_just_ended(own, snapshot) == (old self).has_just_ended(own, snapshot)
  }

  prove every uid: Text {
    @is_extended_uid(uid, snapshot) == (old self).is_extended_uid(uid, snapshot)
  }

  prove every entry in snapshot.entries {
    if (old self).knows_copy(entry, elsewhere, snapshot) { @knows_copy(entry, elsewhere, snapshot) }
  }

  prove every entry in snapshot.entries {
    every night: Int {
      if (old self).only_echoes(snapshot, elsewhere, entry, night) {
        @only_echoes(snapshot, elsewhere, entry, night)
      }
    }
  }

  prove every night: Int {
    @could_close(night, snapshot) == (old self).could_close(night, snapshot)
  }

  prove every uid: Text {
    @is_exempt_uid(uid, snapshot) == (old self).is_exempt_uid(uid, snapshot)
  }

  prove every entry in snapshot.entries {
    every block: Stay {
      if (old self).only_pads(snapshot, elsewhere, entry, block) {
        @only_pads(snapshot, elsewhere, entry, block)
      }
    }
  }

  own = @take_out_echoes(snapshot, elsewhere)
  prove own.is_empty() or is_cut_from(own[0], snapshot.entries)
  prove (old self).leaves_out_echoes(own, @echoes, snapshot, elsewhere)
  prove (old self).leaves_out_padding(own, snapshot, elsewhere)
  prove (old self).finds_closures(own, @echoes, snapshot)
  changes = @update_reservations(own, snapshot) + canceled
  prove @listed_entries() == own
  prove @frees_nothing_unconfirmed(old self, snapshot)
  @remember_vacated(before, snapshot.today)
  off_sale = @window.off_sale(snapshot.day)
  (missing, ended) = (entries_of(@missing), entries_of(@departed))
  @closure_uids = closure_uids_after(@closure_uids, snapshot, off_sale, @echoes, missing, ended)

  @taken_at = snapshot.taken_at
  @digest = snapshot.digest
  @end_of_sale = @window.end_of_sale(snapshot.day)
  Receipt { outcome: if @missing.is_empty() { :applied } else { :held }, changes }
}

pub fn Feed.set_window(edit self, window: Window) { @window = window }

pub fn Feed.reservation_count(self) -> Int { @listed.size + @missing.size }

// Returns the missing reservations that aren't over. The rest stay saved until the next upload, but
// need no confirmation.
pub fn Feed.still_missing(self, today: Day) -> List<Reservation> {
  @missing.filter(reservation => not reservation.entry.stay.is_over(today))
}

// Returns `empty_since`, if a confirmation would free any night.
pub fn Feed.held_since(self, today: Day) -> Moment? {
  if @still_missing(today).is_empty() { none } else { @empty_since }
}

// Cancels the missing reservations. Returns none, and changes nothing, unless `since`, which is
// what the operator was shown, is when any last went missing.
pub fn Feed.confirm_empty(edit self, since: Moment, today: Day) -> List<Change>? {
  claim if old @empty_since == some(since) {
    result is not none and @missing.is_empty() and @empty_since is none
  } else {
    result is none and identical(self, old self)
  }

  // It frees the missing reservations' nights, and no others.
  claim if result is not none {
    @listed == (old @listed).filter(reservation => reservation.entry.stay.check_out > today)
  }

  claim if result is not none {
    every night: Int {
      if night >= today { @holds(night) == (old self).lists(night) }
    }
  }

  claim if result is some(changes) {
    changes
      == (old @missing)
        .filter(reservation => reservation.entry.stay.check_out > today)
        .map(reservation => Change { kind: :canceled, reservation })
  }

  claim @echoes == old @echoes and @deliveries == old @deliveries
  claim @taken_at == old @taken_at and @digest == old @digest

  if @empty_since != some(since) { return none }
  @retire_ended(today)
  before = @reserved()
  changes = cancellations_of(replace(edit @missing, []))
  @empty_since = none
  @blanked_echoes.clear()
  @remember_vacated(before, today)
  changes
}

// Returns the stays that the site itself shows as closed, without naming a guest. It's sent no
// blocks for those nights, since an echo of one would look just like the reservation, and keep it
// alive after it was canceled.
pub fn Feed.unnamed_stays(self) -> List<Stay> {
  claim every night: Int { covers(result, night) == @closes_unnamed(night) }

  unnamed = @listed.filter(reservation => not reservation.entry.names_guest)
  unnamed.map(reservation => reservation.entry.stay)
}

// Notes that the site has fetched a calendar of `blocks`. Returns false if that's nothing new.
pub fn Feed.record_fetch(edit self, blocks: [Stay], now: Moment, today: Day) -> Bool {
  claim @is_after_fetch(old self, blocks, now, today)
  claim result == not identical(self, old self)

  updated = after_fetch(@deliveries, blocks, now, today)
  is_news = updated != @deliveries
  @deliveries = updated
  is_news
}

fn Feed.reserved(self) -> List<Entry> {
  claim every entry: Entry { result.has(entry) == @has_reservation(entry) }

  entries_of(@listed) + entries_of(@missing)
}

fn entries_of(reservations: [Reservation]) -> List<Entry> {
  reservations.map(reservation => reservation.entry)
}

// This comes before anything is matched, so that no other entry can carry one of them on.
fn Feed.take_out_canceled(edit self, snapshot: Snapshot) -> List<Change> {
  canceled = (@listed + @missing).filter(reservation => snapshot.cancels(reservation.entry))
  @listed.retain(reservation => not snapshot.cancels(reservation.entry))
  @missing.retain(reservation => not snapshot.cancels(reservation.entry))
  cancellations_of(canceled)
}

// Records the snapshot's echoes, and returns the site's own entries.
fn Feed.take_out_echoes(edit self, snapshot: Snapshot, elsewhere: Elsewhere) -> List<Entry> {
  proved require @is_ready_for(snapshot)

  claim are_cut_from(result, snapshot.entries)
  claim (old self).leaves_out_echoes(result, @echoes, snapshot, elsewhere)
  claim (old self).leaves_out_padding(result, snapshot, elsewhere)
  claim (old self).keeps_reservations(result, snapshot, elsewhere, @is_empty_with(result, snapshot))
  claim (old self).finds_closures(result, @echoes, snapshot)
  claim every entry in result { is_worded_by(entry, snapshot.entries) }
  claim every echo in @echoes { is_worded_by(echo.entry, snapshot.entries) }
  claim @remembers_blocks(old self, snapshot)
  claim every echo in @blanked_echoes {
    snapshot.entries.is_empty() and @reservation_count() > 0 and (old self).had_unruled(echo)
  }

  sorted = @sort(snapshot, elsewhere)
  @blanked_echoes = @echoes_blanked_by(snapshot)
  if @blanked_echoes.is_empty() { @padded_blocks = sorted.padded_blocks }
  @set_echoes(sorted.echoes, snapshot.entries + ends_beyond_marks(snapshot))
  @forget_withdrawn(snapshot)
  sorted.own
}

// Brings the reservations up to date with the site's `own` entries in the snapshot.
fn Feed.update_reservations(edit self, own: [Entry], snapshot: Snapshot) -> List<Change> {
  proved require @is_ready_for(snapshot)

  claim @accounts_for(result, old self)
  claim @listed.size == own.size and every at in 0..own.size { @listed[at].entry == own[at] }
  claim if @is_empty_with(own, snapshot) {
    every reservation in old @listed {
      @missing.has(reservation) or is_followed(reservation, @listed, snapshot.today)
    }
  }

  claim every reservation in old @missing {
    @missing.has(reservation) or is_followed(reservation, @listed, snapshot.today)
  }

  claim every reservation in @missing {
    (old @missing).has(reservation)
      or (@is_empty_with(own, snapshot) and (old @listed).has(reservation))
  }

  claim if own.is_empty() and (old self).reservation_count() > 0 { not @missing.is_empty() }
  claim @is_dated(old self, snapshot)

  is_empty = @is_left_empty(own, snapshot)
  known = @listed + @resumed_by(own, snapshot.today)
  tracked = track(known, own, snapshot.today, @last_number, @missing, is_empty)
  were_missing = Set.of(@missing)
  if tracked.missing.any(reservation => not were_missing.has(reservation)) {
    @empty_since = snapshot.taken_at
  } else if tracked.missing.is_empty() {
    @empty_since = none
  }

  @listed = tracked.reservations
  @missing = tracked.missing
  @last_number = tracked.last_number
  tracked.changes
}
