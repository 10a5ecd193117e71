// Proves that what would hurt most can't happen over several calls, which also shows that the rules
// for each call fit together. Nothing calls this code.
part of feed

// A site fetches a block, and then any other calendar, as when the stay has been canceled. It goes
// on showing the block, with no mark and under any UIDs. That never takes a night.
pub fn echo_keeps_no_stay_alive(
  block: Stay,
  sent_at: Moment,
  next_blocks: [Stay],
  next_sent_at: Moment,
  first: Snapshot,
  second: Snapshot,
) -> ProofOnly<Bool> {
  proved require sent_at <= first.taken_at < second.taken_at and first.today <= second.today
  proved require only_shows(first, block) and only_shows(second, block)
  claim result

  var feed = Feed()
  _ = feed.record_fetch([block], sent_at, first.today)
  _ = feed.record_fetch(next_blocks, next_sent_at, first.today)
  prove every night: Int {
    if night >= first.today and block.has(night) {
      feed.only_echoes(first, Elsewhere {}, first.entries[0], night)
    }
  }

  _ = feed.apply(first, Elsewhere {})
  spec held_none = feed.holds_none(first.today)
  prove held_none
  prove block.has(block.check_out - 1) and echo_by_dates(feed.echoes, block.check_out - 1)
  prove any kept in feed.deliveries {
    kept.sent_at == sent_at and kept.block.matches(block, first.today)
  }

  prove every own: Entry {
    if feed.reserves(own, second.today) { feed.holds(own.stay.check_out - 1) }
  }

  prove every night: Int {
    if night >= second.today and block.has(night) {
      feed.only_echoes(second, Elsewhere {}, second.entries[0], night)
    }
  }

  _ = feed.apply(second, Elsewhere {})
  proof_only(held_none and feed.holds_none(second.today))
}

spec fn only_shows(snapshot: Snapshot, block: Stay) -> Bool {
  snapshot.entries is [entry]
    and entry.mark is none
    and not entry.names_guest
    and entry.stay.matches(block, snapshot.today)
    and block.check_out > snapshot.today
}

spec fn Feed.holds_none(self, today: Day) -> Bool {
  every night: Int { night < today or not @holds(night) }
}

// No run of blank calendars frees a night that hasn't passed, whatever their times and their order.
pub fn blank_calendars_free_no_night(
  edit feed: Feed,
  blanks: [Snapshot],
  elsewhere: Elsewhere,
  night: Int,
) {
  proved require every blank in blanks {
    blank.entries.is_empty() and blank.canceled_uids.is_empty() and blank.today <= night
  }

  claim if (old feed).holds(night) { feed.holds(night) }

  for blank in blanks { _ = feed.apply(blank, elsewhere) }
}

// A feed goes blank, and then lists any stays at all. If that calendar doesn't have an earlier
// reservation's UID, the feed still holds each of its nights that hasn't passed.
pub fn other_stays_free_no_missing_night(
  edit feed: Feed,
  blank: Snapshot,
  next: Snapshot,
  elsewhere: Elsewhere,
  reservation: Reservation,
  night: Int,
) {
  proved require feed.listed.has(reservation) or feed.missing.has(reservation)
  proved require not (feed.taken_at is some(newest) and blank.taken_at <= newest)
  proved require blank.entries.is_empty() and blank.canceled_uids.is_empty()
  proved require not next.cancels(reservation.entry)
  proved require every entry in next.entries { not entry.has_same_uid(reservation.entry) }
  proved require reservation.entry.stay.has(night) and max(blank.today, next.today) <= night
  claim feed.holds(night)

  _ = feed.apply(blank, elsewhere)
  _ = feed.apply(next, elsewhere)
}

// A site loses all of its reservations, named or not, but goes on listing the nights that it
// doesn't sell. That frees no night of a reservation, unless the site has reused its UID.
pub fn closures_hide_no_empty_feed(
  edit feed: Feed,
  snapshot: Snapshot,
  elsewhere: Elsewhere,
  reservation: Reservation,
  night: Int,
) {
  proved require feed.listed.has(reservation) or feed.missing.has(reservation)
  proved require reservation.entry.stay.has(night) and snapshot.today <= night
  proved require not snapshot.cancels(reservation.entry)
  proved require every entry in snapshot.entries {
    is_unsold(entry, feed.window, snapshot) and not entry.has_same_uid(reservation.entry)
  }

  claim feed.holds(night)

  _ = feed.apply(snapshot, elsewhere)
}

spec fn is_unsold(entry: Entry, window: Window, snapshot: Snapshot) -> Bool {
  not entry.names_guest and entry.stay.check_out > snapshot.today and every night: Int {
    if entry.stay.has(night) { window.is_off_sale(night, snapshot.day) }
  }
}
