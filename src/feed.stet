// What's known about one property's calendar on one site.
import server/store
import ./deliveries { after_fetch, Delivery }
import ./echoes {
  Background, copy_shown, Echo, lists_unmarked, nights_echoed, nights_shown, separate,
}
import ./nights { covers }
import ./snapshots { Entry, Snapshot }
import ./stays { Day, Stay }
import ./tracking { Change, Reservation, track }

const max_former_kept = 1000

pub type Feed {
  // These two describe the newest snapshot.
  pub readonly taken_at: Moment? = none,
  digest: Text = "",

  // Only reservations hold nights.
  pub readonly reservations: List<Reservation> = [],
  pub readonly echoes: List<Echo> = [],
  last_number: Int = 0,

  // When the site stopped listing any reservation, while that waits for an operator to confirm it.
  pub readonly empty_since: Moment? = none,

  deliveries: List<Delivery> = [],

  // The latest stays that were canceled or moved from, since other sites may still copy them.
  former: List<Entry> = [],
}

pub Feed is store.Row
pub Feed is Equal

pub fn Feed.new() -> Feed { Feed {} }

pub spec fn Feed.holds(self, night: Int) -> Bool {
  any reservation in @reservations { reservation.entry.stay.has(night) }
}

// Whether the site itself shows the night as taken, without naming a guest.
pub spec fn Feed.closes_unnamed(self, night: Int) -> Bool {
  @empty_since is none and any reservation in @reservations {
    reservation.entry.stay.has(night) and not reservation.entry.names_guest
  }
}

// A snapshot is `held` if it's suddenly empty, and `conflicting` if another one was taken at the
// same time.
pub type Outcome = applied | held | repeated | stale | conflicting

pub data Receipt { outcome: Outcome, changes: List<Change> = [] }

// `elsewhere` is the `originals` of the property's other feeds.
pub fn Feed.apply(edit self, snapshot: Snapshot, elsewhere: [Entry]) -> Receipt {
  // Only a snapshot that's newer than every one before it changes anything.
  claim if old @taken_at is some(newest) and snapshot.taken_at <= newest {
    identical(self, old self) and result.outcome is :repeated | :stale | :conflicting
  } else {
    @taken_at == some(snapshot.taken_at) and result.outcome is :applied | :held
  }

  // An empty snapshot only drops reservations that are over, or that it lists as canceled.
  claim if snapshot.entries.is_empty() {
    every reservation in old @reservations {
      @reservations.has(reservation)
        or reservation.entry.stay.check_out <= snapshot.today
        or snapshot.canceled_uids.has(reservation.entry.uid)
    }
  }

  // Nor can any other snapshot leave the feed with no reservations.
  claim if @reservations.is_empty() {
    every reservation in old @reservations {
      reservation.entry.stay.check_out <= snapshot.today
        or snapshot.canceled_uids.has(reservation.entry.uid)
    }
  }

  // While a feed awaits confirmation, a reservation whose site says nothing of it isn't dropped.
  claim if old @empty_since is not none {
    every reservation in old @reservations {
      (any kept in @reservations { kept.number == reservation.number })
        or reservation.entry.stay.check_out <= snapshot.today
        or snapshot.canceled_uids.has(reservation.entry.uid)
    }
  }

  // The feed holds no night that the site doesn't list, or only lists in a marked copy. It holds
  // every other, unless the site could have copied that from somewhere.
  claim if result.outcome is :applied {
    every night: Int {
      if night >= snapshot.today {
        if lists_unmarked(snapshot.entries, night) {
          @holds(night) or (old self).background(snapshot.taken_at, elsewhere).explains(night)
        } else {
          not @holds(night)
        }
      }
    }
  }

  // Each named guest in a newer snapshot is a reservation, unless their UID shows a copy.
  claim if @taken_at != old @taken_at {
    every entry in snapshot.entries {
      if entry.names_guest
          and entry.mark is none
          and not (old self).background(snapshot.taken_at, elsewhere).knows_uid(entry.uid) {
        any reservation in @reservations { reservation.entry == entry }
      }
    }
  }

  if @taken_at is some(newest) and snapshot.taken_at <= newest {
    if snapshot.taken_at < newest { return Receipt { outcome: :stale } }
    return Receipt { outcome: if snapshot.digest == @digest { :repeated } else { :conflicting } }
  }

  @taken_at = snapshot.taken_at
  @digest = snapshot.digest

  @forget_ended(snapshot.today)
  separated = separate(snapshot, @background(snapshot.taken_at, elsewhere))
  @echoes = separated.echoes
  @forget_withdrawn(snapshot)

  // Echoes don't count, or they'd hide that the site has lost all of its own reservations.
  if separated.own.is_empty()
      and not @reservations.all(reservation => snapshot.canceled_uids.has(reservation.entry.uid)) {
    @empty_since = @empty_since else snapshot.taken_at
    return Receipt { outcome: :held }
  }

  Receipt { outcome: :applied, changes: @follow(separated.own, snapshot.today) }
}

// Cancels the reservations of a feed that's suddenly empty. Returns none, and changes nothing,
// unless the feed has been empty ever since `since`, which is what the operator was shown.
pub fn Feed.confirm_empty(edit self, since: Moment, today: Day) -> List<Change>? {
  claim if old @empty_since == some(since) {
    result is not none and @reservations.is_empty() and @empty_since is none
  } else {
    result is none and identical(self, old self)
  }

  if @empty_since != some(since) { return none }
  @forget_ended(today)
  @follow([], today)
}

pub type Verdict = echo | reservation
pub type RulingError = no_such_entry | has_mark | feed_is_empty

// Settles what an entry is, for as long as the site goes on listing it.
pub fn Feed.rule(edit self, uid: Str, stay: Stay, verdict: Verdict, today: Day) -> List<Change> {
  // Its reservations aren't listed any more, and only `confirm_empty` may cancel them.
  if @empty_since is not none { fail RulingError.feed_is_empty }

  var own = @entries()
  as_reservation = own.find_where(entry => entry.uid == uid and entry.stay == stay)
  as_echo = @echoes.find_where(echo => echo.entry.uid == uid and echo.entry.stay == stay)
  match (verdict, as_reservation, as_echo) {
    (_, none, none) => fail RulingError.no_such_entry
    (:echo, some(at), _) => @echoes.push(Echo { entry: own.remove(at), evidence: :ruling })
    (:reservation, some(_), none) => {}
    (_, _, some(at)) if @echoes[at].evidence is :mark => fail RulingError.has_mark
    (:echo, none, some(at)) => @echoes[at].evidence = :ruling
    (:reservation, _, some(at)) => own.push(@echoes.remove(at).entry)
  }

  @set_reservations(own, today)
}

// Returns the stays that the site itself shows as closed, without naming a guest. It's sent no
// blocks for those nights, since an echo of one would look just like the reservation, and keep it
// alive after it was canceled.
pub fn Feed.unnamed_stays(self) -> List<Stay> {
  claim every night: Int { covers(result, night) == @closes_unnamed(night) }

  if @empty_since is not none { return [] }
  unnamed = @reservations.filter(reservation => not reservation.entry.names_guest)
  unnamed.map(reservation => reservation.entry.stay)
}

// Notes that the site has fetched a calendar of `blocks`. Returns false if that's nothing new.
pub fn Feed.record_fetch(edit self, blocks: [Stay], now: Moment, today: Day) -> Bool {
  updated = after_fetch(@deliveries, blocks, now, today)
  is_news = updated != @deliveries
  @deliveries = updated
  is_news
}

// Returns what other sites may have copied from this one.
pub fn Feed.originals(self) -> List<Entry> { @entries() + @former }

fn Feed.entries(self) -> List<Entry> { @reservations.map(reservation => reservation.entry) }

fn Feed.background(self, taken_at: Moment, elsewhere: [Entry]) -> Background {
  claim result.echoes == @echoes and result.elsewhere == elsewhere

  // The site can only have copied the blocks that it had been sent by then.
  claim every block in result.blocks {
    any delivery in @deliveries { delivery.block == block and delivery.sent_at - taken_at < 1s }
  }

  Background {
    reservations: @entries(),
    echoes: @echoes,
    blocks: @deliveries
      .filter(delivery => delivery.was_sent_by(taken_at))
      .map(delivery => delivery.block),
    elsewhere: copy elsewhere,
  }
}

// A withdrawn block explains echoes for as long as the site goes on showing it. After that, the
// site may sell the same nights.
fn Feed.forget_withdrawn(edit self, snapshot: Snapshot) {
  shown = nights_shown(snapshot.entries)
  echoed = nights_echoed(@echoes)
  @deliveries = @deliveries.filter_map(delivery => {
    if not delivery.was_withdrawn_before(snapshot.taken_at) { return some(delivery) }
    block = try copy_shown(shown, delivery.block, snapshot.today)
    if echoed.overlaps(block) { Delivery { ..delivery, block } } else { none }
  })
}

// A stay that's over has ended, and wasn't canceled.
fn Feed.forget_ended(edit self, today: Day) {
  @reservations.retain(reservation => not reservation.entry.stay.is_over(today))
  @former.retain(entry => not entry.stay.is_over(today))
}

// Makes the reservations match the site's own entries.
fn Feed.follow(edit self, listed: [Entry], today: Day) -> List<Change> {
  claim @reservations.size == listed.size and @empty_since is none and @taken_at == old @taken_at
  claim every at in 0..listed.size { @reservations[at].entry == listed[at] }

  changes = @set_reservations(listed, today)
  @empty_since = none
  @former.append(changes.filter_map(change => change.vacated()))
  @former = copy @former.last_items(max_former_kept)
  changes
}

fn Feed.set_reservations(edit self, entries: [Entry], today: Day) -> List<Change> {
  tracked = track(@reservations, entries, today, @last_number)
  @reservations = tracked.reservations
  @last_number = tracked.last_number
  tracked.changes
}
