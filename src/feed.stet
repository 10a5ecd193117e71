// What's known about one property's calendar on one site.
import server/store
import ./snapshots { Snapshot }
import ./tracking { Change, Reservation, track }

pub type Feed {
  // These two describe the newest snapshot.
  pub readonly taken_at: Moment? = none,
  digest: Text = "",

  pub readonly reservations: List<Reservation> = [],
  last_number: Int = 0,
}

pub Feed is store.Row
pub Feed is Equal

pub fn Feed.new() -> Feed { Feed {} }

// A snapshot is `conflicting` if another one was taken at the same time.
pub type Outcome = applied | repeated | stale | conflicting

pub data Receipt { outcome: Outcome, changes: List<Change> = [] }

pub fn Feed.apply(edit self, snapshot: Snapshot) -> Receipt {
  // Only a snapshot that's newer than every one before it changes anything.
  claim if old @taken_at is some(newest) and snapshot.taken_at <= newest {
    identical(self, old self) and result.changes.is_empty()
  } else {
    @taken_at == some(snapshot.taken_at)
  }

  if @taken_at is some(newest) and snapshot.taken_at <= newest {
    if snapshot.taken_at < newest { return Receipt { outcome: :stale } }
    return Receipt { outcome: if snapshot.digest == @digest { :repeated } else { :conflicting } }
  }

  @taken_at = snapshot.taken_at
  @digest = snapshot.digest

  // A stay that's over has ended, and wasn't canceled.
  @reservations.retain(reservation => not reservation.entry.stay.is_over(snapshot.today))

  tracked = track(@reservations, snapshot.entries, snapshot.today, @last_number)
  @reservations = tracked.reservations
  @last_number = tracked.last_number
  Receipt { outcome: :applied, changes: tracked.changes }
}
