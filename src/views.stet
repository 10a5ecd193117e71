// How stored values appear in replies.
import format
import json { Json }
import time
import server/http
import ./echoes { Echo, Evidence }
import ./feed { Feed }
import ./holds { Hold }
import ./labels { is_just_block_phrase }
import ./stays { date_of, Day, Stay }
import ./tracking { Change, ChangeKind, Reservation }
import ./windows { Window }

pub data Dates { check_in: time.Date, check_out: time.Date }

fn dates(stay: Stay) -> Dates {
  Dates { check_in: date_of(stay.check_in), check_out: date_of(stay.check_out) }
}

pub data ReservationView {
  id: Text,
  uid: Text,
  summary: Text,
  names_guest: Bool,
  stay: format.Flat<Dates>,
}

fn of_reservation(reservation: Reservation) -> ReservationView {
  entry = reservation.entry
  ReservationView {
    id: "{reservation.number}",
    uid: entry.uid,
    summary: entry.summary,
    names_guest: entry.names_guest,
    stay: format.Flat(dates(entry.stay)),
  }
}

pub data EchoView { uid: Text, summary: Text, stay: format.Flat<Dates>, evidence: Evidence }

pub fn of_echo(echo: Echo) -> EchoView {
  entry = echo.entry
  EchoView {
    uid: entry.uid,
    summary: entry.summary,
    stay: format.Flat(dates(entry.stay)),
    evidence: echo.evidence,
  }
}

pub data HoldView {
  site: Text?,
  id: Text,
  summary: Text,
  names_guest: Bool,
  stay: format.Flat<Dates>,
}

pub HoldView is Json { writes_null = true }

pub fn of_hold(hold: Hold) -> HoldView {
  HoldView {
    site: hold.site,
    id: hold.id,
    summary: hold.summary,
    names_guest: hold.names_guest,
    stay: format.Flat(dates(hold.stay)),
  }
}

// Returns what a site's connector may see of a hold, which is no name of another channel's guest.
pub fn of_hold_for_site(hold: Hold, site: Str) -> HoldView {
  is_shown = hold.site == site or (not hold.names_guest and is_just_block_phrase(hold.summary))
  HoldView { ..of_hold(hold), summary: if is_shown { hold.summary } else { "" } }
}

pub data ChangeView { kind: ChangeKind, reservation: ReservationView, was: Dates? }

pub fn of_change(change: Change) -> ChangeView {
  ChangeView {
    kind: change.kind,
    reservation: of_reservation(change.reservation),
    was: change.was.map(dates),
  }
}

pub data FeedView {
  taken_at: Moment?,
  empty_since: Moment?,
  window: Window,
  reservations: List<ReservationView>,
  missing: List<ReservationView>,  // those of `reservations` that a confirmation would cancel
  echoes: List<EchoView>,
  closures: List<EchoView>,
}

pub FeedView is Json { writes_null = true }

pub fn of_feed(feed: Feed, today: Day) -> FeedView {
  FeedView {
    taken_at: feed.taken_at,
    empty_since: feed.held_since(today),
    window: feed.window,
    reservations: (feed.listed + feed.missing).map(of_reservation),
    missing: feed.still_missing(today).map(of_reservation),
    echoes: feed.echoes.filter(echo => not echo.is_closure).map(of_echo),
    closures: feed.echoes.filter(echo => echo.is_closure).map(of_echo),
  }
}

pub type PageSize = Int where 1 <= it <= 200

// `from` is the `next` of the page before.
pub data Paging { from: Text = "", limit: PageSize = 50 }
pub Paging is http.Query
