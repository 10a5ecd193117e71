// What takes a property's nights, whichever channel it came through.
import ./feed { Feed }
import ./state { Booking, State }
import ./stays { Day, Stay }
import ./tracking { Reservation }

// `site` is none for a direct booking.
pub data Hold {
  site: Text?,
  id: Text,
  summary: Text,
  names_guest: Bool,
  stay: Stay,
  is_missing: Bool = false,
}

pub fn of_booking(id: Str, booking: Booking) -> Hold {
  Hold { site: none, id, summary: booking.guest, names_guest: true, stay: booking.stay }
}

fn of_reservation(site: Str, reservation: Reservation, is_missing: Bool) -> Hold {
  entry = reservation.entry
  Hold {
    site,
    id: "{reservation.number}",
    summary: entry.summary,
    names_guest: entry.names_guest,
    stay: entry.stay,
    is_missing,
  }
}

// Whether a direct booking of the property has the night.
pub spec fn is_booked(state: State, property: Str, night: Int) -> Bool {
  any id: Text {
    state.bookings.row((property, id)) is some(booking) and booking.stay.has(night)
  }
}

// Whether one of the site's reservations for the property has the night.
pub spec fn is_reserved(state: State, property: Str, site: Str, night: Int) -> Bool {
  state.feeds.row((property, site)) is some(feed) and feed.holds(night)
}

pub spec fn is_taken(state: State, property: Str, night: Int) -> Bool {
  is_booked(state, property, night) or any site: Text { is_reserved(state, property, site, night) }
}

pub spec fn is_taken_elsewhere(state: State, property: Str, site: Str, night: Int) -> Bool {
  is_booked(state, property, night)
    or any other: Text { other != site and is_reserved(state, property, other, night) }
}

// Whether the hold stands for one of the property's direct bookings or reservations.
pub spec fn is_stored(state: State, property: Str, hold: Hold) -> Bool {
  match hold.site {
    none =>
      state.bookings.row((property, hold.id)) is some(booking) and hold.is_for_booking(booking)
    some(site) => state.feeds.row((property, site)) is some(feed) and hold.is_from(feed)
  }
}

spec fn Hold.is_for_booking(self, booking: Booking) -> Bool {
  @summary == booking.guest and @stay == booking.stay and @names_guest and not @is_missing
}

spec fn Hold.is_from(self, feed: Feed) -> Bool {
  if @is_missing { @is_among(feed.missing) } else { @is_among(feed.listed) }
}

spec fn Hold.is_among(self, reservations: [Reservation]) -> Bool {
  any reservation in reservations { @is_for(reservation) }
}

spec fn Hold.is_for(self, reservation: Reservation) -> Bool {
  @id.bytes == signed_decimal(reservation.number)
    and @summary == reservation.entry.summary
    and @names_guest == reservation.entry.names_guest
    and @stay == reservation.entry.stay
}

pub spec fn has_numbered_feeds(state: State, property: Str) -> Bool {
  every site: Text {
    if state.feeds.row((property, site)) is some(feed) { feed.is_numbered() }
  }
}

pub spec fn is_repeated(holds: [Hold], hold: Hold) -> Bool {
  any i in 0..holds.size {
    any j in 0..i { holds[i] == hold and holds[j] == hold }
  }
}

spec fn are_distinct(holds: [Hold]) -> Bool {
  every i in 0..holds.size {
    every j in 0..i { holds[i] != holds[j] }
  }
}

// Two reservations of one site are two holds, even with the same nights and the same summary.
pub proof fn no_hold_stands_for_two(feed: Feed, hold: Hold, first: Size, second: Size) {
  require feed.is_numbered(), first < second < feed.listed.size
  claim not (hold.is_for(feed.listed[first]) and hold.is_for(feed.listed[second]))
}

spec fn holds_for(holds: [Hold], site: Text?, night: Int) -> Bool {
  any hold in holds { hold.site == site and hold.stay.has(night) }
}

// Returns the property's holds, except for those that had ended by `today`.
pub fn holds_of(state: State, property: Str, today: Day) -> List<Hold> {
  // Each booking and reservation has a hold of its own, even if another has the same nights.
  claim every hold: Hold {
    result.has(hold) == (is_stored(state, property, hold) and hold.stay.check_out > today)
  }

  claim every night: Int {
    if night >= today {
      holds_for(result, none, night) == is_booked(state, property, night)
    }
  }

  claim every night: Int {
    every site: Text {
      if night >= today {
        holds_for(result, site, night) == is_reserved(state, property, site, night)
      }
    }
  }

  claim every hold in result {
    every night: Int {
      if night >= today and hold.stay.has(night) {
        match hold.site {
          none => is_booked(state, property, night)
          some(site) => is_reserved(state, property, site, night)
        }
      }
    }
  }

  claim if has_numbered_feeds(state, property) {
    every hold in result { hold.site is none or not is_repeated(result, hold) }
  }

  direct_holds(state, property, today) + site_holds(state, property, today)
}

fn direct_holds(state: State, property: Str, today: Day) -> List<Hold> {
  claim every hold: Hold {
    result.has(hold)
      == (hold.site is none and is_stored(state, property, hold) and hold.stay.check_out > today)
  }

  claim every hold in result { hold.site is none }
  claim every night: Int {
    if night >= today {
      holds_for(result, none, night) == is_booked(state, property, night)
    }
  }

  upcoming = state.bookings.all_by(it => it.check_out).under(property).after((property, today))
  rows = upcoming.to_list()
  prove every id: Text {
    if state.bookings.row((property, id)) is some(booking) and booking.stay.check_out > today {
      any row in rows { row.0 == (property, id) and row.1 == booking }
    }
  }

  prove every row in rows { state.bookings.row(row.0) == some(row.1) }
  prove every row in rows { row.0.0 == property and row.1.stay.check_out > today }
  rows.map((((_, id), booking)) => of_booking(id, booking))
}

fn site_holds(state: State, property: Str, today: Day) -> List<Hold> {
  claim every hold: Hold {
    result.has(hold)
      == (hold.site is not none
        and is_stored(state, property, hold)
        and hold.stay.check_out > today)
  }

  claim if has_numbered_feeds(state, property) { are_distinct(result) }
  claim every night: Int {
    every site: Text {
      if night >= today {
        holds_for(result, site, night) == is_reserved(state, property, site, night)
      }
    }
  }

  feeds = state.feeds.all().under(property).to_list()
  prove every row in feeds {
    row.0.0 == property and state.feeds.row(row.0) == some(row.1)
  }

  prove feeds.all_distinct(row => row.0)
  prove feeds.all_distinct(row => row.0.1)
  var holds = List<Hold>()
  for at, ((_, site), feed) in feeds {
    invariant every hold: Hold {
      holds.has(hold)
        == (hold.stay.check_out > today
          and any i in 0..at { hold.site == some(feeds[i].0.1) and hold.is_from(feeds[i].1) })
    }

    invariant if has_numbered_feeds(state, property) { are_distinct(holds) }
    invariant every night: Int {
      every name: Text {
        if night >= today {
          holds_for(holds, name, night)
            == any i in 0..at { feeds[i].0.1 == name and feeds[i].1.holds(night) }
        }
      }
    }

    prove if has_numbered_feeds(state, property) { feed.is_numbered() }
    prove every hold in holds { hold.site != some(site) }
    holds.append(feed_holds(site, feed, today))
  }

  holds
}

fn feed_holds(site: Str, feed: Feed, today: Day) -> List<Hold> {
  claim every hold: Hold {
    result.has(hold)
      == (hold.site == some(site) and hold.is_from(feed) and hold.stay.check_out > today)
  }

  claim if feed.is_numbered() { are_distinct(result) }
  claim every night: Int {
    if night >= today { holds_for(result, site, night) == feed.holds(night) }
  }

  upcoming_holds(site, feed.listed, today, is_missing: false)
    + upcoming_holds(site, feed.missing, today, is_missing: true)
}

fn upcoming_holds(
  site: Str,
  reservations: [Reservation],
  today: Day,
  is_missing: Bool,
) -> List<Hold> {
  claim every hold: Hold {
    result.has(hold)
      == (hold.site == some(site)
        and hold.is_missing == is_missing
        and hold.is_among(reservations)
        and hold.stay.check_out > today)
  }

  claim if reservations.all_distinct(reservation => reservation.number) { are_distinct(result) }

  upcoming = reservations.filter(reservation => not reservation.entry.stay.is_over(today))
  upcoming.map(reservation => of_reservation(site, reservation, is_missing))
}
