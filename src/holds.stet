// What takes a property's nights, whichever channel it came through.
import ./state { Booking, State }
import ./stays { Day, Stay }
import ./tracking { Reservation }

// `site` is none for a direct booking.
pub data Hold { site: Text?, id: Text, summary: Text, names_guest: Bool, stay: Stay }

pub fn of_booking(id: Str, booking: Booking) -> Hold {
  Hold { site: none, id, summary: booking.guest, names_guest: true, stay: booking.stay }
}

fn of_reservation(site: Str, reservation: Reservation) -> Hold {
  entry = reservation.entry
  Hold {
    site,
    id: "{reservation.number}",
    summary: entry.summary,
    names_guest: entry.names_guest,
    stay: entry.stay,
  }
}

// Returns the property's holds, except for those that had ended by `today`.
pub fn holds_of(state: State, property: Str, today: Day) -> List<Hold> {
  var holds = List<Hold>()
  for row in state.bookings.all_by(it => it.check_out).under(property).after((property, today)) {
    holds.push(of_booking(row.key().1, row.value()))
  }

  for row in state.feeds.all().under(property) {
    for reservation in row.value().reservations {
      if not reservation.entry.stay.is_over(today) {
        holds.push(of_reservation(row.key().1, reservation))
      }
    }
  }

  holds
}
