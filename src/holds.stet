// What takes a property's nights, whichever channel it came through.
import json { Json }
import time
import ./state { State }
import ./stays { date_of, Day, Stay }

// `site` is none for a direct booking.
pub data Hold { site: Text?, id: Text, summary: Text, stay: Stay }

// Returns the property's holds, except for those that had ended by `today`.
pub fn holds_of(state: State, property: Str, today: Day) -> List<Hold> {
  var holds = List<Hold>()
  for row in state.bookings.all_by(it => it.check_out).under(property).after((property, today)) {
    booking = row.value()
    holds.push(Hold { site: none, id: row.key().1, summary: booking.guest, stay: booking.stay })
  }

  for row in state.feeds.all().under(property) {
    site = row.key().1
    for reservation in row.value().reservations {
      entry = reservation.entry
      if entry.stay.is_over(today) { continue }
      holds.push(Hold {
        site,
        id: "{reservation.number}",
        summary: entry.summary,
        stay: entry.stay,
      })
    }
  }

  holds
}

pub data HoldView {
  site: Text?,
  id: Text,
  summary: Text,
  check_in: time.Date,
  check_out: time.Date,
}

pub HoldView is Json { writes_null = true }

pub fn Hold.view(self) -> HoldView {
  HoldView {
    site: @site,
    id: @id,
    summary: @summary,
    check_in: date_of(@stay.check_in),
    check_out: date_of(@stay.check_out),
  }
}
