// Direct bookings, which are checked against everything that holds the property's nights.
import error
import json { Json }
import time
import unicode
import server/http { Created, Reply, Request, Response, Staff }
import server/verbs { Verbs }
import ./holds { Hold, holds_of, is_taken }
import ./state { Booking, database, GuestName, State }
import ./stays { Day, stay_between }
import ./views { HoldView }

pub fn add_routes(edit router: http.Router<Text>) {
  router.write("POST /properties/:property/bookings", add)
  router.write("DELETE /properties/:property/bookings/:id", cancel)
}

pub type Decision = booked | in_the_past | taken(Hold)

pub fn book(edit state: State, property: Str, id: Str, booking: Booking, today: Day) -> Decision {
  // A booking is accepted just when none of its nights has passed or is taken.
  claim (result is :booked) == every night: Int {
    if booking.stay.has(night) { night >= today and not is_taken(old state, property, night) }
  }

  claim if result is :booked {
    state.bookings.row((property, id)) == some(booking)
      and state.bookings.differs_only_at((old state).bookings, (property, id))
      and identical(state, State { ..old state, bookings: state.bookings })
  } else {
    identical(state, old state)
  }

  // Past stays are forgotten, so their nights can't be checked.
  prove booking.stay.has(booking.stay.check_in)
  if booking.stay.check_in < today { return :in_the_past }
  existing = holds_of(state, property, today)
  if existing.first_where(hold => hold.stay.overlaps(booking.stay)) is some(hold) {
    return :taken(hold)
  }

  state.bookings.insert((property, id), booking)
  :booked
}

// This isn't a rule of GuestName, since a booking that's already saved may break it.
type NewGuestName = GuestName where not unicode.trim(it).is_empty(), "can't be blank"

data NewBooking is Json { guest: NewGuestName, check_in: time.Date, check_out: time.Date }
data Taken is Json { error: Text, message: Text, held_by: HoldView }

fn add(operator: Staff<Text>, request: Request, property: Str, new: NewBooking) -> Response {
  stay = error.check_field(
    "check_out",
    stay_between(new.check_in.day_number(), new.check_out.day_number()),
    "must be after check_in",
  )

  database.write(request, operator, (state, tx) => {
    today = error.found(state.properties.get(property)).day_at(tx.now)
    id = tx.new_id()
    booking = Booking { guest: new.guest, stay }
    match book(edit state, property, id, booking, today) {
      :booked => Created(views.of_hold(holds.of_booking(id, booking))).respond()
      :in_the_past => fail error.bad_request("check_in has passed", code: "in_the_past")
      :taken(hold) => {
        message = "some of those nights are taken"
        http.json(409, json.encode(Taken {
          error: "dates_taken",
          message,
          held_by: views.of_hold(hold),
        }))
      }
    }
  })
}

fn cancel(operator: Staff<Text>, request: Request, property: Str, id: Str) -> Response {
  database.write(request, operator, (state, _) => {
    if not state.bookings.has((property, id)) { fail error.not_found() }
    state.bookings.remove((property, id))
    http.empty(204)
  })
}
