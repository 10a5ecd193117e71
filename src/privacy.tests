// A site may learn which nights the other channels hold, but not who their guests are. Each test
// runs twice, with other names for air's guests and the direct ones, and compares what bay is sent.
import server/scenarios { anonymous, Reply }
import server/two_worlds
import ./scenes {
  add_property, book_loft, event, list_loft_on, Listing, operator, with_server, with_two_sites,
}

with scenarios

// Leaves a direct booking, a missing reservation and a listed one, all under this surname.
fn add_guests(air: Listing, surname: Str) -> Reply {
  _ = book_loft(0, 2, "Dora {surname}")
  _ = air.upload([event("a@air", 10, 14, "Ann {surname}")])
  _ = air.upload([])
  air.upload([event("b@air", 20, 22, "Bob {surname}")])
}

test "no route tells a connector or a stranger who another channel's guests are" {
  two_worlds.run(with_server, worlds => {
    _ = add_property("loft")
    (air, bay) = (list_loft_on("air"), list_loft_on("bay"))
    _ = worlds.secretly_either(
      owner: operator(),
      outsiders: [bay.connector, anonymous()],
      () => add_guests(air, "Abara"),
      () => add_guests(air, "Zielinski"),
    )

    _ = bay.fetch_blocks()
    _ = bay.upload([
      event("a@air", 10, 14, "Closed"),
      event("b@air", 20, 22, "Bob Abara"),
      event("echo@bay", 0, 2, "Closed"),
      event("gus@bay", 1, 20, "Gus"),
    ])

    for outsider in [bay.connector, anonymous()] { _ = air.rule("b@air", 20, 22, "echo", outsider) }

    worlds.also_get([air.path(), bay.path(), bay.calendar_path])
  })
}

type Few = Int where 0 <= it <= 2

// Both sites draw on the same few UIDs and nights, so they often copy each other and clash.
data Listed { uid: Few, start: Few, length: Few, guest: Few? }
type Calendar = List<Listed> where it.size <= 4

type Step =
  | air_uploads(Calendar)
  | bay_uploads(Calendar)
  | bay_copies_air(Few?)
  | bay_resends(Calendar)
  | book(Few, Few)
  | confirm_air

type Steps = List<Step> where it.size <= 12

fn events_of(calendar: [Listed], surname: Str) -> List<Text> {
  calendar.map(listed => {
    summary = listed.guest.map(number => "{surname} {number}") else "Closed"
    check_in = 10 + 2 * listed.start
    event("{listed.uid}@site", check_in, check_in + 1 + listed.length, summary)
  })
}

// The two runs' clocks differ a little, so snapshots have fixed times. This is 09:04 on the first
// day, which is after every fetch.
const first_taken_at = Moment.from_seconds(1_803_891_840)

fn without_stamps(body: Str) -> Text {
  body.lines().filter(line => not line.starts_with("DTSTAMP:")).join("\n")
}

// A booking's id is random, so it differs between the runs whatever its guest is called.
fn with_bookings_numbered(take body: Text, ids: [Text]) -> Text {
  for number, id in ids { body = body.replace(id, "booking {number}") }
  body
}

// Returns all that bay is sent. It always calls its own guests Abara, so in one run it has guessed
// the others' names.
fn seen_by_bay(steps: [Step], surname: Str) -> List<Text> {
  var seen = List<Reply>(), booking_ids = List<Text>()
  with_two_sites((air, bay) => {
    var on_air = List<Listed>()
    for number, step in steps {
      taken_at = first_taken_at + 1s * number
      match step {
        :air_uploads(calendar) => {
          on_air = calendar
          expect air.upload(events_of(calendar, surname), taken_at).status() == 200
        }
        :bay_uploads(calendar) => seen.push(bay.upload(events_of(calendar, "Abara"), taken_at))
        :bay_copies_air(guest) => {
          copies = on_air.map(listed => Listed { ..listed, guest })
          seen.push(bay.upload(events_of(copies, "Abara"), taken_at))
        }
        :bay_resends(calendar) => for sent in [on_air, calendar] {
          seen.push(bay.upload(events_of(sent, "Abara"), taken_at))
        }
        :book(start, length) => {
          booked = book_loft(10 + 2 * start, 11 + 2 * start + length, surname)
          if booked.status() == 201 { booking_ids.push(booked.text_at("id")) }
        }
        :confirm_air => if air.show().int_at("missing.size") > 0 {
          _ = air.confirm_empty(air.show().text_at("empty_since"))
        }
      }

      seen.extend([bay.show(), bay.connector.get(air.path()), anonymous().get(bay.calendar_path)])
    }
  })

  seen.map(
    reply => "{reply.status()} {with_bookings_numbered(without_stamps(reply.body), booking_ids)}"
  )
}

test "a connector's replies and its calendar never depend on the others' names" (steps: Steps) {
  seen = seen_by_bay(steps, "Zielinski")
  expect not seen.any(reply => reply.contains("Zielinski"))
  expect seen == seen_by_bay(steps, "Abara")
}

test "nor does a clash with a direct booking" {
  steps: List<Step> = [
    :book(0, 0),
    :bay_uploads([Listed { uid: 0, start: 0, length: 0, guest: 0 }]),
  ]
  seen = seen_by_bay(steps, "Zielinski")
  expect seen.any(reply => reply.contains("booking 0")) and seen == seen_by_bay(steps, "Abara")
}
