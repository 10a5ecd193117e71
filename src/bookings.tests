import tasks
import server/scenarios { move_clock }
import ./scenes { add_property, book_loft, operator, with_server, with_two_sites }

with scenarios

test "a booking takes its nights, but not the day that it ends" {
  with_server(() => {
    _ = add_property("loft")
    id = book_loft(10, 15).text_at("id")
    for (check_in, check_out) in [(10, 15), (9, 11), (14, 16), (11, 12), (1, 30)] {
      refusal = book_loft(check_in, check_out)
      expect refusal.status() == 409 and refusal.text_at("held_by.id") == id
    }

    expect book_loft(15, 16).status() == 201 and book_loft(9, 10).status() == 201
  })
}

test "a canceled booking frees its nights" {
  with_server(() => {
    _ = add_property("loft")
    path = "/properties/loft/bookings/{book_loft(10, 15).text_at("id")}"
    expect operator().delete(path).status() == 204
    expect operator().delete(path).status() == 404
    expect book_loft(10, 15).status() == 201
  })
}

test "a booking needs a property, and at least one night that hasn't passed there" {
  with_server(() => {
    expect book_loft(10, 15).status() == 404
    _ = add_property("loft", "America/Los_Angeles")
    expect book_loft(10, 10).text_at("field") == "check_out"

    // It's 05:00 on the 2nd in UTC, and still the evening of the 1st at the property.
    move_clock(20h)
    expect book_loft(0, 1).status() == 201
    expect book_loft(0, 1).status() == 409
    move_clock(4h)
    expect book_loft(0, 1).text_at("error") == "in_the_past"
  })
}

test "when several guests want the same night at once, one gets it" {
  with_server(() => {
    _ = add_property("loft")
    statuses = simulate(only: [], () => tasks.map_index(3, i => book_loft(10 + i, 13).status()))
    expect statuses.sorted() == [201, 409, 409]
  })
}

test "a booking needs a guest's name, which white space isn't" {
  with_server(() => {
    _ = add_property("loft")
    for guest in ["", " ", "\t\r\n", "\u{a0}\u{3000}"] {
      refusal = book_loft(10, 15, guest)
      expect refusal.status() == 400 and refusal.text_at("field") == "guest"
    }

    expect book_loft(10, 15, "Dora Lee").status() == 201
  })
}

test "a guest's name has at most 200 bytes" {
  with_two_sites((_, _) => {
    expect book_loft(10, 15, "d".repeat(201)).status() == 400
    expect book_loft(10, 15, "d".repeat(200)).status() == 201
  })
}
