// What becomes of the reservations that a feed had when it went suddenly empty.
import server/scenarios
import ./scenes {
  book_loft, changes_in, count_clashes, count_reviews, event, Listing, operator, with_two_sites,
}

fn ann() -> Text { event("ann", 1, 5, "Ann") }
fn bob() -> Text { event("bob", 10, 14, "Bob") }
fn cy() -> Text { event("cy", 20, 23, "Cy") }

// Runs a scene in which air has lost Ann and Bob. It's given the feed's `empty_since`.
fn with_two_missing(scene: fn(Listing, Listing, Str)) {
  with_two_sites((air, bay) => {
    _ = air.upload([ann(), bob()])
    expect air.upload([]).text_at("outcome") == "held"
    scene(air, bay, air.show().text_at("empty_since"))
  })
}

test "a new guest holds their nights at once, and frees no missing reservation's" with scenarios {
  with_two_missing((air, bay, since) => {
    reply = air.upload([cy()])
    expect reply.text_at("outcome") == "held" and changes_in(reply) == ["Cy new"]
    expect changes_in(operator().get("/properties/loft/changes?after=2")) == ["Cy new"]
    expect bay.fetch_blocks() == [(1, 5), (10, 14), (20, 23)]
    expect operator().get("/reviews").text_at("feeds.0.empty_since") == since

    expect changes_in(air.confirm_empty(since)) == ["Ann canceled", "Bob canceled"]
    expect bay.fetch_blocks() == [(20, 23)] and count_reviews() == 0
  })
}

test "a feed needs no confirmation once the site has accounted for each one" with scenarios {
  with_two_missing((air, _, since) => {
    first = air.upload([ann()])
    expect first.text_at("outcome") == "held" and changes_in(first).is_empty()

    second = air.upload([ann(), bob().replace("END:VEVENT", "STATUS:CANCELLED\nEND:VEVENT")])
    expect second.text_at("outcome") == "applied" and changes_in(second) == ["Bob canceled"]
    expect count_reviews() == 0 and air.confirm_empty(since).status() == 409
  })
}

test "when more reservations go missing, an earlier confirmation doesn't count" with scenarios {
  with_two_missing((air, bay, since) => {
    _ = air.upload([cy()])
    expect air.upload([]).text_at("outcome") == "held"
    expect air.confirm_empty(since).status() == 409
    expect bay.fetch_blocks() == [(1, 5), (10, 14), (20, 23)]

    expect air.show().text_at("empty_since") == air.show().text_at("taken_at")
    confirmed = air.confirm_empty(air.show().text_at("empty_since"))
    expect changes_in(confirmed).sorted() == ["Ann canceled", "Bob canceled", "Cy canceled"]
  })
}

test "a missing reservation clashes with other channels, but not with its own site" with scenarios {
  with_two_missing((air, bay, _) => {
    reply = air.upload([event("eve", 12, 16, "Eve")])
    expect reply.text_at("outcome") == "held" and changes_in(reply) == ["Eve new"]
    expect count_clashes() == 0 and bay.fetch_blocks() == [(1, 5), (10, 16)]
    expect book_loft(10, 11).status() == 409

    _ = bay.upload([event("gus", 10, 11, "Gus")])
    expect count_clashes() == 1
  })
}
