// Bay imports air's feed as well as our blocking calendar, and keeps air's UIDs.
import server/scenarios { Reply }
import ./scenes {
  book_loft, changes_in, count_clashes, event, list_at, Listing, operator, with_two_sites,
}

with scenarios

// Uploads the events beside a stay of the site's own, so that its feed is never empty.
fn Listing.report(self, events: [Text]) -> Reply {
  night = if @site == "air" { 25 } else { 27 }
  @upload([event("own@{@site}", night, night + 1)] + events)
}

fn Listing.echoes(self) -> List<Text> { list_at(@show(), "echoes", "uid", "evidence").sorted() }

fn airs_echo() -> Text { event("e1@air", 10, 14, "Not available") }

// Books Dora, whose block air then echoes. Returns the booking's path.
fn book_and_echo(air: Listing) -> Text {
  id = book_loft(10, 14).text_at("id")
  _ = air.fetch_blocks()
  _ = air.report([airs_echo()])
  "/properties/loft/bookings/{id}"
}

test "a copied echo is no clash, and doesn't keep a canceled booking alive" {
  with_two_sites((air, bay) => {
    booking = book_and_echo(air)
    _ = bay.fetch_blocks()
    uid = each("e2@bay", "a2@bay")
    _ = bay.report([airs_echo(), event(uid, 10, 14, "Blocked")])
    expect bay.echoes() == ["e1@air uid", "{uid} dates"].sorted() and count_clashes() == 0

    _ = operator().delete(booking)
    for site in [air, bay] { _ = site.fetch_blocks() }
    for site in [air, bay] { expect changes_in(site.report([airs_echo()])).is_empty() }
    expect air.fetch_blocks() == [(27, 28)] and bay.fetch_blocks() == [(25, 26)]
    expect book_loft(10, 14).status() == 201
  })
}

test "a copy is an echo even if the other site has since dropped its own" {
  with_two_sites((air, bay) => {
    _ = operator().delete(book_and_echo(air))
    _ = air.fetch_blocks()
    _ = air.report([])
    _ = bay.report([airs_echo()])
    expect bay.echoes() == ["e1@air uid"]
    expect operator().get("/reviews").text_at("feeds.0.lingering_echoes.0.uid") == "e1@air"
    expect book_loft(10, 14).status() == 201
  })
}

test "a copy of a reservation and an echo of its block are no clash, but a third entry is" {
  with_two_sites((air, bay) => {
    closed = event("r1@air", 10, 14, "Closed")
    _ = air.report([closed])
    _ = bay.fetch_blocks()
    uid = each("z@bay", "a@bay")
    both = [closed, event(uid, 10, 14, "Blocked")]
    _ = bay.report(both)
    expect bay.echoes() == ["r1@air uid", "{uid} dates"].sorted() and count_clashes() == 0

    _ = bay.report(both + [event("g@bay", 10, 14, "Gus")])
    clashes =
      list_at(operator().get("/clashes"), "properties.0.clashes", "first.summary", "second.summary")
    expect clashes == ["Closed Gus"]
  })
}
