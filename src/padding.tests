// Sites that close a few nights on both sides of every block that they import.
import json
import server/scenarios { Reply }
import ./scenes {
  book_loft, count_clashes, count_reviews, event, list_at, Listing, march, operator, with_two_sites,
}

with scenarios

fn Listing.set_padding(self, nights: Int) {
  body = json.object().put("nights", nights).finish()
  expect operator().put("/sites/{@site}/padding", body).status() == 204
}

// Uploads the events beside a stay of the site's own in April, so that its feed is never empty.
fn Listing.report(self, events: [Text]) -> Reply {
  check_in = if @site == "air" { 20 } else { 26 }
  @upload([event("own@{@site}", check_in, check_in + 2).replace("202703", "202704")] + events)
}

fn with_padding(nights: Int, scene: fn(Listing, Listing)) {
  with_two_sites((air, bay) => {
    air.set_padding(nights)
    for site in [air, bay] { _ = site.report([]) }
    scene(air, bay)
  })
}

fn closed(uid: Str, check_in: Int, check_out: Int) -> Text {
  event(uid, check_in, check_out, "Not available")
}

fn Listing.fetch_march(self) -> List<(Int, Int)> {
  @fetch_blocks().filter(block => block != (20, 22) and block != (26, 28))
}

fn holds_in_march() -> List<Text> {
  holds = list_at(operator().get("/properties/loft"), "holds", "summary", "check_in")
  holds.filter(hold => hold.contains("2027-03"))
}

type Shape = one_event | our_uid | night_by_night

fn Listing.echo_padded(self, shape: Shape) {
  _ = @report(@fetch_march().flat_map(((start, end)) => match shape {
    :night_by_night => List.filled_by(
      end - start + 2,
      at => closed("{start + at}@{@site}", start + at - 1, start + at),
    )
    :one_event => [closed("{start}@{@site}", start - 1, end + 1)]
    :our_uid => [closed("feed-reconciler.loft.{march(start)}.{march(end)}", start - 1, end + 1)]
  }))
}

test "padded echoes don't spread, and don't keep a canceled booking alive" {
  with_padding(1, (air, bay) => {
    shape = each(Shape.all)
    bay.set_padding(1)
    id = book_loft(10, 14).text_at("id")
    for _ in 0..3 {
      for site in [air, bay] { site.echo_padded(shape) }
      expect holds_in_march() == ["Dora 2027-03-10"]
      expect count_clashes() == 0 and count_reviews() == 0
    }

    _ = operator().delete("/properties/loft/bookings/{id}")
    for site in [air, bay] { site.echo_padded(shape) }
    expect book_loft(9, 15).status() == 201
  })
}
