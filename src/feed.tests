import server/scenarios { anonymous }
import ./scenes { book_loft, event, Listing, operator, with_two_sites }

with scenarios

// Fetches the blocking calendar, and returns its events as a site would that copies them whole.
fn fetch_events(listing: Listing) -> Text {
  calendar = anonymous().get(listing.calendar_path).body
  "BEGIN:VEVENT{calendar.cut_text("BEGIN:VEVENT").1 else ""}".replace("END:VCALENDAR", "")
}

fn has_no_clash() -> Bool { operator().get("/clashes").int_at("properties.size") == 0 }

test "a marked echo is no clash, isn't sent back, and doesn't keep a canceled stay alive" {
  with_two_sites((air, bay) => {
    _ = air.upload([event("a", 10, 15), event("b", 25, 26)])
    echoes = fetch_events(bay).replace(each("UID:", "DESCRIPTION:"), "X-DROPPED:")
    expect bay.upload([echoes]).int_at("changes.size") == 0
    expect bay.show().text_at("echoes.0.evidence") == "mark"
    expect has_no_clash() and air.fetch_blocks().is_empty()

    _ = air.upload([event("b", 25, 26)])
    _ = bay.upload([echoes])
    expect bay.fetch_blocks() == [(25, 26)]
    expect book_loft(10, 15).status() == 201
  })
}

test "a feed with nothing but echoes is empty" {
  with_two_sites((air, _) => {
    _ = book_loft(1, 3)
    echoes = fetch_events(air)
    _ = air.upload([echoes, event("a", 10, 15)])
    expect air.upload([echoes]).text_at("outcome") == "held"
  })
}
