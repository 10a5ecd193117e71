import server/scenarios { anonymous, checkpoint, count_writes_containing }
import ./scenes { book_loft, event, ical_date, operator, with_two_sites }

with scenarios

test "each site is told the nights that the other channels hold" {
  with_two_sites((air, bay) => {
    expect air.fetch_blocks().is_empty()
    _ = air.upload([event("a", 10, 15, "Ann Smith")])
    _ = bay.upload([event("b", 14, 18)])
    id = book_loft(18, 20).text_at("id")
    expect air.fetch_blocks() == [(14, 20)]
    expect bay.fetch_blocks() == [(10, 15), (18, 20)]

    reply = anonymous().get(bay.calendar_path)
    expect reply.header("content-type").starts_with("text/calendar")
    expect not reply.contains("Smith") and not reply.contains("Dora")

    _ = operator().delete("/properties/loft/bookings/{id}")
    expect bay.fetch_blocks() == [(10, 15)]
  })
}

test "the dates of a suddenly empty feed stay blocked" {
  with_two_sites((air, bay) => {
    _ = air.upload([event("a", 10, 15)])
    _ = air.upload([])
    expect bay.fetch_blocks() == [(10, 15)]
  })
}

test "a replaced link stops working, and no link is stored or logged" {
  with_two_sites((air, _) => {
    since = checkpoint()
    keyed = operator().with_header("idempotency-key", "k")
    path = keyed.post("{air.path()}/link", "").text_at("calendar_path")
    expect anonymous().get(air.calendar_path).status() == 404
    expect anonymous().get(path).status() == 200
    for link in [path, air.calendar_path] {
      secret = link.trim_prefix("/calendars/").trim_suffix(".ics")
      expect count_writes_containing(secret) == 0 and not since.was_logged(secret)
    }
  })
}

test "a fetch is never answered from an earlier one, even with the same Idempotency-Key" {
  with_two_sites((air, _) => {
    site = anonymous().with_header("idempotency-key", "k")
    _ = site.get(air.calendar_path)
    _ = book_loft(10, 15)
    expect site.get(air.calendar_path).contains("DTSTART;VALUE=DATE:{ical_date(10)}")

    _ = operator().post("{air.path()}/link", "")
    expect site.get(air.calendar_path).status() == 404
  })
}
