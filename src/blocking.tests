import ./ical
import ./samples { stay }

test "a calendar reads back, and has no long lines even for the longest name" (blocks: List<Stay>) {
  text = calendar_text("x".repeat(64), blocks, Moment.epoch())
  expect text.lines().all(line => line.size <= 75)
  expect ical.read(text, zone.Zone.new_utc()).events.map(event => event.stay) == blocks
}

test "a calendar's exact form" {
  expect calendar_text("loft", [stay(0, 31)], Moment.epoch()).split_text("\r\n").list() == [
    "BEGIN:VCALENDAR",
    "VERSION:2.0",
    "PRODID:-//Booking Feed Reconciler//EN",
    "BEGIN:VEVENT",
    "UID:feed-reconciler.loft.1970-01-01.1970-02-01",
    "DTSTAMP:19700101T000000Z",
    "DTSTART;VALUE=DATE:19700101",
    "DTEND;VALUE=DATE:19700201",
    "SUMMARY:Blocked",
    "DESCRIPTION:feed-reconciler.loft.1970-01-01.1970-02-01",
    "END:VEVENT",
    "END:VCALENDAR",
    "",
  ]
}
