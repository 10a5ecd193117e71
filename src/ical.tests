import ./stays { date_of }

fn read_in_los_angeles(bytes: [u8]) -> Calendar {
  read(bytes, tzdata.load("America/Los_Angeles") else panic("the zone exists"))
}

fn with_event(lines: Str) -> Text {
  "BEGIN:VCALENDAR\r\nBEGIN:VEVENT\r\n{lines.replace("|", "\r\n")}\r\nEND:VEVENT\r\nEND:VCALENDAR\r\n"
}

fn dates(lines: Str) -> Text {
  stay = read_in_los_angeles(with_event(lines)).events[0].stay
  "{date_of(stay.check_in)} {date_of(stay.check_out)}"
}

test "dates, durations and events within one day" {
  expect dates("DTSTART;VALUE=DATE:20270310|DTEND;VALUE=DATE:20270315") == "2027-03-10 2027-03-15"
  expect dates("dtstart:20270310|duration:P1W") == "2027-03-10 2027-03-17"
  expect dates("DTSTART:20270310") == "2027-03-10 2027-03-11"
  expect dates("DTSTART:20270310T090000|DTEND:20270310T170000") == "2027-03-10 2027-03-11"
}

test "times become dates at the property" {
  expect dates("DTSTART:20270311T000000Z|DTEND:20270315T180000Z") == "2027-03-10 2027-03-15"
  expect dates("DTSTART:20270311T000000Z|DTEND:20270315T000000Z") == "2027-03-11 2027-03-15"
  expect dates(`DTSTART;TZID="Asia/Tokyo":20270311T080000|DURATION:P2D`) == "2027-03-10 2027-03-12"
  expect dates(`DTSTART;TZID="(UTC+09:00) Osaka":20270311T080000`) == "2027-03-11 2027-03-12"
}

test "a fold may split a character, and text is unescaped" {
  bytes = concat([
    [0xef, 0xbb, 0xbf],
    "BEGIN:VCALENDAR\nBEGIN:VEVENT\nUID:a\n\tb\nDTSTART:20270310\nSUMMARY:Jos",
    [0xc3, '\n', ' ', 0xa9],
    "\\, a\\\\n\\nb\nEND:VEVENT\nEND:VCALENDAR",
  ])

  event = read_in_los_angeles(bytes).events[0]
  expect event.uid == "ab" and event.summary == "José, a\\n\nb"
}

test "the properties of other components aren't the event's" {
  alarm = "BEGIN:VALARM|DURATION:P9D|SUMMARY:ring|END:VALARM"
  expect dates("DTSTART:20270310|{alarm}") == "2027-03-10 2027-03-11"

  zone_only = "BEGIN:VCALENDAR\nBEGIN:VTIMEZONE\nRRULE:FREQ=YEARLY\nEND:VTIMEZONE\nEND:VCALENDAR"
  expect read_in_los_angeles(zone_only) == Calendar {}
}

test "a canceled event is only listed as canceled" {
  calendar = read_in_los_angeles(with_event("UID:a|STATUS:CANCELLED|DTSTART:20270310"))
  expect calendar == Calendar { canceled_uids: ["a"] }
}

test "an event that can't be understood refuses the whole calendar" {
  expect dates("UID:a") fails Unreadable { line: 4, fault: :no_start }
  expect dates("DTSTART:20270230") fails Unreadable { line: 3, fault: :bad_time }
  expect dates("DTSTART:2027031Z") fails Unreadable { fault: :bad_time, .. }
  expect dates("DTSTART:99991231") fails Unreadable { fault: :bad_time, .. }
  expect dates("DTSTART:20270310|DTEND:20270309") fails Unreadable { fault: :backward, .. }
  expect dates("DTSTART:20270310|DTSTART:20270311") fails Unreadable { fault: :repeated, .. }
  expect dates("DTSTART:20270310|RRULE:FREQ=WEEKLY") fails Unreadable { fault: :recurring, .. }
  expect dates("DTSTART:20270310|BEGIN:VEVENT") fails Unreadable { fault: :bad_nesting, .. }
  expect dates("DTSTART:20270310|no colon") fails Unreadable { fault: :bad_line, .. }
  expect dates("UID:{"u".repeat(1025)}") fails Unreadable { fault: :long_uid, .. }
}

test "an error page, or a download that was cut off anywhere, isn't an empty calendar" {
  expect read_in_los_angeles("Error: 503") fails Unreadable { fault: :not_a_calendar, .. }
  whole = with_event("UID:a|DTSTART:20270310").trim()
  expect read_in_los_angeles("{whole}\n{whole}") fails Unreadable { fault: :not_a_calendar, .. }
  for size in 0..whole.size {
    expect read_in_los_angeles(whole[..size]) fails Unreadable { .. }
  }
}

test "a damaged calendar is read or refused, and never panics" (edits: List<(u8, u8)>) {
  event = "UID:a|DTSTART;TZID=Asia/Tokyo:20270310T150000|DURATION:P2D|SUMMARY:é\\n"
  var bytes = copy with_event(event).bytes
  for (at, byte) in edits { bytes[at % bytes.size] = byte }
  _ = read_in_los_angeles(bytes) catch Unreadable(_) { return }
}
