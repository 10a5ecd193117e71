// Reads the events of an iCalendar file (RFC 5545) as stays.
//
// A snapshot that lacks an event cancels a reservation. So a calendar is read whole or refused, and
// an event that can't be understood is never skipped.
import time
import tzdata
import zone { Zone }
import ./stays { Day, Stay, stay_between }

const max_uid_bytes = 1024

// `uid` is empty if the event has none.
pub data Event { uid: Text, summary: Text, description: Text, stay: Stay }

// Events with STATUS:CANCELLED are only in `canceled_uids`.
pub data Calendar { events: List<Event> = [], canceled_uids: List<Text> = [] }

pub table Fault  | explanation: Literal {
  not_a_calendar | "expected one VCALENDAR"
  cut_off        | "the calendar ends before END:VCALENDAR"
  bad_line       | "expected NAME:VALUE"
  bad_nesting    | "this BEGIN or END is out of place"
  repeated       | "an event has this property twice"
  long_uid       | "the UID is too long"
  no_start       | "the event has no DTSTART"
  bad_time       | "this isn't a valid date, time or duration"
  backward       | "the event ends before it starts"
  recurring      | "recurring events aren't supported"
}

pub data Unreadable { line: Int, fault: Fault }

// `name` is in upper case, and `zone_name` is the TZID parameter.
data Line { number: Int, name: Text, zone_name: Text?, value: Text }

fn Line.fault(self, fault: Fault) -> Unreadable { Unreadable { line: @number, fault } }

// Times of day are turned into dates in `home`, which is the property's time zone.
pub fn read(bytes: [u8], home: Zone) -> Calendar {
  lines = unfold(bytes.strip_prefix([0xef, 0xbb, 0xbf]) else bytes)
  if lines.is_empty() { fail Unreadable { line: 1, fault: :not_a_calendar } }

  var calendar = Calendar {}, open = List<Text>(), properties = List<Line>()
  for index, (number, text) in lines {
    line = parse_line(number, text.utf8_lossy())
    component = line.value.trim().upper_ascii()
    if open.is_empty() and not (index == 0 and line.name == "BEGIN" and component == "VCALENDAR") {
      fail line.fault(:not_a_calendar)
    }

    if line.name == "BEGIN" {
      if component == "VEVENT" and open.size != 1 { fail line.fault(:bad_nesting) }
      open.push(component)
    } else if line.name == "END" {
      if open.pop() != some(component) { fail line.fault(:bad_nesting) }
      if component == "VEVENT" {
        calendar.add_event(properties, line, home)
        properties.clear()
      }
    } else if open.size == 2 and open[1] == "VEVENT" {
      properties.push(line)
    }
  }

  if not open.is_empty() {
    fail Unreadable { line: lines[lines.size - 1].0, fault: :cut_off }
  }

  calendar
}

// Joins folded lines, and numbers them. It works on bytes, since a fold may split a character.
fn unfold(bytes: [u8]) -> List<(Int, List<u8>)> {
  var lines = List<(Int, List<u8>)>(), number = 0
  for raw in bytes.split('\n') {
    number += 1
    text = raw.strip_suffix("\r") else raw
    if text.first() is some(' ' | '\t') and not lines.is_empty() {
      lines[lines.size - 1].1.extend(text[1..])
    } else if not text.trim().is_empty() {
      lines.push((number, copy text))
    }
  }

  lines
}

fn parse_line(number: Int, text: Str) -> Line {
  var is_quoted = false
  for at, byte in text.bytes {
    if byte == '"' { is_quoted = not is_quoted }
    if byte == ':' and not is_quoted {
      (name, parameters) = text[..at].cut(';')
      zone_name = zone_name_in(parameters else "")
      return Line { number, name: name.upper_ascii(), zone_name, value: text[at + 1..] }
    }
  }

  fail Unreadable { line: number, fault: :bad_line }
}

fn zone_name_in(parameters: Str) -> Text? {
  for parameter in parameters.split(';') {
    (name, value) = parameter.cut('=')
    if name.equals_no_case_ascii("TZID") { return (try value).trim_chars("\"") }
  }

  none
}

fn Calendar.add_event(edit self, properties: [Line], end_line: Line, home: Zone) {
  var uid = ""
  if only(properties, "UID") is some(line) {
    uid = line.value.trim()
    if uid.size > max_uid_bytes { fail line.fault(:long_uid) }
  }

  if only(properties, "STATUS") is some(status)
      and status.value.trim().equals_no_case_ascii("CANCELLED") {
    if uid != "" { @canceled_uids.push(uid) }
    return
  }

  if properties.first_where(line => line.name == "RRULE" or line.name == "RDATE") is some(line) {
    fail line.fault(:recurring)
  }

  summary = unescape(only(properties, "SUMMARY")?.value else "")
  description = unescape(only(properties, "DESCRIPTION")?.value else "")
  stay = stay_of(properties, end_line, home)
  @events.push(Event { uid, summary: summary.trim(), description, stay })
}

fn only(properties: [Line], name: Str) -> Line? {
  found = properties.filter(line => line.name == name)
  if found.size > 1 { fail found[1].fault(:repeated) }
  found.first()
}

fn unescape(value: Str) -> Text {
  var text = "", is_escaped = false
  for char in value.chars {
    if is_escaped and char is 'n' | 'N' {
      text.push('\n')
    } else if is_escaped or char != '\\' {
      text.push_char(char)
    }

    is_escaped = not is_escaped and char == '\\'
  }

  text
}

// A time as it's written. `zone_name` is none for a date, or a time that names no zone.
data Written { local: zone.LocalTime, zone_name: Text? }

fn stay_of(properties: [Line], end_line: Line, home: Zone) -> Stay {
  start = written_time(only(properties, "DTSTART") else fail end_line.fault(:no_start))
  var end = copy start
  if only(properties, "DTEND") is some(line) {
    end = written_time(line)
  } else if only(properties, "DURATION") is some(line) {
    duration = time.parse_duration(line.value.trim()) else fail line.fault(:bad_time)
    end.local = start.local.plus(duration) else fail line.fault(:bad_time)
  }

  // Some sites write whole days as midnights in UTC, which would be a day early further west.
  (check_in, check_out) = if start.is_midnight() and end.is_midnight() {
    (start.local.date.day_number(), end.local.date.day_number())
  } else {
    (start.day_in(home), end.day_in(home))
  }

  if check_out < check_in { fail end_line.fault(:backward) }

  // An event within one day takes that day's night.
  next_day = Day.of(check_in + 1) else fail end_line.fault(:bad_time)
  Stay { check_in, check_out: max(check_out, next_day) }
}

fn written_time(line: Line) -> Written {
  value = line.value.trim()
  is_utc = value.ends_with("Z")
  digits = value.trim_suffix("Z")
  has_time = digits.size == 15 and digits[8] == 'T'
  if not has_time and value.size != 8 { fail line.fault(:bad_time) }
  date = date_in(digits.bytes) else fail line.fault(:bad_time)
  of_day = time_in(if has_time { digits.bytes[9..] } else { "000000".bytes })
    else fail line.fault(:bad_time)

  zone_name: Text? = if is_utc { "UTC" } else if has_time { line.zone_name } else { none }
  Written { local: zone.LocalTime { date, time: of_day }, zone_name }
}

fn number_in(bytes: [u8], start: Int, end: Int) -> Int? {
  Int.of(try (try bytes.slice(start, end)).to_u64())
}

fn date_in(bytes: [u8]) -> time.Date? {
  time.Date.of(try number_in(bytes, 0, 4), try number_in(bytes, 4, 6), try number_in(bytes, 6, 8))
}

fn time_in(bytes: [u8]) -> time.TimeOfDay? {
  time.TimeOfDay.of(
    try number_in(bytes, 0, 2),
    try number_in(bytes, 2, 4),
    try number_in(bytes, 4, 6),
  )
}

fn Written.is_midnight(self) -> Bool { @local.time.ms_since_midnight() == 0 }

// A time in a zone that isn't known, such as one with a Windows name, is taken to be local.
fn Written.day_in(self, home: Zone) -> Day {
  name = @zone_name else return @local.date.day_number()
  written_in = tzdata.load(name) else return @local.date.day_number()
  moment = match written_in.to_moment(@local) {
    :unique(moment) | :ambiguous(moment, _) | :skipped(_, moment) => moment
  }

  home.to_local(moment).date.day_number()
}
