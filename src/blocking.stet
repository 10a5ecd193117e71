// The blocking calendar, which tells a site what not to sell.
import zone
import ./holds { Hold }
import ./marks
import ./nights { covers, Nights }
import ./stays { date_of, Day, Stay }

// Returns the blocks for `site`. They're the nights that other channels hold, except those that the
// site has `closed_itself` (see `Feed.unnamed_stays`).
pub fn blocks_for(holds: [Hold], site: Str, closed_itself: [Stay], today: Day) -> List<Stay> {
  claim every night: Int {
    if night >= today {
      covers(result, night)
        == (holds.any(hold => hold.site != some(site) and hold.stay.has(night))
          and not covers(closed_itself, night))
    }
  }

  taken = Nights.of(holds.filter(hold => hold.site != some(site)).map(hold => hold.stay))
  taken.without(Nights.of(closed_itself)).runs.filter(run => not run.is_over(today))
}

// Writes the blocks as iCalendar. It says nothing about the guests or their channels.
pub fn calendar_text(property: Str, blocks: [Stay], now: Moment) -> Text {
  var text = "BEGIN:VCALENDAR\r\nVERSION:2.0\r\nPRODID:-//Booking Feed Reconciler//EN\r\n"
  stamp = zone.format("%Y%m%dT%H%M%SZ", now)
  for block in blocks {
    mark = marks.mark_for(property, block)
    for line in [
      "BEGIN:VEVENT",
      "UID:{mark}",
      "DTSTAMP:{stamp}",
      "DTSTART;VALUE=DATE:{compact(block.check_in)}",
      "DTEND;VALUE=DATE:{compact(block.check_out)}",
      "SUMMARY:{marks.block_summary}",
      "DESCRIPTION:{mark}",
      "END:VEVENT",
    ] {
      add_folded(edit text, line)
    }
  }

  text + "END:VCALENDAR\r\n"
}

fn compact(day: Day) -> Text { "{date_of(day)}".replace("-", "") }

// A line may have 75 bytes, including the space that continues it.
fn add_folded(edit text: Text, line: Str) {
  var rest = line
  while rest.size > 74 {
    head = rest.first_bytes(74)
    text.add("{head}\r\n ")
    rest = rest[head.size..]
  }

  text.add("{rest}\r\n")
}
