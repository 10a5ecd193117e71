// A site's complete calendar for one property, as it was at one time.
import codec
import json
import sha256
import ./ical
import ./labels
import ./stays { Day, Stay }

// Something that takes nights in a site's calendar. `uid` is empty if the site gave none.
pub data Entry { uid: Text, summary: Text, stay: Stay, names_guest: Bool }

pub fn Entry.has_same_uid(self, other: Entry) -> Bool { @uid != "" and @uid == other.uid }

pub data Snapshot {
  taken_at: Moment,
  today: Day,  // the date at the property when it was taken
  digest: Text,
  entries: List<Entry>,  // those that aren't over, by date, with no repeats
  canceled_uids: Set<Text>,
}

// Two calendars give the same snapshot if they differ only in order, repeats or fields that aren't
// read, such as DTSTAMP.
pub fn snapshot_of(
  calendar: ical.Calendar,
  block_phrases: [Text],
  taken_at: Moment,
  today: Day,
) -> Snapshot {
  var events = calendar.events.sorted_by(event => {
    (event.stay.check_in, event.stay.check_out, event.uid[..], event.summary[..])
  })

  events.dedup()
  upcoming = events.filter(event => not event.stay.is_over(today))
  entries = upcoming.map(event => Entry {
    uid: event.uid,
    summary: event.summary,
    stay: event.stay,
    names_guest: labels.names_guest(event.summary, block_phrases),
  })

  canceled_uids = Set.of(calendar.canceled_uids)
  Snapshot { taken_at, today, digest: digest_of(events, canceled_uids), entries, canceled_uids }
}

fn digest_of(events: [ical.Event], canceled_uids: Set<Text>) -> Text {
  var text = json.encode(canceled_uids.keys().sorted())
  for event in events {
    text.add("{event.stay.check_in} {event.stay.check_out} ")
    text.add("{json.quote(event.uid)} {json.quote(event.summary)}\n")
  }

  codec.hex(sha256.sha256(text))
}
