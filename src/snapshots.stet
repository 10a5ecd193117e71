// A site's complete calendar for one property, as it was at one time.
import codec
import json
import sha256
import ./ical
import ./labels { Wording }
import ./marks
import ./stays { Day, Stay }

const kept_summary_bytes = 200

// Something that takes nights in a site's calendar. In this code, a *guest* is an entry that names
// one, and any other is *unnamed*. A reservation may be either.
pub data Entry {
  uid: Text,  // empty if the site gave none
  summary: Text,
  stay: Stay,
  names_guest: Bool,
  mark: Stay? = none,  // the exported block whose mark it has
}

pub fn Entry.has_same_uid(self, other: Entry) -> Bool { @uid != "" and @uid == other.uid }

pub fn Entry.has_exported_uid(self) -> Bool {
  @mark is some(block) and marks.is_exported_uid(@uid, block)
}

// How many nights a site closes on each side of every block that it imports.
pub type Padding = Int where 0 <= it <= 7

pub data Snapshot {
  taken_at: Moment,
  day: Day,    // the date at the property when it was taken, which its feed's window counts from
  today: Day,  // the date at the property when it came, since past nights are forgotten by that
  digest: Text,
  entries: List<Entry>,  // those that aren't over, by date, with no repeats
  padding: Padding = 0,  // its site's, when it came

  // The UIDs whose reservations it cancels. At first, they're those that it lists as canceled and
  // that no entry has. The rest are disputed, and `Feed.with_cancellations` adds any that it
  // upholds.
  canceled_uids: Set<Text>,
  disputed_uids: Set<Text> = Set(),
}

pub fn Snapshot.cancels(self, entry: Entry) -> Bool { @canceled_uids.has(entry.uid) }

// Whether it came on that stay's check-out day, or was taken by then and came on the next.
pub fn Snapshot.may_extend(self, entry: Entry) -> Bool {
  check_out = entry.stay.check_out
  check_out == @today or (@day <= check_out and check_out + 1 == @today)
}

pub fn Snapshot.uids(self) -> Set<Text> {
  claim every uid: Text {
    result.has(uid) == (uid != "" and any entry in @entries { entry.uid == uid })
  }

  Set.of(@entries.map(entry => entry.uid).filter(uid => uid != ""))
}

// Two calendars give the same snapshot if they differ only in order, repeats or what isn't kept,
// such as DTSTAMP.
pub fn snapshot_of(
  calendar: ical.Calendar,
  property: Str,
  block_phrases: [Text],
  padding: Padding,
  taken_at: Moment,
  day: Day,
  today: Day,
) -> Snapshot {
  wording = Wording(block_phrases)
  var entries = calendar.events.map(event => entry_of(event, property, wording))
  entries.sort_by(entry => (entry.stay.check_in, identity(entry)))
  entries.dedup()
  canceled_uids = Set.of(calendar.canceled_uids)
  text = json.encode([canceled_uids.keys().sorted(), entries.map(identity)])
  digest = codec.hex(sha256.sha256(text))
  entries.retain(entry => not entry.stay.is_over(today))
  still_listed = Set.of(entries.map(entry => entry.uid))
  Snapshot {
    taken_at,
    day,
    today,
    digest,
    entries,
    canceled_uids: canceled_uids.difference(still_listed),
    disputed_uids: canceled_uids.intersection(still_listed),
    padding,
  }
}

fn entry_of(event: ical.Event, property: Str, wording: Wording) -> Entry {
  summary = event.summary.first_bytes(kept_summary_bytes)
  Entry {
    uid: event.uid,
    summary,
    stay: event.stay,
    names_guest: wording.names_guest(summary),
    mark: marks.find("{event.uid} {event.summary} {event.description}", property),
  }
}

// This leaves out `names_guest`, so that a repeat is still one after the site's phrases change.
fn identity(entry: Entry) -> Text {
  mark = entry.mark.map(block => "{block}") else ""
  "{entry.stay} {json.quote(entry.uid)} {json.quote(entry.summary)} {mark}"
}
