// Stays that have just ended. A guest may still extend one on their check-out day.
part of feed

// A stay that's over has ended, and wasn't canceled.
fn Feed.retire_ended(edit self, today: Day) {
  ended = (@listed + @missing).filter(reservation => reservation.entry.stay.is_over(today))
  for reservation in ended { @departed[reservation.number] = reservation.entry }

  @listed.retain(reservation => not reservation.entry.stay.is_over(today))
  @missing.retain(reservation => not reservation.entry.stay.is_over(today))
  @former.retain(entry => not entry.stay.is_over(today))
  @former_echoes.retain(echo => not echo.entry.stay.is_over(today))
}

// Returns the departed stays that the `entries` extend, by listing their UIDs for tonight.
fn Feed.extended_by(self, entries: [Entry], today: Day) -> List<Reservation> {
  claim every reservation: Reservation {
    result.has(reservation)
      == (@departed.get(reservation.number) == some(reservation.entry)
        and has_tonight(entries, reservation.entry.uid, today))
  }

  claim result.all_distinct(reservation => reservation.number)

  tonight = Set.of(entries.filter(entry => entry.stay.check_in <= today).map(entry => entry.uid))
  @departed.filter_map((number, entry) => {
    if entry.uid != "" and tonight.has(entry.uid) { Reservation { number, entry } } else { none }
  })
}

// Returns those of the `entries` that extend a departed stay.
fn Feed.extensions_among(self, entries: [Entry], today: Day) -> Set<Entry> {
  claim every entry in result {
    entries.has(entry)
      and entry.uid != ""
      and entry.stay.check_in <= today
      and any number: Int { @departed.get(number) is some(own) and own.uid == entry.uid }
  }

  uids = Set.of(@extended_by(entries, today).map(ended => ended.entry.uid))
  Set.of(entries.filter(entry => entry.stay.check_in <= today and uids.has(entry.uid)))
}

// Returns the departed stays that the site's `own` entries bring back. A stay remains among the
// departed once it's back, in case the site takes the extension away and then lists it again.
fn Feed.resumed_by(self, own: [Entry], today: Day) -> List<Reservation> {
  claim every reservation in result { @departed.get(reservation.number) == some(reservation.entry) }
  claim if @is_numbered() { are_numbered(@listed + result, @missing, @last_number) }

  current = @listed + @missing
  numbers = Set.of(current.map(reservation => reservation.number))
  staying = current.filter(reservation => reservation.entry.stay.check_in <= today)
  uids = Set.of(staying.map(reservation => reservation.entry.uid))
  @extended_by(own, today)
    .filter(ended => not numbers.has(ended.number) and not uids.has(ended.entry.uid))
}

spec fn has_tonight(entries: [Entry], uid: Text, today: Day) -> Bool {
  uid != "" and any entry in entries { entry.uid == uid and entry.stay.check_in <= today }
}

// Whether it's a stay of the feed's that's over, but that the snapshot is in time to extend.
spec fn Feed.has_just_ended(self, own: Entry, snapshot: Snapshot) -> Bool {
  snapshot.may_extend(own)
    and ((@has_reservation(own) and own.stay.check_out <= snapshot.today)
      or any number: Int { @departed.get(number) == some(own) })
}

// Whether the snapshot lists, for tonight, the UID of a stay that has just ended.
spec fn Feed.is_extended_uid(self, uid: Text, snapshot: Snapshot) -> Bool {
  has_tonight(snapshot.entries, uid, snapshot.today)
    and any own: Entry { @has_just_ended(own, snapshot) and own.uid == uid }
}
