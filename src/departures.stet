// Stays that have just ended. One may still be extended on its check-out day.
part of feed

// A stay that's over has ended, and wasn't canceled.
fn Feed.retire_ended(edit self, today: Day) {
  @departed.append((@listed + @missing).filter(held => held.entry.stay.is_over(today)))
  @listed.retain(reservation => not reservation.entry.stay.is_over(today))
  @missing.retain(reservation => not reservation.entry.stay.is_over(today))
  @former.retain(entry => not entry.stay.is_over(today))
  @former_echoes.retain(echo => not echo.entry.stay.is_over(today))
}

// Returns the departed stays that the `entries` extend, by listing their UIDs for tonight.
fn Feed.extended_by(self, entries: [Entry], today: Day) -> List<Reservation> {
  claim every ended: Reservation {
    result.has(ended) == (@departed.has(ended) and has_tonight(entries, ended.entry.uid, today))
  }

  tonight = Set.of(entries.filter(entry => entry.stay.check_in <= today).map(entry => entry.uid))
  @departed.filter(ended => ended.entry.uid != "" and tonight.has(ended.entry.uid))
}

fn Feed.extended_uids(self, snapshot: Snapshot) -> Set<Text> {
  proved require @is_ready_for(snapshot)

  claim every uid: Text { result.has(uid) == @is_extended_uid(uid, snapshot) }

  Set.of(@extended_by(snapshot.entries, snapshot.today).map(ended => ended.entry.uid))
}

// Returns the departed stays that the site's `own` entries bring back. A stay remains among the
// departed once it's back, in case the site takes the extension away and then lists it again.
fn Feed.resumed_by(self, own: [Entry], today: Day) -> List<Reservation> {
  claim every ended in result { @departed.has(ended) }
  claim if @is_numbered() { are_numbered(@listed + result, @missing, @last_number) }

  current = @listed + @missing
  staying = current.filter(reservation => reservation.entry.stay.check_in <= today)
  uids = Set.of(staying.map(reservation => reservation.entry.uid))
  var numbers = Set.of(current.map(reservation => reservation.number))
  var resumed = List<Reservation>()
  for ended in @extended_by(without_moves(own, current, today), today).reversed() {
    invariant every back in resumed {
      @departed.has(back)
        and numbers.has(back.number)
        and every other in current { other.number != back.number }
    }

    invariant every other in current { numbers.has(other.number) }
    invariant resumed.all_distinct(back => back.number)

    if not uids.has(ended.entry.uid) and not numbers.has(ended.number) {
      numbers.add(ended.number)
      resumed.push(ended)
    }
  }

  resumed
}

// Leaves out the entries that have no past night, and so could be any of the `current` reservations
// with their UID, unless there are too few of those.
fn without_moves(entries: [Entry], current: [Reservation], today: Day) -> List<Entry> {
  var surplus = Map<Text, Int>()
  for entry in entries { surplus.increment(entry.uid) }
  for reservation in current { surplus.get_or_insert(reservation.entry.uid, 0) -= 1 }

  entries.filter(
    entry => entry.stay.check_in < today or (surplus.get(entry.uid) is some(count) and count > 0)
  )
}

spec fn has_tonight(entries: [Entry], uid: Text, today: Day) -> Bool {
  uid != "" and any entry in entries { entry.uid == uid and entry.stay.check_in <= today }
}

// Whether it's a stay of the feed's that's over, but that the snapshot is in time to extend.
spec fn Feed.has_just_ended(self, own: Entry, snapshot: Snapshot) -> Bool {
  snapshot.may_extend(own)
    and ((@has_reservation(own) and own.stay.check_out <= snapshot.today)
      or any ended in @departed { ended.entry == own })
}

// Whether the snapshot lists, for tonight, the UID of a stay that has just ended.
spec fn Feed.is_extended_uid(self, uid: Text, snapshot: Snapshot) -> Bool {
  has_tonight(snapshot.entries, uid, snapshot.today)
    and any own: Entry { @has_just_ended(own, snapshot) and own.uid == uid }
}
