// Copies that come back to their own site, when two sites import each other's feeds. One has its
// guest's UID, so it can only be told from her by being listed beside her, without her name.
part of feed

fn Feed.returned_copies(self, snapshot: Snapshot, elsewhere: Elsewhere) -> Set<Entry> {
  claim every entry in result {
    snapshot.entries.has(entry)
      and not entry.names_guest
      and @may_be_copy(entry, elsewhere, snapshot.today)
  }

  (today, reserved) = (snapshot.today, @reserved())
  guests = snapshot.entries.filter(entry => entry.names_guest and entry.mark is none)
  var uids = Set<Text>()
  for entries in [guests[..], reserved[..], @former[..]] {
    uids.extend(entries.filter_map(entry => if entry.names_guest { some(entry.uid) } else { none }))
  }

  suspects = snapshot.entries.filter(
    entry => not entry.names_guest and entry.mark is none and uids.has(entry.uid)
  )
  if suspects.is_empty() { return Set() }

  (settled, dropped) = (settled_among(@echoes + @blanked_echoes), settled_among(@former_echoes))
  Set.of(suspects.filter(entry => {
    if find_by_uid(entry, settled, today) is not none { return true }

    // If an earlier echo has a reservation in it, it was ruled one, or was only partly an echo.
    is_told_from_her = if find_by_uid(entry, dropped, today) is not none {
      not reserved.any(
        own => not own.names_guest and own.stay.overlaps(entry.stay) and own.has_same_uid(entry)
      )
    } else {
      guests.any(
        guest => guest.stay.has_same_nights(entry.stay, today) and guest.has_same_uid(entry)
      )
    }

    is_told_from_her and elsewhere.has_original_of(entry, today)
  }))
}

fn Elsewhere.has_original_of(self, entry: Entry, today: Day) -> Bool {
  @reservations.any(original => is_copy_of(entry, original, today))
    or @echoes.any(echo => is_copy_of(entry, echo.entry, today))
}

// A cancellation doesn't count if an entry has its UID, unless that's only a returned copy. Returns
// the snapshot with those cancellations added.
pub fn Feed.with_cancellations(self, snapshot: Snapshot, elsewhere: Elsewhere) -> Snapshot {
  claim identical(result, Snapshot { ..snapshot, canceled_uids: result.canceled_uids })
  claim every uid in snapshot.canceled_uids { result.canceled_uids.has(uid) }
  claim every uid in result.canceled_uids {
    snapshot.canceled_uids.has(uid)
      or (snapshot.disputed_uids.has(uid) and every entry in snapshot.entries {
        if entry.uid == uid {
          not entry.names_guest and @may_be_copy(entry, elsewhere, snapshot.today)
        }
      })
  }

  if snapshot.disputed_uids.is_empty() { return snapshot }
  returned = @returned_copies(snapshot, elsewhere)
  others = snapshot.entries.filter(entry => not returned.has(entry))
  upheld = snapshot.disputed_uids.difference(Set.of(others.map(entry => entry.uid)))
  Snapshot { ..snapshot, canceled_uids: snapshot.canceled_uids.union(upheld) }
}
