// Finds the echoes that are known by their UIDs: copies of other sites' entries, and ruled echoes.
import ./background { Background }
import ./echoes { Echo, Separated }
import ./entries { follow_reservations, is_same_by_uid, is_same_or_renamed }
import ./snapshots { Entry }
import ./stays { Day }

// Takes out the entries that are known by their UIDs, as when one site imports another's feed. A
// new copy only passes for a reservation that's no longer listed if it has its summary too.
pub fn without_copies(entries: [Entry], background: Background, today: Day) -> Separated {
  claim result.is_worded_by(entries) and result.has_none_by_window()
  claim every entry in result.own {
    entries.has(entry) and not background.knows_copy(entry, today)
  }

  claim every entry in entries {
    result.own.has(entry) or has_original_of(background, entry, today)
  }

  claim every entry in entries {
    result.own.has(entry) or background.may_be_copy(entry, today)
  }

  claim every entry: Entry {
    result.own.count_of(entry) + result.echoes.count(echo => echo.entry == entry)
      == entries.count_of(entry)
  }

  claim every echo in result.echoes { entries.has(echo.entry) and echo.evidence is not :mark }

  expected = background.expected()
  upcoming = expected.filter(own => not own.stay.is_over(today))
  var unlisted = List<Entry>()
  if entries.any(entry => is_copy(entry, background.elsewhere, expected, today)) {
    others = entries.filter(
      entry => not background.returned.has(entry)
        and not is_copy(entry, background.elsewhere, expected, today)
    )

    unlisted = follow_reservations(upcoming, others, today).left_over()
  }

  settled = settled_among(background.echoes)

  var separated = Separated {}
  for entry in entries {
    is_returned = background.returned.has(entry)
    if find_by_uid(entry, settled, today) is some(echo)
        and (is_returned or not upcoming.any(own => own.has_same_uid(entry))) {
      separated.echoes.push(Echo { ..echo, entry })
    } else if is_returned
        or (is_copy(entry, background.elsewhere, expected, today)
          and not unlisted.any(reservation => could_be_renamed(reservation, entry, today))) {
      separated.echoes.push(Echo { entry, evidence: :uid, is_relayed: true })
    } else {
      separated.own.push(entry)
    }
  }

  separated
}

// Returns the copies and the ruled echoes, which stay echoes for as long as they're listed.
pub fn settled_among(echoes: [Echo]) -> List<Echo> {
  echoes.filter(echo => echo.evidence is :ruling or (echo.evidence is :uid and echo.is_relayed))
}

pub fn find_by_uid(entry: Entry, echoes: [Echo], today: Day) -> read Echo? {
  echoes.first_where(echo => is_same_by_uid(entry, echo.entry, today))
}

// An `expected` stay doesn't become a copy when it moves, even if another site reports that first.
fn is_copy(entry: Entry, originals: [Entry], expected: [Entry], today: Day) -> Bool {
  originals.any(original => is_copy_of(entry, original, today))
    and not expected.any(own => own.has_same_uid(entry))
}

// Two sites may both use a short UID such as "17". And a copy never says more than its original,
// though the same words may name a guest on only one of the sites.
pub fn is_copy_of(entry: Entry, original: Entry, today: Day) -> Bool {
  entry.stay.has_same_nights(original.stay, today)
    and entry.has_same_uid(original)
    and (entry.uid.has('@') or entry.uid.size >= 16)
    and (original.names_guest or not entry.names_guest or entry.summary == original.summary)
}

fn could_be_renamed(reservation: Entry, entry: Entry, today: Day) -> Bool {
  is_same_or_renamed(entry, reservation, today) and reservation.summary == entry.summary
}

spec fn has_original_of(background: Background, entry: Entry, today: Day) -> Bool {
  background.returned.has(entry)
    or (any original in background.elsewhere { is_copy_of(entry, original, today) })
    or any echo in background.echoes {
      echo.evidence is :uid | :ruling and is_same_or_renamed(entry, echo.entry, today)
    }
}
