// The terms that the claims about echoes are written in.
part of echoes

pub spec fn lists(entries: [Entry], night: Int) -> Bool {
  any entry in entries { entry.stay.has(night) }
}

// Whether the entry has the night, other than as a marked copy of one of our blocks.
pub spec fn has_unmarked(entry: Entry, night: Int) -> Bool {
  entry.stay.has(night) and not (entry.mark is some(block) and block.has(night))
}

pub spec fn lists_unmarked(entries: [Entry], night: Int) -> Bool {
  any entry in entries { has_unmarked(entry, night) }
}

// Whether something was known to have the night, which the site could have copied.
pub spec fn Background.explains(self, night: Int) -> Bool {
  covers(@blocks, night) or @has_original(night)
}

spec fn Background.has_original(self, night: Int) -> Bool {
  lists(@elsewhere, night) or any echo in @echoes {
    echo.evidence is :uid | :ruling and echo.entry.stay.has(night)
  }
}

// Whether the UID is another site's, or one that was already settled to be a copy's.
pub spec fn Background.knows_uid(self, uid: Str) -> Bool {
  (any original in @elsewhere { original.uid == uid })
    or any echo in @echoes { echo.evidence is :uid | :ruling and echo.entry.uid == uid }
}

// Whether the entry has the original's UID and nights, and that can't be chance.
pub spec fn copies(entry: Entry, original: Entry, today: Day) -> Bool {
  entry.uid == original.uid
    and (entry.uid.has('@') or entry.uid.size >= 16)
    and entry.stay.matches(original.stay, today)
    and (original.names_guest or not entry.names_guest or entry.summary == original.summary)
}

// Whether the entry could be the site's own reservation, moved or under a new UID.
pub spec fn could_replace(entry: Entry, reservation: Entry, today: Day) -> Bool {
  entry.uid == reservation.uid
    or (entry.summary == reservation.summary and entry.stay.matches(reservation.stay, today))
}

// Whether this very entry was already found to be a copy, or ruled an echo.
pub spec fn is_settled(entry: Entry, echoes: [Echo], today: Day) -> Bool {
  entry.uid != "" and any echo in echoes {
    (echo.evidence is :ruling or (echo.evidence is :uid and echo.is_relayed))
      and echo.entry.uid == entry.uid
      and echo.entry.names_guest == entry.names_guest
      and echo.entry.stay.matches(entry.stay, today)
  }
}

// Whether an unmarked entry is known by its UID to be an echo.
pub spec fn Background.knows_copy(self, entry: Entry, today: Day) -> Bool {
  entry.mark is none
    and (every reservation in @reservations { not could_replace(entry, reservation, today) })
    and (is_settled(entry, @echoes, today)
      or any original in @elsewhere { copies(entry, original, today) })
}
