// The terms that the claims about echoes are written in.
part of echoes

pub spec fn lists(entries: [Entry], night: Int) -> Bool {
  any entry in entries { entry.stay.has(night) }
}

pub spec fn lists_under(entries: [Entry], uid: Text, night: Int) -> Bool {
  any entry in entries { entry.uid == uid and entry.stay.has(night) }
}

// Whether the entry has the night, other than as a marked copy of one of our blocks.
pub spec fn has_unmarked(entry: Entry, night: Int) -> Bool {
  entry.stay.has(night) and not (entry.mark is some(block) and block.has(night))
}

pub spec fn lists_unmarked(entries: [Entry], night: Int) -> Bool {
  any entry in entries { has_unmarked(entry, night) }
}

pub spec fn was_echo(entry: Entry, echoes: [Echo], today: Day) -> Bool {
  any echo in echoes {
    echo.evidence is :uid | :ruling
      and echo.entry.uid == entry.uid
      and (entry.uid != "" or echo.entry.summary == entry.summary)
      and echo.entry.names_guest == entry.names_guest
      and echo.entry.stay.matches(entry.stay, today)
  }
}

// Whether the entry has the original's UID and nights, and that can't be chance.
pub spec fn duplicates(entry: Entry, original: Entry, today: Day) -> Bool {
  entry.uid == original.uid
    and (entry.uid.has('@') or entry.uid.size >= 16)
    and entry.stay.matches(original.stay, today)
    and (original.names_guest or not entry.names_guest or entry.summary == original.summary)
}

// Whether the entry could be the site's own reservation, moved or under a new UID.
pub spec fn could_replace(entry: Entry, reservation: Entry, today: Day) -> Bool {
  entry.uid == reservation.uid
    or (reservation.stay.check_out > today
      and entry.summary == reservation.summary
      and entry.stay.matches(reservation.stay, today))
}

// Whether this very entry was already found to be a copy, or ruled an echo.
pub spec fn is_settled(entry: Entry, echoes: [Echo], today: Day) -> Bool {
  entry.uid != "" and any echo in echoes {
    (echo.evidence is :ruling or (echo.evidence is :uid and echo.is_relayed))
      and echo.entry.uid == entry.uid
      and echo.entry.names_guest == entry.names_guest
      and echo.entry.stay.matches(entry.stay, today)
  }
}

// Whether the entries have every night that's left of the block.
pub spec fn show_all(entries: [Entry], block: Stay, today: Day) -> Bool {
  block.check_out > today and every night: Int {
    if night >= today and block.has(night) { lists(entries, night) }
  }
}

// Whether this entry has the night, and no other does.
pub spec fn is_alone(entry: Entry, entries: [Entry], night: Int) -> Bool {
  entry.stay.has(night)
    and entries.count_of(entry) == 1
    and every other in entries { other == entry or not other.stay.has(night) }
}

// Whether the entry could be the site's own reservation on that night: one that it continues, or
// one that has moved there. A reservation that was only joined to the night doesn't count.
pub spec fn could_continue(entry: Entry, reservation: Entry, night: Int, today: Day) -> Bool {
  if entry.uid != "" and entry.uid == reservation.uid {
    reservation.stay.has(night)
      or (reservation.stay.check_out > today and not entry.stay.includes(reservation.stay, today))
  } else {
    reservation.stay.has(night) and not reservation.names_guest
  }
}

// Whether an unnamed, unmarked entry shows a night of the block. It may have the whole block, even
// joined to other nights, or else be the one piece with that night of a block that was split.
pub spec fn shows_block(snapshot: Snapshot, entry: Entry, block: Stay, night: Int) -> Bool {
  entry.mark is none
    and not entry.names_guest
    and snapshot.entries.count_of(entry) == 1
    and night >= snapshot.today
    and entry.stay.has(night)
    and block.has(night)
    and show_all(snapshot.entries, block, snapshot.today)
    and (entry.stay.includes(block, snapshot.today) or is_alone(entry, snapshot.entries, night))
}

// Whether the night is recorded as the site's own echo of a block.
pub spec fn echo_by_dates(echoes: [Echo], night: Int) -> Bool {
  any echo in echoes {
    echo.evidence is :dates and not echo.is_relayed and echo.entry.stay.has(night)
  }
}

pub spec fn Separated.echoes_night(self, night: Int) -> Bool {
  any echo in @echoes { echo.entry.stay.has(night) }
}

// Whether the entry is all that's left on a night of a block, once marks and copies are taken out.
pub spec fn Separated.leaves_echo(
  self,
  snapshot: Snapshot,
  background: Background,
  entry: Entry,
  night: Int,
) -> Bool {
  background.only_echoes(snapshot, entry, night)
    and is_alone(entry, @own, night)
    and (every echo in @echoes { echo.evidence is not :mark or not echo.entry.stay.has(night) })
    and not (is_alone(entry, snapshot.entries, night) and @echoes_night(night))
}

// Whether one of `entries` has the entry's UID and summary.
pub spec fn is_worded_by(entry: Entry, entries: [Entry]) -> Bool {
  any source in entries { source.uid == entry.uid and source.summary == entry.summary }
}

pub spec fn Separated.is_worded_by(self, entries: [Entry]) -> Bool {
  (every entry in @own { is_worded_by(entry, entries) })
    and every echo in @echoes { is_worded_by(echo.entry, entries) }
}

// Whether each of the `parts` lies within one of `entries`, has its words, and only names a guest
// if that does.
pub spec fn are_cut_from(parts: [Entry], entries: [Entry]) -> Bool {
  every part in parts { is_cut_from(part, entries) }
}

pub spec fn is_cut_from(part: Entry, entries: [Entry]) -> Bool {
  any whole in entries {
    whole.stay.check_in <= part.stay.check_in
      and part.stay.check_out <= whole.stay.check_out
      and whole.uid == part.uid
      and whole.summary == part.summary
      and (whole.names_guest or not part.names_guest)
  }
}

pub spec fn Separated.has_none_by_window(self) -> Bool {
  every echo in @echoes { echo.evidence is not :window }
}
