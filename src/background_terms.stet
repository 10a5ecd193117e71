// The terms in which claims say what a feed already knew.
part of background

pub spec fn Background.has_reservation(self, own: Entry) -> Bool {
  @listed.has(own) or @missing.has(own)
}

pub spec fn Background.expects(self, own: Entry) -> Bool {
  @listed.has(own) or @relisted.has(own) or @extended.has(own)
}

pub spec fn Background.is_extended_uid(self, uid: Text) -> Bool {
  any ended in @extended { ended.uid == uid }
}

pub spec fn Background.has_unnamed(self, night: Int) -> Bool {
  any own: Entry {
    @has_reservation(own) and not own.names_guest and own.stay.has(night)
  }
}

pub spec fn Background.has_unnamed_under(self, uid: Text, night: Int) -> Bool {
  uid != "" and any own: Entry {
    @has_reservation(own) and not own.names_guest and own.uid == uid and own.stay.has(night)
  }
}

// Whether a listed, unnamed reservation has the night, whose UID isn't among the `entries`.
pub spec fn Background.has_lost(self, entries: [Entry], night: Int) -> Bool {
  any own in @listed {
    not own.names_guest
      and own.stay.has(night)
      and every entry in entries { not entry.has_same_uid(own) }
  }
}

// Whether something was known to have the night, which the site could have copied.
pub spec fn Background.explains(self, night: Int) -> Bool {
  covers(@blocks, night) or @has_original(night)
}

// Whether it explains every night of the `entries` that aren't `kept`.
pub spec fn Background.explains_all_but(self, kept: [Entry], entries: [Entry], today: Day) -> Bool {
  every entry in entries {
    kept.has(entry) or every night: Int {
      if night >= today and entry.stay.has(night) { @has_original(night) }
    }
  }
}

pub spec fn Background.has_original(self, night: Int) -> Bool {
  lists(@elsewhere, night)
    or (any entry in @returned { entry.stay.has(night) })
    or any echo in @echoes {
      echo.evidence is :uid | :ruling and echo.entry.stay.has(night)
    }
}

// Whether the entry has the UID and nights of another site's, or of an earlier copy or ruled echo.
pub spec fn Background.may_be_copy(self, entry: Entry, today: Day) -> Bool {
  (any original in @elsewhere { duplicates(entry, original, today) })
    or was_echo(entry, @echoes, today)
    or @returned.has(entry)
}

// Whether an unmarked entry is known by its UID to be an echo.
pub spec fn Background.knows_copy(self, entry: Entry, today: Day) -> Bool {
  entry.mark is none
    and (every own: Entry {
      if @expects(own) { not could_replace(entry, own, today) }
    })
    and (is_settled(entry, @echoes, today)
      or any original in @elsewhere { duplicates(entry, original, today) })
}

// Whether the site only has the night as this entry's echo of a block, and in known copies.
pub spec fn Background.only_echoes(self, snapshot: Snapshot, entry: Entry, night: Int) -> Bool {
  (any block in @blocks { shows_block(snapshot, entry, block, night) })
    and (every own: Entry {
      if @expects(own) { not could_continue(entry, own, night, snapshot.today) }
    })
    and every other in snapshot.entries {
      other == entry or not other.stay.has(night) or @knows_copy(other, snapshot.today)
    }
}
