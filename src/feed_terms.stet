// The terms that the claims about a feed are written in.
part of feed

pub spec fn Feed.is_numbered(self) -> Bool {
  are_numbered(@listed, @missing, @last_number)
    and every ended in @departed { ended.number <= @last_number }
}

pub spec fn Feed.holds(self, night: Int) -> Bool {
  @lists(night) or any reservation in @missing { reservation.entry.stay.has(night) }
}

spec fn Feed.lists(self, night: Int) -> Bool {
  any reservation in @listed { reservation.entry.stay.has(night) }
}

spec fn Feed.listed_entries(self) -> [Entry] { @listed.map(reservation => reservation.entry) }

// The echoes in the last calendar that was believed.
spec fn Feed.last_echoes(self) -> [Echo] { @echoes + @blanked_echoes }

// Whether the site itself shows the night as taken, without naming a guest.
pub spec fn Feed.closes_unnamed(self, night: Int) -> Bool {
  any reservation in @listed {
    reservation.entry.stay.has(night) and not reservation.entry.names_guest
  }
}

spec fn is_over_or_canceled(reservation: Reservation, snapshot: Snapshot) -> Bool {
  reservation.entry.stay.check_out <= snapshot.today
    or snapshot.canceled_uids.has(reservation.entry.uid)
}

// Whether the site could have got the night from us, or from another site, by `taken_at`.
spec fn Feed.could_copy(self, night: Int, taken_at: Moment, elsewhere: Elsewhere) -> Bool {
  (any delivery in @deliveries {
    delivery.block.has(night) and delivery.sent_at - taken_at < 1s
  })
    or (any entry in elsewhere.reservations { entry.stay.has(night) })
    or (any echo in elsewhere.echoes { echo.entry.stay.has(night) })
    or any echo in @last_echoes() {
      echo.evidence is :uid | :ruling and echo.entry.stay.has(night)
    }
}

// Whether these are the blocks on record as fetched by `taken_at`.
spec fn Feed.had_fetched(self, blocks: [Stay], taken_at: Moment) -> Bool {
  (every block in blocks {
    any delivery in @deliveries { delivery.block == block and delivery.sent_at - taken_at < 1s }
  })
    and every delivery in @deliveries {
      if delivery.sent_at.seconds() <= taken_at.seconds() { blocks.has(delivery.block) }
    }
}

// Whether the night is beside a block that the site had fetched, has the mark of, or was padding.
spec fn Feed.could_pad(self, night: Int, snapshot: Snapshot) -> Bool {
  any block: Stay {
    is_beside(night, block, snapshot.padding)
      and ((any delivery in @deliveries {
        delivery.block == block and delivery.sent_at - snapshot.taken_at < 1s
      })
        or (any entry in snapshot.entries { entry.mark == some(block) })
        or @padded_blocks.has(block))
  }
}

// Whether the entry has the UID and nights of another site's, or of an earlier copy or ruled echo.
spec fn Feed.may_be_copy(self, entry: Entry, elsewhere: Elsewhere, today: Day) -> Bool {
  (any original in elsewhere.reservations { duplicates(entry, original, today) })
    or (any echo in elsewhere.echoes { duplicates(entry, echo.entry, today) })
    or was_echo(entry, @last_echoes(), today)
}

// Whether a fetch of `blocks` is on record, and nothing else has changed.
pub spec fn Feed.is_after_fetch(
  self,
  before: Feed,
  blocks: [Stay],
  now: Moment,
  today: Day,
) -> Bool {
  records_fetch(before.deliveries, @deliveries, blocks, now, today)
    and identical(self, Feed { ..before, deliveries: @deliveries })
}

spec fn Feed.has_reservation(self, entry: Entry) -> Bool {
  (any reservation in @listed { reservation.entry == entry })
    or any reservation in @missing { reservation.entry == entry }
}

pub spec fn Feed.has_or_had(self, entry: Entry) -> Bool {
  @has_reservation(entry) or @former.has(entry)
}

pub spec fn Feed.has_or_had_echo(self, echo: Echo) -> Bool {
  @echoes.has(echo) or @former_echoes.has(echo)
}

spec fn Feed.reserves(self, entry: Entry, today: Day) -> Bool {
  @has_reservation(entry) and entry.stay.check_out > today
}

// Whether an unmarked entry is known by its UID to be an echo.
spec fn Feed.knows_copy(self, entry: Entry, elsewhere: Elsewhere, snapshot: Snapshot) -> Bool {
  today = snapshot.today
  entry.mark is none
    and not @is_extended_uid(entry.uid, snapshot)
    and (every own: Entry {
      if @reserves(own, today) { not could_replace(entry, own, today) }
    })
    and (is_settled(entry, @last_echoes(), today)
      or (any original in elsewhere.reservations { duplicates(entry, original, today) })
      or any echo in elsewhere.echoes {
        duplicates(entry, echo.entry, today) and not @could_be_source_of(echo)
      })
}

// Whether another site may have got its echo from this feed.
spec fn Feed.could_be_source_of(self, echo: Echo) -> Bool {
  (any entry in @former { entry.uid == echo.entry.uid })
    or (echo.is_relayed and any own in @echoes + @former_echoes {
      not own.is_relayed and own.entry.uid == echo.entry.uid
    })
}

spec fn Feed.has_none_over(self, today: Day) -> Bool {
  (every reservation in @listed { reservation.entry.stay.check_out > today })
    and every reservation in @missing { reservation.entry.stay.check_out > today }
}

// Whether its reservations that are over or canceled are out, and so are the stays that can no
// longer be extended.
spec fn Feed.is_ready_for(self, snapshot: Snapshot) -> Bool {
  @has_none_over(snapshot.today)
    and (every own: Entry {
      if @has_reservation(own) { not snapshot.cancels(own) }
    })
    and every ended in @departed { snapshot.may_extend(ended.entry) }
}

// Whether the site only has the night as this entry's echo of a block that it had fetched, and in
// known copies.
spec fn Feed.only_echoes(
  self,
  snapshot: Snapshot,
  elsewhere: Elsewhere,
  entry: Entry,
  night: Int,
) -> Bool {
  today = snapshot.today
  (any delivery in @deliveries {
    delivery.sent_at.seconds() <= snapshot.taken_at.seconds()
      and shows_block(snapshot, entry, delivery.block, night)
  })
    and (every own: Entry {
      if @reserves(own, today) and not snapshot.cancels(own) {
        not could_continue(entry, own, night, today)
      }
    })
    and every other in snapshot.entries {
      other == entry or not other.stay.has(night) or @knows_copy(other, elsewhere, snapshot)
    }
}

// Whether an unnamed entry is an echo of the whole block, that's no longer than the site's padding
// makes it, and that has nothing in common with another entry or a reservation.
spec fn Feed.only_pads(
  self,
  snapshot: Snapshot,
  elsewhere: Elsewhere,
  entry: Entry,
  block: Stay,
) -> Bool {
  today = snapshot.today
  fits = block.check_out > today
    and entry.stay.includes(block, today)
    and block.check_in - snapshot.padding <= entry.stay.check_in
    and entry.stay.check_out <= block.check_out + snapshot.padding
  is_apart = snapshot.entries.count_of(entry) == 1
    and not @is_extended_uid(entry.uid, snapshot)
    and (every other in snapshot.entries { other == entry or not other.stay.overlaps(entry.stay) })
    and every own: Entry {
      if @has_reservation(own) {
        not own.has_same_uid(entry) and not own.stay.overlaps(entry.stay)
      }
    }

  was_fetched = (any delivery in @deliveries {
    delivery.block == block and delivery.sent_at.seconds() <= snapshot.taken_at.seconds()
  }) and every other in @deliveries { other.block == block or not other.block.overlaps(block) }

  not entry.names_guest
    and fits
    and is_apart
    and (entry.mark == some(block)
      or (entry.mark is none and was_fetched and not @may_be_copy(entry, elsewhere, today)))
}

// Whether the night is off sale, and no unnamed reservation has it that the snapshot doesn't
// cancel.
spec fn Feed.could_close(self, night: Int, snapshot: Snapshot) -> Bool {
  @window.is_off_sale(night, snapshot.day) and every own: Entry {
    if @reserves(own, snapshot.today) and not snapshot.cancels(own) {
      own.names_guest or not own.stay.has(night)
    }
  }
}

// Whether the night is off sale, and no entry keeps it for a reservation. Unless the feed
// `is_empty`, any entry keeps that of a listed one whose UID has gone.
spec fn Feed.may_close(self, night: Int, snapshot: Snapshot, is_empty: Bool) -> Bool {
  @window.is_off_sale(night, snapshot.day)
    and (is_empty or not @has_lost_reservation(night, snapshot))
    and every entry in snapshot.entries {
      if entry.mark is none and entry.stay.has(night) {
        not @keeps_under(entry.uid, night, snapshot)
      }
    }
}

spec fn Feed.keeps_under(self, uid: Text, night: Int, snapshot: Snapshot) -> Bool {
  @is_exempt_uid(uid, snapshot)
    or (uid != "" and any own: Entry {
      @reserves(own, snapshot.today) and is_unnamed_on(own, night, snapshot) and own.uid == uid
    })
}

spec fn Feed.has_lost_reservation(self, night: Int, snapshot: Snapshot) -> Bool {
  night >= snapshot.today and any reservation in @listed {
    is_unnamed_on(reservation.entry, night, snapshot)
      and every entry in snapshot.entries { not entry.has_same_uid(reservation.entry) }
  }
}

spec fn is_unnamed_on(own: Entry, night: Int, snapshot: Snapshot) -> Bool {
  not own.names_guest and own.stay.has(night) and not snapshot.cancels(own)
}

// Whether it's the UID of a reservation or an extended stay, whose event had no closure.
spec fn Feed.is_exempt_uid(self, uid: Text, snapshot: Snapshot) -> Bool {
  uid != ""
    and not @closure_uids.has(uid)
    and (@is_extended_uid(uid, snapshot) or any own: Entry {
      @reserves(own, snapshot.today) and not snapshot.cancels(own) and own.uid == uid
    })
}

spec fn Feed.is_exempt(self, entry: Entry, snapshot: Snapshot) -> Bool {
  has_name(entry, snapshot) or @is_exempt_uid(entry.uid, snapshot)
}

spec fn Feed.is_unnamed_off_sale(self, entry: Entry, snapshot: Snapshot) -> Bool {
  not entry.names_guest and every night: Int {
    if night >= snapshot.today and entry.stay.has(night) {
      @window.is_off_sale(night, snapshot.day)
    }
  }
}

spec fn Feed.is_empty_with(self, entries: [Entry], snapshot: Snapshot) -> Bool {
  every entry in entries { @is_unnamed_off_sale(entry, snapshot) }
}
