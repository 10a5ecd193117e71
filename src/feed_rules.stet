// The rules that a newer snapshot has to keep. `Feed.apply` claims them of a feed, and
// `uploads.apply_snapshot` of the one that's saved.
part of feed

pub spec fn Feed.frees_nothing_unconfirmed(self, before: Feed, snapshot: Snapshot) -> Bool {
  // A snapshot that leaves the feed empty only drops reservations that are over, or that it lists
  // as canceled. One with nothing but unnamed entries' off-sale nights always leaves it empty.
  is_empty = @is_empty_with(@listed_entries(), snapshot)
  outlasts_emptiness = if is_empty or @is_empty_with(snapshot.entries, snapshot) {
    every reservation in before.listed {
      @missing.has(reservation)
        or is_followed(reservation, @listed, snapshot.today)
        or is_over_or_canceled(reservation, snapshot)
    }
  }

  // No snapshot drops a missing reservation that it says nothing of.
  keeps_missing = every reservation in before.missing {
    @missing.has(reservation)
      or is_followed(reservation, @listed, snapshot.today)
      or is_over_or_canceled(reservation, snapshot)
  }

  // Reservations only go missing when the feed is empty.
  misses_no_other = every reservation in @missing {
    not is_over_or_canceled(reservation, snapshot)
      and (before.missing.has(reservation) or (before.listed.has(reservation) and is_empty))
  }

  outlasts_emptiness and keeps_missing and misses_no_other and @is_dated(before, snapshot)
}

// An earlier confirmation stops counting just when more go missing, or none is left.
spec fn Feed.is_dated(self, before: Feed, snapshot: Snapshot) -> Bool {
  if any reservation in @missing { not before.missing.has(reservation) } {
    @empty_since == some(snapshot.taken_at)
  } else if @missing.is_empty() {
    @empty_since is none
  } else {
    @empty_since == before.empty_since
  }
}

// Echoes only outlast a calendar that doesn't show them if it's blank and held, and rulings don't.
pub spec fn Feed.doubts_only_blanks(self, before: Feed, snapshot: Snapshot) -> Bool {
  every echo in @blanked_echoes {
    snapshot.entries.is_empty() and not @missing.is_empty() and before.had_unruled(echo)
  }
}

spec fn Feed.had_unruled(self, echo: Echo) -> Bool {
  @blanked_echoes.has(echo)
    or (echo.evidence is not :ruling and any shown in @echoes { shown.entry == echo.entry })
}

// Whatever else the snapshot has, a reservation that it lists as canceled is reported as that.
pub spec fn reports_cancellations(changes: [Change], before: Feed, snapshot: Snapshot) -> Bool {
  every reservation in before.listed + before.missing {
    if snapshot.cancels(reservation.entry) and reservation.entry.stay.check_out > snapshot.today {
      changes.has(Change { kind: :canceled, reservation })
    }
  }
}

pub spec fn Feed.lists_no_echo(
  self,
  before: Feed,
  snapshot: Snapshot,
  elsewhere: Elsewhere,
) -> Bool {
  before.leaves_out_echoes(@listed_entries(), @echoes, snapshot, elsewhere)
    and before.leaves_out_padding(@listed_entries(), snapshot, elsewhere)
}

// No night of a padded echo is the site's own.
spec fn Feed.leaves_out_padding(
  self,
  own: [Entry],
  snapshot: Snapshot,
  elsewhere: Elsewhere,
) -> Bool {
  every entry in snapshot.entries {
    every block: Stay {
      if @only_pads(snapshot, elsewhere, entry, block) {
        every night: Int {
          if night >= snapshot.today and entry.stay.has(night) { not lists(own, night) }
        }
      }
    }
  }
}

spec fn Feed.leaves_out_echoes(
  self,
  own: [Entry],
  echoes: [Echo],
  snapshot: Snapshot,
  elsewhere: Elsewhere,
) -> Bool {
  // A night isn't the site's own if it only has it in marked copies, and in those known by UID.
  has_no_copy = every night: Int {
    if night >= snapshot.today and lists(own, night) {
      any entry in snapshot.entries {
        has_unmarked(entry, night) and not @knows_copy(entry, elsewhere, snapshot)
      }
    }
  }

  // Nor if it also has one unmarked echo of a block, which may be whole, split or joined.
  has_no_block = every entry in snapshot.entries {
    every night: Int {
      if @only_echoes(snapshot, elsewhere, entry, night) {
        not lists(own, night)
          and (echo_by_dates(echoes, night) or @may_be_copy(entry, elsewhere, snapshot.today))
      }
    }
  }

  has_no_copy and has_no_block
}

pub spec fn Feed.keeps_to_window(self, before: Feed, snapshot: Snapshot) -> Bool {
  before.finds_closures(@listed_entries(), @echoes, snapshot)
    and @window == before.window
    and every night: Int {
      if night < stays.last_day {
        (night >= @end_of_sale) == @window.is_beyond_horizon(night, snapshot.day)
      }
    }
}

spec fn Feed.finds_closures(self, own: [Entry], echoes: [Echo], snapshot: Snapshot) -> Bool {
  // Only an unnamed reservation or an exempt event makes an off-sale night the site's own.
  holds_no_closure = every night: Int {
    if night >= snapshot.today and @could_close(night, snapshot) and lists(own, night) {
      any entry in snapshot.entries { entry.stay.has(night) and @is_exempt(entry, snapshot) }
    }
  }

  closes_no_other = every echo in echoes {
    if echo.evidence is :window {
      not @is_exempt(echo.entry, snapshot) and @is_unnamed_off_sale(echo.entry, snapshot)
    }
  }

  holds_no_closure and closes_no_other
}

pub spec fn Feed.lists_every_reservation(
  self,
  before: Feed,
  snapshot: Snapshot,
  elsewhere: Elsewhere,
) -> Bool {
  own = @listed_entries()
  before.keeps_reservations(own, snapshot, elsewhere, before.is_empty_with(own, snapshot))
}

spec fn Feed.keeps_reservations(
  self,
  own: [Entry],
  snapshot: Snapshot,
  elsewhere: Elsewhere,
  is_empty: Bool,
) -> Bool {
  // An unmarked night is the site's own, unless it could be a copy, padding or a closure.
  has_nights = every night: Int {
    if night >= snapshot.today and lists_unmarked(snapshot.entries, night) {
      lists(own, night)
        or @could_copy(night, snapshot.taken_at, elsewhere)
        or @could_pad(night, snapshot)
        or @may_close(night, snapshot, is_empty)
    }
  }

  // Each named guest is a reservation, unless their UID and nights show a copy.
  has_guests = every entry in snapshot.entries {
    if entry.names_guest
        and entry.mark is none
        and not @may_be_copy(entry, elsewhere, snapshot.today) {
      own.has(entry)
    }
  }

  has_nights and has_guests
}

// A block is needed to explain its echo in the next snapshot too, even once it's withdrawn.
pub spec fn Feed.remembers_blocks(self, before: Feed, snapshot: Snapshot) -> Bool {
  keeps_needed = every delivery in before.deliveries {
    if not (delivery.withdrawn_at is some(moment) and moment < snapshot.taken_at) {
      @deliveries.has(delivery)
    } else if show_all(snapshot.entries, delivery.block, snapshot.today)
        and @echoes_part_of(delivery.block, snapshot.today) {
      any kept in @deliveries {
        kept.sent_at == delivery.sent_at and kept.block.matches(delivery.block, snapshot.today)
      }
    }
  }

  // Any other could hide a new reservation on its nights.
  keeps_no_other = every kept in @deliveries {
    (any delivery in before.deliveries {
      delivery == Delivery { ..kept, block: delivery.block }
        and delivery.block.includes(kept.block, snapshot.today)
    })
      and if kept.withdrawn_at is some(moment) and snapshot.taken_at - moment >= 1s {
        has_own_echo(@echoes, kept.block) or has_own_echo(@blanked_echoes, kept.block)
      }
  }

  keeps_needed and keeps_no_other
}

spec fn has_own_echo(echoes: [Echo], block: Stay) -> Bool {
  any echo in echoes { not echo.is_relayed and echo.entry.stay.overlaps(block) }
}

spec fn Feed.echoes_part_of(self, block: Stay, today: Day) -> Bool {
  any night: Int {
    night >= today and block.has(night) and echo_by_dates(@echoes, night)
  }
}

// A connector is shown its feed and its changes, so nothing in those may come from another site.
pub spec fn Feed.has_only_own_words(
  self,
  before: Feed,
  snapshot: Snapshot,
  changes: [Change],
) -> Bool {
  (every reservation in @listed { is_worded_by(reservation.entry, snapshot.entries) })
    and (every echo in @echoes { is_worded_by(echo.entry, snapshot.entries) })
    and (every reservation in @missing { before.has_reservation(reservation.entry) })
    and @accounts_for(changes, before)
}

spec fn Feed.accounts_for(self, changes: [Change], before: Feed) -> Bool {
  every change in changes {
    @listed.has(change.reservation)
      or before.listed.has(change.reservation)
      or before.missing.has(change.reservation)
  }
}
