// What sorting a snapshot has to achieve, and the lemmas that show that it does.
part of feed

spec fn Feed.sorts_into(
  self,
  sorted: Sorted,
  snapshot: Snapshot,
  elsewhere: Elsewhere,
  is_empty: Bool,
) -> Bool {
  are_cut_from(sorted.own, snapshot.entries)
    and @leaves_out_echoes(sorted.own, sorted.echoes, snapshot, elsewhere)
    and @leaves_out_padding(sorted.own, snapshot, elsewhere)
    and @keeps_reservations(sorted.own, snapshot, elsewhere, is_empty)
    and @finds_closures(sorted.own, sorted.echoes, snapshot)
    and every echo in sorted.echoes { is_worded_by(echo.entry, snapshot.entries) }
}

// Whether the `blocks` are only those that the site could pad, and have that of each padded echo.
spec fn Feed.are_padded(self, blocks: [Stay], snapshot: Snapshot, elsewhere: Elsewhere) -> Bool {
  has_no_other = every block in blocks {
    every night: Int {
      if is_beside(night, block, snapshot.padding) { @could_pad(night, snapshot) }
    }
  }

  has_each = every entry in snapshot.entries {
    every block: Stay {
      if @only_pads(snapshot, elsewhere, entry, block) and snapshot.padding > 0 {
        blocks.has(block)
      }
    }
  }

  has_no_other and has_each
}

// What a feed's terms say of its unnamed reservations, its background's terms say too.
proof fn background_has_unnamed_nights(
  feed: Feed,
  snapshot: Snapshot,
  background: Background,
  entries: [Entry],
) {
  require feed.is_ready_for(snapshot), are_cut_from(entries, snapshot.entries)
  require background.listed == feed.listed_entries()
  require every own: Entry { background.has_reservation(own) == feed.has_reservation(own) }
  claim every night: Int {
    if feed.could_close(night, snapshot) { not background.has_unnamed(night) }
  }

  claim every night: Int {
    if feed.has_lost_reservation(night, snapshot) { background.has_lost(entries, night) }
  }

  claim every uid: Text {
    every night: Int {
      if feed.keeps_under(uid, night, snapshot) {
        feed.is_exempt_uid(uid, snapshot) or background.has_unnamed_under(uid, night)
      }
    }
  }
}

proof fn padded_echo_loses_its_block(
  feed: Feed,
  snapshot: Snapshot,
  elsewhere: Elsewhere,
  so_far: Separated,
) {
  require feed.leaves_out_echoes(so_far.own, so_far.echoes, snapshot, elsewhere)
  claim every entry in snapshot.entries {
    every block: Stay {
      every night: Int {
        if feed.only_pads(snapshot, elsewhere, entry, block)
            and night >= snapshot.today
            and block.has(night) {
          not lists(so_far.own, night)
            and (entry.mark is not none or echo_by_dates(so_far.echoes, night))
        }
      }
    }
  }
}

// What's left of a padded echo looks like padding, and can't pass for a reservation.
proof fn padded_echo_leaves_only_padding(
  feed: Feed,
  snapshot: Snapshot,
  elsewhere: Elsewhere,
  background: Background,
  so_far: Separated,
) {
  require feed.has_none_over(snapshot.today), are_cut_from(so_far.own, snapshot.entries)
  require feed.leaves_out_echoes(so_far.own, so_far.echoes, snapshot, elsewhere)
  require every own: Entry { background.has_reservation(own) == feed.has_reservation(own) }
  claim every entry in snapshot.entries {
    every block: Stay {
      every part in so_far.own {
        if feed.only_pads(snapshot, elsewhere, entry, block) and part.stay.overlaps(entry.stay) {
          is_cut_from(part, [entry]) and looks_like_padding(part, [block], snapshot)
        }
      }
    }
  }

  claim every entry in snapshot.entries {
    every block: Stay {
      every part: Entry {
        if feed.only_pads(snapshot, elsewhere, entry, block) and is_cut_from(part, [entry]) {
          not may_be_reservation(part, snapshot, background) and every own: Entry {
            if background.has_reservation(own) { not part.stay.includes(own.stay, snapshot.today) }
          }
        }
      }
    }
  }
}
