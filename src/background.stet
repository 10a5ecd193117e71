// What a feed already knew when a snapshot came. Every step of sorting the snapshot reads this.
part background_terms

import ./echoes {
  could_continue, could_replace, duplicates, Echo, is_settled, lists, shows_block, was_echo,
}
import ./entries { nights_shown }
import ./nights { covers, Nights }
import ./snapshots { Entry, Snapshot }
import ./stays { Day, Stay }

pub data Background {
  // The site's own stays, apart from those that the snapshot cancels.
  listed: List<Entry> = [],    // the reservations in its last snapshot
  missing: List<Entry> = [],   // those that vanished when its feed went empty
  relisted: List<Entry> = [],  // those of the `missing` whose UIDs the snapshot has
  extended: List<Entry> = [],  // the stays that have just ended, but whose UIDs it has for tonight

  // What the site may be copying.
  echoes: List<Echo> = [],       // those in the last snapshot that was believed
  elsewhere: List<Entry> = [],   // other sites' reservations and echoes, as they are or were
  returned: Set<Entry> = Set(),  // the snapshot's copies of the site's own guests

  // Our blocks.
  blocks: List<Stay> = [],            // those that it had fetched when the snapshot was taken
  current_blocks: Set<Stay> = Set(),  // those of `blocks` that hadn't been withdrawn by then
  earlier_blocks: List<Stay> = [],    // those of `blocks` that it had by its last snapshot too
  padded_blocks: List<Stay> = [],     // those that it may have padded in that snapshot

  // The feed's window, and the UIDs that bear on its closures.
  off_sale: Nights = Nights.of([]),
  closure_uids: Set<Text> = Set(),  // those whose events have had a closure
  rolling_uids: Set<Text> = Set(),  // those of `closure_uids` whose events could still have one
  exempt_uids: Set<Text> = Set(),   // the rest of its own stays' UIDs, whose events get no closure
}

// Returns the stays that hold nights. Neither a closure nor padding may free one of those.
pub fn Background.reservations(self) -> List<Entry> {
  claim every own: Entry { result.has(own) == @has_reservation(own) }

  @listed + @missing
}

// Returns the stays that an entry is taken for, sooner than for an echo. A missing one needs its
// UID for that, since the site may have been sent a block for its nights.
pub fn Background.expected(self) -> List<Entry> {
  claim every own: Entry { result.has(own) == @expects(own) }

  @listed + @relisted + @extended
}

// Returns the last snapshot's padding that has a UID, and shares a night with a reservation. If
// it's listed again unchanged, it's still padding, and not that reservation under a new UID.
pub fn Background.padding_on_reservations(self) -> List<Entry> {
  reserved = nights_shown(@reservations())
  @echoes.filter_map(echo => {
    is_padding = echo.evidence is :padding and echo.entry.uid != ""
    if is_padding and reserved.overlaps(echo.entry.stay) { some(echo.entry) } else { none }
  })
}
