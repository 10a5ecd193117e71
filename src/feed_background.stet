// Gathers what a feed knows, and what other feeds have, for sorting a snapshot.
part of feed

// What a site may have copied from other sites' feeds, as they are or were.
pub data Elsewhere { reservations: List<Entry> = [], echoes: List<Echo> = [] }

// Adds what another site may have copied from this feed, if it lists those `uids`.
pub fn Elsewhere.add(edit self, feed: Feed, uids: Set<Text>) {
  claim every entry: Entry {
    @reservations.has(entry)
      == ((old @reservations).has(entry) or (uids.has(entry.uid) and feed.has_or_had(entry)))
  }

  claim every echo: Echo {
    @echoes.has(echo)
      == ((old @echoes).has(echo) or (uids.has(echo.entry.uid) and feed.has_or_had_echo(echo)))
  }

  for reservations in [feed.listed[..], feed.missing[..]] {
    @reservations.append(
      entries_of(reservations.filter(reservation => uids.has(reservation.entry.uid)))
    )
  }

  @reservations.append(feed.former.filter(entry => uids.has(entry.uid)))
  for echoes in [feed.echoes[..], feed.former_echoes[..]] {
    @echoes.append(echoes.filter(echo => uids.has(echo.entry.uid)))
  }
}

fn Feed.background(self, snapshot: Snapshot, elsewhere: Elsewhere) -> Background {
  proved require @is_ready_for(snapshot)

  claim result.echoes == @last_echoes()
  claim result.padded_blocks == @padded_blocks
  claim result.listed == @listed_entries()
  claim every own: Entry { result.has_reservation(own) == @has_reservation(own) }
  claim every own: Entry {
    if result.expects(own) {
      @reserves(own, snapshot.today)
        or (own.stay.check_out <= snapshot.today and @is_extended_uid(own.uid, snapshot))
    }
  }

  claim every uid: Text {
    result.is_extended_uid(uid) == @is_extended_uid(uid, snapshot)
  }

  claim every uid: Text { result.exempt_uids.has(uid) == @is_exempt_uid(uid, snapshot) }
  claim every night: Int {
    result.off_sale.has(night)
      == (stays.first_day <= night < stays.last_day and @window.is_off_sale(night, snapshot.day))
  }

  claim every entry in result.returned {
    snapshot.entries.has(entry)
      and not entry.names_guest
      and @may_be_copy(entry, elsewhere, snapshot.today)
  }

  claim every entry in elsewhere.reservations { result.elsewhere.has(entry) }
  claim every echo in elsewhere.echoes {
    result.elsewhere.has(echo.entry)
      or @could_be_source_of(echo)
      or any own: Entry { @reserves(own, snapshot.today) and own.uid == echo.entry.uid }
  }

  claim every entry in result.elsewhere {
    elsewhere.reservations.has(entry) or any echo in elsewhere.echoes { echo.entry == entry }
  }

  claim every entry in snapshot.entries {
    if @knows_copy(entry, elsewhere, snapshot) { result.knows_copy(entry, snapshot.today) }
  }

  // The site can only have copied the blocks that it had been sent by then.
  claim @had_fetched(result.blocks, snapshot.taken_at)
  claim every entry in snapshot.entries {
    every night: Int {
      if @only_echoes(snapshot, elsewhere, entry, night) {
        result.only_echoes(snapshot, entry, night)
      }
    }
  }

  uids = snapshot.uids()
  off_sale = @window.off_sale(snapshot.day)
  sent = @deliveries.filter(delivery => delivery.was_sent_by(snapshot.taken_at))
  current = sent.filter(delivery => delivery.was_current_at(snapshot.taken_at))
  earlier = sent.filter(delivery => @taken_at is some(last) and delivery.was_sent_by(last))
  blocks = sent.map(delivery => delivery.block)
  Background {
    listed: entries_of(@listed),
    missing: entries_of(@missing),
    relisted: entries_of(@missing.filter(reservation => uids.has(reservation.entry.uid))),
    extended: entries_of(@extended_by(snapshot.entries, snapshot.today)),
    echoes: @echoes + @blanked_echoes,
    elsewhere: elsewhere.reservations + @not_from_here(elsewhere.echoes, blocks, snapshot),
    returned: @returned_copies(snapshot, elsewhere),
    blocks,
    current_blocks: Set.of(current.map(delivery => delivery.block)),
    earlier_blocks: earlier.map(delivery => delivery.block),
    padded_blocks: @padded_blocks,
    off_sale,
    closure_uids: @closure_uids,
    rolling_uids: rolling_uids(@closure_uids, snapshot, off_sale),
    exempt_uids: @exempt_uids(snapshot),
  }
}

// An event with one of these UIDs is that stay, perhaps moved or extended, and gets no closure.
fn Feed.exempt_uids(self, snapshot: Snapshot) -> Set<Text> {
  proved require @is_ready_for(snapshot)

  claim every uid: Text { result.has(uid) == @is_exempt_uid(uid, snapshot) }

  reserved = Set.of(@reserved().map(entry => entry.uid).filter(uid => uid != ""))
  prove every own in @reserved() { @reserves(own, snapshot.today) and not snapshot.cancels(own) }
  prove every uid in reserved {
    any own in @reserved() { own.uid == uid }
  }

  reserved.union(@extended_uids(snapshot)).difference(@closure_uids)
}

// Leaves out other sites' echoes of this one's own entries, since an original isn't a copy of its
// copy. Those entries are its reservations, even if they're reinstated, its closures, and its
// echoes of `blocks`, with their padding.
fn Feed.not_from_here(self, echoes: [Echo], blocks: [Stay], snapshot: Snapshot) -> List<Entry> {
  claim every entry in result {
    any echo in echoes { echo.entry == entry }
  }

  claim every echo in echoes {
    result.has(echo.entry)
      or @could_be_source_of(echo)
      or any own in @reserved() { own.uid == echo.entry.uid }
  }

  if echoes.is_empty() { return [] }

  reserved = Set.of(@reserved().map(entry => entry.uid) + @former.map(entry => entry.uid))
  (blocked, padded) = (Nights.of(blocks), margins(blocks, snapshot.padding))
  own_echoes = @echoes + @former_echoes.filter(echo => {
    echo.is_closure
      or blocked.overlaps(echo.entry.stay)
      or padded.has_rest_of(echo.entry.stay, snapshot.today)
  })

  echoed = Set.of(own_echoes.filter(echo => not echo.is_relayed).map(echo => echo.entry.uid))
  echoes.filter_map(echo => {
    uid = echo.entry.uid
    if reserved.has(uid) or (echo.is_relayed and echoed.has(uid)) { none } else { some(echo.entry) }
  })
}
