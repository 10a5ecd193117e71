// Sorts a snapshot into the site's own entries, which become its reservations, and its echoes and
// closures, which hold nothing. A site may join these in one event, so a step may cut an entry up.
// Each step takes its echoes out of what the one before it left:
//
// 1. Marks (marked_echoes.stet), since a mark is always believed.
// 2. Copies that are known by their UIDs (copies.stet). They come before blocks, so that they don't
//    use up a block that the site has echoed as well.
// 3. Blocks that are known by their dates (block_echoes.stet).
// 4. Copies again, among the pieces that are left, and then earlier copies and ruled echoes that
//    have been renamed or cut up (remembered_echoes.stet).
// 5. Closures (closures.stet). They come after the echoes, so that a block that's off sale is still
//    seen to be echoed. The pieces that this cuts go through step 4 too.
// 6. Padding (padding.stet). It's last, since a piece may only be short enough to be padding once
//    its block and any closure are cut off.
part of feed

data Sorted { own: List<Entry>, echoes: List<Echo>, padded_blocks: List<Stay> }

// An entry that could be a closure may stand in for a reservation that it covers, but not in an
// empty feed, where that reservation has gone missing. Yet a feed is only known to be empty once
// it's sorted. So it's first sorted as if it weren't. If that leaves nothing but possible
// stand-ins, it's sorted as if it were, and that result is used if it does leave the feed empty.
fn Feed.sort(self, snapshot: Snapshot, elsewhere: Elsewhere) -> Sorted {
  proved require @is_ready_for(snapshot)

  claim @sorts_into(result, snapshot, elsewhere, @is_empty_with(result.own, snapshot))

  usual = @sort_as_if(snapshot, elsewhere, is_empty: false)
  if not @could_all_be_stand_ins(usual.own, snapshot) { return usual }

  as_empty = @sort_as_if(snapshot, elsewhere, is_empty: true)
  if @is_left_empty(as_empty.own, snapshot) { as_empty } else { usual }
}

fn Feed.sort_as_if(self, snapshot: Snapshot, elsewhere: Elsewhere, is_empty: Bool) -> Sorted {
  proved require @is_ready_for(snapshot)

  claim @sorts_into(result, snapshot, elsewhere, is_empty)

  background = @background(snapshot, elsewhere)
  so_far = without_echoes(snapshot, background)
  prove @leaves_out_echoes(so_far.own, so_far.echoes, snapshot, elsewhere)
  prove @keeps_reservations(so_far.own, snapshot, elsewhere, is_empty)
  proof padded_echo_loses_its_block(self, snapshot, elsewhere, so_far)

  padded = padded_blocks(so_far.echoes, snapshot, background)
  prove @are_padded(padded, snapshot, elsewhere)

  proof background_has_unnamed_nights(self, snapshot, background, so_far.own)
  open = without_closures(so_far, snapshot, background, is_empty)
  prove are_cut_from(open.own, snapshot.entries)
  prove @leaves_out_echoes(open.own, open.echoes, snapshot, elsewhere)
  prove @keeps_reservations(open.own, snapshot, elsewhere, is_empty)
  prove @finds_closures(open.own, open.echoes, snapshot)
  proof padded_echo_leaves_only_padding(self, snapshot, elsewhere, background, open)

  rest = without_padding(open, padded, snapshot, background)
  Sorted { own: rest.own, echoes: rest.echoes, padded_blocks: padded }
}

// Takes out marks, copies, blocks and remembered echoes, which are steps 1 to 4.
fn without_echoes(snapshot: Snapshot, background: Background) -> Separated {
  claim result.is_worded_by(snapshot.entries) and result.has_none_by_window()
  claim are_cut_from(result.own, snapshot.entries)

  // A marked copy is never the site's own, and any other night is unless something explains it.
  claim every night: Int {
    if night >= snapshot.today {
      if lists_unmarked(snapshot.entries, night) {
        lists(result.own, night) or background.explains(night)
      } else {
        not lists(result.own, night)
      }
    }
  }

  claim every entry in snapshot.entries {
    every night: Int {
      if night >= snapshot.today and entry.mark is none and entry.stay.has(night) {
        lists_under(result.own, entry.uid, night) or background.explains(night)
      }
    }
  }

  // A copy that's known by its UID is never the site's own.
  claim every night: Int {
    if night >= snapshot.today and lists(result.own, night) {
      any entry in snapshot.entries {
        has_unmarked(entry, night) and not background.knows_copy(entry, snapshot.today)
      }
    }
  }

  // Nor is an unmarked echo of a block, whether it's whole, split or joined.
  claim every entry in snapshot.entries {
    every night: Int {
      if background.only_echoes(snapshot, entry, night) {
        not lists(result.own, night)
          and (echo_by_dates(result.echoes, night) or background.may_be_copy(entry, snapshot.today))
      }
    }
  }

  // A named guest is never taken for an echo because of their dates.
  claim every entry in snapshot.entries {
    if entry.names_guest
        and entry.mark is none
        and not background.may_be_copy(entry, snapshot.today) {
      result.own.has(entry)
    }
  }

  today = snapshot.today
  by_mark = without_marked(snapshot.entries, today)
  marked = with_relays_noted(by_mark.echoes, background, today)
  by_uid = without_copies(by_mark.own, background, today)
  so_far = Separated { own: by_uid.own, echoes: marked + by_uid.echoes }

  prove every entry in snapshot.entries {
    every night: Int {
      if background.only_echoes(snapshot, entry, night) {
        if so_far.own.has(entry) {
          so_far.leaves_echo(snapshot, background, entry, night)
        } else {
          not lists(so_far.own, night) and background.may_be_copy(entry, snapshot.today)
        }
      }
    }
  }

  by_dates = without_blocks(so_far, snapshot, background)
  late = without_copies(by_dates.own, background, today)
  rest = without_remembered(late.own, by_uid.echoes + late.echoes, background, snapshot)
  prove background.explains_all_but(so_far.own, by_mark.own, today)
  prove every entry in so_far.own {
    every night: Int {
      if night >= today and lists_under(by_dates.own, entry.uid, night) {
        lists_under(rest.own, entry.uid, night) or background.has_original(night)
      }
    }
  }

  prove every entry in snapshot.entries {
    every night: Int {
      if night >= today and entry.mark is none and entry.stay.has(night) {
        so_far.own.has(entry) or background.has_original(night)
      }
    }
  }

  Separated { own: rest.own, echoes: so_far.echoes + by_dates.echoes + late.echoes + rest.echoes }
}

// Whether there are `own` entries, and each may only be one for covering a reservation off sale.
fn Feed.could_all_be_stand_ins(self, own: [Entry], snapshot: Snapshot) -> Bool {
  off_sale = @window.off_sale(snapshot.day)
  not own.is_empty() and own.all(entry => could_have_closure(entry, off_sale, snapshot.today))
}

// Echoes aren't among the site's `own` entries, or they'd hide that it has lost every reservation.
// An unnamed one's off-sale nights don't count either, since a closure looks just like them.
fn Feed.is_left_empty(self, own: [Entry], snapshot: Snapshot) -> Bool {
  claim result == @is_empty_with(own, snapshot)

  off_sale = @window.off_sale(snapshot.day)
  own.all(entry => could_be_closure(entry, off_sale, snapshot.today))
}
