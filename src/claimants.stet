// Works out which entries stand for a feed's unnamed reservations, and so keep their nights when
// those are off sale. A closure over such a reservation looks just like it.
import ./background { Background }
import ./closures { could_have_closure }
import ./echoes { lists }
import ./entries { is_unchanged, nights_shown }
import ./nights { covers, Nights }
import ./pairing { Pairing }
import ./snapshots { Entry }
import ./stays { Day, Stay }

// An entry, and the nights that it keeps even if they're off sale.
pub data Claimant { entry: Entry, kept: List<Stay> }

spec fn is_kept(claimants: [Claimant], night: Int) -> Bool {
  any claimant in claimants {
    claimant.entry.stay.has(night) and covers(claimant.kept, night)
  }
}

// A reservation's nights go to the entries with its UID, or else to one that's it renamed. If
// there's neither, it's lost, and each of its nights goes to one unnamed entry that covers it. But
// nothing stands in like that for a missing reservation, or if the feed `is_empty`.
pub fn find_claimants(
  entries: [Entry],
  background: Background,
  today: Day,
  is_empty: Bool,
) -> List<Claimant> {
  claim result.size == entries.size and every at, entry in entries { result[at].entry == entry }
  claim keep_only(result, background)
  claim every entry in entries {
    every night: Int {
      if night >= today
          and background.off_sale.has(night)
          and entry.stay.has(night)
          and background.has_unnamed_under(entry.uid, night) {
        is_kept(result, night)
      }
    }
  }

  claim every night: Int {
    if night >= today
        and background.off_sale.has(night)
        and lists(entries, night)
        and not is_empty
        and background.has_lost(entries, night) {
      is_kept(result, night) or any entry in entries {
        entry.stay.has(night) and (entry.names_guest or background.exempt_uids.has(entry.uid))
      }
    }
  }

  var claimants = claim_by_uid(entries, background)
  unlisted = claim_renamed(edit claimants, background, today)
  if is_empty { return claimants }

  spec before = claimants
  listed = Set.of(background.listed)
  lost = nights_shown(unlisted.filter(own => listed.has(own)))
  var left = lost.without(nights_claimed(claimants, background))
  prove every night: Int {
    if left.has(night) { background.has_unnamed(night) }
  }

  padding = background.padding_on_reservations()
  for rank in Rank.all {
    share_out(edit claimants, edit left, entry => {
      rank_of(entry, padding, background.off_sale, today) == rank
    })
  }

  prove every night: Int {
    if is_kept(before, night) { is_kept(claimants, night) }
  }

  claimants
}

// The order in which entries are given a lost reservation's nights.
type Rank =
  | partly_on_sale  // It's a reservation in any case, so this doesn't add one.
  | off_sale
  | padding  // The next step will take it for padding again, which frees any night that it's given.

fn rank_of(entry: Entry, padding: [Entry], off_sale: Nights, today: Day) -> Rank {
  if is_unchanged(entry, padding, today) { return :padding }
  if off_sale.has_rest_of(entry.stay, today) { :off_sale } else { :partly_on_sale }
}

fn claim_by_uid(entries: [Entry], background: Background) -> List<Claimant> {
  claim result.size == entries.size and every at, entry in entries { result[at].entry == entry }
  claim keep_only(result, background)
  claim every entry in entries {
    every night: Int {
      if entry.stay.has(night) and background.has_unnamed_under(entry.uid, night) {
        is_kept(result, night)
      }
    }
  }

  unnamed = with_uids_among(entries, background).filter(own => not own.names_guest)
  reserved = nights_shown(unnamed)
  prove every own in unnamed {
    every night: Int {
      if own.stay.has(night) { background.has_unnamed(night) }
    }
  }

  prove every entry in entries {
    every night: Int {
      if entry.stay.has(night) and background.has_unnamed_under(entry.uid, night) {
        reserved.has(night)
          and any own in unnamed { entry.has_same_uid(own) and own.stay.has(night) }
      }
    }
  }

  entries.map(entry => {
    // One event may be cut into thousands of pieces, and most have no reservation's nights.
    if not reserved.overlaps(entry.stay) { return Claimant { entry, kept: [] } }
    kept = unnamed.filter(own => continues(entry, own)).map(own => own.stay)
    Claimant { entry, kept }
  })
}

// Gives their nights to the entries that are off-sale reservations under new UIDs. Returns the
// unnamed, off-sale reservations that no entry lists.
fn claim_renamed(
  edit claimants: List<Claimant>,
  background: Background,
  today: Day,
) -> List<Entry> {
  claim claimants.size == (old claimants).size
    and every at, before in old claimants { claimants[at].entry == before.entry }
  claim if keep_only(old claimants, background) { keep_only(claimants, background) }
  claim every night: Int {
    if is_kept(old claimants, night) { is_kept(claimants, night) }
  }

  claim every own in result { background.has_reservation(own) and not own.names_guest }
  claim every own: Entry {
    every night: Int {
      if is_at_risk(own, night, background, today) {
        result.has(own)
          or is_kept(claimants, night)
          or any claimant in old claimants { claimant.entry.has_same_uid(own) }
      }
    }
  }

  entries = claimants.map(claimant => claimant.entry)
  known = with_uids_among(entries, background)
  reserved = nights_shown(known)
  taken = Set.of(
    entries.filter(
      entry => reserved.overlaps(entry.stay) and known.any(own => continues(entry, own))
    )
  )
  prove every entry in taken { entries.has(entry) }
  strays = find_strays(entries, taken, background, today)
  known_uids =
    Set.of(known.map(own => own.uid).filter(uid => uid != "")).union(background.exempt_uids)
  (padding, missing) = (background.padding_on_reservations(), Set.of(background.missing))
  var renamed = Pairing(strays, entries)
  renamed.pair_where((own, entry) => {
    renames(entry, own, background.off_sale, today)
      and not known_uids.has(entry.uid)
      and not is_unchanged(entry, padding, today)
      and not (entry.uid != "" and background.closure_uids.has(entry.uid) and missing.has(own))
  })

  spec before = claimants
  for at in 0..claimants.size {
    invariant every i in 0..before.size {
      claimants[i].entry == before[i].entry and every night: Int {
        covers(claimants[i].kept, night)
          == (covers(before[i].kept, night)
            or (i < at
              and renamed.partner_of(i) is some(position)
              and strays[position].stay.has(night)))
      }
    }

    if renamed.partner_of(at) is some(position) { claimants[at].kept.push(strays[position].stay) }
  }

  prove every position, own in strays {
    every night: Int {
      if night >= today and own.stay.has(night) and not renamed.is_left_over(position) {
        is_kept(claimants, night)
      }
    }
  }

  renamed.left_over()
}

// Returns the unnamed, off-sale reservations that aren't listed under their UIDs, where they were
// or elsewhere. The `taken` entries are those that continue a reservation.
fn find_strays(
  entries: [Entry],
  taken: Set<Entry>,
  background: Background,
  today: Day,
) -> List<Entry> {
  claim every own in result { background.has_reservation(own) and not own.names_guest }
  claim every own: Entry {
    every night: Int {
      if is_at_risk(own, night, background, today) {
        result.has(own)
          or (any entry in entries { entry.has_same_uid(own) })
          or any entry in taken { entry.has_same_uid(own) }
      }
    }
  }

  moved = moved_uids(entries.filter(entry => not taken.has(entry)), background, today)
  in_place = Set.of(
    with_uids_among(entries, background).filter(own => taken.any(entry => continues(entry, own)))
  )

  background.reservations().filter(own => {
    could_have_closure(own, background.off_sale, today)
      and not moved.has(own.uid)
      and not in_place.has(own)
  })
}

spec fn is_at_risk(own: Entry, night: Int, background: Background, today: Day) -> Bool {
  background.has_reservation(own)
    and not own.names_guest
    and night >= today
    and own.stay.has(night)
    and background.off_sale.has(night)
}

// Returns the nights that unnamed entries have, and keep whether or not they're on sale.
fn nights_claimed(claimants: [Claimant], background: Background) -> Nights {
  claim every night: Int {
    if result.has(night) {
      is_kept(claimants, night) or any claimant in claimants {
        claimant.entry.stay.has(night) and background.exempt_uids.has(claimant.entry.uid)
      }
    }
  }

  var stays = List<Stay>()
  for Claimant { entry, kept } in claimants {
    invariant every night: Int {
      if covers(stays, night) {
        is_kept(claimants, night) or any claimant in claimants {
          claimant.entry.stay.has(night) and background.exempt_uids.has(claimant.entry.uid)
        }
      }
    }

    if not entry.names_guest and background.exempt_uids.has(entry.uid) {
      stays.push(entry.stay)
    } else {
      stays.append(Nights.of(kept).inside(entry.stay))
    }
  }

  Nights.of(stays)
}

pub spec fn keep_only(claimants: [Claimant], background: Background) -> Bool {
  every claimant in claimants {
    every night: Int {
      if covers(claimant.kept, night) { background.has_unnamed(night) }
    }
  }
}

// Returns the reservations whose UIDs the entries have. UIDs may be long, so this saves comparing
// every reservation's with every entry's.
fn with_uids_among(entries: [Entry], background: Background) -> List<Entry> {
  claim every own: Entry {
    result.has(own)
      == (background.has_reservation(own) and any entry in entries { entry.uid == own.uid })
  }

  uids = Set.of(entries.map(entry => entry.uid))
  background.reservations().filter(own => uids.has(own.uid))
}

fn continues(entry: Entry, own: Entry) -> Bool {
  entry.stay.overlaps(own.stay) and entry.has_same_uid(own)
}

// Returns the UIDs of the reservations that have moved to one of the `spare` entries. If
// reservations share one, there's no telling which has.
fn moved_uids(spare: [Entry], background: Background, today: Day) -> Set<Text> {
  claim every uid in result {
    uid != "" and any entry in spare { entry.uid == uid }
  }

  var counts = Map<Text, Int>()
  for own in background.reservations() { counts.increment(own.uid) }
  moved = spare.filter(entry => {
    entry.names_guest
      or background.exempt_uids.has(entry.uid)
      or not background.off_sale.has_rest_of(entry.stay, today)
  })

  Set.of(moved.map(entry => entry.uid).filter(uid => uid != "" and counts.get(uid) == 1))
}

// Whether the entry has the reservation's summary and very nights. One that is partly on sale may
// also have been joined to a closure.
fn renames(entry: Entry, own: Entry, off_sale: Nights, today: Day) -> Bool {
  claim if result { entry.stay.includes(own.stay, today) }

  if not entry.stay.has_rest_of(own.stay, today) or entry.summary != own.summary { return false }

  entry.stay.has_same_nights(own.stay, today)
    or (not off_sale.has_rest_of(own.stay, today)
      and off_sale.has_all_between(max(entry.stay.check_in, today), own.stay.check_in)
      and off_sale.has_all_between(own.stay.check_out, entry.stay.check_out))
}

// Takes out of `nights` each one that an eligible, unnamed entry has, and gives it to the first.
fn share_out(
  edit claimants: List<Claimant>,
  edit nights: Nights,
  is_eligible: pure fn(Entry) -> Bool,
) {
  claim claimants.size == (old claimants).size
  claim every at, before in old claimants { claimants[at].gains_only(before, old nights) }
  claim every night: Int {
    if nights.has(night) {
      (old nights).has(night) and every claimant in claimants {
        claimant.entry.names_guest
          or not claimant.entry.stay.has(night)
          or not is_eligible(claimant.entry)
      }
    } else {
      not (old nights).has(night) or is_kept(claimants, night)
    }
  }

  for at in 0..claimants.size {
    invariant every night: Int {
      if nights.has(night) {
        (old nights).has(night) and every i in 0..at {
          entry = claimants[i].entry
          entry.names_guest or not entry.stay.has(night) or not is_eligible(entry)
        }
      } else {
        not (old nights).has(night) or is_kept(claimants, night)
      }
    }

    stay = claimants[at].entry.stay
    if not claimants[at].entry.names_guest
        and nights.overlaps(stay)
        and is_eligible(claimants[at].entry) {
      claimants[at].kept.append(nights.inside(stay))
      nights = nights.without(Nights.of([stay]))
    }
  }
}

spec fn Claimant.gains_only(self, before: Claimant, nights: Nights) -> Bool {
  @entry == before.entry and every night: Int {
    if covers(before.kept, night) {
      covers(@kept, night)
    } else {
      nights.has(night) or not covers(@kept, night)
    }
  }
}
