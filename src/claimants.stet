// Works out which entries stand for a feed's unnamed guests, and so keep those guests' nights when
// they're off sale. A closure over such a guest looks just like them.
import ./echoes { lists, nights_shown }
import ./nights { covers, Nights }
import ./pairing { Pairing }
import ./snapshots { Entry }
import ./stays { Day, Stay }

// An entry, and the nights that it keeps even if they're off sale.
pub data Claimant { entry: Entry, kept: List<Stay> }

// The reservations that a feed had before the snapshot.
pub data Guests {
  all: List<Entry>,
  expected: Set<Entry>,  // those that are taken to be listed still, if any entry covers them
  uids: Set<Text>,       // An event with one of these is that guest, and gets no closure.
}

pub spec fn Guests.has_unnamed(self, night: Int) -> Bool {
  any guest in @all { not guest.names_guest and guest.stay.has(night) }
}

pub fn find_claimants(
  entries: [Entry],
  guests: Guests,
  off_sale: Nights,
  today: Day,
) -> List<Claimant> {
  claim result.size == entries.size and every at, entry in entries { result[at].entry == entry }
  claim keep_only(result, guests)

  at_risk =
    guests.all.filter(guest => not guest.names_guest and off_sale.has_any_of(guest.stay, today))

  // One event may be cut into thousands of pieces, and most have no guest's nights.
  reserved = nights_shown(guests.all)
  near = entries.filter(entry => reserved.overlaps(entry.stay))
  var claimants = entries.map(entry => {
    if not reserved.overlaps(entry.stay) { return Claimant { entry, kept: [] } }
    Claimant {
      entry,
      kept: at_risk.filter(guest => continues(entry, guest)).map(guest => guest.stay),
    }
  })

  // The guests that are left may have moved, or have a new UID.
  strays = at_risk.filter(guest => not near.any(entry => continues(entry, guest)))
  if strays.is_empty() { return claimants }
  taken = Set.of(near.filter(entry => guests.all.any(guest => continues(entry, guest))))
  spare = entries.filter(entry => not taken.has(entry))
  moved = moved_uids(spare, guests, off_sale, today)
  unmoved = strays.filter(guest => not moved.has(guest.uid))
  var renamed = Pairing(unmoved, copy entries)
  renamed.pair_where((guest, entry) => {
    renames(entry, guest, off_sale, today)
      and not taken.has(entry)
      and not guests.uids.has(entry.uid)
  })

  for at, edit claimant in claimants {
    if renamed.partner_of(at) is some(position) { claimant.kept.push(unmoved[position].stay) }
  }

  accounted_for = claimants.flat_map(
    claimant => Nights.of(claimant.kept).inside(claimant.entry.stay)
  )
    + entries
      .filter(entry => not entry.names_guest and guests.uids.has(entry.uid))
      .map(entry => entry.stay)
  unlisted = nights_shown(renamed.left_over().filter(guest => guests.expected.has(guest)))
  share_out(edit claimants, unlisted.without(Nights.of(accounted_for)), off_sale, today)
  claimants
}

pub spec fn keep_only(claimants: [Claimant], guests: Guests) -> Bool {
  every claimant in claimants {
    every night: Int {
      if covers(claimant.kept, night) { guests.has_unnamed(night) }
    }
  }
}

fn continues(entry: Entry, guest: Entry) -> Bool {
  entry.stay.overlaps(guest.stay) and entry.has_same_uid(guest)
}

// Returns the UIDs of the guests who have moved to one of the `spare` entries. If guests share one,
// there's no telling which has.
fn moved_uids(spare: [Entry], guests: Guests, off_sale: Nights, today: Day) -> Set<Text> {
  claim every uid in result {
    uid != "" and any entry in spare { entry.uid == uid }
  }

  var counts = Map<Text, Int>()
  for guest in guests.all { counts.increment(guest.uid) }
  own = spare.filter(entry => {
    entry.names_guest or guests.uids.has(entry.uid) or not off_sale.has_rest_of(entry.stay, today)
  })

  Set.of(own.map(entry => entry.uid).filter(uid => uid != "" and counts.get(uid) == 1))
}

// Whether the entry has the guest's summary and very nights. One who is partly on sale may also
// have been joined to a closure.
fn renames(entry: Entry, guest: Entry, off_sale: Nights, today: Day) -> Bool {
  (first, end) = guest.stay.nights_from(today)
  if entry.stay.check_in > first or entry.stay.check_out < end { return false }
  if entry.summary != guest.summary { return false }
  entry.stay.has_same_nights(guest.stay, today)
    or (not off_sale.has_rest_of(guest.stay, today)
      and Nights.of(off_sale.runs + [guest.stay]).has_rest_of(entry.stay, today))
}

// Gives each of the nights to one unnamed entry that has it. Those with a night on sale come first,
// since they're reservations in any case.
fn share_out(edit claimants: List<Claimant>, take nights: Nights, off_sale: Nights, today: Day) {
  for is_off_sale in [false, true] {
    for edit claimant in claimants {
      stay = claimant.entry.stay
      if not claimant.entry.names_guest
          and nights.overlaps(stay)
          and off_sale.has_rest_of(stay, today) == is_off_sale {
        claimant.kept.append(nights.inside(stay))
        nights = nights.without(Nights.of([stay]))
      }
    }
  }
}
