// Finds the pairs of holds that take the same night.
import json { Json }
import server/http { Request, Staff }
import server/verbs { Verbs }
import ./holds { has_numbered_feeds, Hold, holds_of, is_repeated, is_stored }
import ./state { database, State }
import ./stays { Day }
import ./views { HoldView, Paging }

// A thousand holds on one night would make half a million pairs.
const max_listed = 1000

pub fn add_routes(edit router: http.Router<Text>) { router.read("GET /clashes", list) }

pub data Clash { first: Hold, second: Hold }
pub data Found { clashes: List<Clash>, has_more: Bool }

// A site may show a block over its own guest's nights, which isn't a second booking. And it may
// have resold a missing reservation's.
spec fn is_double_booking(a: Hold, b: Hold) -> Bool {
  (any night: Int { a.stay.has(night) and b.stay.has(night) })
    and (a.site != b.site
      or (a.names_guest and b.names_guest and not a.is_missing and not b.is_missing))
}

// With no site, every hold is wanted.
fn is_wanted(hold: Hold, site: Str?) -> Bool { site is none or hold.site == site }

spec fn is_wanted_clash(a: Hold, b: Hold, site: Str?) -> Bool {
  is_double_booking(a, b) and (site is none or a.site == site or b.site == site)
}

// Returns the property's clashes, or just those that one of the `site`'s reservations is in.
pub fn clashes_of(state: State, property: Str, today: Day, site: Str? = none) -> Found {
  claim every clash in result.clashes {
    is_upcoming(state, property, clash.first, today)
      and is_upcoming(state, property, clash.second, today)
      and is_wanted_clash(clash.first, clash.second, site)
  }

  // No reservation clashes with itself.
  claim if has_numbered_feeds(state, property) {
    every clash in result.clashes { clash.first.site is none or clash.first != clash.second }
  }

  // No double booking is left out, unless the list is full and says so.
  claim if result.has_more {
    result.clashes.size == 1000
  } else {
    every a: Hold {
      every b: Hold {
        if is_upcoming(state, property, a, today)
            and is_upcoming(state, property, b, today)
            and a != b
            and is_wanted_clash(a, b, site) {
          result.clashes.has(Clash { first: a, second: b })
            or result.clashes.has(Clash { first: b, second: a })
        }
      }
    }
  }

  var clashes = clashes_among(holds_of(state, property, today), site, max_listed + 1)
  has_more = clashes.size > max_listed
  clashes.truncate(max_listed)
  Found { clashes, has_more }
}

spec fn is_upcoming(state: State, property: Str, hold: Hold, today: Day) -> Bool {
  is_stored(state, property, hold) and hold.stay.check_out > today
}

// Returns at most `limit` clashes, in the order that their first stays begin.
fn clashes_among(holds: [Hold], site: Str?, limit: Size) -> List<Clash> {
  claim are_real(result, holds, site)
  claim every clash in result {
    clash.first != clash.second or is_repeated(holds, clash.first)
  }

  claim if result.size < limit {
    every a in holds {
      every b in holds {
        if a != b and is_wanted_clash(a, b, site) {
          result.has(Clash { first: a, second: b }) or result.has(Clash { first: b, second: a })
        }
      }
    }
  }

  sweep(holds.sorted_by(hold => hold.stay.check_in), site, limit)
}

fn sweep(by_date: [Hold], site: Str?, limit: Size) -> List<Clash> {
  proved require every i in 0..by_date.size {
    every j in i..by_date.size { by_date[i].stay.check_in <= by_date[j].stay.check_in }
  }

  claim are_real(result, by_date, site)
  claim every clash in result {
    clash.first != clash.second or is_repeated(by_date, clash.first)
  }

  claim if result.size < limit {
    every i in 0..by_date.size { lists_clashes_of(result, by_date, site, i, by_date.size) }
  }

  next_wanted = next_wanted_after(by_date, site)
  var clashes = List<Clash>()
  for at, first in by_date {
    // Each hold is only compared with later ones, and none overlaps it after the first that
    // doesn't.
    invariant every i in 0..at { lists_clashes_of(clashes, by_date, site, i, by_date.size) }

    var later = at
    loop {
      invariant at <= later < by_date.size
      invariant every i in 0..at { lists_clashes_of(clashes, by_date, site, i, by_date.size) }
      invariant lists_clashes_of(clashes, by_date, site, at, later + 1)

      // The other channels may have billions of clashes among themselves, so those aren't visited.
      later = if is_wanted(first, site) { later + 1 } else { next_wanted[later] }
      if later == by_date.size { break }
      second = by_date[later]
      if not first.stay.overlaps(second.stay) { break }
      if first.site == second.site and not (is_listed_guest(first) and is_listed_guest(second)) {
        continue
      }

      if clashes.size == limit { return clashes }
      clashes.push(Clash { first, second })
    }
  }

  clashes
}

// Returns, for each hold, the position of the next one that's wanted, or else the list's size.
fn next_wanted_after(holds: [Hold], site: Str?) -> List<Size> {
  claim result.size == holds.size
  claim every at in 0..holds.size { is_next_wanted(holds, site, at, result[at]) }

  var positions = List<Size>.filled(holds.size, 0), next = holds.size
  for at in reverse 0..holds.size {
    invariant is_next_wanted(holds, site, at - 1, next)

    positions[at] = next
    if is_wanted(holds[at], site) { next = at }
  }

  positions
}

spec fn is_next_wanted(holds: [Hold], site: Str?, at: Int, next: Int) -> Bool {
  at < next <= holds.size and every i in 0..holds.size {
    if at < i <= next { is_wanted(holds[i], site) == (i == next) }
  }
}

fn is_listed_guest(hold: Hold) -> Bool { hold.names_guest and not hold.is_missing }

spec fn are_real(clashes: [Clash], holds: [Hold], site: Str?) -> Bool {
  every clash in clashes {
    holds.has(clash.first)
      and holds.has(clash.second)
      and is_wanted_clash(clash.first, clash.second, site)
  }
}

// Whether `clashes` has each one between the hold at `at` and a later hold before `end`.
spec fn lists_clashes_of(clashes: [Clash], holds: [Hold], site: Str?, at: Int, end: Int) -> Bool {
  every later in 0..holds.size {
    if 0 <= at < later < end and is_wanted_clash(holds[at], holds[later], site) {
      clashes.has(Clash { first: holds[at], second: holds[later] })
    }
  }
}

pub data ClashView { first: HoldView, second: HoldView }

// `connector` is the site whose connector is asking, or none for an operator.
pub fn Clash.view(self, connector: Str? = none) -> ClashView {
  claim shows(result.first, @first, connector) and shows(result.second, @second, connector)

  match connector {
    none => ClashView { first: views.of_hold(@first), second: views.of_hold(@second) }
    some(site) => ClashView {
      first: views.of_hold_for_site(@first, site),
      second: views.of_hold_for_site(@second, site),
    }
  }
}

// Only a summary is ever left out, and a connector is never shown that of another channel's guest.
spec fn shows(view: HoldView, hold: Hold, connector: Str?) -> Bool {
  if connector is none or hold.site == connector {
    view == views.of_hold(hold)
  } else {
    view == HoldView { ..views.of_hold(hold), summary: "" }
      or (view == views.of_hold(hold) and not hold.names_guest)
  }
}

data PropertyClashes { property: Text, clashes: List<ClashView>, has_more: Bool }
data AllClashes { properties: List<PropertyClashes>, next: Text? }
AllClashes is Json { writes_null = true }

fn list(_: Staff<Text>, request: Request, paging: Paging) -> AllClashes {
  now = Clock.now()
  database.read(request, state => {
    page = state.properties.all().page(paging.from, paging.limit, (name, property) => {
      found = clashes_of(state, name, property.day_at(now))
      if found.clashes.is_empty() { return none }
      clashes = found.clashes.map(clash => clash.view())
      some(PropertyClashes { property: name, clashes, has_more: found.has_more })
    })

    AllClashes { properties: page.items, next: page.next }
  })
}
