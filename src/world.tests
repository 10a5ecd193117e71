// Three simulated sites sell nights, import their blocking calendars and echo them in their own
// ways, and copy each other's feeds. They know which of their events are real, and the service has
// to work that out. Meanwhile, an operator takes direct bookings and makes rulings.
import error
import ./bookings
import ./calendars
import ./clashes
import ./feed { Feed, Verdict }
import ./holds { Hold, holds_of }
import ./marks
import ./nights { Nights }
import ./reviews
import ./snapshots { Entry, Padding, Snapshot }
import ./state { Booking, Property, State }
import ./stays { date_of, Day, Stay }
import ./uploads
import ./windows { Window }

type SiteNumber = Int where 0 <= it <= 2
type Offset = Int where 0 <= it <= 9
type Length = Int where 1 <= it <= 4

type Step =
  | sell(SiteNumber, Offset, Length)
  | move(SiteNumber, Offset, Length)
  | cancel(SiteNumber, Offset)
  | sell_again(SiteNumber)
  | book(Offset, Length)
  | cancel_booking(Offset)
  | fetch(SiteNumber)
  | copy_feed(SiteNumber, SiteNumber)
  | take_snapshot(SiteNumber)
  | upload_any(SiteNumber, Offset)
  | sync(SiteNumber)
  | confirm(SiteNumber)
  | rule(SiteNumber, Offset)
  | rule_after_mistake(SiteNumber, Offset)
  | next_day

// How a site shows the nights that are closed without a guest's name.
type Shape = as_given | marked | night_by_night | joined

data Style { shape: Shape, changes_uids: Bool, drops_past_nights: Bool }

data Sale { number: Int, stay: Stay }
data Event { author: SiteNumber, uid: Text, summary: Text, stay: Stay }
data Taken { at: Moment, events: List<Event>, sales: List<Sale> }

data Site {
  number: SiteNumber = 0,
  style: Style,
  names_guests: Bool,
  padding: Padding = 0,
  window: Window = windows.always_on_sale,
  sales: List<Sale> = [],
  imported: List<Stay> = [],
  copied: List<Event> = [],
  copies_own_guests: Bool = false,

  // It may leave out of its echoes the nights that it already had closed when it fetched them.
  skips_closed_nights: Bool = false,
  echoed: List<Stay> = [],

  // A sale with the UID and nights of a copied echo counts as that echo, so once its feed has been
  // copied, each sale starts a new series of UIDs.
  was_copied: Bool = false,
  series: Int = 0,

  taken: List<Taken> = [],
  newest_uploaded: Taken = Taken { at: Moment.epoch(), events: [], sales: [] },

  // Its feed should hold the nights of both.
  listed: List<Sale> = [],
  missing: List<Sale> = [],

  // The nights that were ruled an echo, and that every snapshot has shown since. If it sells one
  // without naming the guest, its calendar doesn't change, so the ruling still holds.
  ruled_nights: Set<Int> = Set(),
}

data World {
  sites: List<Site>,
  state: State,
  bookings: List<Sale> = [],
  now: Moment = Moment.epoch(),
  last_number: Int = 0,
}

fn nights_of(stays: [Stay], today: Day) -> Set<Int> {
  var nights = Set<Int>()
  for stay in stays {
    for night in max(stay.check_in, today)..stay.check_out { nights.add(night) }
  }

  nights
}

fn nights_sold(sales: [Sale], today: Day) -> Set<Int> {
  nights_of(sales.map(sale => sale.stay), today)
}

fn Site.sold(self, today: Day) -> Set<Int> { nights_sold(@sales, today) }

// A missing sale is settled by one that has its UID, or else its nights, since they all have the
// same summary. But a sale that was listed last time is matched first.
fn Site.expect_report(edit self, sales: [Sale], today: Day) {
  reported = sales.filter(sale => sale.stay.check_out > today).sorted_by(sale => sale.stay.check_in)
  if reported.is_empty() { @missing.append(replace(edit @listed, [])) }
  var known = (@listed.map(sale => (sale, false)) + @missing.map(sale => (sale, true))).filter(
    ((sale, _)) => sale.stay.check_out > today
  )
  var unmatched = copy reported
  for is_by_uid in [true, false] {
    for sale in replace(edit unmatched, []) {
      found = known.find_where(((before, _)) => if is_by_uid {
        not @style.changes_uids and before.number == sale.number
      } else {
        nights_sold([before], today) == nights_sold([sale], today)
      })

      if found is some(at) { _ = known.remove(at) } else { unmatched.push(sale) }
    }
  }

  @listed = reported
  @missing = known.filter_map(((sale, is_missing)) => if is_missing { some(sale) } else { none })
}

fn Site.is_free(self, stay: Stay) -> Bool {
  not nights_of([stay], 0)
    .has_any(@sold(0).union(nights_of(@imported + @copied.map(event => event.stay), 0)))
}

fn Site.import_blocks(edit self, blocks: [Stay]) {
  closed = Nights.of(@sales.map(sale => sale.stay) + @copied.map(event => event.stay))
  @imported = copy blocks
  @echoed = if @skips_closed_nights {
    blocks.flat_map(block => closed.outside(block))
  } else {
    @imported
  }
}

// Its copy of its own guest has no name. One that first appears without her is a known limit.
fn Site.copy_events(edit self, events: [Event], today: Day) {
  own = events.filter(event => event.author == @number and @copies_own_guests)
  returned = own.map(event => Event { ..event, summary: "Busy" }).filter(event => {
    @copied.has(event) or @sales.any(sale => {
      event.uid == "{sale.number}@{@number}" and sale.stay.has_same_nights(event.stay, today)
    })
  })

  @copied = events.filter(event => event.author != @number) + returned
}

fn Site.event(self, uid: Str, summary: Str, stay: Stay, today: Day, now: Moment) -> Event? {
  if stay.check_out <= today { return none }
  check_in = if @style.drops_past_nights { max(stay.check_in, today) } else { stay.check_in }
  suffix = if @style.changes_uids { "-{now.seconds()}" } else { "" }
  Event { author: @number, uid: "{uid}{suffix}", summary, stay: Stay { ..stay, check_in } }
}

fn Site.shows_sales_apart(self) -> Bool { @names_guests or @style.shape is :as_given | :marked }

// It lists the nights that it doesn't sell, as far as two weeks ahead.
fn Site.closures(self, today: Day) -> List<Stay> {
  ends = [(0, Int(@window.notice)), (@window.horizon else 14, 14)]
  ends.filter_map(((start, end)) => stays.stay_between(today + start, today + end))
}

fn Site.events(self, today: Day, now: Moment) -> List<Event> {
  var events = List<Event?>(), closed = @echoed.map(block => widened(block, @padding))
  unnamed = "Closed on {@number}"
  for sale in @sales {
    if @shows_sales_apart() {
      summary = if @names_guests { "Reserved" } else { unnamed }
      events.push(@event("{sale.number}@{@number}", summary, sale.stay, today, now))
    } else {
      closed.push(sale.stay)
    }
  }

  for at, stay in @closures(today) {
    if @style.shape is :as_given | :marked {
      events.push(@event("from-window-{at}@{@number}", unnamed, stay, today, now))
    } else {
      closed.push(stay)
    }
  }

  for stay in reshape(closed, @style.shape) {
    uid = if @style.shape is :marked {
      marks.mark_for("loft", widened(stay, -@padding))
    } else {
      "from-{stay.check_in}-{@series}@{@number}"
    }

    events.push(@event(uid, unnamed, stay, today, now))
  }

  events.filter_map(event => event) + @copied
}

fn widened(stay: Stay, nights: Int) -> Stay {
  Stay { check_in: stay.check_in - nights, check_out: stay.check_out + nights }
}

fn calendar_of(events: [Event]) -> Text {
  lines = events.map(event => {
    dates = "DTSTART:{date_of(event.stay.check_in)}\nDTEND:{date_of(event.stay.check_out)}".replace(
      "-",
      "",
    )
    "BEGIN:VEVENT\nUID:{event.uid}\nSUMMARY:{event.summary}\n{dates}\nEND:VEVENT\n"
  })

  "BEGIN:VCALENDAR\n{lines.join("")}END:VCALENDAR\n"
}

fn reshape(stays: [Stay], shape: Shape) -> List<Stay> {
  if shape is :as_given | :marked { return copy stays }
  var reshaped = List<Stay>()
  for night in nights_of(stays, 0).keys().sorted() {
    if shape is :joined and reshaped.last()?.check_out == night {
      reshaped[reshaped.size - 1].check_out = night + 1
    } else {
      reshaped.push(Stay { check_in: night, check_out: night + 1 })
    }
  }

  reshaped
}

const home = Property { time_zone: "UTC" }

fn World.new(take sites: List<Site>) -> World {
  var state = State {}
  state.properties.insert("loft", home)
  for number in 0..3 {
    sites[number].number = number
    var feed = Feed()
    feed.set_window(sites[number].window)
    state.feeds.insert(("loft", "{number}"), feed)
  }

  World { sites, state }
}

fn World.today(self) -> Day { @now.seconds() / 86_400 }

fn World.feed(self, number: SiteNumber) -> Feed {
  @state.feeds.get(("loft", "{number}")) else panic("each site has a feed")
}

fn World.held(self, number: SiteNumber) -> Set<Int> {
  holds = holds_of(@state, "loft", @today()).filter(hold => hold.site == some("{number}"))
  nights_of(holds.map(hold => hold.stay), @today())
}

fn World.taken(self) -> Set<Int> {
  var nights = nights_sold(@bookings, @today())
  for number in 0..3 { nights.add_all(@held(number)) }
  nights
}

fn World.take_step(edit self, step: Step) {
  @now += 2s
  today = @today()
  match step {
    :sell(number, offset, length) | :move(number, offset, length) => {
      edit site = @sites[number]
      stay = Stay { check_in: today + offset, check_out: today + offset + length }
      if not site.is_free(stay) { return }
      @last_number += 1
      if site.was_copied { site.series += 1 }
      moved = if step is :move(_, _, _) { site.sales.pop() } else { none }
      site.sales.push(Sale { number: moved?.number else @last_number, stay })
    }
    :cancel(number, which) => {
      edit sales = @sites[number].sales
      if not sales.is_empty() { _ = sales.remove(which % sales.size) }
    }
    // Only a site that names its guests can show two of them on the same nights.
    :sell_again(number) => {
      edit site = @sites[number]
      if site.names_guests and site.sales.last() is some(sale) {
        @last_number += 1
        site.sales.push(Sale { number: @last_number, stay: sale.stay })
      }
    }
    :book(offset, length) =>
      @book(Stay { check_in: today + offset, check_out: today + offset + length })
    :cancel_booking(which) => if not @bookings.is_empty() {
      booking = @bookings.remove(which % @bookings.size)
      @state.bookings.remove(("loft", "{booking.number}"))
    }
    :fetch(number) => {
      blocks = calendars.deliver(edit @state, "loft", "{number}", @now)
      @sites[number].import_blocks(blocks)
    }
    // A copy that's reported before its original is a known limit, so only what's reported is
    // copied.
    :copy_feed(number, source) => if source != number {
      @sites[number].copy_events(copy @sites[source].newest_uploaded.events, today)
      @sites[source].was_copied = true
      @take_step(:take_snapshot(number))
    }
    :take_snapshot(number) => {
      edit site = @sites[number]
      site.taken.push(Taken { at: @now, events: site.events(today, @now), sales: site.sales })
    }
    :upload_any(number, age) => {
      count = @sites[number].taken.size
      if count > 0 {
        @upload(number, copy @sites[number].taken[count - 1 - age % count])
      }
    }
    :sync(number) => for part in [
      Step.fetch(number),
      :take_snapshot(number),
      :upload_any(number, 0),
    ] {
      @take_step(part)
    }
    :confirm(number) => @confirm(number)
    :rule(number, which) => @rule_on_any(number, which, errs_first: false)
    :rule_after_mistake(number, which) => @rule_on_any(number, which, errs_first: true)
    :next_day => @now += 24h
  }
}

fn World.book(edit self, stay: Stay) {
  @last_number += 1
  (number, today) = (@last_number, @today())
  is_free = not @taken().has_any(nights_of([stay], today))
  decision = bookings.book(edit @state, "loft", "{number}", Booking { guest: "Dora", stay }, today)
  expect (decision is :booked) == is_free
  if is_free { @bookings.push(Sale { number, stay }) }
}

fn World.upload(edit self, number: SiteNumber, taken: Taken) {
  source = state.Site { key_hash: "", padding: @sites[number].padding }
  snapshot = uploads.read_snapshot(calendar_of(taken.events), "loft", home, source, taken.at, @now)
  _ = uploads.apply_snapshot(edit @state, "loft", "{number}", snapshot, @now)

  today = @today()
  edit site = @sites[number]
  if taken.at <= site.newest_uploaded.at { return }
  site.newest_uploaded = taken
  site.ruled_nights =
    site.ruled_nights.intersection(nights_of(taken.events.map(event => event.stay), today))

  site.expect_report(taken.sales, today)
  @expect_no_change(number, snapshot, blanks_first: 0)
  if not @feed(number).listed.is_empty() { @expect_no_change(number, snapshot, blanks_first: 2) }
}

// The same calendar changes no reservation, even if it's sent as a newer snapshot, or after blank
// ones that were held.
fn World.expect_no_change(self, number: SiteNumber, snapshot: Snapshot, blanks_first: Size) {
  var scratch = copy @state
  for at in 0..=blanks_first {
    entries = if at < blanks_first { List<Entry>() } else { snapshot.entries }
    again = Snapshot { ..snapshot, entries, taken_at: @now + 1s + 1ms * at }
    expect uploads.apply_snapshot(edit scratch, "loft", "{number}", again, @now).changes.is_empty()
  }

  expect scratch.feeds.get(("loft", "{number}"))?.missing == @feed(number).missing
}

fn World.confirm(edit self, number: SiteNumber) {
  if @doubts(number).empty_since is some(since) {
    _ = reviews.save_decision(edit @state, "loft", "{number}", @now, (feed, today) => {
      error.found(feed.confirm_empty(since, today))
    })
  }

  @sites[number].missing.clear()
}

fn World.doubts(self, number: SiteNumber) -> reviews.Doubts {
  reviews.doubts_about(@state, "loft", @feed(number), @today())
    else reviews.Doubts { empty_since: none, lingering: [] }
}

// Returns what the site would tell an operator who asked about an entry in its newest snapshot, or
// none if it's over or was only partly sold.
fn Site.truth_about(self, entry: Entry, today: Day) -> Verdict? {
  nights = nights_of([entry.stay], today)
  if nights.is_empty() { return none }
  event = try @newest_uploaded.events.first_where(event => event.uid == entry.uid)
  if event.author != @number or marks.find(event.uid, "loft") is not none { return :echo }
  if not event.uid.starts_with("from-") { return :reservation }
  sold = if @shows_sales_apart() { Set<Int>() } else { nights_sold(@newest_uploaded.sales, today) }
  if sold.has_all(nights) { :reservation } else if sold.has_any(nights) { none } else { :echo }
}

fn World.rule_on_any(edit self, number: SiteNumber, which: Offset, errs_first: Bool) {
  // A block has to be echoed by mark or dates to get new padding, and these rulings could outlast
  // it.
  if @sites[number].padding > 0 and @sites[number].style.shape is :night_by_night { return }

  feed = @feed(number)
  entries = feed.echoes.filter(echo => echo.evidence is not :mark).map(echo => echo.entry)
    + feed.listed.map(reservation => reservation.entry)
  if entries.is_empty() or @doubts(number).empty_since is not none { return }
  entry = entries[which % entries.size]

  // A ruling can't tell padding that has our UID from a copy of another site's.
  if entry.mark is not none
      and entries.count(other => other.uid == entry.uid and other.stay == entry.stay) > 1 {
    return
  }

  verdict = @sites[number].truth_about(entry, @today()) else return
  if errs_first {
    @rule(number, entry, if verdict is :echo { :reservation } else { :echo })
  }

  @rule(number, entry, verdict)
  if verdict is :echo and not @sites[number].names_guests {
    @sites[number].ruled_nights.add_all(nights_of([entry.stay], 0))
  }
}

fn World.rule(edit self, number: SiteNumber, entry: Entry, verdict: Verdict) {
  changes = reviews.save_decision(edit @state, "loft", "{number}", @now, (feed, today) => {
    feed.rule(entry.uid, entry.stay, verdict, today) catch e { fail error.conflict(code: "{e}") }
  })

  expect changes.all(change => change.reservation.entry == entry)
}

// The feed is up for review if a sale is missing, or if a night is for sale that the site shows as
// taken, and neither a mark nor a ruling says why.
fn World.expect_review(self, number: SiteNumber) {
  (site, doubts, today) = (@sites[number], @doubts(number), @today())
  expect (doubts.empty_since is none) == nights_sold(site.missing, today).is_empty()

  ruled = @feed(number).echoes.filter(echo => echo.evidence is :ruling).map(echo => echo.entry)
  var unexplained = Set<Int>()
  for event in site.newest_uploaded.events {
    if marks.find(event.uid, "loft") is not none { continue }
    settled = ruled.filter(entry => entry.uid == event.uid).map(entry => entry.stay)
    unexplained.add_all(nights_of([event.stay], today).difference(nights_of(settled, today)))
  }

  taken = @taken()
  lingering = doubts.lingering.map(echo => echo.entry.stay)
  expect nights_of(lingering, today).difference(taken) == unexplained.difference(taken)
  expect not lingering.any(stay => taken.has_all(nights_of([stay], today)))
}

fn World.expect_exact(self) {
  @expect_real_holds()
  for number in 0..3 { @expect_review(number) }
}

fn World.expect_real_holds(self) {
  for number in 0..3 {
    expected = nights_sold(@sites[number].listed + @sites[number].missing, @today())
    expect @held(number) == expected
  }

  @expect_real_clashes()
  for number in 0..3 { @expect_real_clashes("{number}") }
}

data Guest { channel: Text, stay: Stay, is_missing: Bool = false }

fn guest_of(hold: Hold) -> Guest { Guest { channel: hold.site else "direct", stay: hold.stay } }

fn World.double_bookings(self) -> List<(Guest, Guest)> {
  var guests = @bookings.map(sale => Guest { channel: "direct", stay: sale.stay })
  for site in @sites {
    channel = "{site.number}"
    guests.append(site.listed.map(sale => Guest { channel, stay: sale.stay }))
    guests.append(site.missing.map(sale => Guest { channel, stay: sale.stay, is_missing: true }))
  }

  var pairs = List<(Guest, Guest)>()
  for at, a in guests {
    for b in guests[..at] {
      if a.channel == b.channel and (a.is_missing or b.is_missing) { continue }
      if not shared_nights(a, b, @today()).is_empty() { pairs.push((a, b)) }
    }
  }

  pairs
}

fn shared_nights(a: Guest, b: Guest, today: Day) -> Set<Int> {
  nights_of([a.stay], today).intersection(nights_of([b.stay], today))
}

// A site may split or join its sales, so clashes are compared night by night.
fn by_night(pairs: [(Guest, Guest)], today: Day) -> List<Text> {
  described = pairs.flat_map(((a, b)) => {
    channels = [a.channel, b.channel].sorted().join(" and ")
    shared_nights(a, b, today).map(night => "{channels} on {night}")
  })

  described.sorted()
}

// This is about all of the property's clashes, or else just the `site`'s.
fn World.expect_real_clashes(self, site: Str? = none) {
  today = @today()
  found = clashes.clashes_of(@state, "loft", today, site)
  listed =
    by_night(found.clashes.map(clash => (guest_of(clash.first), guest_of(clash.second))), today)
  pairs =
    @double_bookings().filter(((a, b)) => site is none or site == a.channel or site == b.channel)
  real = by_night(pairs, today)
  if found.has_more {
    expect found.clashes.size == 1000 and real.size > listed.size
    expect Set.of(real).has_all(Set.of(listed))
  } else {
    expect listed == real
  }
}

fn World.report_everything(edit self) {
  for number in 0..3 {
    for step in [Step.take_snapshot(number), :upload_any(number, 0), :confirm(number)] {
      @take_step(step)
    }
  }
}

test "sites that name their guests hold just what they sold, however late they report" (
  styles: [Style; 3],
  steps: List<Step>,
) {
  var world = World(styles.map(style => Site { style, names_guests: true }))
  for step in steps {
    world.take_step(step)
    world.expect_exact()
  }
}

test "sites that copy their own guests back hold just what they sold, if they report each step" (
  styles: [Style; 3],
  first_sales: [(Offset, Length); 2],
  steps: List<Step>,
) {
  var world =
    World(styles.map(style => Site { style, names_guests: true, copies_own_guests: true }))
  opening = first_sales[..].map(((offset, length)) => Step.sell(0, offset, length))
    + [Step.copy_feed(1, 0), :copy_feed(0, 1)]

  // A ruling can't tell a guest from her copy.
  for step in opening + steps.filter(step => step is not :rule(_, _) | :rule_after_mistake(_, _)) {
    world.take_step(step)
    world.report_everything()
    world.expect_real_holds()
  }
}

test "sites that pad their blocks hold just what they sold, if they report after each step" (
  styles: [(Style, Padding); 3],
  steps: List<Step>,
) {
  var world = World(styles.map(((style, padding)) => Site { style, names_guests: true, padding }))
  for step in steps {
    world.take_step(step)
    world.report_everything()
    world.expect_real_holds()
  }
}

test "sites that list their closures hold just what they sold, however late they report" (
  styles: [(Style, Length, Offset?); 3],
  steps: List<Step>,
) {
  var world = World(styles.map(((style, length, offset)) => Site {
    style,
    names_guests: true,
    window: Window { notice: length - 1, horizon: offset.map(days => length + days) },
  }))

  for step in steps {
    world.take_step(step)
    world.expect_real_holds()
  }
}

test "sites that hide their guests hold just what they sold, if they report after each step" (
  styles: [(Style, Bool, Bool); 3],
  steps: List<Step>,
) {
  var world = World(styles.map(((style, names_guests, skips_closed_nights)) => Site {
    style,
    names_guests,
    skips_closed_nights,
  }))

  for step in steps {
    world.take_step(step)
    world.report_everything()
    world.expect_exact()
  }
}

test "however late any sites report, echoes end up holding nothing and hiding nothing unlisted" (
  styles: [(Style, Bool); 3],
  steps: List<Step>,
) {
  var world = World(styles.map(((style, names_guests)) => Site { style, names_guests }))
  for step in steps { world.take_step(step) }
  for _ in 0..3 {
    world.report_everything()
    for number in 0..3 { world.take_step(:fetch(number)) }
  }

  world.report_everything()
  for number in 0..3 {
    (sold, held) = (world.sites[number].sold(world.today()), world.held(number))
    inferred =
      world.feed(number).echoes.filter(echo => echo.is_inferred()).map(echo => echo.entry.stay)
    expect sold.has_all(held)
    unruled = sold.difference(world.sites[number].ruled_nights)
    expect held.union(nights_of(inferred, world.today())).has_all(unruled)

    // A sold night is never for sale without being up for review.
    lingering = world.doubts(number).lingering.map(echo => echo.entry.stay)
    expect world.taken().union(nights_of(lingering, world.today())).has_all(unruled)
  }
}
