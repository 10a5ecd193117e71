// Steps that the scenes share. A scene runs the real server on a simulated network, disk and clock,
// which starts on 2027-03-01 just after 09:00 UTC. Every date in a scene is a number of days from
// that one, so day 0 is today until the clock is moved.
import json
import time
import zone
import server/scenarios { Reply, TestClient, anonymous, as_user, checkpoint, wait }
import ./ical
import ./main
import ./stays { date_of }

const operator_token = "an-operator-token-for-tests"
const first_of_march = 20_878

pub fn date(day: Int) -> Text { "{date_of(first_of_march + day)}" }
pub fn ical_date(day: Int) -> Text { date(day).replace("-", "") }

pub fn with_server(scene: fn()) {
  scenarios.run(main.main, settings: ["OPERATOR_TOKENS=olga:{operator_token}"], scene)
}

pub fn operator() -> TestClient {
  as_user("olga").with_header("authorization", "Bearer {operator_token}")
}

pub fn add_property(name: Str, time_zone: Str = "Europe/Lisbon") -> Reply {
  body = json.object().put("name", name).put("time_zone", time_zone).finish()
  operator().post("/properties", body)
}

pub fn book_at(property: Str, check_in: Int, check_out: Int, guest: Str = "Dora") -> Reply {
  body = json.object()
    .put("guest", guest)
    .put("check_in", date(check_in))
    .put("check_out", date(check_out))
  operator().post("/properties/{property}/bookings", body.finish())
}

pub fn book_loft(check_in: Int, check_out: Int, guest: Str = "Dora") -> Reply {
  book_at("loft", check_in, check_out, guest)
}

pub fn connector(site: Str, key: Str) -> TestClient {
  as_user(site).with_header("authorization", "Bearer {key}")
}

// One site's side of a property's feed.
pub data Listing { property: Text, site: Text, connector: TestClient, calendar_path: Text }

// Adds a site, and lists the loft on it.
pub fn list_loft_on(site: Str) -> Listing {
  key = operator().post("/sites", json.object().put("name", site).finish()).text_at("key")
  add_feed("loft", site, connector(site, key))
}

pub fn add_feed(property: Str, site: Str, client: TestClient) -> Listing {
  listed = operator().post("/properties/{property}/feeds", json.object().put("site", site).finish())
  Listing { property, site, connector: client, calendar_path: listed.text_at("calendar_path") }
}

// Runs a scene in which the loft is listed on two sites.
pub fn with_two_sites(scene: fn(Listing, Listing)) {
  with_server(() => {
    _ = add_property("loft")
    scene(list_loft_on("air"), list_loft_on("bay"))
  })
}

// The same, where air has a notice of 2 and a horizon of 180.
pub fn with_window(scene: fn(Listing, Listing)) {
  with_two_sites((air, bay) => {
    air.set_window()
    scene(air, bay)
  })
}

pub fn Listing.path(self) -> Text { "/properties/{@property}/feeds/{@site}" }

pub fn Listing.confirm_empty(self, since: Str) -> Reply {
  operator().post("{@path()}/confirm-empty", json.object().put("empty_since", since).finish())
}

pub fn Listing.set_padding(self, nights: Int) {
  body = json.object().put("nights", nights).finish()
  expect operator().put("/sites/{@site}/padding", body).status() == 204
}

pub fn Listing.set_window(self, notice: Int = 2, horizon: Int = 180) {
  body = "\{\"notice\":{notice},\"horizon\":{horizon}}"
  expect operator().put("{@path()}/window", body).status() == 204
}

pub fn Listing.rule(
  self,
  uid: Str,
  check_in: Int,
  check_out: Int,
  verdict: Str,
  caller: TestClient = operator(),
) -> Reply {
  body = json.object()
    .put("uid", uid)
    .put("check_in", date(check_in))
    .put("check_out", date(check_out))
    .put("verdict", verdict)
  caller.post("{@path()}/rulings", body.finish())
}

pub fn Listing.show(self) -> Reply { @connector.get(@path()) }

pub fn event(uid: Str, check_in: Int, check_out: Int, summary: Str = "Reserved") -> Text {
  (start, end) = (ical_date(check_in), ical_date(check_out))
  "BEGIN:VEVENT\nUID:{uid}\nSUMMARY:{summary}\nDTSTART:{start}\nDTEND:{end}\nEND:VEVENT\n"
}

pub fn unnamed(uid: Str, check_in: Int, check_out: Int) -> Text {
  event(uid, check_in, check_out, "Not available")
}

pub fn zed() -> Text { event("z@air", 40, 44, "Zed") }

// These are the nights that `with_window` takes off sale.
pub fn too_soon() -> Text { unnamed("n@air", 0, 2) }
pub fn too_late() -> Text { unnamed("w@air", 180, 366) }

// Returns the mark of one of the loft's blocks.
pub fn mark_of(check_in: Int, check_out: Int) -> Text {
  "feed-reconciler.loft.{date(check_in)}.{date(check_out)}"
}

pub fn calendar_of(events: [Text]) -> Text { "BEGIN:VCALENDAR\n{events.join("")}END:VCALENDAR\n" }

// Lets a little time pass, and returns the time.
pub fn later() -> Moment {
  wait(2s)
  Moment.from_ms(checkpoint().at)
}

pub fn Listing.send(self, calendar: Str, taken_at: Moment) -> Reply {
  @connector.post("{@path()}/snapshots?taken_at={taken_at}", calendar, :text)
}

pub fn Listing.upload(self, events: [Text], taken_at: Moment? = none) -> Reply {
  @send(calendar_of(events), taken_at else later())
}

// Uploads the events beside a later guest of the site's own, so that its feed is never empty.
pub fn Listing.upload_with_guest(self, events: [Text]) -> Reply {
  (check_in, check_out) = @guests_stay()
  @upload([event("own@{@site}", check_in, check_out)] + events)
}

pub fn Listing.guests_stay(self) -> (Int, Int) {
  if @site == "air" { (50, 52) } else { (56, 58) }
}

// Fetches the blocking calendar as the site would, and returns its blocks.
pub fn Listing.fetch_blocks(self) -> List<(Int, Int)> {
  calendar = ical.read(anonymous().get(@calendar_path).body, zone.Zone.new_utc())
  calendar.events.map(block => {
    (block.stay.check_in - first_of_march, block.stay.check_out - first_of_march)
  })
}

pub fn count_clashes() -> Int {
  found = operator().get("/clashes")
  if found.int_at("properties.size") == 0 { 0 } else { found.int_at("properties.0.clashes.size") }
}

pub fn count_reviews() -> Int { operator().get("/reviews").int_at("feeds.size") }

// Returns a field of a reply. Anything that has dates also has a field "days", such as "10-14".
pub fn field_at(reply: Reply, path: Str) -> Text {
  item = path.strip_suffix(".days") else return reply.text_at(path)
  days = ["in", "out"].map(end => {
    written = time.Date.parse(reply.text_at("{item}.check_{end}")) else panic("no date")
    "{written.day_number() - first_of_march}"
  })

  days.join("-")
}

// Describes each item of a list in a reply by two of its fields.
pub fn list_at(reply: Reply, list: Str, first: Str, second: Str) -> List<Text> {
  List.filled_by(Size(reply.int_at("{list}.size")), at => {
    "{field_at(reply, "{list}.{at}.{first}")} {field_at(reply, "{list}.{at}.{second}")}"
  })
}

// Describes each change `by` a field of its reservation, and then by its kind.
pub fn changes_in(reply: Reply, by: Str = "days") -> List<Text> {
  list_at(reply, "changes", "reservation.{by}", "kind")
}

// Uploads the events, and describes the changes.
pub fn Listing.report(self, events: [Text], by: Str = "days") -> List<Text> {
  changes_in(@upload(events), by)
}

// Uploads the events, and returns the outcome and then the changes.
pub fn Listing.receipt(self, events: [Text]) -> List<Text> {
  reply = @upload(events)
  [reply.text_at("outcome")] + changes_in(reply)
}

// Makes a ruling, and describes the changes.
pub fn Listing.decide(self, uid: Str, check_in: Int, check_out: Int, verdict: Str) -> List<Text> {
  changes_in(@rule(uid, check_in, check_out, verdict))
}

// These describe the feed's lists, sorted as text.
pub fn Listing.echoes(self, by: Str = "days") -> List<Text> { @list("echoes", by, "evidence") }
pub fn Listing.closures(self) -> List<Text> { @list("closures", "days", "evidence") }
pub fn Listing.reservations(self) -> List<Text> { @list("reservations", "days", "uid") }
pub fn Listing.missing(self) -> List<Text> { @list("missing", "days", "uid") }

fn Listing.list(self, name: Str, first: Str, second: Str) -> List<Text> {
  list_at(@show(), name, first, second).sorted()
}
