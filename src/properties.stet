// The routes for properties.
import error
import json { Json }
import tzdata
import server/http { Created, Reply, Request, Response, Staff }
import server/verbs { Verbs }
import ./holds { holds_of }
import ./state { database, Name, Property }
import ./views { HoldView, Paging }

pub fn add_routes(edit router: http.Router<Text>) {
  router.write("POST /properties", add)
  router.read("GET /properties", list)
  router.read("GET /properties/:property", show)
}

type ZoneName = Text where tzdata.load(it) is not none, "must be a time zone, such as Europe/Lisbon"

data NamedProperty is Json { name: Name, time_zone: ZoneName }

fn add(operator: Staff<Text>, request: Request, new: NamedProperty) -> Response {
  database.write(request, operator, (state, _) => {
    if state.properties.has(new.name) { fail error.conflict(code: "name_taken") }
    state.properties.insert(new.name, Property { time_zone: new.time_zone })
    Created(new).respond()
  })
}

data Names { properties: List<Text>, next: Text? }
Names is Json { writes_null = true }

fn list(_: Staff<Text>, request: Request, paging: Paging) -> Names {
  database.read(request, state => {
    page =
      state.properties.all().page<Text>(paging.from, paging.limit, (name, _) => some(copy name))
    Names { properties: page.items, next: page.next }
  })
}

data Merged is Json { time_zone: Text, sites: List<Text>, holds: List<HoldView> }

fn show(_: Staff<Text>, request: Request, property: Str) -> Merged {
  now = Clock.now()
  database.read(request, state => {
    home = error.found(state.properties.get(property))
    by_date = holds_of(state, property, home.day_at(now)).sorted_by(hold => hold.stay.check_in)
    sites = state.feeds.all().under(property).keys().map(((_, site)) => copy site)
    Merged { time_zone: home.time_zone, sites, holds: by_date.map(views.of_hold) }
  })
}
