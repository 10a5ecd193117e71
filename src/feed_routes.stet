// The routes for feeds. A property has a feed for each site that it's listed on.
import error
import json { Json }
import server/http { Created, Reply, Request, Response, SignedIn, Staff }
import server/verbs { Verbs }
import ./access
import ./calendars
import ./feed { Feed }
import ./state { database, Name }
import ./views { FeedView }
import ./windows { Window }

// Every booking is checked against all of a property's feeds, while other writes wait.
const max_feeds_per_property = 20

pub fn add_routes(edit router: http.Router<Text>) {
  router.write("POST /properties/:property/feeds", add)
  router.read("GET /properties/:property/feeds/:site", show)
  router.write("PUT /properties/:property/feeds/:site/window", set_window)
}

data NewFeed is Json { site: Name }

fn add(operator: Staff<Text>, request: Request, property: Str, new: NewFeed) -> Response {
  database.write(request, operator, (state, tx) => {
    if not state.properties.has(property) { fail error.not_found() }
    _ = error.check_field("site", state.sites.get(new.site), "isn't a known site")
    if state.feeds.has((property, new.site)) { fail error.conflict(code: "already_listed") }
    if state.feeds.count_under(property) >= max_feeds_per_property {
      fail error.conflict(code: "too_many_feeds")
    }

    state.feeds.insert((property, new.site), Feed())
    Created(calendars.issue_link(edit state, edit tx, property, new.site)).respond()
  })
}

fn show(caller: SignedIn<Text>, request: Request, property: Str, site: Str) -> FeedView {
  access.check_site(caller, site)
  now = Clock.now()
  database.read(request, state => {
    today = error.found(state.properties.get(property)).day_at(now)
    views.of_feed(error.found(state.feeds.get((property, site))), today)
  })
}

fn set_window(
  operator: Staff<Text>,
  request: Request,
  property: Str,
  site: Str,
  window: Window,
) -> Response {
  database.write(request, operator, (state, _) => {
    if not state.feeds.update((property, site), feed => feed.set_window(window)) {
      fail error.not_found()
    }

    http.empty(204)
  })
}
