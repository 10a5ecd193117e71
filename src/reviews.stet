// The routes for what only an operator can decide.
import error
import json { Json }
import time
import server/http { Request, Response, Staff }
import server/verbs { Verbs }
import ./echoes { Echo }
import ./feed { Feed, RulingError, Verdict }
import ./history
import ./holds { holds_of }
import ./nights { Nights }
import ./state { database, State }
import ./stays { Day, stay_between }
import ./tracking { Change }
import ./views { ChangeView, EchoView, Paging }

pub fn add_routes(edit router: http.Router<Text>) {
  router.read("GET /reviews", list)
  router.write("POST /properties/:property/feeds/:site/confirm-empty", confirm_empty)
  router.write("POST /properties/:property/feeds/:site/rulings", rule)
}

data Review { property: Text, site: Text, empty_since: Moment?, lingering_echoes: List<EchoView> }
Review is Json { writes_null = true }

data Reviews { feeds: List<Review>, next: Text? }
Reviews is Json { writes_null = true }

fn list(_: Staff<Text>, request: Request, paging: Paging) -> Reviews {
  now = Clock.now()
  database.read(request, state => {
    page = state.feeds.all().page(paging.from, paging.limit, ((property, site), feed) => {
      if feed.missing.is_empty() and feed.echoes.is_empty() { return none }
      today = error.found(state.properties.get(property)).day_at(now)
      empty_since = feed.held_since(today)
      lingering = lingering_echoes(state, property, feed, today)
      if empty_since is none and lingering.is_empty() { return none }
      some(Review { property, site, empty_since, lingering_echoes: lingering.map(views.of_echo) })
    })

    Reviews { feeds: page.items, next: page.next }
  })
}

// Returns the inferred echoes that have a night for sale. If one is really a guest, it may be sold
// twice.
fn lingering_echoes(state: State, property: Str, feed: Feed, today: Day) -> List<Echo> {
  inferred = feed.echoes.filter(echo => echo.is_inferred())
  if inferred.is_empty() { return [] }
  taken = Nights.of(holds_of(state, property, today).map(hold => hold.stay))
  inferred.filter(echo => taken.outside(echo.entry.stay).any(free => not free.is_over(today)))
}

data Confirmation is Json { empty_since: Moment }

fn confirm_empty(
  operator: Staff<Text>,
  request: Request,
  property: Str,
  site: Str,
  confirmation: Confirmation,
) -> Response {
  decide(operator, request, property, site, (feed, today) => {
    feed.confirm_empty(confirmation.empty_since, today)
      else fail error.conflict("the feed hasn't been empty since then", code: "not_empty")
  })
}

data Ruling is Json { uid: Text, check_in: time.Date, check_out: time.Date, verdict: Verdict }

fn rule(
  operator: Staff<Text>,
  request: Request,
  property: Str,
  site: Str,
  ruling: Ruling,
) -> Response {
  stay = error.check_field(
    "check_out",
    stay_between(ruling.check_in.day_number(), ruling.check_out.day_number()),
    "must be after check_in",
  )

  decide(operator, request, property, site, (feed, today) => {
    feed.rule(ruling.uid, stay, ruling.verdict, today) catch e { fail refusal(e) }
  })
}

fn refusal(reason: RulingError) -> error.Error {
  match reason {
    :no_such_entry =>
      error.conflict("the feed lists nothing with that UID and those dates", code: "{reason}")
    :has_mark => error.conflict("that's a marked copy of an exported block", code: "{reason}")
    :feed_is_empty => error.conflict("confirm the empty feed first", code: "{reason}")
  }
}

data Decided is Json { changes: List<ChangeView> }

// Saves a decision about one feed, and replies with what it changed.
fn decide(
  operator: Staff<Text>,
  request: Request,
  property: Str,
  site: Str,
  decision: pure fn(edit Feed, Day) -> List<Change> fails error.Error,
) -> Response {
  database.write(request, operator, (state, tx) => {
    today = error.found(state.properties.get(property)).day_at(tx.now)
    var feed = error.found(state.feeds.get((property, site)))
    changes = decision(edit feed, today)
    state.feeds.put((property, site), feed)
    history.record(edit state, property, site, changes, tx.now)
    http.json_of(200, Decided { changes: changes.map(views.of_change) })
  })
}
