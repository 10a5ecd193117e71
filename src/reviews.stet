// The routes for what only an operator can decide.
import error
import json { Json }
import time
import server/http { Request, Response, Staff }
import server/verbs { Verbs }
import ./echoes { Echo }
import ./feed { Feed, RulingError, Verdict }
import ./history
import ./holds { holds_of, is_taken }
import ./nights { covers, Nights }
import ./state { database, State }
import ./stays { Day, Stay, stay_between }
import ./tracking { Change }
import ./views { ChangeView, EchoView, Paging }

pub fn add_routes(edit router: http.Router<Text>) {
  claim before http.Router.adds(_, route, _) { route.entry is :staff }

  router.read("GET /reviews", list)
  router.write("POST /properties/:property/feeds/:site/confirm-empty", confirm_empty)
  router.write("POST /properties/:property/feeds/:site/rulings", rule)
}

data Review { property: Text, site: Text, empty_since: Moment?, lingering_echoes: List<EchoView> }
Review is Json { writes_null = true }

data Reviews { feeds: List<Review>, next: Text? }
Reviews is Json { writes_null = true }

fn list(_: Staff<Text>, request: Request, paging: Paging) -> Reviews {
  now = Clock.now()
  database.read(request, state => {
    page = state.feeds.all().page(paging.from, paging.limit, ((property, site), feed) => {
      if feed.missing.is_empty() and feed.echoes.is_empty() { return none }
      today = error.found(state.properties.get(property)).day_at(now)
      Doubts { empty_since, lingering } = try doubts_about(state, property, feed, today)
      some(Review { property, site, empty_since, lingering_echoes: lingering.map(views.of_echo) })
    })

    Reviews { feeds: page.items, next: page.next }
  })
}

pub data Doubts { empty_since: Moment?, lingering: List<Echo> }

// Returns none if the feed needs no review.
pub fn doubts_about(state: State, property: Str, feed: Feed, today: Day) -> Doubts? {
  claim every echo in feed.echoes {
    (result is some(doubts) and doubts.lingering.has(echo))
      == lingers(state, property, feed, echo, today)
  }

  claim if any reservation in feed.missing { reservation.entry.stay.check_out > today } {
    result?.empty_since == feed.empty_since
  } else {
    result?.empty_since is none
  }

  empty_since = feed.held_since(today)
  lingering = lingering_echoes(state, property, feed, today)
  if empty_since is none and lingering.is_empty() { return none }
  Doubts { empty_since, lingering }
}

// Whether it's an inferred echo that has a night for sale. If it's really a reservation, that night
// may be sold twice. But its site can't have sold a night beyond its horizon.
spec fn lingers(state: State, property: Str, feed: Feed, echo: Echo, today: Day) -> Bool {
  echo.evidence is :dates | :uid and any night: Int {
    today <= night < feed.end_of_sale
      and echo.entry.stay.has(night)
      and not is_taken(state, property, night)
  }
}

fn lingering_echoes(state: State, property: Str, feed: Feed, today: Day) -> List<Echo> {
  claim every echo: Echo {
    result.has(echo) == (feed.echoes.has(echo) and lingers(state, property, feed, echo, today))
  }

  inferred = feed.echoes.filter(echo => echo.is_inferred())
  if inferred.is_empty() { return [] }
  taken = Nights.of(holds_of(state, property, today).map(hold => hold.stay))
  prove every night: Int {
    if night >= today { taken.has(night) == is_taken(state, property, night) }
  }

  inferred.filter(echo => {
    stay = echo.entry.stay
    stay_between(stay.check_in, min(stay.check_out, feed.end_of_sale)) is some(on_sale)
      and not taken.has_rest_of(on_sale, today)
  })
}

data Confirmation is Json { empty_since: Moment }

fn confirm_empty(
  operator: Staff<Text>,
  request: Request,
  property: Str,
  site: Str,
  confirmation: Confirmation,
) -> Response {
  decide(operator, request, property, site, (feed, today) => {
    feed.confirm_empty(confirmation.empty_since, today)
      else fail error.conflict("the feed hasn't been empty since then", code: "not_empty")
  })
}

data Ruling is Json { uid: Text, check_in: time.Date, check_out: time.Date, verdict: Verdict }

fn rule(
  operator: Staff<Text>,
  request: Request,
  property: Str,
  site: Str,
  ruling: Ruling,
) -> Response {
  stay = error.check_field(
    "check_out",
    stay_between(ruling.check_in.day_number(), ruling.check_out.day_number()),
    "must be after check_in",
  )

  decide(operator, request, property, site, (feed, today) => {
    feed.rule(ruling.uid, stay, ruling.verdict, today) catch e { fail refusal(e) }
  })
}

fn refusal(reason: RulingError) -> error.Error {
  match reason {
    :no_such_entry =>
      error.conflict("the feed lists nothing with that UID and those dates", code: "{reason}")
    :has_mark => error.conflict("that's a marked copy of an exported block", code: "{reason}")
    :feed_is_empty => error.conflict("confirm the empty feed first", code: "{reason}")
  }
}

data Decided is Json { changes: List<ChangeView> }

// Saves a decision about one feed, and replies with what it changed.
fn decide(
  operator: Staff<Text>,
  request: Request,
  property: Str,
  site: Str,
  decision: pure fn(edit Feed, Day) -> List<Change> fails error.Error,
) -> Response {
  database.write(request, operator, (state, tx) => {
    changes = save_decision(edit state, property, site, tx.now, decision)
    http.json_of(200, Decided { changes: changes.map(views.of_change) })
  })
}

pub fn save_decision(
  edit state: State,
  property: Str,
  site: Str,
  now: Moment,
  decision: pure fn(edit Feed, Day) -> List<Change> fails error.Error,
) -> List<Change> {
  claim state.feeds.differs_only_at((old state).feeds, (property, site))
  claim identical(state, State { ..old state, feeds: state.feeds, history: state.history })

  today = error.found(state.properties.get(property)).day_at(now)
  var feed = error.found(state.feeds.get((property, site)))
  changes = decision(edit feed, today)
  state.feeds.put((property, site), feed)
  history.record(edit state, property, site, changes, now)
  changes
}
