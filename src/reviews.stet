// The routes for what only an operator can decide.
import error
import json { Json }
import server/http { Request, Response, Staff }
import server/verbs { Verbs }
import ./state { database }
import ./views { ChangeView, Paging }

pub fn add_routes(edit router: http.Router<Text>) {
  router.read("GET /reviews", list)
  router.write("POST /properties/:property/feeds/:site/confirm-empty", confirm_empty)
}

data Review { property: Text, site: Text, empty_since: Moment? }
Review is Json { writes_null = true }

data Reviews { feeds: List<Review>, next: Text? }
Reviews is Json { writes_null = true }

fn list(_: Staff<Text>, request: Request, paging: Paging) -> Reviews {
  database.read(request, state => {
    page = state.feeds.all().page(paging.from, paging.limit, ((property, site), feed) => {
      if feed.empty_since is none { return none }
      some(Review { property, site, empty_since: feed.empty_since })
    })

    Reviews { feeds: page.items, next: page.next }
  })
}

data Confirmation is Json { empty_since: Moment }
data Confirmed is Json { changes: List<ChangeView> }

fn confirm_empty(
  operator: Staff<Text>,
  request: Request,
  property: Str,
  site: Str,
  confirmation: Confirmation,
) -> Response {
  database.write(request, operator, (state, tx) => {
    today = error.found(state.properties.get(property)).day_at(tx.now)
    var feed = error.found(state.feeds.get((property, site)))
    changes = feed.confirm_empty(confirmation.empty_since, today)
      else fail error.conflict("the feed hasn't been empty since then", code: "not_empty")

    state.feeds.put((property, site), feed)
    http.json_of(200, Confirmed { changes: changes.map(views.of_change) })
  })
}
