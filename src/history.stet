// Each property's latest changes. An upload's reply has them too, but only its connector sees that.
import error
import format
import json { Json }
import server/http { Request, Staff }
import server/verbs { Verbs }
import ./state { database, Logged, State }
import ./tracking { Change }
import ./views { ChangeView, PageSize }

const max_kept_per_property = 10_000

pub fn add_routes(edit router: http.Router<Text>) {
  router.read("GET /properties/:property/changes", list)
}

pub fn record(
  edit state: State,
  property: Str,
  site: Str,
  changes: [Change],
  now: Moment,
  kept: Size = max_kept_per_property,
) {
  newest = state.history.all().under(property).reversed().limit(1).keys()
  var number = newest.first()?.1 else 0
  for change in changes {
    number += 1
    state.history.insert((property, number), Logged { at: now, site, change })
    state.history.remove((property, number - kept))
  }
}

data Wanted is http.Query { after: Int = 0, limit: PageSize = 50 }
data LoggedView { number: Int, at: Moment, site: Text, change: format.Flat<ChangeView> }
data History is Json { changes: List<LoggedView> }

fn list(_: Staff<Text>, request: Request, property: Str, wanted: Wanted) -> History {
  database.read(request, state => {
    if not state.properties.has(property) { fail error.not_found() }
    rows = state.history.all().under(property).after((property, wanted.after)).limit(wanted.limit)
    changes = rows.to_list().map((((_, number), logged)) => {
      change = format.Flat(views.of_change(logged.change))
      LoggedView { number, at: logged.at, site: logged.site, change }
    })

    History { changes }
  })
}
