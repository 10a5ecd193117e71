// The routes for properties.
import error
import json { Json }
import tzdata
import server/http { Created, Reply, Request, Response, Staff }
import server/verbs { Verbs }
import ./state { database, Name, Property }

pub fn add_routes(edit router: http.Router<Text>) { router.write("POST /properties", add) }

type ZoneName = Text where tzdata.load(it) is not none, "must be a time zone, such as Europe/Lisbon"

data NamedProperty is Json { name: Name, time_zone: ZoneName }

fn add(operator: Staff<Text>, request: Request, new: NamedProperty) -> Response {
  database.write(request, operator, (state, _) => {
    if state.properties.has(new.name) { fail error.conflict(code: "name_taken") }
    state.properties.insert(new.name, Property { time_zone: new.time_zone })
    Created(new).respond()
  })
}
