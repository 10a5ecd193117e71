import server/scenarios
import ./scenes { add_property, list_loft_on, operator, with_server }

with scenarios

test "a property is listed once on each known site, up to a limit" {
  with_server(() => {
    _ = add_property("loft")
    expect operator().post("/properties/loft/feeds", `{"site":"air"}`).text_at("field") == "site"
    for number in 0..20 { _ = list_loft_on("site-{number}") }
    _ = operator().post("/sites", `{"name":"air"}`)
    expect operator().post("/properties/barn/feeds", `{"site":"air"}`).status() == 404

    again = operator().post("/properties/loft/feeds", `{"site":"site-0"}`)
    expect again.text_at("error") == "already_listed"
    one_more = operator().post("/properties/loft/feeds", `{"site":"air"}`)
    expect one_more.text_at("error") == "too_many_feeds"
  })
}

test "a connector sees only its own site's feed" {
  with_server(() => {
    _ = add_property("loft")
    (air, bay) = (list_loft_on("air"), list_loft_on("bay"))
    expect air.show().status() == 200 and operator().get(air.path()).status() == 200
    expect bay.connector.get(air.path()).status() == 403
  })
}
