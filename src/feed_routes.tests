import server/scenarios
import ./scenes { add_property, list_loft_on, operator, with_server, with_two_sites }

with scenarios

test "a property is listed once on each known site, up to a limit" {
  with_server(() => {
    _ = add_property("loft")
    expect operator().post("/properties/loft/feeds", `{"site":"air"}`).text_at("field") == "site"
    for number in 0..20 { _ = list_loft_on("site-{number}") }
    _ = operator().post("/sites", `{"name":"air"}`)
    expect operator().post("/properties/barn/feeds", `{"site":"air"}`).status() == 404

    again = operator().post("/properties/loft/feeds", `{"site":"site-0"}`)
    expect again.text_at("error") == "already_listed"
    one_more = operator().post("/properties/loft/feeds", `{"site":"air"}`)
    expect one_more.text_at("error") == "too_many_feeds"
  })
}

test "a connector sees only its own site's feed" {
  with_server(() => {
    _ = add_property("loft")
    (air, bay) = (list_loft_on("air"), list_loft_on("bay"))
    expect air.show().status() == 200 and operator().get(air.path()).status() == 200
    expect bay.connector.get(air.path()).status() == 403
  })
}

test "a feed's window is a notice of 0 to 30, and any later horizon up to 1,095" {
  with_two_sites((air, bay) => {
    path = "{air.path()}/window"
    for window in [
      `{"notice":0,"horizon":1}`,
      `{"notice":2,"horizon":null}`,
      `{"notice":30,"horizon":1095}`,
    ] {
      expect operator().put(path, window).status() == 204 and air.show().json_at("window") == window
    }

    expect operator().put(path, `{"notice":3}`).status() == 204
    for window in [
      `{"notice":31}`,
      `{"notice":-1}`,
      `{"notice":1.5}`,
      `{"notice":null}`,
      `{"horizon":180}`,
      `{"notice":2,"horizon":2}`,
      `{"notice":2,"horizon":1096}`,
      `{"notice":2,"horizon":"180"}`,
    ] {
      expect operator().put(path, window).status() == 400
    }

    expect operator().put("/properties/loft/feeds/cove/window", `{"notice":2}`).status() == 404
    expect air.connector.put(path, `{"notice":2}`).status() == 403
    expect air.show().json_at("window") == `{"notice":3,"horizon":null}`
    expect bay.show().json_at("window") == `{"notice":0,"horizon":null}`
  })
}
