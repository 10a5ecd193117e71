import server/scenarios { count_writes_containing }
import ./scenes { add_property, connector, list_loft_on, operator, with_server }

with scenarios

test "a replaced key stops working, and no key is stored" {
  with_server(() => {
    _ = add_property("loft")
    air = list_loft_on("air")
    key = operator().post("/sites/air/key", "").text_at("key")
    expect air.show().status() == 401
    expect connector("air", key).get(air.path()).status() == 200
    expect count_writes_containing(key) == 0
  })
}

test "a site's name can't be used again, and an unknown site has no key" {
  with_server(() => {
    expect operator().post("/sites", `{"name":"air"}`).status() == 201
    expect operator().post("/sites", `{"name":"air"}`).status() == 409
    expect operator().post("/sites/bay/key", "").status() == 404
  })
}
