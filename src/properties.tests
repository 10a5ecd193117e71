import server/scenarios { anonymous, kill, start }
import ./scenes { add_property, with_server }

with scenarios

test "a property survives a crash, and its name can't be used again" {
  with_server(() => {
    expect add_property("loft").status() == 201
    kill()
    start([])
    expect add_property("loft").status() == 409
  })
}

test "a property needs a plain name, a real time zone and an operator" {
  with_server(() => {
    expect add_property("The Loft").text_at("field") == "name"
    expect add_property("loft", "Mars/Olympus").text_at("field") == "time_zone"
    expect anonymous().post("/properties", `{"name":"loft","time_zone":"UTC"}`).status() == 401
  })
}
