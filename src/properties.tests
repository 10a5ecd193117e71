import server/scenarios { anonymous, kill, start }
import ./scenes { add_property, book_loft, event, operator, with_server, with_two_sites }

with scenarios

test "a property survives a crash, and its name can't be used again" {
  with_server(() => {
    expect add_property("loft").status() == 201
    kill()
    start([])
    expect add_property("loft").status() == 409
  })
}

test "a property needs a plain name, a real time zone and an operator" {
  with_server(() => {
    expect add_property("The Loft").text_at("field") == "name"
    expect add_property("loft", "Mars/Olympus").text_at("field") == "time_zone"
    expect anonymous().post("/properties", `{"name":"loft","time_zone":"UTC"}`).status() == 401
  })
}

test "a property shows its own holds from every channel, by date" {
  with_two_sites((air, bay) => {
    _ = book_loft(10, 12)
    _ = air.upload([event("a", 20, 22)])
    _ = bay.upload([event("b", 0, 1)])
    loft = operator().get("/properties/loft")
    expect loft.json_at("sites") == `["air","bay"]`
    expect List.filled_by(3, i => loft.json_at("holds.{i}.site")) == [`"bay"`, "null", `"air"`]

    for name in ["lof", "loft-2"] {
      _ = add_property(name)
      expect operator().get("/properties/{name}").int_at("holds.size") == 0
    }

    expect operator().get("/properties").json_at("properties") == `["lof","loft","loft-2"]`
  })
}
