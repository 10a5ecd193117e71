// Steps that the scenes share. A scene runs the real server on a simulated network, disk and clock,
// which starts on 2027-03-01 just after 09:00 UTC.
import json
import server/scenarios { Reply, TestClient, as_user }
import ./main

const operator_token = "an-operator-token-for-tests"

pub fn with_server(scene: fn()) {
  scenarios.run(main.main, settings: ["OPERATOR_TOKENS=olga:{operator_token}"], scene)
}

pub fn operator() -> TestClient {
  as_user("olga").with_header("authorization", "Bearer {operator_token}")
}

pub fn add_property(name: Str, time_zone: Str = "Europe/Lisbon") -> Reply {
  body = json.object().put("name", name).put("time_zone", time_zone).finish()
  operator().post("/properties", body)
}

// Books the loft between two days of March 2027.
pub fn book_loft(check_in: Int, check_out: Int, client: TestClient = operator()) -> Reply {
  body = json.object()
    .put("guest", "Dora")
    .put("check_in", march(check_in))
    .put("check_out", march(check_out))
    .finish()
  client.post("/properties/loft/bookings", body)
}

pub fn march(day: Int) -> Text { "2027-03-{day.zero_pad(2)}" }

pub fn connector(site: Str, key: Str) -> TestClient {
  as_user(site).with_header("authorization", "Bearer {key}")
}

// One site's side of the loft's feed.
pub data Listing { site: Text, connector: TestClient }

// Adds a site, and lists the loft on it.
pub fn list_loft_on(site: Str) -> Listing {
  key = operator().post("/sites", json.object().put("name", site).finish()).text_at("key")
  listed = operator().post("/properties/loft/feeds", json.object().put("site", site).finish())
  expect listed.status() == 201
  Listing { site, connector: connector(site, key) }
}

pub fn Listing.path(self) -> Text { "/properties/loft/feeds/{@site}" }

pub fn Listing.show(self) -> Reply { @connector.get(@path()) }
