// The clashes in the reply to an upload.
import tasks
import server/scenarios { Reply, set_disk_fault }
import ./scenes {
  add_property, book_loft, changes_in, count_clashes, event, field_at, later, list_loft_on, Listing,
  operator, unnamed, with_server,
}

with scenarios

// Runs a scene with air, bkg and vrbo, which upload with their own keys.
fn with_three_sites(scene: fn(Listing, Listing, Listing)) {
  with_server(() => {
    _ = add_property("loft", "UTC")
    scene(list_loft_on("air"), list_loft_on("bkg"), list_loft_on("vrbo"))
  })
}

fn Listing.by_operator(self) -> Listing { Listing { ..self, connector: operator() } }

fn ann(check_in: Int, check_out: Int) -> Text { event("a@air", check_in, check_out, "Ann") }

fn hold_at(reply: Reply, hold: Str) -> Text {
  is_direct = reply.json_at("{hold}.site") == "null"
  channel = if is_direct { "direct" } else { reply.text_at("{hold}.site") }
  "{channel} {field_at(reply, "{hold}.days")} '{reply.text_at("{hold}.summary")}'"
}

// Describes a reply's clashes, which have to be all that its feed has.
fn clashes_in(reply: Reply) -> List<Text> {
  expect reply.json_at("has_more") == "false"
  List.filled_by(Size(reply.int_at("clashes.size")), at => {
    "{hold_at(reply, "clashes.{at}.first")}, {hold_at(reply, "clashes.{at}.second")}"
  })
}

test "an upload's reply lists the clash that it brings in, until that's mended" {
  with_three_sites((air, _, _) => {
    expect book_loft(10, 14).status() == 201
    reply = air.by_operator().upload([ann(12, 16)])
    expect reply.text_at("outcome") == "applied" and changes_in(reply, "summary") == ["Ann new"]
    expect clashes_in(reply) == ["direct 10-14 'Dora', air 12-16 'Ann'"]
    expect reply.json_at("clashes") == operator().get("/clashes").json_at("properties.0.clashes")

    mended = air.by_operator().upload([ann(14, 16)])
    expect changes_in(mended, "summary") == ["Ann moved"] and clashes_in(mended).is_empty()
  })
}

test "a clash between two other channels isn't listed" {
  with_three_sites((air, _, vrbo) => {
    expect book_loft(10, 14).status() == 201
    _ = vrbo.by_operator().upload([event("b@vrbo", 12, 16, "Bea")])
    expect clashes_in(air.upload([ann(20, 24)])).is_empty() and count_clashes() == 1
  })
}

test "a clash between a feed's own guests is listed, even by a repeated or a stale upload" {
  with_three_sites((air, _, _) => {
    (older, taken_at) = (later(), later())
    guests = [ann(10, 14), event("c@air", 13, 15, "Cy")]
    clash = "air 10-14 'Ann', air 13-15 'Cy'"
    expect clashes_in(air.upload(guests, taken_at)) == [clash]

    (repeated, stale) = (air.upload(guests, taken_at), air.upload([], older))
    expect repeated.text_at("outcome") == "repeated" and stale.text_at("outcome") == "stale"
    for reply in [repeated, stale] {
      expect clashes_in(reply) == [clash] and changes_in(reply).is_empty()
    }
  })
}

test "a missing reservation's clash is listed until a confirmation" {
  with_three_sites((air, _, vrbo) => {
    _ = vrbo.by_operator().upload([unnamed("v@vrbo", 10, 14)])
    clash = "vrbo 10-14 'Not available', air 12-16 'Ann'"
    expect clashes_in(air.upload([ann(12, 16)])) == [clash]

    held = air.upload([])
    expect held.text_at("outcome") == "held" and clashes_in(held) == [clash]

    expect air.confirm_empty(air.show().text_at("empty_since")).status() == 200
    blank = air.upload([])
    expect blank.text_at("outcome") == "applied" and clashes_in(blank).is_empty()
  })
}

test "an echo or a closure is no clash in the reply" {
  with_three_sites((air, _, _) => {
    expect operator().put("{air.path()}/window", `{"notice":0,"horizon":180}`).status() == 204
    expect book_loft(10, 14).status() == 201
    _ = air.fetch_blocks()
    expect book_loft(200, 207).status() == 201
    reply = air.upload([unnamed("e@air", 10, 14), unnamed("w@air", 180, 366)])
    expect changes_in(reply).is_empty() and clashes_in(reply).is_empty()
  })
}

fn guests_on_one_stay(count: Size) -> List<Text> {
  List.filled_by(count, i => event("{i}@vrbo", 10, 14, "Guest {i}"))
}

test "only a feed's own clashes count toward its limit" {
  with_three_sites((air, bkg, vrbo) => {
    full = vrbo.by_operator().upload(guests_on_one_stay(46))
    expect full.int_at("clashes.size") == 1000 and full.json_at("has_more") == "true"
    expect full.json_at("clashes") == operator().get("/clashes").json_at("properties.0.clashes")

    _ = bkg.by_operator().upload([unnamed("k@bkg", 30, 34)])
    expect clashes_in(air.by_operator().upload([ann(32, 36)]))
      == ["bkg 30-34 'Not available', air 32-36 'Ann'"]
  })
}

test "a feed with just 1,000 clashes has no more" {
  with_three_sites((air, _, vrbo) => {
    _ = vrbo.upload(guests_on_one_stay(40))
    reply = air.upload(List.filled_by(25, i => unnamed("{i}@air", 10, 14)))
    expect reply.int_at("clashes.size") == 1000 and reply.json_at("has_more") == "false"
  })
}

test "a connector is told of each clash, but not who another channel's guest is" {
  with_three_sites((air, _, vrbo) => {
    expect book_loft(10, 14).status() == 201
    _ = vrbo.upload([event("b@vrbo", 15, 18, each("Bea", "Blocked for Bea", "Bea Busy"))])
    reply = air.upload([ann(12, 16)])
    expect clashes_in(reply)
      == ["direct 10-14 '', air 12-16 'Ann'", "air 12-16 'Ann', vrbo 15-18 ''"]

    // Nothing else differs from what an operator is told.
    in_full = air.by_operator().upload([ann(12, 16)])
    bea = in_full.json_at("clashes.1.second.summary")
    expect bea.contains("Bea")
    expect reply.json_at("clashes")
      == in_full.json_at("clashes").replace(`"Dora"`, `""`).replace(bea, `""`)
  })
}

test "a direct guest's name is hidden even if it reads as a block" {
  with_three_sites((air, _, _) => {
    _ = book_loft(10, 14, "Busy")
    expect clashes_in(air.upload([ann(12, 16)])) == ["direct 10-14 '', air 12-16 'Ann'"]
  })
}

test "a retry with an Idempotency-Key gets the first changes, and the clashes as they stand" {
  with_three_sites((air, _, vrbo) => {
    expect book_loft(10, 14).status() == 201
    keyed = Listing { ..air, connector: air.connector.with_header("idempotency-key", "k") }
    taken_at = later()
    first = keyed.upload([ann(12, 16)], taken_at)
    expect keyed.upload([ann(12, 16)], taken_at).body == first.body

    _ = vrbo.upload([unnamed("v@vrbo", 15, 18)])
    retry = keyed.upload([ann(12, 16)], taken_at)
    expect retry.text_at("outcome") == "applied" and changes_in(retry, "summary") == ["Ann new"]
    expect clashes_in(retry) == clashes_in(first) + ["air 12-16 'Ann', vrbo 15-18 'Not available'"]
    expect keyed.upload([ann(12, 17)], taken_at).text_at("error") == "key_reused"
  })
}

test "reporting clashes saves nothing, so it works on a full disk" {
  with_three_sites((air, _, _) => {
    expect book_loft(10, 14).status() == 201
    (older, taken_at) = (later(), later())
    first = air.upload([ann(12, 16)], taken_at)
    set_disk_fault(:full)
    for sent_at in [taken_at, older] {
      expect clashes_in(air.upload([ann(12, 16)], sent_at)) == clashes_in(first)
    }

    expect air.upload([ann(12, 16)]).status() == 507
  })
}

test "whatever fails while two sites sell the same nights, one of them is told of the clash" {
  with_three_sites((air, _, vrbo) => {
    taken_at = later()
    sales = [(air, ann(12, 16)), (vrbo, unnamed("v@vrbo", 10, 14))]
    clash = "vrbo 10-14 'Not available', air 12-16 'Ann'"
    replies = simulate(() => tasks.map_index(2, i => {
      sales[i].0.by_operator().upload([sales[i].1], taken_at)
    }))

    if replies.all(reply => reply.end is :status(200)) {
      expect replies.any(reply => clashes_in(reply) == [clash])
    }

    // A job that lost its reply sends the upload again.
    _ = air.upload([sales[0].1], taken_at)
    for (site, sale) in reverse sales {
      expect clashes_in(site.by_operator().upload([sale], taken_at)) == [clash]
    }
  })
}

test "an upload that races with its own retry lists its clash both times" {
  with_three_sites((air, _, _) => {
    expect book_loft(10, 14).status() == 201
    taken_at = later()
    for reply in simulate(() => tasks.map_index(2, _ => air.upload([ann(12, 16)], taken_at))) {
      if reply.end is :status(200) {
        expect clashes_in(reply) == ["direct 10-14 '', air 12-16 'Ann'"]
      }
    }
  })
}
