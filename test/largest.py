#!/usr/bin/env python3
"""Runs the largest inputs that the limits allow through the built server, and then kills it.

The steps share one property, so each starts from what the one before it left.
"""
import datetime
import json
import os
import subprocess
import sys
import time
import urllib.error
import urllib.request

OPERATOR = "an-operator-token-for-the-script"
SITES, EVENTS, MAX_BODY = 20, 1000, 4 << 20
ROUNDS = 5
FIRST_DAY = datetime.date.today() + datetime.timedelta(days=7)
slowest = {}
keys, links = [], []  # by site


def start():
    environment = dict(os.environ, OPERATOR_TOKENS=f"olga:{OPERATOR}")
    server = subprocess.Popen([os.environ["PROGRAM"]], env=environment, stdout=subprocess.PIPE)
    assert server.stdout.readline(), "the server didn't start"
    return server


def call(label, method, path, body=None, token=OPERATOR, status=200, key=None):
    is_json = isinstance(body, dict)
    data = (json.dumps(body) if is_json else body).encode() if body else None
    headers = {"content-type": "application/json" if is_json else "text/calendar"}
    if token:
        headers["authorization"] = f"Bearer {token}"
    if key:
        headers["idempotency-key"] = key
    request = urllib.request.Request(os.environ["URL"] + path, data, headers, method=method)
    began = time.monotonic()
    try:
        reply = urllib.request.urlopen(request, timeout=60)
    except urllib.error.HTTPError as refusal:
        reply = refusal
    text = reply.read().decode()
    slowest[label] = max(slowest.get(label, 0), time.monotonic() - began)
    assert reply.status == status, f"{label}: {reply.status} {text[:200]}"
    return json.loads(text) if "json" in reply.headers.get("content-type", "") else text


def day(offset):
    return FIRST_DAY + datetime.timedelta(days=offset)


def event(uid, check_in, check_out, summary="Reserved"):
    dates = f"DTSTART:{day(check_in):%Y%m%d}\nDTEND:{day(check_out):%Y%m%d}"
    return f"BEGIN:VEVENT\nUID:{uid}\nSUMMARY:{summary}\n{dates}\nEND:VEVENT\n"


def now():
    return datetime.datetime.now(datetime.timezone.utc).strftime("%Y-%m-%dT%H:%M:%S.%fZ")


def feed_path(site):
    return f"/properties/loft/feeds/site-{site}"


def upload(label, site, events, status=200, taken_at=None, key=None):
    path = f"{feed_path(site)}/snapshots?taken_at={taken_at or now()}"
    calendar = "BEGIN:VCALENDAR\n" + "".join(events) + "END:VCALENDAR\n"
    return call(label, "POST", path, calendar, keys[site], status, key)


def long_uid(*parts):
    return "-".join(map(str, parts)).rjust(1024, "u")


def spread_out(site, version):
    """The site's reservations, none of which touches any other site's."""
    nights = [2 * (number * SITES + site) for number in range(EVENTS)]
    return [event(long_uid(version, night), night, night + 1, "g" * 200) for night in nights]


def fetch(site):
    return call("fetch", "GET", links[site], token=None).count("BEGIN:VEVENT")


def everything():
    """One unnamed event over every site's reservations."""
    return [event("all", 0, 2 * SITES * EVENTS, "Closed")]


def pieces():
    """The same nights, in as many events as a snapshot may have."""
    return [event(long_uid(at), 2 * SITES * at, 2 * SITES * (at + 1), "Closed") for at in range(EVENTS)]


def copied_guests(version):
    return [event(long_uid(version, number), 0, 9, "g" * 200) for number in range(EVENTS)]


def show(site):
    return call("feed", "GET", feed_path(site))


def set_padding(site, nights):
    call("setup", "PUT", f"/sites/site-{site}/padding", {"nights": nights}, status=204)


def set_window(site, **window):
    call("window", "PUT", f"{feed_path(site)}/window", window, status=204)


def confirm(site, since=None):
    body = {"empty_since": since or show(site)["empty_since"]}
    return call("confirm", "POST", f"{feed_path(site)}/confirm-empty", body)["changes"]


def rule(site, entry, verdict):
    ruling = {key: entry[key] for key in ["uid", "check_in", "check_out"]} | {"verdict": verdict}
    return call("ruling", "POST", f"{feed_path(site)}/rulings", ruling)["changes"]


def list_on_every_site():
    call("setup", "POST", "/properties", {"name": "loft", "time_zone": "Asia/Tokyo"}, status=201)
    for site in range(SITES):
        name = f"site-{site}"
        keys.append(call("setup", "POST", "/sites", {"name": name}, status=201)["key"])
        listed = call("setup", "POST", "/properties/loft/feeds", {"site": name}, status=201)
        links.append(listed["calendar_path"])


def send_full_bodies():
    phrases = {"phrases": [f"{number}".rjust(100, "p") for number in range(50)]}
    call("setup", "PUT", "/sites/site-0/block-phrases", phrases, status=204)
    past = "BEGIN:VEVENT\nSUMMARY:Ann\nDTSTART;TZID=Europe/Paris:20200101T150000\nEND:VEVENT\n"
    count = (MAX_BODY - 100) // len(past)
    assert upload("a full body of past events", 0, [past] * count)["changes"] == []
    upload("a full body of nesting", 0, ["BEGIN:X\n"] * (MAX_BODY // 8 - 10), status=400)


def fill_every_feed():
    for version, expected in [("first", EVENTS), ("renamed", 0)]:
        for site in range(SITES):
            assert len(upload("upload", site, spread_out(site, version))["changes"]) == expected


def read_and_book():
    assert call("clashes", "GET", "/clashes")["properties"] == []
    assert len(call("property", "GET", "/properties/loft")["holds"]) == SITES * EVENTS
    assert len(call("changes", "GET", "/properties/loft/changes?limit=200")["changes"]) == 200
    for night, status in [(0, 409), (1, 201)]:
        booking = {"guest": "Dora", "check_in": f"{day(night)}", "check_out": f"{day(night + 1)}"}
        call("booking", "POST", "/properties/loft/bookings", booking, status=status)


def cut_into_too_many_reservations():
    """A site that closes a long period has its blocks as echoes inside that one event."""
    assert fetch(0) == (SITES - 1) * EVENTS
    upload("one event around every block", 0, everything(), status=422)


def upload_only_echoes(label):
    for events in [everything(), everything(), pieces(), pieces()]:
        assert upload(label, 0, events)["changes"] == []
        assert call("reviews", "GET", "/reviews")["feeds"][0]["lingering_echoes"] == []


def pad_every_block():
    """With padding, the nights between the blocks are echoes too."""
    set_padding(0, 7)
    upload_only_echoes("padding around every block")
    assert len(show(0)["echoes"]) >= 2 * (SITES - 1) * EVENTS
    assert upload("guests in place of padding", 0, spread_out(0, "renamed"))["outcome"] == "applied"
    set_padding(0, 0)


def close_around_every_block():
    """With a window, most of the nights between the blocks are closures, and the rest are padding."""
    set_padding(0, 7)
    set_window(0, notice=30, horizon=1095)
    upload_only_echoes("closures around every block")
    closures = show(0)["closures"]
    assert len(closures) >= (SITES - 2) * EVENTS
    confirm(0)
    assert rule(0, closures[-1], "closure") == []
    assert upload("closures around every block", 0, pieces())["changes"] == []
    set_window(0, notice=0)
    set_padding(0, 0)


def stand_in_for_every_reservation():
    """While a named guest keeps the feed from being empty, closures stand in for unnamed stays."""
    unnamed = [guest.replace("g" * 200, "Closed") for guest in spread_out(0, "unnamed")]
    assert len(upload("upload", 0, unnamed)["changes"]) == EVENTS
    set_window(0, notice=0, horizon=1)
    ann = event("ann", -3, -2, "Ann")
    assert len(upload("upload", 0, [ann] + unnamed[1:])["changes"]) == 2
    joined = [event(long_uid(0), 0, 4 * SITES, "Closed")] + pieces()[2:]
    for events in [joined, joined, everything(), everything()]:
        assert upload("closures around every block and guest", 0, [ann] + events)["changes"] == []


def lose_every_reservation():
    """Once that guest has gone, the same closures leave the feed empty."""
    for _ in range(2):
        reply = upload("closures over every lost guest", 0, pieces())
        assert reply["outcome"] == "held" and reply["changes"] == []
    assert len(confirm(0)) == EVENTS
    set_window(0, notice=0)
    upload("upload", 0, spread_out(0, "renamed"))


def cut_around_many_blocks():
    own_parts = [event("most", 0, 2 * (EVENTS - 10), "Closed")]
    assert upload("one event around many blocks", 0, own_parts)["changes"]
    assert upload("one event around many blocks", 0, own_parts)["changes"] == []
    assert call("clashes", "GET", "/clashes")["properties"] == []
    assert call("reviews", "GET", "/reviews")["feeds"] == []
    assert len(rule(0, show(0)["echoes"][0], "reservation")) == 1
    fetch(0)


def clash_on_every_night_and_retry():
    overlapping = [event(long_uid(number), 0, 2 * SITES * EVENTS) for number in range(EVENTS)]
    taken_at = now()
    reply = upload("every event on every night", 2, overlapping, taken_at=taken_at, key="k")
    assert len(reply["clashes"]) == 1000 and reply["has_more"]
    assert {clash["first"]["summary"] for clash in reply["clashes"]} == {"Closed"}
    assert call("clashes", "GET", "/clashes")["properties"][0]["has_more"]

    # That reply was too large to keep, so a retry only works without its key.
    assert upload("retry", 2, overlapping, 409, taken_at, key="k")["error"] == "already_done"
    retry = upload("retry", 2, overlapping, taken_at=taken_at)
    assert retry["outcome"] == "repeated" and retry["clashes"] == reply["clashes"]


def copy_one_site_everywhere():
    """Every site lists the same events, twice over, so each copy has the most originals to match."""
    for version in ["copied", "copied again"]:
        for site in range(3, SITES):
            upload("copies of one site's events", site, copied_guests(version))
    copier = show(SITES - 1)
    assert len(copier["echoes"]) == len(copier["missing"]) == EVENTS
    for site in range(4, SITES):
        confirm(site)
    assert call("reviews", "GET", "/reviews")["feeds"] == []


def return_copies():
    """As many guests as fit come back to their own site as unnamed copies, and then all but one go."""
    guests = copied_guests("copied again")[:EVENTS // 2]
    returned = [guest.replace("g" * 200, "Closed") for guest in guests]
    assert len(upload("returned copies", 3, guests + returned)["changes"]) == EVENTS // 2
    assert len(upload("returned copies", 3, guests[:1] + returned)["changes"]) == EVENTS // 2 - 1


def pile_up_missing_reservations():
    """They only keep a new guest out once they've reached the limit."""
    assert upload("an empty feed", 1, [])["outcome"] == "held"
    for number in range(1, ROUNDS):
        guests = [event(long_uid(number, night), night, night + 1, f"{number}" * 200) for night in range(EVENTS)]
        assert len(upload("new guests beside missing ones", 1, guests)["changes"]) == EVENTS
        assert upload("an empty feed", 1, [])["outcome"] == "held"
    refusal = upload("one guest too many", 1, [event("last", 0, 1)], status=422)
    assert refusal["error"] == "too_many_missing"


def confirm_missing_reservations():
    since = call("reviews", "GET", "/reviews")["feeds"][0]["empty_since"]
    assert len(confirm(1, since)) == ROUNDS * EVENTS
    assert len(upload("upload", 1, [event("last", 0, 1)])["changes"]) == 1


def find_one_clash_among_many():
    """A feed's one clash comes after some 180 million that it isn't in."""
    for site in range(1, SITES):
        upload("guests on one night", site, [event(f"{site}-{number}", 0, 1) for number in range(EVENTS)])
    reply = upload("one clash among many", 0, [event("a", 2, 4, "Ann"), event("c", 3, 5, "Cy")])
    assert [[hold["summary"] for hold in clash.values()] for clash in reply["clashes"]] == [["Ann", "Cy"]]
    assert not reply["has_more"]


server = start()
try:
    list_on_every_site()
    send_full_bodies()
    fill_every_feed()
    read_and_book()
    cut_into_too_many_reservations()

    # These take half a minute, so only slow/largest.sh asks for them.
    if "--full" in sys.argv:
        pad_every_block()
        close_around_every_block()
        stand_in_for_every_reservation()
        lose_every_reservation()

    cut_around_many_blocks()
    clash_on_every_night_and_retry()
    copy_one_site_everywhere()
    return_copies()
    pile_up_missing_reservations()

    server.kill()
    server.wait()
    server = start()
    confirm_missing_reservations()
    find_one_clash_among_many()

    server.terminate()
    assert server.wait(30) == 0, "the server didn't stop cleanly"
finally:
    server.kill()
    for label, seconds in slowest.items():
        print(f"{seconds:6.2f} s  {label}")
