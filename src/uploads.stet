// The route that connectors upload snapshots to.
import error
import format
import json { Json }
import server/http { Request, Response, SignedIn }
import server/verbs { Verbs }
import ./access
import ./clashes { clashes_of, ClashView }
import ./feed { Elsewhere, Outcome, Receipt, reports_cancellations }
import ./history
import ./ical
import ./snapshots { Entry, Snapshot, snapshot_of }
import ./state { database, operator_role, Property, Site, State }
import ./views { ChangeView }
import ./echoes { Echo }

const max_calendar_bytes = 4 << 20
const max_upcoming_events = 1000

// This counts missing reservations, so that a feed stays small enough to show and to confirm.
const max_reservations_per_feed = 5000

// A snapshot from the future would make every honest one look stale until then.
const max_clock_error = 5m

pub fn add_routes(edit router: http.Router<Text>) {
  router.with(http.Options { max_body: max_calendar_bytes }, group => {
    group.write("POST /properties/:property/feeds/:site/snapshots", upload)
  })
}

data Taken is http.Query { taken_at: Moment }
data Uploaded is Json { outcome: Outcome, changes: List<ChangeView> }
data Report is Json { uploaded: format.Flat<Uploaded>, clashes: List<ClashView>, has_more: Bool }

fn upload(
  caller: SignedIn<Text>,
  request: Request,
  property: Str,
  site: Str,
  taken: Taken,
  body: http.Body,
) -> Response {
  access.check_site(caller, site)
  now = Clock.now()
  if taken.taken_at > now + max_clock_error {
    fail error.bad_request("taken_at is in the future", code: "in_the_future")
  }

  // Parsing may be slow, so it's done before the change, which other writers wait for.
  home = error.found(database.state().properties.get(property))
  source = error.found(database.state().sites.get(site))
  snapshot =
    request.compute(() => read_snapshot(body.bytes, property, home, source, taken.taken_at, now))
  response = database.write(request, caller, (state, tx) => {
    receipt = apply_snapshot(edit state, property, site, snapshot, tx.now)
    if receipt.outcome is :conflicting {
      fail error.conflict(
        "a different snapshot has the same taken_at",
        code: "conflicting_snapshot",
      )
    }

    changes = receipt.changes.map(views.of_change)
    http.json_of(200, Uploaded { outcome: receipt.outcome, changes })
  })

  if response.status != 200 { return response }

  // The change's own response is stored under any idempotency key, so the clashes are added
  // afterwards. `database.read` isn't used, since it could refuse an upload that's been saved.
  found = clashes_of(database.state(), property, home.day_at(Clock.now()), site)
  connector: Str? = if caller.role >= operator_role { none } else { site }
  report = http.json_of(200, Report {
    uploaded: format.Flat(uploaded_in(response)),
    clashes: found.clashes.map(clash => clash.view(connector)),
    has_more: found.has_more,
  })

  if response.is_repeat { report.as_repeat() } else { report }
}

fn uploaded_in(response: Response) -> Uploaded {
  body = response.bytes() else panic("an upload's response has a body")
  json.decode<Uploaded>(body) catch _ { panic("an upload's response reads back") }
}

pub fn apply_snapshot(
  edit state: State,
  property: Str,
  site: Str,
  snapshot: Snapshot,
  now: Moment,
) -> Receipt {
  // Nothing at all is saved for a snapshot that's no newer than the feed's.
  claim if (old state).feeds.row((property, site))?.taken_at is some(newest)
      and snapshot.taken_at <= newest {
    identical(state, old state)
  } else if succeeds {
    state.feeds.row((property, site))?.taken_at == some(snapshot.taken_at)
  }

  // Any other is saved, and keeps the rules for empty feeds and echoes.
  claim if succeeds
      and (old state).feeds.row((property, site)) is some(before)
      and not (before.taken_at is some(newest) and snapshot.taken_at <= newest) {
    elsewhere = originals_elsewhere(old state, property, site, snapshot.uids())
    taken = before.with_cancellations(snapshot, elsewhere)
    state.feeds.row((property, site)) is some(saved)
      and result.outcome == (if saved.missing.is_empty() { :applied } else { :held })
      and saved.frees_nothing_unconfirmed(before, taken)
      and saved.doubts_only_blanks(before, taken)
      and reports_cancellations(result.changes, before, taken)
      and saved.lists_no_echo(before, taken, elsewhere)
      and saved.lists_every_reservation(before, taken, elsewhere)
      and saved.keeps_to_window(before, taken)
      and saved.remembers_blocks(before, taken)
      and saved.has_only_own_words(before, taken, result.changes)
      and (saved.is_numbered() or not before.is_numbered())
  }

  // No run of snapshots grows a feed past 5,000 reservations.
  claim if (old state).feeds.row((property, site)) is some(before)
      and state.feeds.row((property, site)) is some(saved) {
    saved.reservation_count() <= max(before.reservation_count(), 5000)
  }

  // No other feed changes, and nor does any booking.
  claim state.feeds.differs_only_at((old state).feeds, (property, site))
  claim identical(state, State { ..old state, feeds: state.feeds, history: state.history })

  var feed = error.found(state.feeds.get((property, site)))
  count_before = feed.reservation_count()
  originals = originals_elsewhere(state, property, site, snapshot.uids())
  receipt = feed.apply(feed.with_cancellations(snapshot, originals), originals)
  if receipt.outcome is :repeated | :stale | :conflicting { return receipt }

  // Taking the echoes out of one event may leave many reservations.
  check_count(feed.listed.size)

  // Only growth is refused, so a feed can always go empty, even if it was saved with more.
  if feed.reservation_count() > max(count_before, max_reservations_per_feed) {
    fail error.new(
      422,
      "too many reservations are missing, so an operator has to confirm first",
      code: "too_many_missing",
    )
  }

  state.feeds.put((property, site), feed)
  history.record(edit state, property, site, receipt.changes, now)
  receipt
}

fn originals_elsewhere(state: State, property: Str, site: Str, uids: Set<Text>) -> Elsewhere {
  claim every entry: Entry {
    result.reservations.has(entry)
      == (uids.has(entry.uid) and any other: Text {
        other != site
          and state.feeds.row((property, other)) is some(feed)
          and feed.has_or_had(entry)
      })
  }

  claim every echo: Echo {
    result.echoes.has(echo)
      == (uids.has(echo.entry.uid) and any other: Text {
        other != site
          and state.feeds.row((property, other)) is some(feed)
          and feed.has_or_had_echo(echo)
      })
  }

  var originals = Elsewhere {}
  for row in state.feeds.all().under(property) {
    invariant every entry: Entry {
      originals.reservations.has(entry)
        == (uids.has(entry.uid) and any other: Text {
          other != site
            and not _rest.rows_left().has((property, other))
            and state.feeds.row((property, other)) is some(feed)
            and feed.has_or_had(entry)
        })
    }

    invariant every echo: Echo {
      originals.echoes.has(echo)
        == (uids.has(echo.entry.uid) and any other: Text {
          other != site
            and not _rest.rows_left().has((property, other))
            and state.feeds.row((property, other)) is some(feed)
            and feed.has_or_had_echo(echo)
        })
    }

    if row.key().1 != site { originals.add(row.value(), uids) }
  }

  originals
}

pub fn read_snapshot(
  bytes: [u8],
  property: Str,
  home: Property,
  source: Site,
  taken_at: Moment,
  now: Moment,
) -> Snapshot {
  calendar = ical.read(bytes, home.zone()) catch e {
    fail error.bad_request("line {e.line}: {e.fault.explanation}", code: "bad_calendar")
  }

  snapshot = snapshot_of(
    calendar,
    property,
    source.block_phrases,
    source.padding,
    taken_at,
    home.day_at(taken_at),
    home.day_at(now),
  )
  check_count(snapshot.entries.size)
  snapshot
}

fn check_count(upcoming: Size) {
  if upcoming > max_upcoming_events {
    fail error.new(
      422,
      "at most {max_upcoming_events} stays may be upcoming",
      code: "too_many_events",
    )
  }
}
