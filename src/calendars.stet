// The secret links that sites fetch their blocking calendars from. A site can only be given a URL,
// so the link is its whole credential.
import codec
import error
import json { Json }
import sha256
import server/http { Anyone, NoLimit, Request, Response, Staff }
import server/rules
import server/saved_state { Tx }
import server/verbs { Verbs }
import ./blocking
import ./holds { holds_of, is_taken_elsewhere }
import ./nights { covers }
import ./state { database, Link, State }
import ./stays { Stay }

pub fn add_routes(edit router: http.Router<Text>) {
  router.write("POST /properties/:property/feeds/:site/link", replace_link)
  router.write("GET /calendars/:file", fetch)
}

pub data NewLink is Json { calendar_path: Text }

// Gives a feed a new link, in place of any that it had. Only the link's hash is stored.
pub fn issue_link(edit state: State, edit tx: Tx, property: Str, site: Str) -> NewLink {
  file = "{codec.hex(Random.bytes(24))}.ics"
  state.links.put((property, site), Link { hash: hash_of(file) })
  tx.mark_response_secret()
  NewLink { calendar_path: "/calendars/{file}" }
}

fn hash_of(file: Str) -> Text { codec.hex(sha256.sha256(file)) }

fn replace_link(operator: Staff<Text>, request: Request, property: Str, site: Str) -> Response {
  database.write(request, operator, (state, tx) => {
    if not state.feeds.has((property, site)) { fail error.not_found() }
    http.json_of(200, issue_link(edit state, edit tx, property, site))
  })
}

// A fetch is saved before it's answered, so a site never has a block that isn't on record.
fn fetch(_: Anyone<NoLimit>, request: Request, file: Str) -> Response {
  database.write(request, rules.no_caller().ignore_idempotency_key(), (state, tx) => {
    ((property, site), _) = error.found(state.links.find(it => it.hash, hash_of(file)))
    text = blocking.calendar_text(property, deliver(edit state, property, site, tx.now), tx.now)
    http.bytes(200, "text/calendar; charset=utf-8", text.into_bytes())
      .header("cache-control", "no-store")
  })
}

// Returns the site's blocks, and notes that it has them.
pub fn deliver(edit state: State, property: Str, site: Str, now: Moment) -> List<Stay> {
  // A night is blocked if another channel holds it, unless the site holds it without a name.
  claim if succeeds
      and (old state).properties.row(property) is some(home)
      and (old state).feeds.row((property, site)) is some(own) {
    every night: Int {
      if night >= home.day_at(now) {
        covers(result, night)
          == (is_taken_elsewhere(old state, property, site, night)
            and not own.closes_unnamed(night))
      }
    }
  }

  // The saved feed has each of those blocks on record, and nothing else changes.
  claim if (old state).properties.row(property) is some(home)
      and (old state).feeds.row((property, site)) is some(own) {
    succeeds
      and state.feeds.row((property, site)) is some(saved)
      and saved.is_after_fetch(own, result, now, home.day_at(now))
  }

  claim state.feeds.differs_only_at((old state).feeds, (property, site))
  claim identical(state, State { ..old state, feeds: state.feeds })

  today = error.found(state.properties.get(property)).day_at(now)
  var feed = error.found(state.feeds.get((property, site)))
  blocks = blocking.blocks_for(holds_of(state, property, today), site, feed.unnamed_stays(), today)
  if feed.record_fetch(blocks, now, today) { state.feeds.put((property, site), feed) }
  blocks
}
