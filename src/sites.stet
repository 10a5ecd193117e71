// The routes for booking sites. Each site has one connector account, which signs in with its key.
import codec
import error
import json { Json }
import server/auth
import server/http { Created, Reply, Request, Response, Staff }
import server/verbs { Verbs }
import ./labels
import ./snapshots { Padding }
import ./state { database, Name, Site }

pub fn add_routes(edit router: http.Router<Text>) {
  router.write("POST /sites", add)
  router.write("POST /sites/:site/key", replace_key)
  router.write("PUT /sites/:site/block-phrases", set_block_phrases)
  router.write("PUT /sites/:site/padding", set_padding)
}

data NamedSite is Json { name: Name }

fn add(operator: Staff<Text>, request: Request, new: NamedSite) -> Response {
  database.write(request, operator, (state, _) => {
    if state.sites.has(new.name) { fail error.conflict(code: "name_taken") }
    key = auth.new_token()
    state.sites.insert(new.name, Site { key_hash: codec.hex(key.hash) })
    Created(new).respond().with_token("key", key)
  })
}

fn replace_key(operator: Staff<Text>, request: Request, site: Name) -> Response {
  database.write(request, operator, (state, _) => {
    key = auth.new_token()
    if not state.sites.update(site, row => { row.key_hash = codec.hex(key.hash) }) {
      fail error.not_found()
    }

    http.json_of(200, NamedSite { name: site }).with_token("key", key)
  })
}

type Phrase = Text
  where it.size <= 100 and labels.has_word(it), "must have a word, in at most 100 bytes"

type Phrases = List<Phrase> where it.size <= 50
data NewPhrases is Json { phrases: Phrases }

fn set_block_phrases(
  operator: Staff<Text>,
  request: Request,
  site: Str,
  new: NewPhrases,
) -> Response {
  database.write(request, operator, (state, _) => {
    if not state.sites.update(site, row => {
      row.block_phrases = new.phrases.map(phrase => "{phrase}")
    }) {
      fail error.not_found()
    }

    http.empty(204)
  })
}

data NewPadding is Json { nights: Padding }

fn set_padding(operator: Staff<Text>, request: Request, site: Str, new: NewPadding) -> Response {
  database.write(request, operator, (state, _) => {
    if not state.sites.update(site, row => { row.padding = new.nights }) { fail error.not_found() }
    http.empty(204)
  })
}
