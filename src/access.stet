// Who is calling, and what they may do. An operator may do anything. A site's connector may only
// work with that site's feeds.
import codec
import error
import server/auth
import server/config
import server/http { SignedIn }
import ./state { connector_id, connector_role, database, operator_role }

pub fn sign_in(operators: config.Tokens, request: http.SignInRequest) -> auth.SignIn<Text> {
  if auth.verify_token(request.bearer(), operators) is some(proof) {
    return auth.by_proof(proof, operator_role)
  }

  auth.by_hash(request.bearer(), hash => {
    (site, _) = database.state().sites.find(it => it.key_hash, codec.hex(hash)) else return :unknown
    :found(connector_id(site), connector_role)
  })
}

pub fn check_site(caller: SignedIn<Text>, site: Str) {
  claim succeeds == (caller.role >= operator_role or caller.id == connector_id(site))

  if caller.role < operator_role and caller.id != connector_id(site) { fail error.forbidden() }
}
