// Who is calling. Maintainers' tokens come from a setting, and they issue the workers' keys.
import codec
import error
import server/auth
import server/config
import server/http
import server/saved_state { Tx }
import ./state { State, database }

const worker_role = 0
pub const maintainer_role = 1

pub type Maintainer = http.Staff<Text>

pub fn sign_in(maintainers: config.Tokens, request: http.SignInRequest) -> auth.SignIn<Text> {
  if auth.verify_token(request.bearer(), maintainers) is some(proof) {
    return auth.by_proof(proof, maintainer_role)
  }

  auth.by_hash(request.bearer(), hash => {
    id = database.state().worker_with_key(codec.hex(hash)) else return :unknown
    :found(id, worker_role)
  })
}

// Returns the id of the worker that is making this change. A maintainer's token doesn't count as
// a worker.
pub fn worker_for(state: State, tx: Tx) -> Text {
  if not state.workers.has(tx.user_id) { fail error.forbidden(code: "not_a_worker") }
  if state.is_revoked(tx.user_id) { fail error.new(401, code: "key_revoked") }
  tx.user_id
}
