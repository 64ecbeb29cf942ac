// The routes that let a member back in after a forgotten password, and the start that does so for
// an organizer.
import error
import settings
import sha256
import unicode
import server/account
import server/auth
import server/http { Anyone, NoLimit, Request, Response, Staff }
import server/members
import server/rules
import server/saved_state
import server/verbs { Verbs }
import ./state { database, organizer_role }

pub fn add_routes(edit router: http.Router<Text>) {
  router.write("POST /members/:id/reset", issue_code)
  router.with(members.slow, group => group.write("POST /reset", reset))
}

fn issue_code(organizer: Staff<Text>, request: Request, id: Str) -> Response {
  code = auth.new_token()
  database.write(request, organizer, (state, tx) => {
    if error.found(tx.members.get(id)).role >= organizer_role {
      fail error.forbidden("an organizer's password can't be reset", code: "outranked")
    }

    state.issue_code(tx, id, code.hash)
    http.json(200, "\{}").with_token("code", code)
  })
}

// A code is too long to guess, and nothing is hashed without one, so this needs no rate limit. Like
// a login, it ignores an idempotency key.
fn reset(_: Anyone<NoLimit>, request: Request) -> Response {
  // Once the new password is saved, the request isn't refused, whatever else goes wrong.
  claim if saved_state.Database.change returned _ { succeeds }

  code_hash = sha256.sha256(account.text_in(request, "code"))
  id = database.state().account_of_code(code_hash, Clock.now())
  member = database.members().get(id) else panic("an account is never removed")

  login = members.Login(member.name, account.password_in(request))
  hashed = hash_new_password(member.name, account.text_in(request, "password"))
  database.change(rules.no_caller(), (state, tx) => state.use_code(edit tx, code_hash, hashed))
  members.log_in(request, login, database, (_, logged_in) => logged_in.to_response()) catch e {
    Log.line("{id} has no session after their reset: {e}")
    member.to_response()
  }
}

// Fails if a sign-up with this name would refuse the password.
fn hash_new_password(name: Str, password: Str) -> members.PasswordHash {
  // Hashing applies all of a sign-up's rules for a password, but for the one about the name.
  if unicode.name_key(password) == unicode.name_key(name) {
    fail error.bad_request(
      "the password can't be the name that you sign in with",
      code: "bad_password",
    )
  }

  members.hash_password(password, database)
}

// ## The organizer's password

// `settings.bool` would also take an empty value, and words such as "yes" and "0".
pub fn wants_organizer_reset() -> Bool {
  value = Env.get("ORGANIZER_RESET") else return false
  if value != "true" and value != "false" {
    fail settings.invalid("ORGANIZER_RESET", "it has to be true or false")
  }

  value == "true"
}

pub fn reset_organizer() {
  name =
    settings.text("ORGANIZER_NAME") else fail settings.invalid("ORGANIZER_NAME", "it isn't set")
  if database.members().by_name(name) is not some(organizer) or organizer.role < organizer_role {
    fail settings.invalid("ORGANIZER_NAME", "no organizer has that name")
  }

  given = settings.secret("ORGANIZER_PASSWORD")
    else fail settings.invalid("ORGANIZER_PASSWORD", "it isn't set")
  bytes = given.expose().exact_bytes()
  password = bytes.utf8() else fail settings.invalid("ORGANIZER_PASSWORD", "it isn't UTF-8")
  hashed = hash_new_password(organizer.name, password) catch e {
    fail settings.invalid("ORGANIZER_PASSWORD", "{e}")
  }

  database.change(rules.no_caller(), (state, tx) => {
    // allow(slow-guard): it looks up one account, once in a run
    state.reset_organizer(edit tx, organizer.id, hashed)
  })

  Log.line(
    "the organizer's password was reset. Unset ORGANIZER_RESET, or each start will do it again"
  )
}
