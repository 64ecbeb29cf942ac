// A darkroom's members grade each other's unsigned prints, and the best are fitted onto the walls.
// NOTES.md lists what must always hold, and README.md says what checks each of those rules.

import cores
import settings
import system
import server/auth
import server/config
import server/http
import server/members
import server/password_reset
import server/saved_state
import ./accounts
import ./closing
import ./entries
import ./grading
import ./reset
import ./shows
import ./state { State, database, organizer_role }

// Of the library's ways to change a password, only one is used, and only with a reset code or for
// ORGANIZER_RESET.
claim never uses members.set_password except [State.use_code, State.reset_organizer]
claim before State.reset_organizer(_, _, _, _) { reset.wants_organizer_reset returned true }
claim never uses members.new_password
claim never uses password_reset.finish

fn add_routes(edit router: http.Router<Text>) {
  claim never uses State.reset_organizer

  accounts.add_routes(edit router)
  reset.add_routes(edit router)
  shows.add_routes(edit router)
  entries.add_routes(edit router)
  grading.add_routes(edit router)
  closing.add_routes(edit router)
  router.health("/healthz", () => true)
}

fn sign_in(request: http.SignInRequest) -> auth.SignIn<Text> {
  members.identify_caller(request, database.members())
}

pub fn main() {
  system.private_file_modes()  // so that this machine's other users can't read what it saves
  host = settings.host("HOST") else "127.0.0.1"
  port = settings.port("PORT") else 8080
  http_config = http.Config { max_body: 65_536, staff_role: organizer_role }

  // Check the settings first, since opening the data may upgrade it, and that can't be undone.
  http_config.validate(host)
  resets_organizer = reset.wants_organizer_reset()
  with saved_state.Store = database.open() {
    if resets_organizer {
      reset.reset_organizer()
    } else {
      members.add_admin_from_env("ORGANIZER_NAME", "ORGANIZER_PASSWORD", database, organizer_role)
    }

    cores.each(config.core_count(port), _ => {
      http.serve(
        host,
        port,
        http_config,
        sign_in,
        http.coded_errors,
        add_routes,
        store: database.upkeep(),
      )
    })
  }
}
