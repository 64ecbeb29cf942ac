// The routes that let a member back in after a forgotten password.
import error
import server/auth
import server/http { Request, Response, Staff }
import server/verbs { Verbs }
import ./state { database, organizer_role }

pub fn add_routes(edit router: http.Router<Text>) {
  router.write("POST /members/:id/reset", issue_code)
}

fn issue_code(organizer: Staff<Text>, request: Request, id: Str) -> Response {
  code = auth.new_token()
  database.write(request, organizer, (state, tx) => {
    if error.found(tx.members.get(id)).role >= organizer_role {
      fail error.forbidden("an organizer's password can't be reset", code: "outranked")
    }

    state.issue_code(tx, id, code.hash)
    http.json(200, "\{}").with_token("code", code)
  })
}
