// The routes that set up a show.
import json { Json }
import server/http { Created, Reply, Request, Response, Staff }
import server/verbs { Verbs }
import ./accounts { PageWanted }
import ./setup { Correction, Settings }
import ./state { database, Member, Phase, Show }

pub fn add_routes(edit router: http.Router<Text>) {
  router.read("GET /shows", list)
  router.read("GET /shows/:show", get)
  router.write("POST /shows", create)
  router.write("PUT /shows/:show", correct_settings)
  router.write("POST /shows/:show/open-grading", open_grading)
}

data ShowReply is Json { id: Text, phase: Phase, settings: Settings }

fn reply_for(id: Str, show: Show) -> ShowReply {
  ShowReply { id, phase: show.phase, settings: show.settings }
}

data ShowsReply is Json { shows: List<ShowReply>, next: Text? }

// The newest show comes first.
fn list(_: Member, request: Request, wanted: PageWanted) -> ShowsReply {
  database.read(request, state => {
    page = state.shows.all()
      .reversed()
      .page(wanted.from, wanted.limit, (id, show) => reply_for(id, show))
    ShowsReply { shows: page.items, next: page.next }
  })
}

fn get(_: Member, show: Str) -> ShowReply { reply_for(show, database.state().show(show)) }

fn create(organizer: Staff<Text>, request: Request, settings: Settings) -> Response {
  database.write(request, organizer, (state, tx) => {
    (id, show) = (tx.new_id(), Show { settings })
    state.shows.insert(id, show)
    Created(reply_for(id, show)).respond()
  })
}

fn correct_settings(
  organizer: Staff<Text>,
  request: Request,
  show: Str,
  correction: Correction,
) -> Response {
  database.write(request, organizer, (state, _) => {
    state.correct_settings(show, correction)
    http.json_of(200, reply_for(show, state.show(show)))
  })
}

fn open_grading(organizer: Staff<Text>, request: Request, show: Str) -> Response {
  database.write(request, organizer, (state, _) => {
    state.open_grading(show)
    http.json_of(200, reply_for(show, state.show(show)))
  })
}
