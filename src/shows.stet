// The routes that set up a show.
import json { Json }
import server/http { Created, Reply, Request, Response, Staff }
import server/verbs { Verbs }
import ./state { database, Phase, Settings, Show }

pub fn add_routes(edit router: http.Router<Text>) { router.write("POST /shows", create) }

data ShowReply is Json { id: Text, phase: Phase, settings: Settings }

fn reply_for(id: Str, show: Show) -> ShowReply {
  ShowReply { id, phase: show.phase, settings: show.settings }
}

fn create(organizer: Staff<Text>, request: Request, settings: Settings) -> Response {
  database.write(request, organizer, (state, tx) => {
    (id, show) = (tx.new_id(), Show { settings })
    state.shows.insert(id, show)
    Created(reply_for(id, show)).respond()
  })
}
