// The routes by which a member draws a selection of prints and grades them.
import json { Json }
import server/http { Request, Response }
import server/verbs { Verbs }
import ./grades { Grade }
import ./state { database, DealtPrint, Member }

pub fn add_routes(edit router: http.Router<Text>) {
  router.read("GET /shows/:show/selection", list)
  router.write("POST /shows/:show/selection", draw)
  router.write("PUT /shows/:show/selection/:number", give_grade)
}

data SelectionReply is Json { prints: List<DealtPrint> }

fn list(member: Member, request: Request, show: Str) -> SelectionReply {
  database.read(request, state => SelectionReply { prints: state.selection(member, show) })
}

fn draw(member: Member, request: Request, show: Str) -> Response {
  database.write(request, member.caller, (state, tx) => {
    state.deal(tx, show)
    http.json_of(200, SelectionReply { prints: state.selection(member, show) })
  })
}

data NewGrade is Json { grade: Grade }

fn give_grade(member: Member, request: Request, show: Str, number: Int, new: NewGrade) -> Response {
  database.write(request, member.caller, (state, tx) => {
    state.give_grade(tx, show, number, new.grade)
    http.empty(204)
  })
}
