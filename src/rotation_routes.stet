// The routes for shifts and for the line.
import json { Json }
import server/http { Request, Response, SignedIn }
import server/verbs { Verbs }
import ./access
import ./rotation
import ./state { database, Languages }

pub fn add_routes(edit router: http.Router<Text>) {
  router.read("GET /rotation", show)
  router.write("PUT /staff/:name/shift", start_shift)
  router.write("DELETE /staff/:name/shift", end_shift)
}

data InLine is Json { name: Text, languages: Languages, is_serving: Bool, restored_turns: Int }
data RotationReply is Json { line: List<InLine> }

fn show(_: SignedIn<Text>, request: Request) -> RotationReply {
  database.read(request, state => {
    line = rotation.line(state).map(((name, person)) => InLine {
      name,
      languages: person.languages,
      is_serving: state.is_serving(name),
      restored_turns: person.standing.restored.size,
    })

    RotationReply { line }
  })
}

fn start_shift(caller: SignedIn<Text>, request: Request, name: Str) -> Response {
  database.write(request, caller, (state, tx) => {
    act = access.actor(state, tx).acting_for(name)
    rotation.start_shift(edit state, act, name)
    http.empty(204)
  })
}

fn end_shift(caller: SignedIn<Text>, request: Request, name: Str) -> Response {
  database.write(request, caller, (state, tx) => {
    act = access.actor(state, tx).ending_shift_of(state, name)
    rotation.end_shift(edit state, act, name)
    http.empty(204)
  })
}
