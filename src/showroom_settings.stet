// The dealership's one setting, `claim_days`, and its routes.
import json { Json }
import server/http { Request, Response, SignedIn }
import server/verbs { Verbs }
import ./access { Manager }
import ./claims { ClaimDays }
import ./events { Act }
import ./state { database, State }

pub fn add_routes(edit router: http.Router<Text>) {
  router.read("GET /settings", show_settings)
  router.write("PUT /settings", change_settings)
}

data Settings is Json { claim_days: ClaimDays }

fn show_settings(_: SignedIn<Text>) -> Settings {
  Settings { claim_days: database.state().claim_days }
}

fn change_settings(manager: Manager, request: Request, new: Settings) -> Response {
  database.write(request, manager, (state, tx) => {
    set_claim_days(edit state, access.actor(state, tx).as_manager(), new.claim_days)
    http.json_of(200, new)
  })
}

// The new number counts from each claim's next contact.
pub fn set_claim_days(edit state: State, act: Act, days: ClaimDays) {
  if days == state.claim_days { return }
  state.record(act, :claim_days_changed(state.claim_days, days))
  state.claim_days = days
}
