// Starts the server for one dealership. NOTES.md lists the rules that must always hold.
import cores
import settings
import system
import server/auth
import server/config
import server/http
import server/members
import server/saved_state
import ./access
import ./customer_routes
import ./history
import ./rotation_routes
import ./sale_routes
import ./showroom_settings
import ./staff
import ./state { database, State }
import ./visit_routes

// Whoever sets someone's password could sign in as them, so the same change has to record it.
claim before members.set_password(_, _, _, _, _) inside saved_state.Database.write {
  any State.record(_, _, what) returned _ { what.kind() == "password_reset" }
}

fn add_routes(edit router: http.Router<Text>) {
  staff.add_routes(edit router)
  rotation_routes.add_routes(edit router)
  visit_routes.add_routes(edit router)
  customer_routes.add_routes(edit router)
  showroom_settings.add_routes(edit router)
  sale_routes.add_routes(edit router)
  history.add_routes(edit router)
  router.health("/healthz", () => true)
}

fn sign_in(request: http.SignInRequest) -> auth.SignIn<Text> {
  members.identify_caller(request, database.members())
}

fn main() {
  system.private_file_modes()  // so that this machine's other users can't read what it saves
  host = settings.host("HOST") else "127.0.0.1"
  port = settings.port("PORT") else 8080
  http_config = http.Config { max_body: 65_536, staff_role: access.manager_rank }

  // Check the settings first, since opening the data may upgrade it, and that can't be undone.
  http_config.validate(host)
  with saved_state.Store = database.open() {
    staff.add_owner()
    cores.each(config.core_count(port), _ => {
      http.serve(
        host,
        port,
        http_config,
        sign_in,
        http.coded_errors,
        add_routes,
        store: database.upkeep(),
      )
    })
  }
}
