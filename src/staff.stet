// The people who work at the dealership, and their accounts. Nobody signs up by themselves.
import json { Json }
import server/config
import server/http { Anyone, NoLimit, Request, Response, SignedIn }
import server/members
import server/saved_state { Draft }
import server/verbs { Verbs }
import ./state { database, Employee, Job }

const owner_role = 2

pub fn add_routes(edit router: http.Router<Text>) {
  router.read("GET /staff", list)
  router.write("POST /logout", log_out)

  // These hash a password, so they get a longer time limit.
  router.with(members.slow, group => { group.write("POST /login", log_in) })
}

// The owner is the first manager, and comes from the server's settings.
pub fn add_owner() {
  members.add_admin_from_env_with(
    "OWNER_NAME",
    "OWNER_PASSWORD",
    database,
    owner_role,
    (Draft { state, .. }, owner) => {
      state.staff.insert(owner.name, Employee { account: owner.id, job: :manager })
    },
  )

  if database.state().staff.size() == 0 {
    fail config.invalid("OWNER_NAME", "set it and OWNER_PASSWORD, to add the first manager")
  }
}

data EmployeeReply is Json { name: Text, job: Job }
data StaffReply is Json { staff: List<EmployeeReply> }

fn list(_: SignedIn<Text>, request: Request) -> StaffReply {
  database.read(request, state => {
    StaffReply {
      staff: state.staff.all().map(row => EmployeeReply { name: row.key(), job: row.value().job }),
    }
  })
}

// server/members limits the rate of logins itself.
fn log_in(_: Anyone<NoLimit>, request: Request) -> Response {
  members.log_in_by_name(request, database)
}

fn log_out(caller: SignedIn<Text>, request: Request) -> Response {
  members.log_out(request, caller, database)
}
