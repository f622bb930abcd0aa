// The people who work at the dealership, and their accounts. Nobody signs up by themselves.
import error
import json { Json }
import server/account
import server/config
import server/http { Anyone, Created, Reply, NoLimit, Request, Response, SignedIn }
import server/members
import server/saved_state { Draft }
import server/verbs { Verbs }
import ./access { Manager }
import ./rotation
import ./state { database, Employee, Job, Languages, State }

pub fn add_routes(edit router: http.Router<Text>) {
  router.read("GET /staff", list)
  router.write("DELETE /staff/:name", dismiss)
  router.write("PUT /staff/:name/languages", set_languages)
  router.write("POST /logout", log_out)

  // These hash a password, so they get a longer time limit.
  router.with(members.slow, group => {
    group.write("POST /staff", hire)
    group.write("PUT /staff/:name/password", reset_password)
    group.write("POST /login", log_in)
    group.write("PUT /password", change_password)
  })
}

// An owner is a manager who comes from the server's settings. Each name is added only once.
pub fn add_owner() {
  ranks = database.members().list().items.map(member => member.role)
  members.add_admin_from_env_with(
    "OWNER_NAME",
    "OWNER_PASSWORD",
    database,
    access.new_owner_rank(ranks),
    (Draft { state, .. }, owner) => {
      state.staff.insert(owner.name, Employee { account: owner.id, job: :manager })
    },
  )

  if database.state().staff.size() == 0 {
    fail config.invalid("OWNER_NAME", "set it and OWNER_PASSWORD, to add the first manager")
  }
}

data EmployeeReply is Json { name: Text, job: Job, is_dismissed: Bool, languages: Languages? }
data StaffReply is Json { staff: List<EmployeeReply> }

fn describe(state: State, name: Str, employee: Employee) -> EmployeeReply {
  languages = state.salespeople.get(name)?.languages
  EmployeeReply { name, job: employee.job, is_dismissed: employee.is_dismissed, languages }
}

fn list(_: SignedIn<Text>, request: Request) -> StaffReply {
  database.read(request, state => {
    StaffReply { staff: state.staff.all().map(row => describe(state, row.key(), row.value())) }
  })
}

data NewEmployee is Json { name: Text, password: Text, job: Job, languages: Languages? }

fn hire(manager: Manager, request: Request, new: NewEmployee) -> Response {
  error.check(
    (new.job == :salesperson) == (new.languages is not none),
    "give languages for a salesperson, and for nobody else",
  )

  password = members.hash_password(new.password, database)
  database.write(request, manager, (state, tx) => {
    member = members.add_account(edit tx, new.name, password, database)
    rank = access.rank_of(new.job)
    members.set_role(edit tx, member.id, rank, members.as_staff(manager), database)
    employee = Employee { account: member.id, job: new.job }
    state.staff.insert(member.name, employee)
    if new.languages is some(languages) {
      rotation.add_salesperson(edit state, member.name, languages)
    }

    Created(describe(state, member.name, employee)).respond()
  })
}

// The account is disabled and not removed, so that nobody else can be given its name.
fn dismiss(manager: Manager, request: Request, name: Str) -> Response {
  database.write(request, manager, (state, tx) => {
    employee = error.found(state.staff.get(name))
    members.disable(edit tx, employee.account, members.as_staff(manager), database)
    state.staff.put(name, Employee { ..employee, is_dismissed: true })
    rotation.remove_salesperson(edit state, access.actor(state, tx).as_manager(), name)
    http.empty(204)
  })
}

data NewLanguages is Json { languages: Languages }

fn set_languages(manager: Manager, request: Request, name: Str, new: NewLanguages) -> Response {
  database.write(request, manager, (state, tx) => {
    rotation.set_languages(edit state, access.actor(state, tx).as_manager(), name, new.languages)
    http.empty(204)
  })
}

data PasswordReset is Json { password: Text }

fn reset_password(manager: Manager, request: Request, name: Str, reset: PasswordReset) -> Response {
  password = members.hash_password(reset.password, database)
  database.write(request, manager, (state, tx) => {
    employee = error.found(state.staff.get(name))
    act = access.actor(state, tx).as_manager()
    state.record(act, :password_reset(name, employee.job == :salesperson))
    members.set_password(edit tx, employee.account, password, members.as_staff(manager), database)
    http.empty(204)
  })
}

data PasswordChange is Json { old_password: account.Password, new_password: account.Password }

fn change_password(caller: SignedIn<Text>, request: Request, change: PasswordChange) -> Response {
  members.new_password(
    request,
    caller,
    change.old_password,
    change.new_password,
    database,
    (_, member) => member.to_response(),
  )
}

// server/members limits the rate of logins itself.
fn log_in(_: Anyone<NoLimit>, request: Request) -> Response {
  members.log_in_by_name(request, database)
}

fn log_out(caller: SignedIn<Text>, request: Request) -> Response {
  members.log_out(request, caller, database)
}
