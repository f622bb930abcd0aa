// Who may do what. A route that's only for managers says so by taking a `Manager`.
import error
import server/http
import server/saved_state { Tx }
import ./events { Act, Outcome }
import ./fair_offers
import ./floor
import ./greeting { Offer }
import ./state { Job, State, Visit }

pub type Manager = http.Staff<Text>

// The ranks of accounts. Someone can dismiss, or set the password of, only those of a lower rank.
pub const manager_rank = 1

pub fn rank_of(job: Job) -> Int {
  if job == :manager { manager_rank } else { 0 }
}

// An owner who is being added outranks everyone who has had an account, including earlier owners.
pub fn new_owner_rank(ranks: [Int]) -> Int {
  claim result > manager_rank and every rank in ranks { result > rank }

  var highest = manager_rank
  for rank in ranks { highest = max(highest, rank) }
  highest + 1
}

// Whoever is making a change. Their `act` comes from a method that says who may make that change.
pub check Actor { act: Act, job: Job }

pub fn actor(state: State, tx: Tx) -> Actor {
  (name, employee) = state.staff.find(it => it.account, tx.user_id)
    else panic("an account is added along with its employee")
  Actor { act: Act { by: name, at: tx.now }, job: employee.job }
}

pub fn Actor.as_manager(self) -> Act {
  claim succeeds == (@job == :manager)

  if @job != :manager {
    fail error.forbidden("only a manager can do that", code: "not_allowed")
  }

  @act
}

// The desk is the receptionists and the managers.
pub fn Actor.as_desk(self) -> Act {
  claim succeeds == (@job != :salesperson)

  if @job == :salesperson {
    fail error.forbidden("only the desk can do that", code: "not_allowed")
  }

  @act
}

// The desk may act for any salesperson, and a salesperson only for themselves.
pub fn Actor.acting_for(self, salesperson: Str) -> Act {
  claim succeeds == (@job != :salesperson or @act.by == salesperson)

  if @job == :salesperson and @act.by != salesperson {
    fail error.forbidden("a salesperson can't do that for someone else", code: "not_allowed")
  }

  @act
}

// A restored turn outlasts a shift. So someone who holds one can't step out when they're up, or
// they could dodge a visitor and come back first.
pub fn Actor.ending_shift_of(self, state: State, name: Str) -> Act {
  claim if floor.offers(state, @act.at) returns offers {
    succeeds == (@job != :salesperson or (@act.by == name and not would_dodge(state, offers, name)))
  }

  act = @acting_for(name)
  if @job == :salesperson
      and state.salespeople.get(name) is some(person)
      and not person.standing.restored.is_empty()
      and floor.offers(state, act.at)
        .any((_, offer) => offer.salesperson == name and offer.basis == :rotation) {
    fail error.conflict("claim or pass the visitor first", code: "has_offer")
  }

  act
}

spec fn would_dodge(state: State, offers: Map<Text, Offer>, name: Str) -> Bool {
  state.salespeople.row(name) is some(person)
    and person.standing.restored.size > 0
    and any id: Text {
      offers.get(id)?.salesperson == name and offers.get(id)?.basis == :rotation
    }
}

// A visit is in the hands of the desk, and of the salesperson who is serving it.
fn Actor.in_charge_of(self, visit: Visit) -> Act {
  claim succeeds == (@job != :salesperson or is_served_by(visit, @act.by))

  if visit.stage is :serving(salesperson, _) { @acting_for(salesperson) } else { @as_desk() }
}

// A salesperson can't hand over to a colleague who has an offer, or they could take that visitor.
// One who is serving is let through, since the handover itself refuses them as unavailable.
pub fn Actor.handing_over(self, state: State, visit: Visit, receiver: Str) -> Act {
  claim if floor.offers(state, @act.at) returns offers {
    succeeds
      == (@job != :salesperson
        or (is_served_by(visit, @act.by)
          and (fair_offers.is_serving(state, receiver)
            or every id: Text { offers.get(id)?.salesperson != receiver })))
  }

  claim if succeeds { result == @act }

  act = @in_charge_of(visit)
  if @job == :salesperson
      and not state.is_serving(receiver)
      and floor.offers(state, act.at).any((_, offer) => offer.salesperson == receiver) {
    fail error.conflict("that salesperson is offered another visitor", code: "has_offer")
  }

  act
}

// Directions earn no claim, so after a handover a salesperson's word would cost a colleague theirs.
pub fn Actor.ending(self, visit: Visit, outcome: Outcome) -> Act {
  claim succeeds
    == (@job != :salesperson
      or (visit.stage is :serving(name, givers)
        and name == @act.by
        and (outcome != :directions or givers.size == 0)))

  act = @in_charge_of(visit)
  if outcome == :directions and visit.stage is :serving(_, givers) and not givers.is_empty() {
    return @as_desk()
  }

  act
}

spec fn is_served_by(visit: Visit, name: Str) -> Bool {
  visit.stage is :serving(server, _) and server == name
}
