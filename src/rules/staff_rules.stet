// The rule that lets other rows refer to staff by name.
import server/saved_state { Tx }
import ../state { State }

pub fn enforce(before: State, after: State, edit tx: Tx) {
  tx.guard_rule("a name always means the same person", keep_every_name(before, after))
}

inline fn keep_every_name(before: State, after: State) -> Bool {
  after.staff.all_changes(before.staff, (_, was, now) => {
    was is none or was?.account == now?.account
  })
}
