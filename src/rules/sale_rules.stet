// The rules on recorded sales.
import server/saved_state { Tx }
import ../state { State }

pub fn enforce(before: State, after: State, edit tx: Tx) {
  kept_sales = tx.keeps_rule("a sale is never rewritten", rewrite_no_sale(before, after))
  proved require kept_sales

  kept_points =
    tx.keeps_rule("a set share leaves everyone at least 1%", leave_everyone_a_point(before, after))
  proved require kept_points
}

inline fn rewrite_no_sale(before: State, after: State) -> Bool {
  after.sales.all_old_rows(before.sales, _ => false)
}

inline fn leave_everyone_a_point(before: State, after: State) -> Bool {
  after.sales.all_changes(before.sales, (_, _, added) => {
    sale = added else return true
    after.history.get(sale.event)?.what is not some(:sold_with_set_share(_, _, _, _))
      or sale.split.shares.all(share => share.percent >= 1)
  })
}
