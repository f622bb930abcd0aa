// Records a sale, and decides who shares in it.
import error
import json { Json }
import unicode
import ./credit
import ./customers
import ./events { Act }
import ./state { Deal, Sale, State }

// `closed_by` shares in the sale even without a claim, as when it's made by phone or recorded late.
pub data NewSale is Json { deal: Deal, customer: Text, closed_by: Text? = none }

pub fn record(edit state: State, act: Act, id: Str, new: NewSale) {
  // Everyone with a claim has a share, and nobody else has, unless the manager named them.
  claim if succeeds {
    (old state).customers.row(new.customer) is some(buyer)
      and state.sales.row(id) is some(sale)
      and every name: Text {
        sale.split.shares.any(share => share.salesperson == name)
          == (buyer.claims.is_held_by(name, act.at) or new.closed_by == name)
      }
  }

  // Nobody is listed twice. The odd points go to the oldest claims, and someone who has none is
  // last.
  claim if succeeds {
    (old state).customers.row(new.customer) is some(buyer)
      and state.sales.row(id)?.split.shares is some(shares)
      and every j in 0..shares.size {
        every i in 0..j {
          0 <= shares[i].percent - shares[j].percent <= 1
            and buyer.claims.is_held_by(shares[i].salesperson, act.at)
            and (buyer.claims.is_older(shares[i].salesperson, shares[j].salesperson)
              or not buyer.claims.is_held_by(shares[j].salesperson, act.at))
        }
      }
  }

  buyer = customers.find(state, new.customer)
  check_recordable(state, new)

  var names = buyer.claims.claimants(act.at), added: Text? = none
  if new.closed_by is some(name) and not names.has(name) {
    names.push(name)
    added = name
  }

  if names.is_empty() {
    fail error.conflict("nobody has a claim on the buyer, so give closed_by", code: "no_claim")
  }

  split = credit.split_equally(names)
  state.record_for_customer(act, new.customer, :sold(new.deal, split.shares, added))
  event = state.history.size()
  state.sales.insert(id, Sale {
    deal: new.deal,
    customer: new.customer,
    recorded: act,
    split,
    event,
    duplicates: state.duplicates_of(new.customer),
  })
}

fn check_recordable(state: State, new: NewSale) {
  if new.closed_by is some(name) and state.staff.get(name)?.job != :salesperson {
    fail error.not_found("there's no such salesperson")
  }

  if state.sales.count_by(it => it.deal, unicode.name_key(new.deal)) > 0 {
    fail error.conflict("that deal has already been recorded", code: "duplicate_deal")
  }

  // Those who are serving the buyer get their claims when the visit ends, and would be left out.
  if state.visits.find(it => it.customer, new.customer) is some((_, visit))
      and visit.stage is :serving(_, _) {
    fail error.conflict("end the buyer's visit first", code: "serving")
  }
}
