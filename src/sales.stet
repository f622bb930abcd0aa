// Records a sale, and decides who shares in it.
import error
import unicode
import ./credit { CloserPercent, Split }
import ./customers
import ./events { Act, Happening }
import ./state { Deal, Sale, State }

// Whoever closed a sale shares in it even without a claim, as when it's made by phone or recorded
// late. `percent` is their share if the manager set it, and otherwise they get an equal one.
pub data Closer { name: Text, percent: CloserPercent? = none }

pub data NewSale { deal: Deal, customer: Text, closer: Closer? }

spec fn NewSale.sets_share_of(self, name: Str) -> Bool {
  @closer is some(closer) and closer.name == name and closer.percent is not none
}

pub fn record(edit state: State, act: Act, id: Str, new: NewSale) {
  // Everyone with a claim has a share, and nobody else has, unless the manager named them.
  claim if succeeds {
    (old state).customers.row(new.customer) is some(buyer)
      and state.sales.row(id) is some(sale)
      and every name: Text {
        sale.split.shares.any(share => share.salesperson == name)
          == (buyer.claims.is_held_by(name, act.at) or new.closer?.name == name)
      }
  }

  // Nobody is listed twice. The oldest claim is first, and someone who has none is last.
  claim if succeeds {
    (old state).customers.row(new.customer) is some(buyer)
      and state.sales.row(id)?.split.shares is some(shares)
      and every j in 0..shares.size {
        every i in 0..j {
          buyer.claims.is_held_by(shares[i].salesperson, act.at)
            and (buyer.claims.is_older(shares[i].salesperson, shares[j].salesperson)
              or not buyer.claims.is_held_by(shares[j].salesperson, act.at))
        }
      }
  }

  // A share that the manager set is just what they said. The others are equal, but for the odd
  // points, which go to the oldest claims.
  claim if succeeds {
    state.sales.row(id)?.split.shares is some(shares) and every j in 0..shares.size {
      if new.sets_share_of(shares[j].salesperson) {
        new.closer?.percent is some(percent) and shares[j].percent == percent
      } else {
        every i in 0..j {
          new.sets_share_of(shares[i].salesperson)
            or 0 <= shares[i].percent - shares[j].percent <= 1
        }
      }
    }
  }

  // Setting a share leaves nobody with nothing.
  claim if succeeds and new.closer?.percent is not none {
    state.sales.row(id)?.split.shares is some(shares)
      and every share in shares { share.percent >= 1 }
  }

  // The sale's event is for everyone in it, and says whose share was set, if anyone's was.
  claim if succeeds {
    state.sales.row(id) is some(sale)
      and state.history.row(sale.event)?.what is some(told)
      and sale.split.shares.all(share => told.salespeople().has(share.salesperson))
      and match told {
        :sold(_, shares, _) => shares == sale.split.shares and new.closer?.percent is none
        :sold_with_set_share(_, shares, _, closer) =>
          shares == sale.split.shares and new.sets_share_of(closer)
        else => false
      }
  }

  // No claim or place changes, and a sale that's refused changes nothing at all.
  claim identical(state, State { ..old state, sales: state.sales, history: state.history })
  claim if fails { identical(state, old state) }

  buyer = customers.find(state, new.customer)
  check_recordable(state, new)

  var names = buyer.claims.claimants(act.at), added: Text? = none
  if new.closer is some(closer) and not names.has(closer.name) {
    names.push(closer.name)
    added = closer.name
  }

  if names.is_empty() {
    fail error.conflict("nobody has a claim on the buyer, so give closed_by", code: "no_claim")
  }

  (split, sold) = if new.closer is some(closer) and closer.percent is some(percent) {
    as_set = split_with_set_share(names, closer.name, percent)
    (as_set, Happening.sold_with_set_share(new.deal, as_set.shares, added, closer.name))
  } else {
    equal = credit.split_equally(names)
    (equal, Happening.sold(new.deal, equal.shares, added))
  }

  state.record_for_customer(act, new.customer, sold)
  event = state.history.size()
  state.sales.insert(id, Sale {
    deal: new.deal,
    customer: new.customer,
    recorded: act,
    split,
    event,
    duplicates: state.duplicates_of(new.customer),
  })
}

fn split_with_set_share(names: [Text], closer: Str, percent: CloserPercent) -> Split {
  // A share is refused only if the rest has nobody to go to, or can't give each of them a point.
  claim fails == if names.size == 1 { percent != 100 } else { percent + names.size - 1 > 100 }

  if names.size == 1 and percent < 100 {
    fail error.conflict(
      "nobody else has a claim on the buyer, so the closer's share has to be 100",
      code: "no_other_claim",
    )
  }

  if 100 - percent < names.size - 1 {
    fail error.conflict(
      "the closer's share has to leave at least 1% for each other claimant",
      code: "share_too_large",
    )
  }

  closer_at = names.find(closer) else panic("the closer is listed")
  credit.split_with_closer(names, closer_at, percent)
}

fn check_recordable(state: State, new: NewSale) {
  if new.closer is some(closer) and state.staff.get(closer.name)?.job != :salesperson {
    fail error.not_found("there's no such salesperson")
  }

  if state.sales.count_by(it => it.deal, unicode.name_key(new.deal)) > 0 {
    fail error.conflict("that deal has already been recorded", code: "duplicate_deal")
  }

  // Those who are serving the buyer get their claims when the visit ends, and would be left out.
  if state.visits.find(it => it.customer, new.customer) is some((_, visit))
      and visit.stage is :serving(_, _) {
    fail error.conflict("end the buyer's visit first", code: "serving")
  }
}
