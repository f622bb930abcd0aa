// The claims that salespeople have on one customer.
//
// Everyone who helps the customer gets a claim, which lapses after the set days without contact.
// The oldest claim that hasn't lapsed holds the relationship.
import json { Json }
import server/store

pub type ClaimDays = Int where 1 <= it <= 3_650

pub data Claim is Json { salesperson: Text, lapses_at: Moment }

// The oldest claim is first. A claim that has lapsed stays here until anyone's next contact.
pub type Claims { all: List<Claim> = [] }
  // allow(slow-guard): only the few salespeople who have helped one customer are listed.
  claim every i in 0..@all.size {
    every j in 0..i { @all[i].salesperson != @all[j].salesperson }
  }

pub Claims is store.Row
pub Claims is Equal

pub fn Claims.new() -> Claims { Claims {} }

// The claims that haven't lapsed, oldest first.
pub fn Claims.live(self, now: Moment) -> List<Claim> {
  claim every each in result { now < each.lapses_at and @all.has(each) }
  claim every each in @all { each.lapses_at <= now or result.has(each) }
  claim every j in 0..result.size {
    every i in 0..j { @is_older(result[i].salesperson, result[j].salesperson) }
  }

  @all.filter(each => now < each.lapses_at)
}

pub fn Claims.claimants(self, now: Moment) -> List<Text> {
  claim every name: Text { result.has(name) == @is_held_by(name, now) }
  claim every j in 0..result.size {
    every i in 0..j { @is_older(result[i], result[j]) }
  }

  @live(now).map(each => each.salesperson)
}

// When the salesperson's claim will lapse, which is `now` if they have none left.
pub fn Claims.lapse_of(self, name: Str, now: Moment) -> Moment {
  claim now <= result
  claim every time: Moment {
    if time >= now { @is_held_by(name, time) == (time < result) }
  }

  @all.first_where(each => each.salesperson == name and now < each.lapses_at)?.lapses_at else now
}

// Renews the salesperson's claim. If they have none, or it has lapsed, their new one is the
// youngest. Returns when it will lapse.
pub fn Claims.record_contact(
  edit self,
  name: Str,
  now: Moment,
  days: ClaimDays,
) -> ignorable Moment {
  // Their claim lasts for the set days, or as long as it would have if that's longer. Nobody else's
  // is cut short or made longer.
  claim every time: Moment {
    @is_held_by(name, time) == (time < now + 24h * days or (old self).is_held_by(name, time))
  }

  claim every other: Text, time: Moment {
    if other != name and time >= now {
      @is_held_by(other, time) == (old self).is_held_by(other, time)
    }
  }

  // Nobody takes a relationship from the one who holds it.
  claim if (old self).live(now).first() is some(holder) {
    @all[0].salesperson == holder.salesperson
  }

  // A claim is as old as the contact that made it: renewing it moves nobody, and a new one is last.
  claim every one: Text, other: Text {
    if (old self).is_held_by(one, now) and (old self).is_held_by(other, now) {
      @is_older(one, other) == (old self).is_older(one, other)
    }
  }

  claim every other: Text {
    if (old self).is_held_by(other, now) and not (old self).is_held_by(name, now) {
      @is_older(other, name)
    }
  }

  claim result == max(now + 24h * days, (old self).lapse_of(name, now))
  claim every each: Text {
    @lapse_of(each, now) == if each == name { result } else { (old self).lapse_of(each, now) }
  }

  var kept = @live(now)
  renewed = Claim { salesperson: name, lapses_at: max(now + 24h * days, @lapse_of(name, now)) }
  if kept.find_where(each => each.salesperson == name) is some(index) {
    kept[index] = renewed
  } else {
    kept.push(renewed)
  }

  @all = kept
  renewed.lapses_at
}

// The claims on two records of one customer, of which `older` had the earlier first visit.
pub fn combine(older: Claims, younger: Claims, now: Moment) -> Claims {
  claim are_combined(older, younger, result, now)

  var both = Claims { all: older.live(now) }
  brought = younger.live(now)
  for done, each in brought {
    invariant every name: Text {
      both.lapse_of(name, now)
        == if any i in 0..done { brought[i].salesperson == name } {
          max(older.lapse_of(name, now), younger.lapse_of(name, now))
        } else {
          older.lapse_of(name, now)
        }
    }

    invariant are_in_order(older, younger, both, now)

    both.hold_until(each.salesperson, each.lapses_at, now)
  }

  both
}

// A claim that they already have keeps its position, and a new one is the youngest.
fn Claims.hold_until(edit self, name: Str, time: Moment, now: Moment) {
  proved require now < time and every each in @all { now < each.lapses_at }
  claim every each in @all { now < each.lapses_at }
  claim every each: Text {
    @lapse_of(each, now)
      == if each == name {
        max(time, (old self).lapse_of(each, now))
      } else {
        (old self).lapse_of(each, now)
      }
  }

  claim every each: Text {
    @is_held_by(each, now) == (each == name or (old self).is_held_by(each, now))
  }

  claim every each: Text {
    if @is_held_by(each, now) { @rank(each) == (old self).rank(each) }
  }

  if @all.find_where(each => each.salesperson == name) is some(index) {
    @all[index].lapses_at = max(time, @all[index].lapses_at)
  } else {
    @all.push(Claim { salesperson: name, lapses_at: time })
  }
}

// Everyone's claim lapses at the later of their two times.
pub spec fn are_combined(older: Claims, younger: Claims, both: Claims, now: Moment) -> Bool {
  are_in_order(older, younger, both, now) and every name: Text {
    both.lapse_of(name, now) == max(older.lapse_of(name, now), younger.lapse_of(name, now))
  }
}

// Those who have a claim on the older record come first, in its order, and the rest follow in the
// younger's.
spec fn are_in_order(older: Claims, younger: Claims, both: Claims, now: Moment) -> Bool {
  every one: Text, other: Text {
    if both.is_held_by(one, now) and both.is_held_by(other, now) {
      both.is_older(one, other)
        == match (older.is_held_by(one, now), older.is_held_by(other, now)) {
          (true, true) => older.is_older(one, other)
          (true, false) => true
          (false, true) => false
          (false, false) => younger.is_older(one, other)
        }
    }
  }
}

pub spec fn Claims.is_held_by(self, name: Str, time: Moment) -> Bool {
  any each in @all { each.salesperson == name and time < each.lapses_at }
}

// Nobody's claim is older than itself, so a list that's in this order has nobody twice.
pub spec fn Claims.is_older(self, name: Str, other: Str) -> Bool { @rank(name) < @rank(other) }

// Someone who has no claim comes after all who have.
spec fn Claims.rank(self, name: Str) -> Int {
  @all.find_where(each => each.salesperson == name) else @all.size
}
