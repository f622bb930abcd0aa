// The claims that salespeople have on one customer.
//
// Everyone who helps the customer gets a claim, which lapses after the set days without contact.
// The oldest claim that hasn't lapsed holds the relationship.
import json { Json }
import server/store

pub type ClaimDays = Int where 1 <= it <= 3_650

pub data Claim is Json { salesperson: Text, lapses_at: Moment }

// The oldest claim is first. A claim that has lapsed stays here until anyone's next contact.
pub type Claims { all: List<Claim> = [] }
  // allow(slow-guard): only the few salespeople who have helped one customer are listed.
  claim every i in 0..@all.size {
    every j in 0..i { @all[i].salesperson != @all[j].salesperson }
  }

pub Claims is store.Row
pub Claims is Equal

pub fn Claims.new() -> Claims { Claims {} }

// The claims that haven't lapsed, oldest first.
pub fn Claims.live(self, now: Moment) -> List<Claim> {
  claim every each in result { now < each.lapses_at and @all.has(each) }
  claim every each in @all { each.lapses_at <= now or result.has(each) }

  @all.filter(each => now < each.lapses_at)
}

pub fn Claims.claimants(self, now: Moment) -> List<Text> {
  claim every name: Text { result.has(name) == @is_held_by(name, now) }

  @live(now).map(each => each.salesperson)
}

// Renews the salesperson's claim. If they have none, or it has lapsed, their new one is the
// youngest. Returns when it will lapse.
pub fn Claims.record_contact(
  edit self,
  name: Str,
  now: Moment,
  days: ClaimDays,
) -> ignorable Moment {
  // Their claim lasts for exactly the set days, and nobody else's is cut short or made longer.
  claim every time: Moment { @is_held_by(name, time) == (time < now + 24h * days) }
  claim every other: Text, time: Moment {
    if other != name and time >= now {
      @is_held_by(other, time) == (old self).is_held_by(other, time)
    }
  }

  // Nobody takes a relationship from the one who holds it.
  claim if (old self).live(now).first() is some(holder) {
    @all[0].salesperson == holder.salesperson
  }

  var kept = @live(now)
  renewed = Claim { salesperson: name, lapses_at: now + 24h * days }
  if kept.find_where(each => each.salesperson == name) is some(index) {
    kept[index] = renewed
  } else {
    kept.push(renewed)
  }

  @all = kept
  renewed.lapses_at
}

pub spec fn Claims.is_held_by(self, name: Str, time: Moment) -> Bool {
  any each in @all { each.salesperson == name and time < each.lapses_at }
}
