// Decides who should greet each visitor who is waiting, and who may take back a pass.
//
// Offers aren't stored. They're worked out from the line whenever they're needed, so none can go
// stale, and being offered a visitor or skipped for one changes nothing.
import json { Json }

// A salesperson who is on duty. A line of them is in order, from first to last.
pub data Candidate { name: Text, languages: List<Text> }

// `claimants` have a claim on the visitor, and the oldest claim is first.
pub data Visitor { language: Text, passed_by: List<Text> = [], claimants: List<Text> = [] }

pub type SkipReason = passed | language | busy
pub data Skip is Json { salesperson: Text, reason: SkipReason }

pub type Basis = rotation | relationship

// In an offer by rotation, `skipped` has everyone who is ahead of the salesperson in line.
pub data Offer is Json { salesperson: Text, basis: Basis, skipped: List<Skip> = [] }

// Returns an offer for each visitor, or none for one who has to wait. The visitors are in the order
// that they arrived, and `serving` has the salespeople who are with someone already.
pub fn offers(line: [Candidate], serving: [Text], visitors: [Visitor]) -> List<Offer?> {
  claim result.size == visitors.size

  // A visitor whose own salesperson is in goes to them, and waits if they're busy.
  claim every i in 0..visitors.size {
    if result[i] is some(offer) and offer.basis == :relationship {
      is_their_own(offer.salesperson, line, visitors[i])
    } else {
      every name in visitors[i].claimants { not is_eligible(name, line, visitors[i]) }
    }
  }

  // Any other goes to the first in line who is free and suits them, and waits only if nobody is.
  claim every i in 0..visitors.size {
    if result[i]?.basis != :relationship {
      every place, candidate in line {
        if place < (result[i]?.skipped.size else line.size)
            and suits(candidate, line, visitors[i]) {
          is_taken(candidate.name, serving, result, i)
        }
      }
    }
  }

  claim every i in 0..visitors.size {
    if result[i] is some(offer) and offer.basis == :rotation {
      line.get(offer.skipped.size) is some(chosen)
        and chosen.name == offer.salesperson
        and suits(chosen, line, visitors[i])
    }
  }

  // Nobody is offered a visitor by rotation while they're serving, or offered any other visitor.
  claim every i in 0..visitors.size {
    if result[i] is some(offer) and offer.basis == :rotation {
      not serving.has(offer.salesperson) and every other in 0..visitors.size {
        other == i or result[other]?.salesperson != offer.salesperson
      }
    }
  }

  // Someone whose own customer is waiting counts as busy. If they were offered a new visitor too,
  // they'd have to pass that one, and so lose their place for serving a returning customer.
  var busy = copy serving, made = List<Offer?>()
  busy.append(visitors.filter_map(visitor => own_salesperson(line, visitor)))
  spec at_first = busy
  for index, visitor in visitors {
    invariant every name: Text { busy.has(name) == is_busy(name, at_first, made, index) }
    invariant every i in 0..index {
      match own_salesperson(line, visitors[i]) {
        some(name) => made[i]?.salesperson == name and made[i]?.basis == :relationship
        none => made[i]?.basis != :relationship
      }
    }

    invariant every i in 0..index {
      if made[i] is some(offer) and offer.basis == :rotation {
        not is_busy(offer.salesperson, at_first, made, i)
      }
    }

    invariant every i in 0..index {
      if made[i]?.basis != :relationship {
        every place, candidate in line {
          if place < (made[i]?.skipped.size else line.size)
              and suits(candidate, line, visitors[i]) {
            is_busy(candidate.name, at_first, made, i)
          }
        }
      }
    }

    if own_salesperson(line, visitor) is some(name) {
      made.push(Offer { salesperson: name, basis: :relationship })
      continue
    }

    offer = next_in_line(line, busy, visitor)
    if offer is some(chosen) { busy.push(chosen.salesperson) }
    made.push(offer)
  }

  made
}

spec fn is_busy(name: Str, at_first: [Text], made: [Offer?], index: Int) -> Bool {
  at_first.has(name)
    or any earlier in 0..made.size { earlier < index and made[earlier]?.salesperson == name }
}

// The oldest claimant who is on duty and hasn't passed.
pub fn own_salesperson(line: [Candidate], visitor: Visitor) -> Text? {
  claim match result {
    some(name) => is_their_own(name, line, visitor)
    none => every name in visitor.claimants { not is_eligible(name, line, visitor) }
  }

  visitor.claimants.first_where(name => is_in_line(name, line) and not visitor.passed_by.has(name))
}

fn is_in_line(name: Str, line: [Candidate]) -> Bool { line.any(each => each.name == name) }

// A claimant who has passed may still claim their customer, if they're on duty and not serving.
// Each older claimant has to be off duty, or have passed and not have the `offer` in a new round.
pub fn may_take_back_pass(
  name: Str,
  is_serving: Bool,
  line: [Candidate],
  visitor: Visitor,
  offer: Offer?,
) -> Bool {
  claim result
    == (visitor.passed_by.has(name)
      and is_in_line(name, line)
      and not is_serving
      and visitor.claimants.find(name) is some(age)
      and every i in 0..age {
        older = visitor.claimants[i]
        not is_in_line(older, line)
          or (visitor.passed_by.has(older) and offer?.salesperson != older)
      })

  if not visitor.passed_by.has(name) or not is_in_line(name, line) or is_serving { return false }
  age = visitor.claimants.find(name) else return false
  not visitor.claimants[..age].any(older => {
    is_in_line(older, line) and (not visitor.passed_by.has(older) or offer?.salesperson == older)
  })
}

fn next_in_line(line: [Candidate], busy: [Text], visitor: Visitor) -> Offer? {
  // The visitor goes to the first in line who is free and suits them, and waits only if nobody is.
  claim match result {
    some(offer) => offer.basis == :rotation
      and offer.skipped.size < line.size
      and line[offer.skipped.size].name == offer.salesperson
      and can_greet(line[offer.skipped.size], line, busy, visitor)
      and every i in 0..offer.skipped.size {
        offer.skipped[i].salesperson == line[i].name and not can_greet(line[i], line, busy, visitor)
      }
    none => every candidate in line { not can_greet(candidate, line, busy, visitor) }
  }

  // The reason that the history gives for a skip is true.
  claim if result is some(offer) {
    every i, skip in offer.skipped {
      i < line.size and match skip.reason {
        :passed => visitor.passed_by.has(skip.salesperson)
        :language => not line[i].languages.has(visitor.language)
        :busy => busy.has(skip.salesperson)
      }
    }
  }

  // Whatever they speak and whoever has passed, nobody is left standing in an idle showroom.
  claim if busy.is_empty() and not line.is_empty() { result is not none }

  has_all_passed = line.all(each => visitor.passed_by.has(each.name))
  needs_speaker = line.any(each => {
    (has_all_passed or not visitor.passed_by.has(each.name))
      and each.languages.has(visitor.language)
  })

  var skipped = List<Skip>()
  for candidate in line {
    reason: SkipReason = if not has_all_passed and visitor.passed_by.has(candidate.name) {
      :passed
    } else if needs_speaker and not candidate.languages.has(visitor.language) {
      :language
    } else if busy.has(candidate.name) {
      :busy
    } else {
      return Offer { salesperson: candidate.name, basis: :rotation, skipped }
    }

    skipped.push(Skip { salesperson: candidate.name, reason })
  }

  none
}

// A claimant can be offered their customer if they're on duty and haven't passed.
spec fn is_eligible(name: Str, line: [Candidate], visitor: Visitor) -> Bool {
  (any candidate in line { candidate.name == name }) and not visitor.passed_by.has(name)
}

// They're the oldest of the eligible claimants.
pub spec fn is_their_own(name: Str, line: [Candidate], visitor: Visitor) -> Bool {
  is_eligible(name, line, visitor) and any age in 0..visitor.claimants.size {
    visitor.claimants[age] == name
      and every older in 0..age { not is_eligible(visitor.claimants[older], line, visitor) }
  }
}

// They're serving, or are offered a customer of their own, or a visitor who came before this one.
pub spec fn is_taken(name: Str, serving: [Text], made: [Offer?], index: Int) -> Bool {
  serving.has(name) or any other in 0..made.size {
    made[other] is some(offer)
      and offer.salesperson == name
      and (other < index or offer.basis == :relationship)
  }
}

// Someone who has passed is asked again only once everyone has.
spec fn is_asked(candidate: Candidate, line: [Candidate], visitor: Visitor) -> Bool {
  not visitor.passed_by.has(candidate.name)
    or every other in line { visitor.passed_by.has(other.name) }
}

spec fn can_greet(candidate: Candidate, line: [Candidate], busy: [Text], visitor: Visitor) -> Bool {
  not busy.has(candidate.name) and suits(candidate, line, visitor)
}

// Someone who lacks the visitor's language will do only if no speaker is left to ask.
pub spec fn suits(candidate: Candidate, line: [Candidate], visitor: Visitor) -> Bool {
  is_asked(candidate, line, visitor)
    and (candidate.languages.has(visitor.language) or every other in line {
      not (is_asked(other, line, visitor) and other.languages.has(visitor.language))
    })
}
