// Decides who should greet each visitor who is waiting.
//
// Offers aren't stored. They're worked out from the line whenever they're needed, so none can go
// stale, and being offered a visitor or skipped for one changes nothing.
import json { Json }

// A salesperson who is on duty. A line of them is in order, from first to last.
pub data Candidate { name: Text, languages: List<Text> }

// `claimants` have a claim on the visitor, and the oldest claim is first.
pub data Visitor { language: Text, passed_by: List<Text> = [], claimants: List<Text> = [] }

pub type SkipReason = passed | language | busy
pub data Skip is Json { salesperson: Text, reason: SkipReason }

pub type Basis = rotation | relationship

// In an offer by rotation, `skipped` has everyone who is ahead of the salesperson in line.
pub data Offer is Json { salesperson: Text, basis: Basis, skipped: List<Skip> = [] }

// Returns an offer for each visitor, or none for one who has to wait. The visitors are in the order
// that they arrived, and `serving` has the salespeople who are with someone already.
pub fn offers(line: [Candidate], serving: [Text], visitors: [Visitor]) -> List<Offer?> {
  claim result.size == visitors.size

  // A visitor whose own salesperson is in goes to them, and waits if they're busy.
  claim every i in 0..visitors.size {
    if own_salesperson(line, visitors[i]) is some(name) { result[i]?.salesperson == name }
  }

  // Someone whose own customer is waiting counts as busy. If they were offered a new visitor too,
  // they'd have to pass that one, and so lose their place for serving a returning customer.
  var busy = copy serving, made = List<Offer?>()
  busy.append(visitors.filter_map(visitor => own_salesperson(line, visitor)))
  for visitor in visitors {
    if own_salesperson(line, visitor) is some(name) {
      made.push(Offer { salesperson: name, basis: :relationship })
      continue
    }

    offer = next_in_line(line, busy, visitor)
    if offer is some(chosen) { busy.push(chosen.salesperson) }
    made.push(offer)
  }

  made
}

// The oldest claimant who is on duty and hasn't passed.
fn own_salesperson(line: [Candidate], visitor: Visitor) -> Text? {
  visitor.claimants.first_where(
    name => line.any(each => each.name == name) and not visitor.passed_by.has(name)
  )
}

fn next_in_line(line: [Candidate], busy: [Text], visitor: Visitor) -> Offer? {
  // The visitor goes to the first in line who is free and suits them, and waits only if nobody is.
  claim match result {
    some(offer) => offer.skipped.size < line.size
      and line[offer.skipped.size].name == offer.salesperson
      and can_greet(line[offer.skipped.size], line, busy, visitor)
      and every i in 0..offer.skipped.size {
        offer.skipped[i].salesperson == line[i].name and not can_greet(line[i], line, busy, visitor)
      }
    none => every candidate in line { not can_greet(candidate, line, busy, visitor) }
  }

  // Whatever they speak and whoever has passed, nobody is left standing in an idle showroom.
  claim if busy.is_empty() and not line.is_empty() { result is not none }

  has_all_passed = line.all(each => visitor.passed_by.has(each.name))
  needs_speaker = line.any(each => {
    (has_all_passed or not visitor.passed_by.has(each.name))
      and each.languages.has(visitor.language)
  })

  var skipped = List<Skip>()
  for candidate in line {
    reason: SkipReason = if not has_all_passed and visitor.passed_by.has(candidate.name) {
      :passed
    } else if needs_speaker and not candidate.languages.has(visitor.language) {
      :language
    } else if busy.has(candidate.name) {
      :busy
    } else {
      return Offer { salesperson: candidate.name, basis: :rotation, skipped }
    }

    skipped.push(Skip { salesperson: candidate.name, reason })
  }

  none
}

// Someone who has passed is asked again only once everyone has.
spec fn is_asked(candidate: Candidate, line: [Candidate], visitor: Visitor) -> Bool {
  not visitor.passed_by.has(candidate.name)
    or every other in line { visitor.passed_by.has(other.name) }
}

// Someone who lacks the visitor's language will do only if no speaker is left to ask.
spec fn can_greet(candidate: Candidate, line: [Candidate], busy: [Text], visitor: Visitor) -> Bool {
  not busy.has(candidate.name)
    and is_asked(candidate, line, visitor)
    and (candidate.languages.has(visitor.language) or every other in line {
      not (is_asked(other, line, visitor) and other.languages.has(visitor.language))
    })
}
