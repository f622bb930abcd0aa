// What the history records, and the words that explain it.
import json { Json }
import unicode
import ./credit { Share }
import ./greeting { Offer, Skip }

// Who is doing something, and when.
pub data Act { by: Text, at: Moment }

// What claiming or passing a visitor did to a salesperson's place.
pub type Cost = turn | restored_turn | none_for_returning | none_for_language | already_spent

pub type Outcome = helped | directions | left
pub Outcome is Json

// A manager's own words for why they did something.
pub type Reason = Text
  where not unicode.trim(it).is_empty() and it.char_count() <= 500, "must have 1 to 500 characters"

// Why a turn was given back.
pub type Grounds = directions | ruling(reason: Text) | merge

// A customer's name and phone, as they were at the time of an event.
pub data Details { name: Text, phone: Text? }

// The event's own customer is the one who was kept. `claimants` then had a claim on them.
pub data Merge {
  duplicate_id: Text,
  kept: Details,
  duplicate: Details,
  reason: Text,
  claimants: List<Text>,
}

pub type Happening =
  | shift_started(salesperson: Text)
  | shift_started_with_turn(salesperson: Text)  // They held a restored turn, which comes first.
  | shift_ended(salesperson: Text)
  | dismissed(salesperson: Text)
  | arrived(language: Text, is_returning: Bool)
  | claimed(offer: Offer, cost: Cost)
  | passed(offer: Offer, cost: Cost)
  | handed_over(giver: Text, receiver: Text)
  | ended(Outcome)
  | turn_restored(salesperson: Text, grounds: Grounds)
  | contact(salesperson: Text, lapses_at: Moment)
  // Saved histories hold both of these, and events are never rewritten, so neither case can go.
  // `added` is a closer who had no claim on the buyer.
  | sold(deal: Text, shares: List<Share>, added: Text?)
  | sold_with_set_share(deal: Text, shares: List<Share>, added: Text?, closer: Text)
  | claim_days_changed(earlier: Int, later: Int)
  | languages_changed(salesperson: Text, earlier: List<Text>, later: List<Text>)
  | customer_changed(earlier: Details, later: Details)
  | customers_merged(Merge)
  | password_reset(employee: Text, is_salesperson: Bool)

pub data Event { act: Act, what: Happening, visit: Text? = none, customer: Text? = none }

pub fn Happening.kind(self) -> Text {
  match self {
    :shift_started(_) | :shift_started_with_turn(_) => "shift_started"
    :shift_ended(_) => "shift_ended"
    :dismissed(_) => "dismissed"
    :arrived(_, _) => "arrived"
    :claimed(_, _) => "claimed"
    :passed(_, _) => "passed"
    :handed_over(_, _) => "handed_over"
    :ended(_) => "ended"
    :turn_restored(_, _) => "turn_restored"
    :contact(_, _) => "contact"
    :sold(_, _, _) | :sold_with_set_share(_, _, _, _) => "sold"
    :claim_days_changed(_, _) => "settings_changed"
    :languages_changed(_, _, _) => "languages_changed"
    :customer_changed(_, _) => "customer_changed"
    :customers_merged(_) => "customers_merged"
    :password_reset(_, _) => "password_reset"
  }
}

// Those in whose own history this appears.
pub fn Happening.salespeople(self) -> List<Text> {
  match self {
    :shift_started(name) | :shift_started_with_turn(name) | :shift_ended(name) => [name]
    :dismissed(name) | :turn_restored(name, _) | :contact(name, _) => [name]
    :languages_changed(name, _, _) => [name]
    :handed_over(giver, receiver) => [giver, receiver]
    :claimed(offer, _) | :passed(offer, _) =>
      [offer.salesperson] + offer.skipped.map(skip => skip.salesperson)
    :sold(_, shares, _) | :sold_with_set_share(_, shares, _, _) =>
      shares.map(share => share.salesperson)
    :customers_merged(merge) => merge.claimants
    :password_reset(name, is_salesperson) => if is_salesperson { [name] } else { [] }
    :arrived(_, _) | :ended(_) | :claim_days_changed(_, _) | :customer_changed(_, _) => []
  }
}

pub fn Happening.explanation(self) -> Text {
  match self {
    :shift_started(name) => "{name} started a shift, and joined the back of the line."
    :shift_started_with_turn(name) =>
      "{name} started a shift, and joined the line in the place of a restored turn."
    :shift_ended(name) => "{name} ended a shift, and left the line."
    :dismissed(name) => "{name} was dismissed, and lost their place and any restored turns."
    :arrived(language, true) => "A returning visitor arrived, speaking {language}."
    :arrived(language, false) => "A new visitor arrived, speaking {language}."
    :claimed(offer, cost) => explain_offer(offer, "claimed the visitor", cost)
    :passed(offer, cost) => explain_offer(offer, "passed", cost)
    :handed_over(giver, receiver) =>
      "{giver} handed the visitor over to {receiver}. Neither changed place."
    :ended(:helped) => "The visit ended, and the customer was helped."
    :ended(:left) => "The visitor left before anyone served them."
    :ended(:directions) => "The visitor only wanted directions."
    :turn_restored(name, :directions) =>
      "{name} got their turn back, since the visitor only wanted directions."
    :turn_restored(name, :ruling(reason)) => "{name} got their turn back from a manager: {reason}"
    :turn_restored(name, :merge) =>
      "{name} got their turn back, since a merge showed that the visitor had come before."
    :contact(name, lapses_at) =>
      "{name} was in contact with the customer, and has a claim until {lapses_at}."
    :sold(deal, shares, added) => explain_sale(deal, shares, added)
    :sold_with_set_share(deal, shares, added, closer) => explain_sale(deal, shares, added)
      + " {closer} closed the sale, and the manager set their share."
    :claim_days_changed(earlier, later) => "claim_days was changed from {earlier} to {later}."
    :languages_changed(name, earlier, later) =>
      "{name}'s languages were changed from {earlier.join(", ")} to {later.join(", ")}."
    :customer_changed(earlier, later) =>
      "The customer was changed from {explain_details(earlier)} to {explain_details(later)}."
    :customers_merged(Merge { kept, duplicate, reason, .. }) =>
      "{explain_details(duplicate)} was merged into {explain_details(kept)}: {reason}"
    :password_reset(name, _) => "{name}'s password was reset by a manager."
  }
}

fn explain_details(details: Details) -> Text {
  phone = details.phone else return "{details.name} with no phone"
  "{details.name} with phone {phone}"
}

fn explain_offer(offer: Offer, deed: Str, cost: Cost) -> Text {
  why = match offer.basis {
    :rotation => "was next in line"
    :relationship => "held the relationship"
  }

  sentence = "{offer.salesperson} {why}, {deed} and {explain_cost(cost)}."
  ([sentence] + offer.skipped.map(explain_skip)).join(" ")
}

table explain_cost(cost: Cost) -> Str {
  :turn               => "went to the back"
  :restored_turn      => "used a restored turn"
  :none_for_returning => "kept their place, since the visitor had come before"
  :none_for_language  => "kept their place, since they don't speak the visitor's language"
  :already_spent      => "kept their place, having already spent a turn on this visitor"
}

fn explain_skip(skip: Skip) -> Text {
  match skip.reason {
    :language => "{skip.salesperson} was skipped for language, and kept their place."
    :busy => "{skip.salesperson} had another visitor, and kept their place."
    :passed => "{skip.salesperson} had already passed."
  }
}

fn explain_sale(deal: Str, shares: [Share], added: Text?) -> Text {
  split = shares.map(share => "{share.salesperson} {share.percent}%").join(", ")
  why = if added is some(name) {
    "{name} had no claim on the buyer, and was added by the manager."
  } else {
    "Each had a claim on the buyer."
  }

  "Deal {deal} was credited to {split}. {why}"
}
