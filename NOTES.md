# Notes

## Rules that must always hold
They're in a salesperson's words. README.md uses the same numbers to say what's proved of each, and what's only tested.

1. **Returning customers.** Serving one never costs me my place.
2. **Being skipped.** Being skipped for language never costs me my place.
3. **The line.** A new visitor goes to the first free person in line who can serve them. Nobody can take a visitor who isn't offered to them, except a claimant taking back their own pass, and never from an older claimant.
4. **Restored turns.** A turn that I spent on someone who only wanted directions comes back, once, in the place that it had.
5. **Claims.** My customer comes back to me until the set days have passed without contact, and no longer. If the days have been changed, each contact counts with the number that was set at its time, so a contact never makes my claim lapse sooner.
6. **Credit.** The shares of a sale are whole percentages that total exactly 100, and nobody with a claim is left out. When a manager sets a share, everyone in that sale gets at least 1%.
7. **The history.** Whenever my place changes, the history says why, and whenever a manager has set a share of a sale that I'm in, my history says so. Nothing rewrites a recorded event or sale, not even a merge or a correction.
8. **Handovers.** No salesperson can hand me their visitor while I have an offer.
9. **Waiting customers.** When I finish with someone and my own customer is still waiting, I'm not offered a stranger, unless I pass that customer again or an older claimant is offered them.
10. **Merges.** A merge never costs me my place or a moment of a claim, and gives me no longer a claim than I had on either record. Afterward, no turn of mine stays spent on any of that customer's visits but their first, and none comes back twice.
11. **Searches.** A search that found my customer before a merge still finds them after it.

## Other rules
These are the ones that neither SPEC.md nor README.md gives.

### Offers and passes
- An offer isn't a reservation. It can move to someone else until it's claimed, as when a turn is restored, and it never times out. The desk passes for someone who doesn't come, which costs them the turn.
- A visitor waits for a busy speaker of their language. A claimant gets their customer whatever they speak.
- A returning visitor is free even if every claim on them has lapsed. The first in line greets them and stays first.
- Once everyone on duty has passed a visitor, a new round asks them all again.
- A pass can't be taken back from an older claimant whom a new round has asked again. That gets 409 `not_their_turn`, as does trying while serving or off duty.
- Taking back a pass is a claim by relationship, in its cost and in the history, even if a new round has offered them the visitor by rotation.
- Being able to take back a pass isn't an offer. Until they claim, the visitor can go to someone else, and they can be offered a stranger.

### Turns and shifts
- A restored turn is held as well as the ordinary place, and is used first. It outlasts a shift, and doesn't expire.
- Someone who is up with a restored turn gets 409 `has_offer` for ending their own shift. If a pass leaves them with a restored turn and an offer, as it can when they're alone on duty, they're still refused.
- Passes stay spent if the visitor leaves unserved.
- Shifts don't end by themselves. A break is the end of one and the start of another, so it goes to the back. Nobody's shift can end, and nobody can be dismissed, while they're serving.

### Handovers and outcomes
- A handover's receiver has to be on duty and not serving (409 `unavailable`). If they're free but have an offer, on either basis, a salesperson's handover gets 409 `has_offer`.
- A salesperson who says `directions` after a handover gets 403 `not_allowed`, even if the visit was handed back to the first salesperson. An outcome can't be corrected.
- A visit for directions makes no new claim. It does renew one, since claiming the visitor does that before the outcome is known.

### Claims
- Among those who get their first claim from one visit, the one who saw it through is the oldest.
- A day is 24 hours, and `claim_days` is 1 to 3,650. It starts at 30, and changing it moves no claim by itself, so one that was made while it was 3,650 lasts ten years.
- A follow-up can't revive a claim that has lapsed.
- A claim can lapse while its customer is in the showroom. If they're waiting, they then go to the next claimant or the next in line, and so does the credit.
- A dismissed salesperson keeps their claims until those lapse, and so their share of a sale.

### Customers and searches
- Anyone who is on file counts as returning, even if they only asked for directions before. A returning visitor whose name is on file has to be logged by id (409 `on_file`), so a namesake needs a fuller name.
- A visitor who is logged by details, as new or as returning, gets 409 `on_file` if one customer has both that name and that phone. A phone without digits matches nothing.
- Searches, their order and both `on_file` checks compare names in one way, though names are shown as they were typed.
  - White space at the ends is ignored, and any other run of it is one space. `ı` and `İ` are `i`, and `ß` is `ss`.
  - A stroke counts as an accent in `ø`, `ł`, `đ`, `ħ` and `ŧ`, so `Lukasz` finds `Łukasz`. Other letters that Unicode doesn't split into a letter and a mark, such as `æ`, `œ`, `ð`, `þ` and `ɓ`, are letters of their own.
- A search by `name` matches from the start of a name, or from just after any white space or plain `-` in it. One by `phone` compares only the digits 0 to 9. Fewer than four gets 400, and so does an empty `phone`. Given both, both must match. Each customer appears once, with their own name and phone, in the order of that whole name.
- A correction is accepted even if the details then match someone else's, and leaving out `phone` removes it. If either differs at all, a `customer_changed` event gives the old and new values.

### Merges
- A merge is refused, in this order, for an unknown id (404), two ids that mean one customer (409 `same_customer`), and two records that both have an open visit (409 `already_here`).
- The kept customer takes the duplicate's phone as their own only if they have none.
- Someone who has a claim on both records keeps the older position. A lapsed claim isn't revived.
- The earliest visit stays as it was logged, so if it's still waiting it can still cost a turn.
- The duplicate's id, and the name and phone that it had at the merge, mean the kept customer for good, also after corrections and further merges. Searches and `on_file` match any of a customer's names together with any of their phones.
- A `customers_merged` event gives the reason, and both names and phones as they were. A `turn_restored` event follows it for each turn that comes back, with the merge as its grounds.
- The customer's history has both records' events, each with the `customer` id that it was recorded under, and so does a later sale's. A `next` from before the merge goes on from the same event, through both records.

### Sales
- A sale can't be recorded while its buyer is being served.
- The claims that count are those that haven't lapsed when the sale is recorded. Credit isn't weighted by time or by visits.
- `closed_by` adds a salesperson to the split, and is needed if no claim is left.
- `closer_percent` may be less than an equal share. Anything but a whole number from 1 to 100 gets 400, including `null`, and so does `closer_percent` without `closed_by`. Every other refusal comes before `share_too_large` and `no_other_claim`.
- The `sold` event says that a share was set even if the shares come out equal. It also says if the closer had no claim.
- A deal's number is used once, whatever its case, but an accent or another space makes a different number.

### The history
- A change of `claim_days` adds a `settings_changed` event, and a change of a salesperson's languages adds a `languages_changed` event, which is in their own history too. Each says who made it, and gives the old and new values. The same number adds none, and nor do the same languages in any order or with repeats.
- A `password_reset` event says who made the reset and whose password it was, and never shows the password. A salesperson's is in their own history too, even after their dismissal. A refused reset adds none, and nor does `PUT /password`.

### Staff
- A later owner can also reset an earlier one's password, and an earlier one can neither dismiss a later one nor reset theirs. An `OWNER_NAME` that has ever been on the staff adds nobody, and changes nobody's rank. Owners who were in the data before owners were ranked are equals, so neither can dismiss the other.
- Only an owner can dismiss a manager or reset a manager's password. A manager who sets someone's password could sign in as them until they change it.
- Nobody's job changes, so hire them again under another name. A dismissed person's name is never used again.
- A staff name has to be spelled as it was hired, except to log in. A filter by `Ann` finds nothing of `ann`'s. Language codes are matched exactly too, so `es` isn't `spa`.
- There can be 100 salespeople with 20 languages each, and 200 visits that haven't ended.
