# Notes

## Open questions
SPEC.md leaves these open. Each has the answer that the program gives today.

- **Is a returning visitor free even if every claim on them has lapsed?** Yes, since the spec says "never". The first in line greets them and stays first.
- **Who may say that a visitor only wanted directions?** The salesperson who is with them, as well as the desk. That can be abused to win a turn back, so such a visit makes no new claim, and the history names who said so. After a handover, the receiver's word also costs the giver their claim. An outcome can't be corrected.
- **How is credit divided?** Equally, among those whose claim on the buyer hasn't lapsed when the sale is recorded. It isn't weighted by time or by visits.
- **How many are "the set days"?** 30 until a manager sets them. A new number applies from each claim's next contact. So after it's lowered, someone who follows up can lose their claim sooner than a colleague who doesn't. The alternative is to apply it to every claim at once.
- **Can a sale that was recorded by mistake be corrected?** No. The spec has no way to void one, so a sale is final.
- **Does a visit for directions renew a claim that someone already has?** Yes. Claiming the visitor renews it, before the outcome is known, just as a follow-up would.
- **Does a claim last while its customer is in the showroom?** Not by itself. If it lapses while they wait for their busy salesperson, they go to the next in line, and so does the credit. It also lapses during a visit that stays open for `claim_days`. The alternative is to judge claims as of the arrival.
- **Should the desk's pass for a busy claimant be final?** It is, until everyone on duty has passed. If the claimant is then the first to be free, they're offered a new visitor while their own customer waits. The alternative is to offer the customer to them again.
- **May someone with a restored turn dodge a visitor by stepping out?** Yes. They can end their shift, let a colleague take the visitor, and come back first in line. The alternative is that a restored turn ends with the shift.
- **Should a handover need the receiver's consent?** It doesn't. So a salesperson can hand their visitor to whoever is up, and take the visitor that the colleague was offered. The colleague keeps their place. The alternative is to refuse a receiver who has an offer.
- **Should the history record a change of `claim_days` or of someone's languages?** It doesn't, though both can decide who gets a visitor.
- **Can the owner be replaced?** No. Starting with a new `OWNER_NAME` adds a second owner, and neither can dismiss the other.

## Rules that must always hold
1. Serving a returning customer never costs me my place.
2. Being skipped for language never costs me my place.
3. A new visitor goes to the first free person in line who can serve them, and nobody else can take them.
4. A turn that I spent on someone who only wanted directions comes back, once, in the place that it had.
5. My customer comes back to me until the set days have passed without contact, and no longer.
6. The shares of a sale are whole percentages that total exactly 100, and nobody with a claim is left out.
7. Whenever my place changes, the history says why, and nobody can rewrite the history or a sale.

## Other rules
- An offer isn't a reservation. It can move to someone else until it's claimed, as when a turn is restored, and it never times out. The desk passes for someone who doesn't come, which costs them the turn.
- A visitor waits for a busy speaker of their language. A claimant gets their customer whatever they speak.
- Someone who is offered their own customer isn't offered a new visitor.
- Once everyone on duty has passed a visitor, they're all asked again. Nobody spends more than one turn on one visit.
- A restored turn is held as well as the ordinary place, and is used first. It outlasts a shift, and doesn't expire.
- Passes stay spent if the visitor leaves unserved.
- Shifts don't end by themselves. A break is the end of one and the start of another, so it goes to the back. Nobody's shift can end, and nobody can be dismissed, while they're serving.
- A handover's receiver has to be on duty and not serving.
- Among those who get their first claim from one visit, the one who saw it through is the oldest.
- A day is 24 hours, and `claim_days` is 1 to 3,650. A follow-up renews a claim, but can't make one or revive one.
- A dismissed salesperson keeps their claims until those lapse, and so their share of a sale. No follow-up can be logged for them. Their name is never used again.
- Anyone who is on file counts as returning, even if they only asked for directions before. A returning visitor whose name is on file has to be logged by id, so a namesake needs a fuller name.
- A customer has one visit at a time. A sale can't be recorded while they're being served.
- If more than 100 people share a sale, those after the first 100 are listed with 0%.
- A sale doesn't end any claim. `closed_by` adds a salesperson to the split, and is needed if no claim is left. A deal's number is used once, whatever its case.
- Only the owner can dismiss a manager or reset a manager's password. A manager who sets someone's password could sign in as them until they change it. Nobody's job changes: hire them again under another name.
- A staff name has to be spelled as it was hired, except to log in. A filter by `Ann` finds nothing of `ann`'s. Language codes are matched exactly too, so `es` isn't `spa`.
- There can be 100 salespeople with 20 languages each, and 200 visits that haven't ended.
