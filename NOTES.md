# Notes

## Open questions
SPEC.md and the tickets leave these open. Each has the answer that the program gives today.

- **May a pass be taken back while a new round offers the customer to an older claimant, who had passed too?** No, it gets 409 `not_their_turn`. But for their own pass the younger claimant would be offered the customer by relationship, yet rule 17 says never from an older claimant. They get the offer as soon as the older one passes again.
- **Is a stroke an accent?** In `ø`, `ł`, `đ`, `ħ` and `ŧ` it is, so `Lukasz` finds `Łukasz`. Other letters that Unicode doesn't split into a letter and a mark, such as `æ`, `œ`, `ð`, `þ` and `ɓ`, are letters of their own.

## Rules that must always hold
1. Serving a returning customer never costs me my place.
2. Being skipped for language never costs me my place.
3. A new visitor goes to the first free person in line who can serve them, and nobody else can take them.
4. A turn that I spent on someone who only wanted directions comes back, once, in the place that it had.
5. My customer comes back to me until the set days have passed without contact, and no longer. If the days have been changed, each contact counts with the number that was set at its time.
6. The shares of a sale are whole percentages that total exactly 100, and nobody with a claim is left out.
7. Whenever my place changes, the history says why, and nobody can rewrite the history or a sale.
8. No salesperson can hand me their visitor while I have an offer.
9. When I finish with someone and my own customer is still waiting, I'm not offered a stranger, unless I pass that customer again or an older claimant is offered them.
10. Being in contact with my customer never makes my claim lapse sooner.
11. A merge never costs me my place or a moment of a claim, and gives me no longer a claim than I had on either record.
12. After a merge, no turn of mine stays spent on any of that customer's visits but their first, and none comes back twice.
13. No merge or correction changes a recorded sale or event.
14. Whenever a manager has set a share of a sale that I'm in, my history says so.
15. When a manager sets a share, everyone in that sale gets at least 1%.
16. A search that found my customer before a merge still finds them after it.
17. Nobody can take a visitor who isn't offered to them, except a claimant taking back their own pass, and never from an older claimant.

## Other rules
- An offer isn't a reservation. It can move to someone else until it's claimed, as when a turn is restored, and it never times out. The desk passes for someone who doesn't come, which costs them the turn.
- A visitor waits for a busy speaker of their language. A claimant gets their customer whatever they speak.
- A returning visitor is always free, even if every claim on them has lapsed. The first in line greets them and stays first.
- Someone who is offered their own customer isn't offered a new visitor.
- Whenever a salesperson stops serving, because the visit ends or is handed over, their passes on their own waiting customers are forgotten, whether they or the desk made them. Other passes stand, and the history keeps every pass.
- A claimant who has passed, and isn't serving, can claim that visitor whenever they'd be offered them by relationship but for their own pass, and so can the desk for them. So they have to be on duty, and any older claimant has to be off duty, or have passed and not have the offer. Otherwise it's 409 `not_their_turn`.
  - It's a claim by relationship, in its cost and in the history, even if a new round has offered them the visitor by rotation.
  - It isn't an offer. Until they claim, the visitor can go to someone else, and they can be offered a stranger.
- Once everyone on duty has passed a visitor, they're all asked again. Nobody spends more than one turn on one visit.
- A restored turn is held as well as the ordinary place, and is used first. It outlasts a shift, and doesn't expire.
- Someone who holds a restored turn and is offered a visitor by rotation can't end their own shift (409 `has_offer`). They claim or pass first, or the desk ends it. If a pass leaves them with a restored turn and an offer, as it can when they're alone on duty, they're still refused.
- Whoever is serving may say that a visitor only wanted directions, and so may the desk. Once the visit has been handed over, even back to the first salesperson, only the desk may (403 `not_allowed`). An outcome can't be corrected.
- A visit for directions makes no new claim. It does renew one, since claiming the visitor does that before the outcome is known.
- Passes stay spent if the visitor leaves unserved.
- Shifts don't end by themselves. A break is the end of one and the start of another, so it goes to the back. Nobody's shift can end, and nobody can be dismissed, while they're serving.
- A handover's receiver has to be on duty and not serving (409 `unavailable`). If they're free but have an offer, on either basis, only the desk may make the handover (409 `has_offer`).
- Among those who get their first claim from one visit, the one who saw it through is the oldest.
- A day is 24 hours, and `claim_days` is 1 to 3,650. It starts at 30, and changing it moves no claim by itself. A follow-up renews a claim, but can't make one or revive one.
- After any contact, a claim lapses at the later of two times: when it would have anyway, and `claim_days` after this contact. The history gives that time. Nothing cuts a claim short, so one that was made while `claim_days` was 3,650 lasts ten years.
- A claim can lapse while its customer is in the showroom. If they're waiting, they then go to the next claimant or the next in line, and so does the credit.
- A dismissed salesperson keeps their claims until those lapse, and so their share of a sale. No follow-up can be logged for them. Their name is never used again.
- Anyone who is on file counts as returning, even if they only asked for directions before. A returning visitor whose name is on file has to be logged by id, so a namesake needs a fuller name.
- Searches, their order and both `on_file` checks ignore a name's case, the accents on its Latin letters and white space at its ends. They treat `ı` and `İ` as `i`, `ß` as `ss`, `’` as `'`, and any run of white space as one space. Names are shown as they were typed. Staff names and deal numbers aren't compared this way.
- A visitor who is logged by details, as new or as returning, gets 409 `on_file` if one customer has both that name and exactly that phone's digits. A phone without digits matches nothing.
- For `on_file`, a country code makes a different phone. So `+1 555 010 0100` can be logged beside `555 010 0100`, though a search for the shorter one finds both.
- A search by `name` matches from the start of a name, or from just after any white space or plain `-` in it. One by `phone` compares only the digits 0 to 9, and finds phones that end with them. Fewer than four gets 400, and so does an empty `phone`. Given both, both must match. Each customer appears once, with their own name and phone, in the order of that whole name.
- The desk's correction replaces a customer's name and phone, even if they then match someone else's, so leaving out `phone` removes it. If either differs at all, a `customer_changed` event gives the old and new values. It isn't a contact.
- A manager can merge a duplicate into a customer who is kept, with a reason. That can't be undone. It's refused, in this order, for an unknown id (404), two ids that mean one customer (409 `same_customer`), and two records that both have an open visit (409 `already_here`).
  - The kept customer keeps their name and phone, and takes the duplicate's phone only if they have none.
  - Every unlapsed claim on either record stays, with its time. Someone who has both keeps the later time and the older position. Claims on the record whose first visit came earlier count as older, and otherwise keep their order. A merge isn't a contact, and revives nothing.
  - All visits of both show the kept id and name. The earliest stays as it was logged, so if it's still waiting it can still cost a turn. The rest count as returning. Each turn that's still spent on those comes back in its old place, except to the dismissed, with a `turn_restored` event that gives the merge as its grounds.
  - If the customer is waiting, all passes on that visit are forgotten. If they're being served, that goes on.
  - The duplicate's id means the kept customer in every request, also after further merges.
  - The name and phone that the duplicate had at the merge count as the kept customer's too, also after corrections and further merges. Searches and `on_file` match any of a customer's names together with any of their phones. Nothing removes them.
  - A `customers_merged` event gives the reason, and both names and phones as they were. It's in the history of the customer and of everyone who then has a claim on them, and comes before the events for the turns.
  - The customer's history has both records' events, and so does a later sale's. Earlier events and sales read as before, with their `customer` ids and a sale's `history`. A `next` from before the merge goes on from the same event, through both records.
- A customer has one visit at a time. A sale can't be recorded while they're being served.
- Unless a manager sets the closer's share, credit is equal among those whose claim hasn't lapsed when the sale is recorded. It isn't weighted by time or by visits. A sale is final.
- With `closer_percent`, a whole number from 1 to 100, the salesperson in `closed_by` gets exactly that share, even if they have no claim or it's less than an equal one. The other claimants divide the rest equally, and odd points go to the oldest of their claims.
  - Any other value gets 400, including `null`, and so does `closer_percent` without `closed_by`.
  - If nothing else refuses the sale first, it gets 409 `share_too_large` if fewer points are left than there are other claimants, and 409 `no_other_claim` if points are left and there's no other claimant.
  - The `sold` event names the closer and says that the manager set their share, even if the shares come out equal. It also says if they had no claim.
  - Setting a share isn't a contact, and changes no claim and nobody's place.
- Shares are listed with the oldest claim first, and a closer who has no claim last.
- A sale that's refused records nothing, and leaves its deal's number free.
- If more than 100 people share a sale equally, those after the first 100 are listed with 0%.
- A sale doesn't end any claim. `closed_by` adds a salesperson to the split, and is needed if no claim is left. A deal's number is used once, whatever its case.
- A change of `claim_days` adds a `settings_changed` event, and a change of a salesperson's languages adds a `languages_changed` event, which is in their own history too. Each says who made it, and gives the old and new values. The same number adds none, nor do the same languages in any order or with repeats, and nor does hiring.
- Each reset of a password by a manager adds a `password_reset` event, which says who made it and whose password it was, and never shows the password. A salesperson's is in their own history too, even after their dismissal. A refused reset adds none, and nor does `PUT /password`.
- An owner who is added by starting with a new `OWNER_NAME` outranks every earlier owner, and can dismiss them or reset their password. An earlier owner can do neither to a later one. A name that has ever been on the staff adds nobody, and changes nobody's rank. Owners who were in the data before owners were ranked are equals, so neither can dismiss the other.
- Only an owner can dismiss a manager or reset a manager's password. A manager who sets someone's password could sign in as them until they change it. Nobody's job changes: hire them again under another name.
- A staff name has to be spelled as it was hired, except to log in. A filter by `Ann` finds nothing of `ann`'s. Language codes are matched exactly too, so `es` isn't `spa`.
- There can be 100 salespeople with 20 languages each, and 200 visits that haven't ended.
