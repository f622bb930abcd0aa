# Showroom Turn Rotation

An HTTP service for one car dealership. It decides which salesperson greets the next visitor, gives back turns that were lost unfairly, and divides the credit for a sale. Its history explains every turn.

## Running it

    stet build
    OWNER_NAME=meg OWNER_PASSWORD='a long password' tmp/main

The owner is the first manager, and those two settings are needed only the first time. To replace an owner, start with a new `OWNER_NAME` and a password: the new owner outranks every earlier one, and can dismiss them. `HOST` and `PORT` say where it listens (127.0.0.1:8080), and `DATA` where it saves (data/).

In another shell, hire a salesperson and take a visitor through to a sale:

    field() { python3 -c "import json, sys; print(json.load(sys.stdin)['$1'])"; }
    call() { curl -s -X "$1" "127.0.0.1:8080$2" -H "Authorization: Bearer $TOKEN" ${3:+--json} ${3:+"$3"}; }

    TOKEN=$(curl -s 127.0.0.1:8080/login --json '{"name":"meg","password":"a long password"}' | field token)
    call POST /staff '{"name":"ann","password":"another password","job":"salesperson","languages":["en","es"]}'
    call PUT /staff/ann/shift
    VISIT=$(call POST /visits '{"name":"Pat Doe","language":"es"}' | field id)
    call POST /visits/$VISIT/claim '{"salesperson":"ann"}'
    CUSTOMER=$(call POST /visits/$VISIT/end '{"outcome":"helped"}' | field customer)
    call POST /sales '{"deal":"D-1","customer":"'$CUSTOMER'"}'

## How it decides

- **The line.** A shift starts at the back, unless you hold a restored turn. Each visitor, in order of arrival, is offered to the first free salesperson who speaks their language, or to the first free one if no speaker is left to ask. Those who are skipped stay where they are.
- **Turns.** Claiming or passing a new visitor spends a turn, and sends you to the back. A returning visitor is free, and so are a handover and passing someone whose language you don't speak.
- **Restored turns.** If a visitor only wanted directions, every turn that was spent on them comes back in its old place. A manager can restore any other, with a reason. Someone who holds one can't end their own shift while they're offered a visitor by rotation. The service can't stop someone who steps out before the visitor is logged.
- **Claims.** Everyone who served a visit that ends as `helped` gets a claim on the customer. It lapses `claim_days` after their own last contact, which is a visit or a logged follow-up, unless an earlier contact gave it longer. A returning customer goes to the oldest claimant who is on duty, and waits if they're busy. If that claimant passes, or the desk does for them, they're asked again when they next finish with someone. While they're free they can also just claim the customer, unless an older claimant has the offer.
- **Credit.** Those with a claim share a sale equally, and odd points go to the oldest claims, as in 34, 33 and 33. A manager can instead set the share of whoever closed the sale, claim or no claim. The other claimants then divide the rest in the same way, and each one's history says that the share was set. It has to leave each of them at least 1% (409 `share_too_large`), and if there's no other claimant it has to be 100 (409 `no_other_claim`).
- **Duplicates.** The desk finds a customer by any word of their name or the end of their phone, and can't log the same name and phone twice. Case, accents on Latin letters, spacing, and `’` for `'` make no difference to a name. Other spellings do, so `Mueller` doesn't find `Müller`, and nor are accents ignored in other alphabets. The check needs exactly the same digits, so a phone with a country code counts as different from the same one without. If someone is logged twice anyway, a manager merges the records, which can't be undone. The claims on both stay, and the turns that were spent on all but the first visit come back. The duplicate's name and phone go on finding the customer, and count for `on_file`. That doesn't hold for merges made by a release that didn't keep them: those duplicates' details are only in the history. Merge before the sale, since a recorded sale never changes.

NOTES.md has the rules that must always hold, and the finer ones.

## Routes

Bodies are JSON, and `?` marks an optional field. *The desk* is the receptionists and the managers. All staff may read everything. An error looks like `{"error":"not_their_turn","message":"…"}`. Send an `idempotency-key` header to make a write safe to retry.

| Route | Who | Body, or what it shows |
|-|-|-|
| `POST /login` | anyone | `name`, `password`. Send the reply's `token` as a bearer token |
| `POST /logout` | all staff | |
| `PUT /password` | all staff | `old_password`, `new_password` |
| `GET /staff` | all staff | Everyone, with their jobs |
| `POST /staff` | managers | `name`, `password`, `job` (`manager`, `receptionist` or `salesperson`), and a salesperson's `languages` |
| `DELETE /staff/:name` | managers | Dismisses them |
| `PUT /staff/:name/languages` | managers | `languages`, as codes such as `es` |
| `PUT /staff/:name/password` | managers | `password` |
| `PUT`, `DELETE /staff/:name/shift` | that salesperson, the desk | Starts or ends a shift. Only the desk can end it for someone who is up with a restored turn |
| `GET /rotation` | all staff | The line, from first to last |
| `POST /visits` | the desk | `language`, and either a `customer` id or `name`, `phone?` and `is_returning?` |
| `GET /visits`, `/visits/:id` | all staff | Those in the showroom, or any one visit. Its `offer` says who is up |
| `POST /visits/:id/claim`, `/pass` | that salesperson, the desk | `salesperson` |
| `POST /visits/:id/handover` | whoever is serving, the desk | `to`. Only the desk can hand over to someone who has an offer |
| `POST /visits/:id/end` | whoever is serving, the desk | `outcome`: `helped`, `directions` or `left` (before being served). After a handover, only the desk can say `directions` |
| `POST /visits/:id/restore` | managers | `salesperson`, `reason` |
| `GET /customers`, `/customers/:id` | all staff | Customers and their claims. Filter by the start of any word of a `name`, and by the last four or more digits of a `phone` |
| `PUT /customers/:id` | the desk | `name`, `phone?`. Replaces both |
| `POST /customers/:id/merge` | managers | `duplicate`, `reason`. The customer in the path is kept, and the duplicate's id means them from then on |
| `POST /customers/:id/contacts` | that salesperson, the desk | `salesperson`, who has followed up |
| `GET`, `PUT /settings` | managers, to change | `claim_days` |
| `POST /sales` | managers | `deal`, `customer`, `closed_by?`, and with it `closer_percent?`, from 1 to 100. Replies with the `shares` and the buyer's `history` |
| `GET /sales`, `/sales/:id` | all staff | Sales, newest first. Filter by `salesperson` |
| `GET /history` | all staff | Events, newest first, including corrections, merges, resets of passwords, and changes of `claim_days` and of languages. Filter by one of `salesperson`, `visit` or `customer` |
| `GET /healthz` | anyone | Whether it's up |

Filters go in the query string. Customers, sales and history come in pages: pass a reply's `next` as `from`, and `limit` for up to 200 items.

## Known limits

- A restart with the same `OWNER_NAME` logs a warning that no working admin has that name, even when that owner works. Don't follow its advice to give a new name, which adds an owner who outranks the real one.
- An unknown filter in a query is ignored, so `GET /sales?deal=D-1` lists every sale.
- Hiring isn't in the history, and nor is dismissing anyone but a salesperson.
- A visit's language can't be corrected, and a mistyped code, such as `sp` for `es`, is accepted.

## What's proved

These follow the rules in NOTES.md. One that says *on every route* is proved of every request, covers routes that are added later, and is checked again whenever data is saved. Each of the rest is proved just of the action that it names, in the function that the route calls.

An offer is *by relationship* if it sends a customer back to a claimant, and *by rotation* if it follows the line.

1. **Returning customers.** On every route, a salesperson loses a place only by spending a turn, starting a shift or being dismissed, and no turn is spent on a visitor who was already on file or was logged as returning. Recognizing someone is up to the desk.
2. **Being skipped.** Claiming or passing a visitor changes nobody else's place. A handover changes nobody's, and nor does passing a visitor whose language you don't speak.
3. **The line.**
   - It has just those on duty, in order of place. On every route, starting a shift or going to the back gives you a place behind everyone's, apart from any restored turn that you hold. That no two people ever tie is only tested.
   - A visitor whom no claimant can take is offered to the first in line who suits them and is free, and waits only if there's nobody like that.
     - You *suit* them if you speak their language, or if no speaker is left to ask. Once you've passed, you aren't asked again until everyone on duty has.
     - You're *free* unless you're serving, or are offered your own customer or an earlier visitor.
   - Nobody is offered a visitor by rotation while they're serving or have any other offer.
   - Whoever is offered a visitor can pass, or claim them if they aren't serving, and nobody else can do either, with one exception.
   - A claimant who has passed can claim their customer if they're on duty and not serving, and every older claimant is off duty, or has passed and isn't offered them again. Its event is that of a claim by relationship. Nobody takes a customer who is offered to another claimant, except with an older claim.
   - A pass is remembered. That it leaves colleagues' passes as they were, until a new round starts, is only tested.
   - On every route, whoever stops serving is left with no pass on a waiting customer of their own. Ending a visit or handing it over forgets no other pass.
   - Someone who hasn't passed a waiting customer of their own is offered nobody by rotation, unless an older claimant is offered that customer.
   - On every route, no salesperson hands a visitor to someone who has an offer.
4. **Restored turns.**
   - Claiming a new visitor, or passing one whose language you speak, spends your next turn unless you've already spent one on them. The turn is saved with the visit, along with the place that it had.
   - The desk can end any open visit as `directions`, and its salesperson can unless it has been handed over. Each turn that's saved with it then comes back in that place, to everyone who hasn't been dismissed. Nobody else gets one, and no other outcome restores one.
   - On every route, only a turn that was spent can be restored, and only once.
   - A salesperson may not end their own shift while they hold a restored turn and are offered a visitor by rotation.
5. **Claims.**
   - A customer is offered to the oldest claimant who is on duty and hasn't passed, and nobody is offered them by relationship once their own claim has lapsed.
   - On every route, no claim lapses sooner than it would have. One is made or lengthened only by a contact of its own salesperson's that the history records, and it then lasts for exactly `claim_days`. The only exception is a merge, which brings a duplicate's claims to the kept customer with their times.
   - After a contact, a claim lapses at the later of when it would have and `claim_days` from then, and the contact's event has that time.
   - Ending a visit as `helped` is a contact for just those who served it. Claiming a visitor, receiving a handover and following up renew a claim, and never make one. A pass and the other outcomes change no claim.
   - A contact leaves the claims in their order, and a new claim is the youngest. The order of several that come from one visit is only tested.
6. **Credit.**
   - A sale's shares are whole percentages that total 100. Just those who have a claim are listed, once each and oldest first, and then anyone else whom the manager named.
   - A closer whose share the manager set gets exactly that. All other shares differ by one point at most. The odd points go to the oldest claims, so if more than 100 people share equally the youngest get 0%.
   - On every route, everyone gets at least 1% of a sale whose event says that a share was set. A share is refused for its size only if the rest can't be divided that way.
   - The sale's event has those shares, is for everyone who is listed, and records whose share was set, if anyone's was. The rest of what it says, such as that a closer had no claim, is only tested. So is that each one's history then shows it.
   - A sale changes no claim and nobody's place, and one that's refused changes nothing.
7. **The history.** On every route:
   - Whenever a salesperson joins or leaves the line, is dismissed, goes to the back, uses a restored turn or gets one back, the same change adds an event that names them and that move. If a merge gives someone several turns back, the proof promises just one event.
   - No event tells of such a move that didn't happen. An event for a claim or a pass gives the true cost, one for a new shift says whether a restored turn is held, and one for a spent or restored turn is on that turn's visit.
   - The history and the sales are never rewritten.
   - A password is reset only in a change that has recorded a `password_reset` event. That the event names the right people, and that a refused reset leaves none, is only tested. Unlike the rest, this isn't checked again as data is saved.
8. **Merges.**
   - Two different customers can be merged unless both have an open visit. The kept one keeps their name and any phone, and no other customer changes.
   - The duplicate's name and phone are saved with the kept customer, as are those from either one's earlier merges. That searches and `on_file` then find them, and that other actions leave them alone, is only tested.
   - Each claim then lapses at the later of its times on the two records. Those on the record that had the first visit are older, and otherwise they keep their order.
   - Every visit of both is the kept customer's, and all but the first are returning. One that's waiting has no passes left, and one that's being served goes on.
   - Nobody loses a place. Each turn that's still spent on a later visit comes back once, in its old place, to everyone who hasn't been dismissed. No other visit's turn does.
   - The merge's event names just those who then have a claim.
   - On every route, only a merge removes a customer or changes whom an id means, and it leaves no visit or id leading to the duplicate. That each route looks an id up that way is only tested, and so is that an earlier sale shows the same events afterward.

**The proofs assume** that the store does what its authors say, and they cover calls that don't panic. A panic saves nothing. They say nothing of rows that were saved before a rule was added.

**Checked on every change:** a name always means the same person, a salesperson serves one visitor at a time, a customer has one open visit, a deal's number is used once, and a dismissed salesperson has no more contacts, except as a visit that they served ends.

**Only tested:**
- That other actions leave a visitor's passes, a spent turn and the order of claims alone. So it's only tested that a spent turn is still saved when it's due to come back, and that a forgotten pass stays forgotten.
- That visits' ids follow the order of arrival. The proofs go by id to tell which visit was earlier or first.
- Which arrivals, shifts, handovers, endings and sales are accepted or refused, beyond what's said above. That includes refusing a sale while its buyer is being served, and the code that each refusal has.
- Who may use each route, that a route passes on the values that it was sent, and the replies.
- The history's wording and filters, who it says acted, its account of skips and of the grounds for a restored turn, and its events for `claim_days` and languages.
- Searches, `on_file`, corrections, the pages of a merged history, and that a new owner outranks the earlier ones.
- Requests that race, and recovery from crashes and disk failures.

The showroom's functions are also compared with a plain model, on random steps that include refused ones, dismissals, changes of settings, corrections, merges, and salespeople's own handovers, endings and ends of shifts. It checks each refusal's code, the line, the offers, the claims, the customers and their visits, the shares, and what the history says of the back of the line. Searches, their order and `on_file` are compared with a plain list of customers, through the routes, on random names that are retyped, corrected and merged.
