# Showroom Turn Rotation

Car salespeople live on commission, so whose turn it is matters. This is an HTTP service that keeps track of that for one dealership. It decides which salesperson greets the next visitor, gives back turns that were lost unfairly, and divides the credit for a sale. Its history explains every turn.

## Running it

Build the server, and start it:

    stet build
    OWNER_NAME=meg OWNER_PASSWORD='a long password' tmp/main

The owner is the first manager, and those two settings are needed only the first time. `HOST` and `PORT` say where it listens (127.0.0.1:8080), and `DATA` where it saves (data/). To replace an owner, start with a new `OWNER_NAME` and a password. The new owner outranks every earlier one, and can dismiss them.

This example hires two salespeople, and takes a visitor through to a sale. Run it in another shell, on a server that has no data yet. It needs curl and Python 3.

    call() { curl -s -X "$1" "127.0.0.1:8080$2" -H "Authorization: Bearer $TOKEN" ${3:+--json} ${3:+"$3"}; }
    field() { python3 -c "import json, sys; print(json.dumps(json.load(sys.stdin)['$1']).strip('\"'))"; }

    TOKEN=$(curl -s 127.0.0.1:8080/login --json '{"name":"meg","password":"a long password"}' | field token)
    call POST /staff '{"name":"ann","password":"a password for ann","job":"salesperson","languages":["en"]}' > /dev/null
    call POST /staff '{"name":"bob","password":"a password for bob","job":"salesperson","languages":["en","es"]}' > /dev/null
    call PUT /staff/ann/shift
    call PUT /staff/bob/shift

    VISIT=$(call POST /visits '{"name":"Pat Doe","language":"es"}' | field id)
    call GET /visits/$VISIT | field offer

    call POST /visits/$VISIT/claim '{"salesperson":"bob"}' > /dev/null
    call POST /visits/$VISIT/handover '{"to":"ann"}' > /dev/null
    CUSTOMER=$(call POST /visits/$VISIT/end '{"outcome":"helped"}' | field customer)
    call POST /sales '{"deal":"D-1","customer":"'$CUSTOMER'"}' | field shares

It prints the offer, and then the shares:

    {"salesperson": "bob", "basis": "rotation", "skipped": [{"salesperson": "ann", "reason": "language"}]}
    [{"salesperson": "ann", "percent": 50}, {"salesperson": "bob", "percent": 50}]

Pat speaks Spanish, and so is offered to bob, while ann stays first in line. Since bob later hands Pat over to ann, both have helped, and each gets half of the sale.

## How it decides

*The desk* is the receptionists and the managers. It logs each visitor, who is then offered to one salesperson. An offer is *by relationship* if it sends a customer back to a *claimant*, who is someone with a claim on them, and *by rotation* if it follows the line.

- **The line.** A shift starts at the back, unless you hold a restored turn. Each visitor, in order of arrival, is offered to the first free salesperson who speaks their language, or to the first free one if no speaker is left to ask. Those who are skipped stay where they are.
- **Turns.** Claiming or passing a new visitor spends a turn, and sends you to the back. A returning visitor is free, and so are a handover and passing someone whose language you don't speak.
- **Restored turns.** If a visitor only wanted directions, every turn that was spent on them comes back in its old place. A manager can restore any other, with a reason. Someone who holds one can't end their own shift while they're offered a visitor by rotation. The service can't stop someone who steps out before the visitor is logged.
- **Claims.** Everyone who served a visit that ends as `helped` gets a claim on the customer. It lapses `claim_days` after their own last contact, which is a visit or a logged follow-up, unless an earlier contact gave it longer. A returning customer goes to the oldest claimant who is on duty, and waits if they're busy. If that claimant passes, or the desk does for them, they're asked again when they next finish with someone. While they're free they can also just claim the customer, unless an older claimant has the offer.
- **Credit.** Those with a claim share a sale equally, and odd points go to the oldest claims, as in 34, 33 and 33. A manager can instead set the share of whoever closed the sale, claim or no claim. The other claimants then divide the rest in the same way, and each one's history says that the share was set. It has to leave each of them at least 1% (409 `share_too_large`), and if there's no other claimant it has to be 100 (409 `no_other_claim`).
- **Duplicates.** The desk finds a customer by any word of their name or the end of their phone, and can't log the same name and phone twice. Case, accents on Latin letters, spacing, and `’` for `'` make no difference to a name. Other spellings do, so `Mueller` doesn't find `Müller`, and nor are accents ignored in other alphabets. The check needs exactly the same digits, so a phone with a country code counts as different from the same one without. If someone is logged twice anyway, a manager merges the records, which can't be undone. The claims on both stay, and the turns that were spent on all but the first visit come back. The duplicate's name and phone go on finding the customer, and count for `on_file`. That doesn't hold for merges made by a release that didn't keep them: those duplicates' details are only in the history. Merge before the sale, since a recorded sale never changes.

NOTES.md has the rules that must always hold, and the finer ones.

## Routes

Bodies are JSON, and `?` marks an optional field. All staff may read everything. An error looks like `{"error":"not_their_turn","message":"…"}`. Send an `idempotency-key` header to make a write safe to retry.

| Route | Who | Body, or what it shows |
|-|-|-|
| `POST /login` | anyone | `name`, `password`. Send the reply's `token` as a bearer token |
| `POST /logout` | all staff | |
| `PUT /password` | all staff | `old_password`, `new_password` |
| `GET /staff` | all staff | Everyone, with their jobs |
| `POST /staff` | managers | `name`, `password`, `job` (`manager`, `receptionist` or `salesperson`), and a salesperson's `languages` |
| `DELETE /staff/:name` | managers | Dismisses them |
| `PUT /staff/:name/languages` | managers | `languages`, as codes such as `es` |
| `PUT /staff/:name/password` | managers | `password` |
| `PUT`, `DELETE /staff/:name/shift` | that salesperson, the desk | Starts or ends a shift. Only the desk can end it for someone who is up with a restored turn |
| `GET /rotation` | all staff | The line, from first to last |
| `POST /visits` | the desk | `language`, and either a `customer` id or `name`, `phone?` and `is_returning?` |
| `GET /visits`, `/visits/:id` | all staff | Those in the showroom, or any one visit. Its `offer` says who is up |
| `POST /visits/:id/claim`, `/pass` | that salesperson, the desk | `salesperson` |
| `POST /visits/:id/handover` | whoever is serving, the desk | `to`. Only the desk can hand over to someone who has an offer |
| `POST /visits/:id/end` | whoever is serving, the desk | `outcome`: `helped`, `directions` or `left` (before being served). After a handover, only the desk can say `directions` |
| `POST /visits/:id/restore` | managers | `salesperson`, `reason` |
| `GET /customers`, `/customers/:id` | all staff | Customers and their claims. Filter by the start of any word of a `name`, and by the last four or more digits of a `phone` |
| `PUT /customers/:id` | the desk | `name`, `phone?`. Replaces both |
| `POST /customers/:id/merge` | managers | `duplicate`, `reason`. The customer in the path is kept, and the duplicate's id means them from then on |
| `POST /customers/:id/contacts` | that salesperson, the desk | `salesperson`, who has followed up |
| `GET`, `PUT /settings` | managers, to change | `claim_days` |
| `POST /sales` | managers | `deal`, `customer`, `closed_by?`, and with it `closer_percent?`, from 1 to 100. Replies with the `shares` and the buyer's `history` |
| `GET /sales`, `/sales/:id` | all staff | Sales, newest first. Filter by `salesperson` |
| `GET /history` | all staff | Events, newest first, including corrections, merges, resets of passwords, and changes of `claim_days` and of languages. Filter by one of `salesperson`, `visit` or `customer` |
| `GET /healthz` | anyone | Whether it's up |

Filters go in the query string. Customers, sales and history come in pages: pass a reply's `next` as `from`, and `limit` for up to 200 items.

## Known limits

- A restart with the same `OWNER_NAME` logs a warning that no working admin has that name, even when that owner works. Don't follow its advice to give a new name, which adds an owner who outranks the real one.
- An unknown filter in a query is ignored, so `GET /sales?deal=D-1` lists every sale.
- Hiring isn't in the history, and nor is dismissing anyone but a salesperson.
- A visit's language can't be corrected, and a mistyped code, such as `sp` for `es`, is accepted.

## What's proved

`stet prove` proves everything in this section. The numbers are those of the rules in NOTES.md. *On every route* means that no request can break the promise, even through a route that's added later. All of those but the one on passwords are checked again as data is saved. Any other promise is proved just of the function that does the action.

1. **Returning customers.** On every route, you lose a place only by spending a turn, starting a shift or being dismissed, and no turn is spent on a visitor who was on file or was logged as returning.
2. **Being skipped.** Claiming or passing changes nobody else's place. A handover changes nobody's, and nor does passing a visitor whose language you don't speak.
3. **The line.**
   - It has just those on duty, in order of place. On every route, a new shift or a move to the back puts you behind everyone, apart from any restored turn.
   - A visitor whom no claimant can take is offered as "The line" says above. You're free unless you're serving, or are offered your own customer or an earlier visitor. Once you've passed, you aren't asked again until everyone on duty has.
   - Whoever has the offer can pass, or claim if they aren't serving. Nobody else can, except that a claimant who has passed can claim while on duty and not serving. Every older claimant then has to be off duty, or have passed and not have the offer.
4. **Restored turns.**
   - Claiming a new visitor, or passing one whose language you speak, spends your next turn, unless you've already spent one on that visit.
   - The desk can end any open visit as `directions`, which gives back each turn that's saved with it, in its old place, except to the dismissed. No other outcome restores one. On every route, only a spent turn is restored, and only once.
   - You can't end your own shift while you hold a restored turn and an offer by rotation.
5. **Claims.**
   - A customer is offered to the oldest claimant who is on duty and hasn't passed. A lapsed claim doesn't count.
   - Ending a visit as `helped` is a contact for just those who served it. Claiming, receiving a handover and following up renew a claim, and never make one. A contact keeps the claims in order, and puts a new one last. The claim then lasts for at least `claim_days`, and its event says until when.
   - On every route, no claim lapses sooner than it would have. Apart from a merge, only its own salesperson's recorded contact makes or lengthens one, to exactly `claim_days` from then.
6. **Credit.**
   - A sale's shares are whole percentages that total 100. It lists just the claimants, once each and oldest first, and then a closer who has no claim.
   - A set share is exactly what the manager said, and on every route it leaves everyone at least 1%. It's refused for its size only if the rest can't be divided that way. Other shares differ by one point at most, in favor of older claims, so if more than 100 people share equally the youngest get 0%.
   - A sale changes no claim or place, and one that's refused changes nothing.
7. **The history.**
   - On every route, each change of your place adds an event that names you and the move, though for several turns that a merge restores, the proof promises just one. No event tells of a move that didn't happen, or gives a false cost for a claim or a pass.
   - On every route, events and sales are never rewritten, and no password is reset without a `password_reset` event.
   - A sale's event has its shares, is for everyone who is listed, and names anyone whose share was set.
8. **Handovers.** On every route, no salesperson hands a visitor to someone who has an offer. After a handover, only the desk may say `directions`.
9. **Waiting customers.** On every route, whoever stops serving is left with no pass on a waiting customer of their own. Ending or handing over a visit forgets no other pass on those still waiting. Until you pass that customer, you're offered nobody by rotation, unless an older claimant is offered them.
10. **Merges.**
    - Two different customers can be merged unless both have an open visit. The kept one keeps their name and any phone, and gets every visit. All but the first count as returning, one that's waiting loses its passes, and one that's being served goes on.
    - Each claim lapses at the later of its two times. Those on the record with the first visit are older, and otherwise they keep their order. The merge's event names just those who then have a claim.
    - Nobody loses a place. Just the turns that are still spent on later visits come back, once each, in their old places, except to the dismissed.
    - On every route, only a merge removes a customer or changes whom an id means, and it leaves no visit or id leading to the duplicate.
11. **Searches.** A merge saves the duplicate's name and phone with the kept customer, along with those from earlier merges.

The proofs assume that the store does what its authors say, and they cover calls that don't panic. A panic saves nothing. They say nothing of rows that were saved before a rule was added.

## What's only tested

`stet test --scripts` tests these, and no proof covers them. A number is that of the rule whose proof stops short.

- Visits' ids follow the order of arrival, and the proofs go by id to tell which came first (3 and 10).
- Nobody ties for a place, and a pass leaves colleagues' passes alone until a new round (3).
- Other actions leave passes, spent turns, the order of claims and a duplicate's details alone. So a spent turn is still saved when it's due back, and a forgotten pass stays forgotten (3, 4, 5, 9 and 11).
- Several claims that come from one visit are in the right order (5).
- The history has the right words, actors, skips and grounds, and its filters and pages show each event to the right people. It records changes of `claim_days` and languages, names whose password was reset, and leaves out a refused reset (7).
- Each route takes a duplicate's id to mean the kept customer, and an earlier sale shows the same events after a merge (7 and 10).
- Searches and `on_file` find the right customers, also after corrections and merges (1 and 11). Recognizing a visitor is still up to the desk.
- Each route admits the right staff, passes on what it was sent, and gives the right reply. That includes every refusal that the last section doesn't name, and all of their codes.
- A new owner outranks the earlier ones.
- Requests that race take effect one at a time. A crash or a disk failure loses nothing that was acknowledged, and a retry with the same `idempotency-key` does nothing twice.

The tests also compare the showroom with a plain model on random steps, and searches with a plain list on random names.

Five more rules aren't proved, but are checked on every change before it's saved. A name always means the same person, a salesperson serves one visitor at a time, a customer has one open visit, and a deal's number is used once. A dismissed salesperson has no more contacts, except as a visit that they served ends.
