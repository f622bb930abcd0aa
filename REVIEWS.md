# Reviews

## 2027-01-08, at 9332753

**No bug was found.**

### What was tried
- A separate model, written from NOTES.md, against the built server: 16 runs of 2,500 random steps, with restarts. The two agreed on what's accepted, the line, the offers, the claims' order, the shares with and without `closer_percent`, and pages of history across merges. Earlier sales read as before.
- Odd values of `closer_percent`, misspelled and repeated fields, staff names with `%`, `?` and spaces, and searches in Greek, Turkish, Chinese and Korean.
- Strangers, dismissed staff, repeats with one `idempotency-key` across a restart, and 30 races each for one arrival, one visitor and one deal.
- On a simulated clock, claims that lapse while the customer waits, and before a merge and a sale.
- A second server on the same data, which is refused. A data file that's cut short is refused, or is read up to the cut with a line in the log.
- 20,000 customers, 4,000 sales, and 500 merges into one record. The slowest request that was timed took 15 ms, a restart took 0.5 s, and memory peaked at 48 MB.

### For the owner to decide
Each of these was seen, and could cost a salesperson money or a turn. All but the first follow from a rule in NOTES.md or README.md.

1. **Should accents count in a name?** They do, and no page says so. With `José Ruiz` on file as ann's customer, a search for `Jose Ruiz` finds nobody. He can then be logged again with the same phone, even as returning. He went to bob, who got 100% of the sale. The same happens with `Ayşe Yıldız` and `AYŞE YILDIZ`, since "in any case" doesn't pair Turkish `ı` with `I`. A country code on the phone gets a new visitor past `on_file` too, which the owner has already accepted.
2. **Should a mistyped sale be correctable?** `closer_percent` 5, meant as 50, was recorded as 95% and 5%. Sending the deal again with 50 gets 409 `duplicate_deal`. So the record can't be made to match what's paid, which is what the last ticket was for.
3. **Should a merge of the wrong two people be undoable?** After one, each one's salesperson had a claim on both, and the next sale was split 50% and 50%.
4. **Should a manager be able to end a claim?** One that was made while `claim_days` was 3000, a slip for 30, runs until 2035. It outlasted both the correction and the salesperson's dismissal, and she still got 100% of the sale. A salesperson can also keep a claim for ever by logging her own follow-ups, which nobody confirms.
5. **Should a claim lapse while its customer is waiting for that salesperson?** Ann's customer came an hour before her claim lapsed, and waited since she was busy. Two hours later he was offered to cy, who got 100% of the sale.
6. **Should a password reset be in the history?** A manager reset bob's password, signed in as him and passed a visitor, which used up his restored turn. The history says that bob did it, and shows no reset.
7. **Should a wrong `directions` be correctable?** After one, `helped` gets 409 `ended`. The salesperson keeps the restored turn, and has no claim on the buyer.
8. **Should a restored turn outlast a break?** Someone who holds one can step out before a visitor is logged, let a colleague take them, and come back first in line.
9. **The two open questions in NOTES.md** behave as it says. `closer_percent` 99 leaves the younger of two other claimants with 0%, and 50 for a sole claimant gets 409 `no_other_claim`.

### Also noticed
A restart with the same `OWNER_NAME` logs "WARNING: no working admin has the admin's name … To add an admin, give a new name", though that owner works as before. It isn't counted as a bug, since it's only a line in the server library's log. But someone who follows its advice adds an owner who outranks the real one.

## 2027-01-08, a second review, at 48aad57

**No bug was found.** This review looked where the one above didn't.

### What was tried
- **Upgrades.** Five earlier releases (c6ade58, e3dd76c, 1ddab28, ffee921 and aea513c) were built and given random work. Today's program then opened each one's data, after a stop and after a kill, and data that had been through all five. The line, offers, customers, history and sales read as before. Old sales and old `next` values were still right after merges, and a new owner outranked the old one. Going back to ffee921 was refused, and the data still opened afterward.
- **Searches** by name and phone against a plain filter, in pages of 1, 3 and 200, before and after corrections and merges. Also pages of identical 200-character names in several scripts.
- **Accounts.** Each restricted write by a job that may not make it, 26 odd staff names, a password reset for someone dismissed, and one `idempotency-key` with another caller, path or body.
- **Kills while busy.** Eight callers recorded 5,063 sales through 15 kills, retrying with their keys. Each sale and its event was saved exactly once.
- **Data behind a link,** which works, and **data replaced while in use,** which makes writes get 503. When the whole folder was swapped, one more write was accepted first, and it was in the folder that had been moved away.
- **The busiest showroom:** 100 salespeople, 200 waiting visitors and 13,281 passes, and then a chain of 199 merges that restored 13,182 turns. The slowest request that was timed took 39 ms, and memory peaked at 63 MB.
- The example in README.md.

### For the owner to decide
Each of these was seen, and none breaks a rule in NOTES.md or README.md. The numbers go on from the list above.

10. **Should a handover earn a full share?** ann's customer came back on her day off. bob handed him to cyd, cyd to dee, and dee back to bob, within a second and without the desk. ann's share fell from 50% to 25%. A manager can set one share, but can't leave a claimant out.
11. **Should spacing and the kind of apostrophe count in a name?** They do, as accents do in question 1. With `Sean O’Brien` on file, as a phone's keyboard may type it, a search for `Sean O'Brien` finds nobody. He was logged again as returning, with the same phone, and bob got 100% of ann's customer's sale. Two spaces between `Maria` and `Lopez` did the same.
12. **Should a merged duplicate's phone still find the customer?** Maria Lopez was logged with `555 0100` and with `555 0177`, and merged. A search for `0177` then found nobody, and she was accepted as new with that phone again. ann got none of that sale.
13. **Should someone who is free be able to take back a pass on their own customer?** The desk passed for ann while she wasn't serving, as it would if she had stepped away. Her customer then waited with no offer, while her claim got 409 `not_their_turn` and she was offered a later stranger. bob got 50% of the sale. Even when everyone has passed, the new round starts with the first in line, and not with the claimant.
14. **Should a salesperson be able to wait at the front by leaving a visit open?** ann left a returning visitor's visit open while three new visitors went to others. She ended it once a fourth was offered to cyd, and that offer moved to her.
15. **Should a visit's language be correctable?** The desk has to end the visit and log the visitor again, and with the same name and phone they can only be returning. So cyd got a new buyer and kept her place. A mistyped code, such as `sp` for `es`, is accepted, and the visitor is offered to someone who doesn't speak Spanish.
16. **Should a merge treat a visit that was logged twice as one?** It goes by which entry came first. Where the desk ended the first as `left`, ann got back the turn that she had spent on the second, so a new buyer cost nobody a turn. Where the first was still waiting, and bob had helped the second as returning, the history then said "bob held the relationship, claimed the visitor and went to the back".
17. **Should hiring a manager be in the history, or be left to an owner?** max, a manager, hired another manager with a password that he chose. After the owner dismissed max, that account recorded a sale. `GET /staff` lists it, but the history shows neither who hired it nor max's dismissal.
18. **Should an unknown filter be refused?** It's ignored, so `GET /sales?customer=…`, `?deal=…` and a misspelled `?salesperson=` all list every sale, with no warning.
