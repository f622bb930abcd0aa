# Reviews

## 2027-01-08, at 9332753

**No bug was found.**

### What was tried
- A separate model, written from NOTES.md, against the built server: 16 runs of 2,500 random steps, with restarts. The two agreed on what's accepted, the line, the offers, the claims' order, the shares with and without `closer_percent`, and pages of history across merges. Earlier sales read as before.
- Odd values of `closer_percent`, misspelled and repeated fields, staff names with `%`, `?` and spaces, and searches in Greek, Turkish, Chinese and Korean.
- Strangers, dismissed staff, repeats with one `idempotency-key` across a restart, and 30 races each for one arrival, one visitor and one deal.
- On a simulated clock, claims that lapse while the customer waits, and before a merge and a sale.
- A second server on the same data, which is refused. A data file that's cut short is refused, or is read up to the cut with a line in the log.
- 20,000 customers, 4,000 sales, and 500 merges into one record. The slowest request that was timed took 15 ms, a restart took 0.5 s, and memory peaked at 48 MB.

### For the owner to decide
Each of these was seen, and could cost a salesperson money or a turn. All but the first follow from a rule in NOTES.md or README.md.

1. **Should accents count in a name?** They do, and no page says so. With `José Ruiz` on file as ann's customer, a search for `Jose Ruiz` finds nobody. He can then be logged again with the same phone, even as returning. He went to bob, who got 100% of the sale. The same happens with `Ayşe Yıldız` and `AYŞE YILDIZ`, since "in any case" doesn't pair Turkish `ı` with `I`. A country code on the phone gets a new visitor past `on_file` too, which the owner has already accepted.
2. **Should a mistyped sale be correctable?** `closer_percent` 5, meant as 50, was recorded as 95% and 5%. Sending the deal again with 50 gets 409 `duplicate_deal`. So the record can't be made to match what's paid, which is what the last ticket was for.
3. **Should a merge of the wrong two people be undoable?** After one, each one's salesperson had a claim on both, and the next sale was split 50% and 50%.
4. **Should a manager be able to end a claim?** One that was made while `claim_days` was 3000, a slip for 30, runs until 2035. It outlasted both the correction and the salesperson's dismissal, and she still got 100% of the sale. A salesperson can also keep a claim for ever by logging her own follow-ups, which nobody confirms.
5. **Should a claim lapse while its customer is waiting for that salesperson?** Ann's customer came an hour before her claim lapsed, and waited since she was busy. Two hours later he was offered to cy, who got 100% of the sale.
6. **Should a password reset be in the history?** A manager reset bob's password, signed in as him and passed a visitor, which used up his restored turn. The history says that bob did it, and shows no reset.
7. **Should a wrong `directions` be correctable?** After one, `helped` gets 409 `ended`. The salesperson keeps the restored turn, and has no claim on the buyer.
8. **Should a restored turn outlast a break?** Someone who holds one can step out before a visitor is logged, let a colleague take them, and come back first in line.
9. **The two open questions in NOTES.md** behave as it says. `closer_percent` 99 leaves the younger of two other claimants with 0%, and 50 for a sole claimant gets 409 `no_other_claim`.

### Also noticed
A restart with the same `OWNER_NAME` logs "WARNING: no working admin has the admin's name … To add an admin, give a new name", though that owner works as before. It isn't counted as a bug, since it's only a line in the server library's log. But someone who follows its advice adds an owner who outranks the real one.
