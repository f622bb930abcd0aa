# Showroom Turn Rotation

An HTTP service for one car dealership. It decides which salesperson greets the next visitor, gives back turns that were lost unfairly, and divides the credit for a sale. Its history explains every turn.

## Running it

    stet build
    OWNER_NAME=meg OWNER_PASSWORD='a long password' tmp/main

The owner is the first manager, and those two settings are needed only the first time. `HOST` and `PORT` say where it listens (127.0.0.1:8080), and `DATA` where it saves (data/).

In another shell, hire a salesperson and take a visitor through to a sale:

    field() { python3 -c "import json, sys; print(json.load(sys.stdin)['$1'])"; }
    call() { curl -s -X "$1" "127.0.0.1:8080$2" -H "Authorization: Bearer $TOKEN" ${3:+--json} ${3:+"$3"}; }

    TOKEN=$(curl -s 127.0.0.1:8080/login --json '{"name":"meg","password":"a long password"}' | field token)
    call POST /staff '{"name":"ann","password":"another password","job":"salesperson","languages":["en","es"]}'
    call PUT /staff/ann/shift
    VISIT=$(call POST /visits '{"name":"Pat Doe","language":"es"}' | field id)
    call POST /visits/$VISIT/claim '{"salesperson":"ann"}'
    CUSTOMER=$(call POST /visits/$VISIT/end '{"outcome":"helped"}' | field customer)
    call POST /sales '{"deal":"D-1","customer":"'$CUSTOMER'"}'

## How it decides

- **The line.** A shift starts at the back. Each visitor, in order of arrival, is offered to the first free salesperson who speaks their language, or to the first free one if no speaker is left to ask. Those who are skipped stay where they are.
- **Turns.** Claiming or passing a new visitor spends a turn, and sends you to the back. A returning visitor is free, and so are a handover and passing someone whose language you don't speak.
- **Restored turns.** If a visitor only wanted directions, every turn that was spent on them comes back in its old place. A manager can restore any other, with a reason.
- **Claims.** Everyone who served a visit that ends as `helped` gets a claim on the customer. It lapses `claim_days` after their own last contact, which is a visit or a logged follow-up. A returning customer goes to the oldest claimant who is on duty, and waits if they're busy.
- **Credit.** Those with a claim share a sale equally, and odd points go to the oldest claims, as in 34, 33 and 33.

NOTES.md has the finer rules and the open questions.

## Routes

Bodies are JSON, and `?` marks an optional field. *The desk* is the receptionists and the managers. All staff may read everything. An error looks like `{"error":"not_their_turn","message":"…"}`. Send an `idempotency-key` header to make a write safe to retry.

| Route | Who | Body, or what it shows |
|-|-|-|
| `POST /login` | anyone | `name`, `password`. Send the reply's `token` as a bearer token |
| `POST /logout` | all staff | |
| `PUT /password` | all staff | `old_password`, `new_password` |
| `GET /staff` | all staff | Everyone, with their jobs |
| `POST /staff` | managers | `name`, `password`, `job` (`manager`, `receptionist` or `salesperson`), and a salesperson's `languages` |
| `DELETE /staff/:name` | managers | Dismisses them |
| `PUT /staff/:name/languages` | managers | `languages`, as codes such as `es` |
| `PUT /staff/:name/password` | managers | `password` |
| `PUT`, `DELETE /staff/:name/shift` | that salesperson, the desk | Starts or ends a shift |
| `GET /rotation` | all staff | The line, from first to last |
| `POST /visits` | the desk | `language`, and either a `customer` id or `name`, `phone?` and `is_returning?` |
| `GET /visits`, `/visits/:id` | all staff | Those in the showroom, or any one visit. Its `offer` says who is up |
| `POST /visits/:id/claim`, `/pass` | that salesperson, the desk | `salesperson` |
| `POST /visits/:id/handover` | whoever is serving, the desk | `to` |
| `POST /visits/:id/end` | whoever is serving, the desk | `outcome`: `helped`, `directions` or `left` (before being served) |
| `POST /visits/:id/restore` | managers | `salesperson`, `reason` |
| `GET /customers`, `/customers/:id` | all staff | Customers and their claims. Filter by the start of a `name` |
| `POST /customers/:id/contacts` | that salesperson, the desk | `salesperson`, who has followed up |
| `GET`, `PUT /settings` | managers, to change | `claim_days` |
| `POST /sales` | managers | `deal`, `customer`, `closed_by?`. Replies with the `shares` and the buyer's `history` |
| `GET /sales`, `/sales/:id` | all staff | Sales, newest first. Filter by `salesperson` |
| `GET /history` | all staff | Events, newest first. Filter by one of `salesperson`, `visit` or `customer` |
| `GET /healthz` | anyone | Whether it's up |

Filters go in the query string. Customers, sales and history come in pages: pass a reply's `next` as `from`, and `limit` for up to 200 items.

## What's proved

- **On every route,** a salesperson loses a place only by spending a turn, starting a shift or being dismissed, and no turn is spent on a visit that was logged as returning. A turn is restored only by using up the record of a spent one.
- Claiming or passing a visitor changes nobody else's place, so being skipped costs nothing. A handover changes nobody's, and nor does passing a visitor whose language you don't speak.
- A visitor is claimed or passed only in the name of the salesperson who is offered them. The search down the line finds the first who is free and suits the visitor. The rest of making an offer is only tested: ordering the line, working out who is busy, and choosing among claimants.
- Spending a turn and restoring it leaves a salesperson's next turn where it was. Keeping that place with the visit, and finding all of a visit's turns when it ends as `directions`, are only tested.
- A contact makes a claim last exactly the days that it's given, and changes nobody else's. Which actions count as contact, and that they're given `claim_days`, are only tested.
- A sale's shares are whole percentages that total 100, and differ by one point at most. They go to just those who have a claim, and anyone whom the manager named.

**Checked on every change:** the history and the sales are never rewritten, a change of place adds to the history, and a salesperson serves one visitor at a time.

**Only tested:** who may use each route, the history's wording, the replies, requests that race, and recovery from crashes and disk failures. The line, the offers and the shares are also compared with a plain model.
