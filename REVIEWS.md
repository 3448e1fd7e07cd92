# Reviews

## 2027-01-07, at 72610ef
One small bug, in which error is sent. I found no wrong score, lost data, panic or way past a role.

### Bug: a blank address gets a different error from the one that NOTES.md gives
NOTES.md says that an order with a blank detail gets 409 if a different order has its id, and that
with several blanks the 400 names the first of `account`, `address` and `payment_token`. With `o1`
already stored, send these to `POST /orders`:

| Input | Right answer | The program's |
|-|-|-|
| `{"id": "o1", "account": "ann", "amount_cents": 1, "address": " "}` | 409 `id_taken` | 400, naming `address` |
| `{"id": "n", "account": " ", "amount_cents": 1, "address": " "}` | 400, naming `account` | 400, naming `address` |

An address of "-" does the same as " " in the first, and a zero-width space does in both. An address
of U+3164 gets the right answers. The order is refused either way, so little harm is done.

### For the owner to decide
README.md or NOTES.md names each of these gaps. I tried them, and they could hurt a user.
1. **A stranger's decline can lock out an honest buyer, and marking doesn't free them.** The rules are
   70 points for an order of 50,000 cents, and 70 for a declined order in the group within an hour.
   gus is declined for 90,000 at "Locker 7", and so hal is declined for 400 there. The locker is
   marked as public, and hal's order is labeled honest. hal's next order, with no address or token, is
   still declined, and each try starts the hour again. No route clears one buyer. Should a mark or
   an honest label do that? It's the other side of the open question in NOTES.md.
2. **Requests to mark slow every later trial, by more than README.md suggests.** It gives 0.1 s a
   request for 200,000 orders, and warns of "many hundreds". That fits ten rules about the group. With
   a hundred, it was 1.2 s. With a million orders, four requests of one address each took a trial from
   18 s to 44 s. At that rate, which I didn't run to its end, about 7 requests pass the minute that a
   busy server may allow, and about 90 pass the ten minutes. The log keeps them for good.
3. **One added character makes an address a new one.** "9 Mill Rd" isn't linked to "9 Mill Rd-", or to
   itself with a full-width 9, a Cyrillic і or U+2800, which shows as a blank. A parcel would still arrive.
4. **An order that joins two huge groups can be refused every time.** With 200,000 different public
   addresses in each, it got 422 twice, after a second each. With 100,000 it was taken, in 1.5 s.
   It was taken at once when the token that joined them had been marked. Few shops will get there.

I also noticed that a list takes a `from` that isn't a cursor, and starts at its first page. So
`GET /orders?from=2027-01-01T00:00:00Z` looks like a trial's filter, but filters nothing.

### What I tried, on the built server
- The ticket's cases 1 to 6, and an upgrade of 30,000 orders from the release before, which was killed
  during a request to mark. The upgrade was killed too.
- Eight random histories against a separate model, with every measure and scope, windows, labels,
  marks, repeats, new scorecards and kills. Six had 1,200 orders, and compared every answer and each
  scorecard's trial. Two had 11,500, in groups of over 2,000, and compared the last sixth of the answers.
- A two-second window over 20,000 orders from 48 callers at once. Every count was exact.
- Odd ids, numbers, addresses, queries and idempotency keys, the largest pages, and each role and a
  stranger on the routes.
- Marking with too little memory, a disk that refuses writes, a client that hangs up, and SIGTERM.
  Trials with too little memory, and among 200 checkouts. A second server on the same folder.
- A million orders, with trials and marks.

I didn't try changing the clock.
