# Reviews

## 2027-01-07, at 72610ef
One small bug, in which error is sent. I found no wrong score, lost data, panic or way past a role.

### Bug: a blank address gets a different error from the one that NOTES.md gives
NOTES.md says that an order with a blank detail gets 409 if a different order has its id, and that
with several blanks the 400 names the first of `account`, `address` and `payment_token`. With `o1`
already stored, send these to `POST /orders`:

| Input | Right answer | The program's |
|-|-|-|
| `{"id": "o1", "account": "ann", "amount_cents": 1, "address": " "}` | 409 `id_taken` | 400, naming `address` |
| `{"id": "n", "account": " ", "amount_cents": 1, "address": " "}` | 400, naming `account` | 400, naming `address` |

An address of "-" does the same as " " in the first, and a zero-width space does in both. An address
of U+3164 gets the right answers. The order is refused either way, so little harm is done.

### For the owner to decide
README.md or NOTES.md names each of these gaps. I tried them, and they could hurt a user.
1. **A stranger's decline can lock out an honest buyer, and marking doesn't free them.** The rules are
   70 points for an order of 50,000 cents, and 70 for a declined order in the group within an hour.
   gus is declined for 90,000 at "Locker 7", and so hal is declined for 400 there. The locker is
   marked as public, and hal's order is labeled honest. hal's next order, with no address or token, is
   still declined, and each try starts the hour again. No route clears one buyer. Should a mark or
   an honest label do that? It's the other side of the open question in NOTES.md.
2. **Requests to mark slow every later trial, by more than README.md suggests.** It gives 0.1 s a
   request for 200,000 orders, and warns of "many hundreds". That fits ten rules about the group. With
   a hundred, it was 1.2 s. With a million orders, four requests of one address each took a trial from
   18 s to 44 s. At that rate, which I didn't run to its end, about 7 requests pass the minute that a
   busy server may allow, and about 90 pass the ten minutes. The log keeps them for good.
3. **One added character makes an address a new one.** "9 Mill Rd" isn't linked to "9 Mill Rd-", or to
   itself with a full-width 9, a Cyrillic і or U+2800, which shows as a blank. A parcel would still arrive.
4. **An order that joins two huge groups can be refused every time.** With 200,000 different public
   addresses in each, it got 422 twice, after a second each. With 100,000 it was taken, in 1.5 s.
   It was taken at once when the token that joined them had been marked. Few shops will get there.

I also noticed that a list takes a `from` that isn't a cursor, and starts at its first page. So
`GET /orders?from=2027-01-01T00:00:00Z` looks like a trial's filter, but filters nothing.

### What I tried, on the built server
- The ticket's cases 1 to 6, and an upgrade of 30,000 orders from the release before, which was killed
  during a request to mark. The upgrade was killed too.
- Eight random histories against a separate model, with every measure and scope, windows, labels,
  marks, repeats, new scorecards and kills. Six had 1,200 orders, and compared every answer and each
  scorecard's trial. Two had 11,500, in groups of over 2,000, and compared the last sixth of the answers.
- A two-second window over 20,000 orders from 48 callers at once. Every count was exact.
- Odd ids, numbers, addresses, queries and idempotency keys, the largest pages, and each role and a
  stranger on the routes.
- Marking with too little memory, a disk that refuses writes, a client that hangs up, and SIGTERM.
  Trials with too little memory, and among 200 checkouts. A second server on the same folder.
- A million orders, with trials and marks.

I didn't try changing the clock.

## 2027-01-07, second review, at 7c47862
This one looked where the first didn't. Two bugs, which both need an unusual event. I found no panic,
and no lost data unless I damaged the files. The code hasn't changed, so the findings above still stand.

### Bug 1: a clock that's wrong for one order empties every shorter window, even once it's put right
The active scorecard has the ticket's rules "large" and "retry" (30 points for a decline on the account
within 3,600 s), and holds at 30. I ran this through the whole server, on the tests' simulated clock:
1. o1 (ann, 90,000) is declined at 09:00:00.
2. The clock is set back two hours, and o2 (bo, 400) comes, which shares nothing with ann.
3. The clock is put right, and o3 (ann, 400) comes at 09:01:00.

**Right answer:** o3 is held with 30. README.md says that a window keeps the orders that are less than
that old, and o1 is a minute old, both in fact and by the two orders' `received_at`. That's the answer
without o2, or if the clock is left alone. NOTES.md only says that setting the clock back passes no time.

**The program** accepts o3 with 0, and its answer shows nothing amiss. A trial accepts it too, and a
restart doesn't bring o1 back into the window. It's the same if the clock goes two hours ahead in step 2.

### Bug 2: a request to mark whose key is already used can take minutes, or get 507
With a million orders, each with its own account, address and token, send these to
`POST /public-details`. `k1` is an `idempotency-key`.

| Input | Right answer | The program's |
|-|-|-|
| Mark "Locker 7" with `k1`, and then "Locker 8" with `k1` | 409 `key_reused`, at once | That 409, after 112 s and as much memory as a real mark |
| Mark "Locker 7" with `k1`, take it off with no key, and repeat the first request | The first reply, at once | That reply, after 146 s |
| The same repeat, after a restart with `STET_MEMORY=2G` | The first reply, at once | 507, after 120 s |

NOTES.md says that for a day, the same key gets the first reply and changes nothing. No mark does change,
but the 507 isn't that reply, and the first two rows spend minutes on an answer that's already known. The
last two times include waiting for earlier counts to be freed. With 100,000 orders and nothing left to
free, the repeat took 8 s, as long as a real mark, and got 507 with `STET_MEMORY=200M`.

### For the owner to decide
1. **`GET /healthz` says `ok` while no order can be saved.** I replaced the data files with an earlier
   copy while the server ran. Each new order got 503 for the two minutes that I watched, and `/healthz`
   gave 200 throughout. So it did when the folder was removed. Should "ready" mean that it takes orders?
2. **Marking costs more than README.md's "Size" says.** These are single runs, with a million orders.
   Freeing the old counts, given as "some seconds", took 100 s after the answer. Meanwhile a checkout
   that sent one order at a time got through 50 a second, and 900 afterward. A request that changed
   nothing waited 81 s for it. A start soon after a mark took 52 to 92 s and peaked at 2.3 to 3.0 GB,
   against the usual 20 to 30 s and 1.2 GB. One peaked at 2.3 GB with `STET_MEMORY=2G`, so a container
   of that size might kill it as it starts. I didn't try one.
3. **Time stands still after the clock is set back by up to a minute.** After a step of 50 s, five orders
   that were 10 s apart all counted in a two-second window. NOTES.md says that no time passes across
   the step, but these all came after it. A rule with a short window could hold a good customer.

Two small differences from the documents: a trial got 503, and not README.md's 507, when stored orders
had nearly filled the memory. And an id with the control character U+0085 is taken, though NOTES.md says
that an id has none. Such an order can still be read and labeled.

### What I tried
- The clock set ahead and back, by seconds and by hours, with a trial and a kill.
- Each data file cut short, emptied, changed or removed, after a kill and after a clean stop. Damage that
  lost orders stopped the start, except a cut to the journal after a kill, which the log reported. The
  folder reached through a link, and replaced or removed while in use.
- Orders until the memory was full, then a restart. Restarts just after a mark, and after one that got 507.
- 28,700 ids, covering all of Unicode and mixes of dots, slashes and escapes. Each was read and labeled.
- A trial's period at the exact millisecond, with zones, far dates and repeated parameters. Repeated JSON
  fields, bad UTF-8, and the largest bounds and thresholds.
- Paging the queue while it's labeled, added to and killed. No order was skipped or shown twice.
- 800 trials at once whose clients hung up, among orders. Waiting requests to mark whose clients hung up.
- Ten kinds of 1,000-byte address, such as piles of accents, in orders, marks and trials. One order that
  joins three groups of 2,000.
