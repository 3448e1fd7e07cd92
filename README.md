# Order Risk Scorecard

This HTTP service helps a web shop to hold suspicious orders without annoying good customers. Three
kinds of caller use it:
- **The checkout** submits each order, and is told `accept`, `review` or `decline`, with the rules that
  contributed.
- **Reviewers** later label orders as honest or fraudulent.
- **Analysts** write scorecards, which are lists of weighted rules. Before they activate one, they can run
  a trial, which counts what it would have caught and wrongly stopped. They can also mark an address or a
  payment token as public, so that it stops linking strangers.

A trial is proved to score each order from just what was known when it came. It's also proved that a
repeated order raises no count, and that the listed points add up to the score. The values that the
checkout measures for each rule are only tested, and so is who may call each route.
[What's proved, and what's tested](#whats-proved-and-whats-tested) has the whole list.

## Run it
You need Stet, and curl 7.82 or later. In the project's folder, build the server and start it. It keeps
running until you press Ctrl-C, so give it a terminal of its own.

    stet build
    export CHECKOUT_TOKENS=shop:checkout-secret-1234
    export ANALYST_TOKENS=ada:analyst-secret-1234
    export REVIEWER_TOKENS=rex:reviewer-secret-1234
    tmp/main

Each of those variables lists one kind of caller, as `name:token` pairs that are separated by commas.
For a real shop, use long random tokens. The server listens on 127.0.0.1:8080, and keeps its data in the
folder data/. To change those, set `HOST`, `PORT` and `DATA`.

Once it has printed `ready`, open a second terminal. These commands assume that the server has no data
yet. First, an analyst saves a scorecard and activates it:

    as() { token=$1; shift; curl -sS -H "Authorization: Bearer $token-secret-1234" "$@"; echo; }

    as analyst 127.0.0.1:8080/scorecards --json '{"name": "first", "review_at": 30, "decline_at": 70,
      "rules": [
        {"name": "shared card", "measure": "accounts", "scope": "payment_token",
         "within_seconds": 86400, "at_least": 2, "points": 40},
        {"name": "linked to fraud", "measure": "fraudulent_orders", "scope": "group",
         "at_least": 1, "points": 70}]}'
    as analyst -X PUT 127.0.0.1:8080/active-scorecard --json '{"version": 1}'

The checkout then submits two orders that were paid with the same card:

    as checkout 127.0.0.1:8080/orders --json '{"id": "o1", "account": "ann", "amount_cents": 2500,
      "address": "1 High St", "payment_token": "tok_1"}'
    as checkout 127.0.0.1:8080/orders --json '{"id": "o2", "account": "bo", "amount_cents": 90000,
      "payment_token": "tok_1"}'

The first is accepted, and the second is held for review:

```json
{"id":"o2","scorecard":1,"outcome":"review","score":40,"rules":[{"name":"shared card","value":2,"points":40}]}
```

A reviewer finds that it was fraud, and the analyst runs a trial of the scorecard:

    as reviewer -X PUT 127.0.0.1:8080/orders/o2/label --json '{"verdict": "fraudulent"}'
    as analyst 127.0.0.1:8080/scorecards/1/trial

The report begins by saying that the scorecard caught that order, and stopped no honest one:

```json
{"orders":2,"trial":{"caught":1,"missed":0,"wrongly_stopped":0, …
```

## Routes
| Route | Who may call it | What it does |
|-|-|-|
| `POST /orders` | The checkout | Scores a new order, and answers 201. The same order again gets the first answer with 200, and a different one with that id gets 409. `address` and `payment_token` are optional. |
| `GET /orders`, `GET /orders/:id` | Analysts and reviewers | Lists the orders, newest first, or shows one. Each has its decision and its label. |
| `GET /review-queue` | Analysts and reviewers | Lists the held orders that have no label, oldest first. |
| `PUT /orders/:id/label` | Reviewers | Sets or corrects the `verdict`, which is `honest` or `fraudulent`. |
| `POST /scorecards` | Analysts | Saves a draft under the next version. A saved scorecard never changes. |
| `GET /scorecards`, `GET /scorecards/:version` | Analysts | Lists the scorecards, newest first, or shows one. |
| `PUT /active-scorecard`, `GET /active-scorecard` | Analysts | Chooses or shows the scorecard that scores new orders. |
| `GET /scorecards/:version/trial` | Analysts | Runs a trial. |
| `POST /public-details` | Analysts | Marks addresses and tokens as public, or takes their marks off. |
| `GET /public-details` | Analysts and reviewers | Lists what's public now, oldest first. Each has its `kind`, and the `value`, `analyst` and `at` of the request that made it public. |
| `GET /healthz` | Anyone | Says whether the server can take orders. |

An order's *details* are its account, its address and its payment token. A new order gets 400, naming the
field, if its account or token has nothing but spacing and invisible characters, or its address has no
visible letter or digit. **If there's no address or token, the checkout should leave the field out.** A
placeholder such as "N/A" is taken as real, and links everyone who sends it, until an analyst marks it
as public.

A list comes as `{"items": […], "next": …}`, 50 items at a time. Pass `next` as `from` to get the next
page, and pass a `limit` of 1 to 200 to change its size. A list starts at its first page if `from` isn't
such a cursor, so a date there filters nothing. Every route but a trial ignores a parameter that it
doesn't know. An error comes as `{"error": CODE, "message": …}`.

`/healthz` gives 200 `ok` if the server is listening, and no order has failed to be saved since saving
last worked. Once an order gets 503 because it can't be saved, as when the data folder has been removed
or replaced, it gives 503. The server then tries a small save every two seconds, and gives 200 when one
works. It also gives 503 while the server is stopping, stuck or nearly out of memory. **`ok` doesn't
promise that the next order will be saved:** a fault goes unnoticed until an order meets it, and an order
that gets 507, for a full disk or memory, doesn't change it.

## Rules
A rule takes a `measure` of the orders in a `scope`. If the value is `at_least` and `at_most` what
the rule says (it needs one or both), its `points` are added, and they may be negative. A score that
reaches `review_at` is held for review, and one that reaches `decline_at` is declined.

- **`scope`** is `order` for this order alone, or all the orders of its `account`, `address`,
  `payment_token` or `group`. A group is the accounts that are linked by shared addresses and
  tokens, in any number of steps. A rule about an address or a token isn't met by an order with none.
- **`measure`** is `orders`, their total `amount_cents`, how many different `accounts`, `addresses`
  or `payment_tokens` they have, how many are labeled (`honest_orders` or `fraudulent_orders`), or how
  many were declined (`declined_orders`).
- **`within_seconds`** keeps just the orders that are less than that old. Without it, all count.

The order that's being scored is included, and so are orders that were held or declined.

### Declined orders
The order that's being scored has no outcome yet, so it never counts in its own `declined_orders`, which
is always 0 with the scope `order`. Earlier orders count if the checkout was told `decline`, whichever
scorecard was active and whatever their labels. Held orders don't. This rule gives 30 points to anyone
who was declined in the last hour:

    {"name": "retry", "measure": "declined_orders", "scope": "account",
     "within_seconds": 3600, "at_least": 1, "points": 30}

If such a rule helps to decline an order, that one counts too. So a buyer who keeps trying can stay
declined for longer than the window. No mark or label clears a decline, but negative points for
`honest_orders` can let such a buyer through.

### Which details are the same
Accounts, tokens and ids are compared exactly, but addresses aren't.

Case, spacing, commas and full stops make no difference to an address, so "P.O. Box 5, Leeds" is
"po box5 leeds". There's one exception: between two digits, any run of spacing, commas and full stops
is one break, so that "Flat 1, 12 High St" isn't "Flat 11, 2 High St". So "M1 1AA" and "M11AA" are
different addresses, and so are "St" and "Street". An address is always shown as it was sent.

İ, I, ı and i are all one letter, as is I or i with a combining dot above, so "IŞIK" is "Işık". Other
accents count, so neither is "Isik". So do visible characters that only look alike, such as a Cyrillic
"а" or a full-width "１": an address with one of those isn't linked to the one that it imitates.

An address is compared as if its invisible characters weren't there, so one between two digits isn't
a break, and one beside a break doesn't hide it. They are Unicode's default ignorable code points,
such as a zero-width space, and the control characters that aren't white space.

### An order's age
While the server runs, an order's age is the time that has really passed since it came, whatever is done
to the clock. A trial, a request to mark and a restart all keep the ages that the checkout used. There
are three limits:
- **Across a restart only the clock can tell.** From the last order before it to the first one after,
  the time is the difference of their `received_at`, or none if that went back. So put a wrong clock
  right while the server is running, and let an order come before the next restart.
- Orders from an earlier release that didn't time them are apart by their `received_at` in the same way.
- Time that the machine spends asleep, with the server still running, doesn't count.

`received_at`, and a trial's `from` and `before`, go by the clock.

## Public details
A parcel locker, a placeholder or a payment provider's shared token joins strangers in one group. To
undo that, mark it:

    as analyst 127.0.0.1:8080/public-details --json '{"public": true,
      "addresses": ["Locker 7"], "payment_tokens": ["tok_wallet"]}'

The answer is `{"changed":2}`, which is how many different details became public, or stopped being so.
To take marks off, send `"public": false`. Either list may be left out, but together they have 1 to 1,000
values. An address has 1 to 1,000 bytes and a token 1 to 200, and they may be blank. They're compared
as in orders, and needn't have been seen yet. While a detail is public:
- It links nobody, even through orders from before the mark. Other links stay.
- A rule whose scope is that address or token isn't met.
- An order that has it still counts for its account, its group and its other detail, and the detail
  still counts once among their `addresses` or `payment_tokens`.

Taking a mark off restores every link. Earlier decisions never change, so `declined_orders` still goes by
those that were made while it was on.

A request that changes anything counts the whole history again, beside the counts that are in use, and
then takes effect all at once. **So put many values in one request, and allow minutes for its answer.**
Orders and labels are taken meanwhile, and other requests to mark wait their turn. It carries on if the
client disconnects. If the server stops first, it has no effect, and can be sent again.

If an answered request has used its `idempotency-key`, it gets that reply, or 409 `key_reused` if it's a
different request. Nothing is counted for that, and it doesn't wait for other requests to mark.

## Trials
A trial replays the orders, labels and marks in the order that they came, so each order is scored with
the counts, links, labels and marks of that moment. Only then are the outcomes set against today's labels:
- `caught` is the fraudulent orders that would have been held or declined.
- `missed` is the rest of the fraudulent orders.
- `wrongly_stopped` is the honest orders that would have been held or declined.

Each outcome is also counted by label. The report's `trial` has these numbers for the scorecard, and its
`actual` has them for what the checkout was told.

To count just the orders of one period, pass `from`, `before` or both, as in
`?from=2027-01-01T00:00:00Z`. Earlier orders, labels and marks are still their history. An empty time, or
any other parameter, gets a 400 that names it.

In a trial, `declined_orders` counts the orders that the scorecard on trial would have declined, had it
been active from the first order on, and not those that really were. So `trial` and `actual` can also
differ for the active scorecard, if another decided some of the earlier orders.

## What's proved, and what's tested
`stet prove` checks the proofs, and `stet test --scripts` runs the tests. The proofs share three limits:
- They're about requests that run to their end. One can still be stopped for lack of time, memory or
  disk space, and then even a good order is refused.
- They start once a request has been read, and stop before its answer is written out. A malformed
  order gets 400 before any of this applies, even if its id is taken.
- They trust the store to give back what was saved.

The *log* is the stored list of orders, labels and requests to mark, in the order that they came.

### Proved
- **A trial** scores every order once, and nothing that came after an order can change its outcome,
  including a mark that goes on or off. Its windows, groups and counts are those that "Rules" and
  "Public details" describe, which src/measures.stet defines with plain lists. Its groups are just
  those there would be if no order had had a public detail. Which addresses count as the same is only
  partly proved: see "Addresses" below.
- **A trial's ages** for orders that one run of the server took are the differences of the times that
  were logged with them from the monotonic clock, whatever `received_at` says. That the right times are
  logged is only tested.
- **A trial's `declined_orders`** counts just the earlier orders that the trial itself declined, and
  never the one that's being scored. Declines make no difference to its other measures.
- **A trial's report** is for the scorecard and the period that were asked for. It counts each order
  of that period once, under its outcome and the label that it has now, and `caught`, `missed` and
  `wrongly_stopped` follow from those counts. There's no report if the query has a parameter other
  than `from` and `before`.
- **A repeat** changes no stored order, count or decision, and gets the decision that was saved for
  the first, even if it has a blank detail. A different order with that id is refused with 409.
- **An order with a new id** is taken, unless it has a blank detail. Then it gets 400, and nothing is
  stored.
- **A decision** lists exactly the rules whose measured values are within their bounds. Their points
  add up to its score, and its outcome follows from the score and the two thresholds. No order is
  held or declined unless a listed rule has points against it.
- **A scorecard** is saved as it was given, under a new version, and saving it activates nothing. The
  checkout's scoring is given the active one, which the decision names.
- **A label** replaces its order's verdict and no other's, and is logged whenever it changes one.
- **A request to mark** leaves each detail that it names as it asks, and changes no other detail and
  no decision. It takes effect in one step, and is logged in that step if it changed anything. Until
  then, it changes nothing that's used to score an order.
- **The checkout's counts** are up to date. The server doesn't listen until they've taken in the whole
  log, and each new entry is counted as it's logged. An order is scored before its own outcome is counted.
- **Those counts are what counting the log afresh would give,** with the saved outcomes and today's
  public details. So they don't depend on what was public before, or on where a recount was paused.
  The marks that an earlier release saved are taken on trust. That the counting gives the right
  values is only tested.
- **Addresses** stay the same if invisible characters are added or removed. So they do for spacing,
  a comma or a full stop, unless that splits or joins a number. Leaving all those out loses no other
  character, and no split in a number. How case and accents are then compared is only tested.
- **No route changes or removes** an entry in the log, a decision or a scorecard. A corrected label is
  a new entry.
- **Orders, labels, marks, new scorecards and activations** each come in through one handler.

### Checked as the server runs
A change that fails one of these checks isn't saved:
- Nothing that's logged, decided or saved as a scorecard is rewritten.
- Nothing is logged unless the whole log has been counted.
- The counts that a request to mark puts to use were made for just the details that it changes.

### Only tested
- **The checkout measures the right value for each rule,** and so agrees with a trial. That includes its
  windows and groups, that a public detail links nobody there, that no other link is lost, that
  `declined_orders` counts just the earlier orders that were declined, and that no other measure depends
  on them. Generated histories, marks and scorecards compare the values with a plain model, and a long
  history compares them with a trial's proved values.
- **Each route is only open to its own callers,** and answers survive crashes, disk faults and requests
  that overlap.
- **Requests are read correctly,** a path finds the order that it names, and the JSON and the lists show
  what they should. The 400 for a blank detail names its field, and so does the 400 for a trial's unknown
  or empty parameter. A trial with just `from` and `before` gets its report.
- **Changing the clock changes no window at the checkout,** including after a request to mark, and a
  restart goes by the clock. These tests use a simulated clock.
- **Case makes no difference to an address,** every i is one letter, and other letters, accents and digits
  stay apart. The tests try every character of Unicode alone, every accent on an i, and a few characters
  in combination. They also check that the library's tables of invisible characters, which the proofs
  take as given, match Unicode's list.
- **A request to mark finishes,** its answer has the right `changed`, and orders don't wait long for it.
  It costs a trial only the groups that it touches. Scripts in slow/ try both on 200,000 orders.
- **A used `idempotency-key` gets its first reply,** for a scorecard, a label or a request to mark. The
  last of those is answered at once, and starts no count. A key makes no difference to an order.
- **`/healthz` is down from an order's 503 until saving works,** and not for a 400, a 409 or a 507.
- **A rule's work doesn't grow** as the number of large groups that were joined, times the length of the
  history.
- **An upgrade counts each stored order once,** even if it crashes, and leaves orders as far apart as they
  were. Stored addresses still match new ones. The tests open folders that earlier releases wrote, and
  fail if any character is compared in a new way.

## Limits and timings
On four cores, the server takes 2,000 to 5,000 orders a second. With a million orders that each had their
own account and token, it took 1.2 GB of memory and 20 to 30 s to start. When each had an address too, a
start peaked at 2.3 GB. Just after a request to mark, one took 92 s and peaked at 3.0 GB. A start can go
over `STET_MEMORY`, so leave room for that.

A trial of a million orders took 6 s and under 1 GB more with ten rules, and 40 s and over 4 GB with a
hundred. A trial that runs out of memory gets 507, and orders go on. But when the stored orders had nearly
filled the memory, a trial was seen to get 503, and not 507.

Scoring is slowest in a group that's made of many groups of over 2,000 orders each. With a million
orders in 450 of those, three rules about the group's amount took 5 ms an order, and a hundred took up
to 0.5 s. That grows with their number. It also grows, more slowly, for the amount of an account,
address or token that's in use throughout the history.

With half of a million orders declined, 99 rules on `declined_orders` took 3 ms an order, about as long
as on `fraudulent_orders`. A trial of them took 17 s, and a request to mark 114 s.

These are single runs of marking a locker that every order went to, each from its own account:

| Stored orders | Checkouts sending | The request took | Slowest order | Memory before, and at most |
|-|-|-|-|-|
| 200,000 with no token | 1 | 9 s | 0.06 s | 140 MB, 240 MB |
| 200,000 with a token each | 4 | 16 s, and 23 s to undo | 0.1 s | 230 MB, 400 MB |
| 228,000, and 188,000 more meanwhile | 400 | 67 s | 0.6 s | 280 MB, 510 MB |
| A million with a token each | 4 | 82 s | 0.1 s | 1.0 GB, 1.9 GB |

The largest request, of 1,000 long addresses, adds up to 0.7 s. A trial of 200,000 orders with ten
rules took 1 s, or 2 s and 160 MB with twenty requests among them. These are the limits:
- **Marking needs room for nearly twice the usual memory,** within three quarters of `STET_MEMORY` or
  the machine's. Without that, the request gets 507 and has no effect, and orders get 507 too for the
  second or so until its memory is freed.
- Each order waits for a batch of the count, so a checkout that sends one at a time gets through about
  a hundred a second. That goes on after the answer while the old counts are freed, which took 100 s for
  a million orders.
- A request is stopped after 40 minutes of computing, or a day in all.
- Each request that changed something costs every later trial the orders of the groups that had one of
  its details at the time, for each rule about the group. Other orders add nothing: with 200,000 orders and
  a hundred such rules, eight requests for lockers with 50 orders each left a trial at about 3.4 s.
- **A request that touches a huge group still costs that whole group,** even if it splits off one account.
  For a group of 200,000 orders, each request added 0.1 s to a trial with ten rules about the group, and
  0.8 s with a hundred. So with hundreds of those, a trial can run out of time.
- An order that joins two groups of over 2,000 orders each has to merge their public details. With
  40,000 different ones in each, that took 0.7 s. With 200,000 it took over a second, so that order got
  422 until the token that joined them was marked.

## Upgrading
Take a backup first, since an earlier release may not open the data folder afterward. Then start the new
release on that folder. Decisions, labels and marks stay as they are.

If the folder is from a release that didn't have `declined_orders`, the first start counts every stored
order again before it listens. That has taken one to four minutes for a million orders. If it's stopped,
the next start carries on. Some of those releases compared addresses in other ways, so for their orders, a
trial's `trial` and `actual` can differ even with the same scorecard.
