# Notes

## Open questions
- Should rule 20 reach a clock that's changed while the server runs, but between a restart and the order
  on either side of it? It's taken not to, since the ticket has that whole gap go by the clock. Saving the
  time at each start and stop would narrow the gap to when the server was down.

## What must always hold
1. A trial scores each order using only the orders, labels and marks known at that moment.
2. Submitting the same order twice never raises any count, and gets the first answer again.
3. The listed points always add up to the score.
4. An order that meets no rule is never held or declined.
5. A trial of a scorecard decides each order just as the checkout would have been told, had that
   scorecard been active. The trial itself changes nothing.
6. What has been answered stays as it was: no order, decision or scorecard is ever lost or rewritten.
7. Only the checkout submits orders, only analysts change the scoring or mark a detail as public, and
   only reviewers label.
8. Adding or removing spacing, commas or full stops never makes an address a different one, unless it
   joins or splits a number.
9. Addresses that differ in a visible letter, a digit or where a number is split are never the same.
   İ, I, ı and i are one letter, with or without a combining dot above.
10. No stored order drops out of a count, whichever release stored it.
11. Adding or removing invisible characters never makes an address a different one.
12. No new order is stored with a blank account, address or token. One that's already stored still
    counts, and a repeat of it gets its first answer.
13. A trial never reports while ignoring a parameter that it doesn't know, or an empty `from` or
    `before`.
14. While a detail is public, no two accounts are in one group because of it, and no other link is lost.
15. Putting a mark on or taking it off never changes how an earlier order is scored, in an answer or a
    trial.
16. No order is scored with half of a request to mark applied, even after a crash.
17. Taking a mark off restores every link, as if it had never been on. It scores nothing again, so the
    outcomes that were given meanwhile still count in `declined_orders`.
18. An order never counts in its own `declined_orders`.
19. A scorecard that doesn't use `declined_orders` scores every order the same, whichever earlier orders
    were declined.
20. Changing the clock while the server runs never changes which orders are in a window, at the checkout
    or in a trial. README.md gives the limit at a restart.
21. No upgrade changes how far apart stored orders are.
22. A request whose key is already used changes nothing, and never has the history counted again.

## Other rules
- Old orders aren't imported. An order's time is when it reaches this service, so that no caller can
  rewrite what was known when. History begins on the day that the service does.
- A link doesn't expire with age. A parcel locker, or a stolen card, joins strangers in one group
  until it's marked as public, so rules about a group should usually have a window.
- A request to mark takes effect when it has been worked out, and that's its `at`. Orders that come
  meanwhile are scored with the marks from before it. One that's cut short isn't carried on.
- If a request has one detail several times, the list shows the first spelling. A detail that's
  marked again after its mark was taken off is listed under the later request.
- Until a scorecard is active, every order gets `accept` with a score of 0, and counts as history.
- There's one currency. Amounts are added up as they come, so the shop has to convert them.
- In comparing addresses, spacing is any of Unicode's white space, and a digit is 0 to 9 in any
  script. Commas and full stops are just `,` and `.`.
- A dot on an i is ignored even if it's repeated, or the i has an accent below it. One that's above
  another accent counts.
- An address's letter or digit may be in any script. Accounts, tokens and ids are compared exactly.
- An order with a blank detail gets 409, and not 400, if a different order has its id. With several
  blanks, the 400 names the first of `account`, `address` and `payment_token`.
- Blank details that are already stored link their orders until they're marked. Stored addresses that
  have only invisible characters and gaps are all one address, which marking " " makes public.
- A repeat has to match the first order exactly, including how its address is typed.
- An order's `idempotency-key` header is ignored, since its id does that job. Other writes honor one:
  for a day, the same key gets the first reply and changes nothing. Each caller may use 100,000 a day.
- A request to mark whose key is used gets its answer without waiting its turn. If the key is used while
  it waits, it stops waiting.
- An order's id has to work in a path, so it has no control character, and no part that's `.` or `..`
  between `/`, `\` or `;`. A slash is sent as `%2F`.
- A window goes by when an order came, and not by when it was labeled. It limits which orders count,
  and not which links make up the group.
- The times that are shown, such as `received_at`, stand still after the clock is set back by up to a
  minute, until it has caught up. They follow a larger step.
- Any order can be labeled, whatever its outcome. Giving the verdict that it already has changes nothing.
- A trial takes the orders and labels as they happened. It doesn't guess which orders wouldn't have
  been placed, or which would have been reviewed, under the other scorecard.
- By rule 5, a trial's `declined_orders` counts the orders that its own scorecard would have declined,
  from the first order on, even before `from`. What the checkout was really told plays no part.
- The checkout's `declined_orders` goes by the answer that each order got, whichever scorecard, marks
  or release gave it.
- No mark or label clears a decline. Negative points for `honest_orders` can let such a buyer through.
- A trial's parameters are compared once their percent escapes are decoded. Other routes ignore a
  parameter that they don't know.
- Two trials run at a time, and others wait. One is stopped after ten minutes in all, and on a busy
  server it may be stopped after a minute of computing.
- An order that takes over a second to score gets 422 and isn't stored, and other orders wait for it.
  README.md's "Size" says what could take that long.
- Thresholds are at least 1, and `review_at` is at most `decline_at`. If they're equal, nothing is held.
- A scorecard has up to 100 rules with different names, each worth up to a million points either way.
  Names, ids and tokens take up to 200 bytes, an address 1,000, and an amount is 0 to 10^11 cents.
- Only an order's 503 takes `/healthz` down, and not a label's or a scorecard's. It then stays down until
  something can be saved, even if the fault turns into a full disk.
- Nothing is ever deleted, so addresses and tokens stay in the data folder.
- The server doesn't start unless all three lists of tokens are set, and no token is in two of them.
