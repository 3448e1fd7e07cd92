# Notes

## What must always hold
1. A trial scores each order using only the orders, labels and marks known at that moment. So putting a
   mark on or taking it off never changes how an earlier order is scored.
2. A trial of a scorecard decides each order just as the checkout would have been told, had that
   scorecard been active. The trial itself changes nothing.
3. A trial never reports while ignoring a parameter that it doesn't know, or an empty `from` or
   `before`.
4. Submitting the same order twice never raises any count, and gets the first answer again.
5. A request whose idempotency key is already used changes nothing, and never has the history counted
   again.
6. The listed points always add up to the score, and an order that meets no rule is never held or
   declined.
7. An order never counts in its own `declined_orders`, and no other measure depends on which orders
   were declined.
8. What has been answered stays as it was: no order, decision or scorecard is ever lost or rewritten.
9. Every stored order counts, whichever release stored it, and no upgrade changes how far apart they are.
10. Only the checkout submits orders, only analysts change the scoring or mark a detail as public, and
    only reviewers label.
11. Addresses that differ in a visible letter, a digit or where a number is split are never the same.
    Adding or removing invisible characters never makes an address a different one. Nor do spacing,
    commas or full stops, unless they join or split a number. İ, I, ı and i are one letter, with or
    without a combining dot above.
12. No new order is stored with a blank account, address or token. Rules 4 and 9 hold for one that's
    already stored.
13. While a detail is public, no two accounts are in one group because of it, and no other link is lost.
    Taking its mark off restores every link, as if it had never been on. That scores nothing again, so
    the outcomes that were given meanwhile still count in `declined_orders`.
14. No order is scored with half of a request to mark applied, even after a crash.
15. Changing the clock while the server runs never changes which orders are in a window, at the checkout
    or in a trial, except across a restart. The whole gap from the last order before a restart to the
    first one after it goes by the clock, even if that was changed while the server was running.

## Other rules

### Orders and labels
- Old orders aren't imported. An order's time is when it reaches this service, so that no caller can
  rewrite what was known when. History begins on the day that the service does.
- There's one currency. Amounts are added up as they come, so the shop has to convert them.
- Names, ids and tokens take up to 200 bytes, an address 1,000, and an amount is 0 to 10^11 cents.
- An order's id has to work in a path. So it has no control character from U+0000 to U+001F, no U+007F,
  and no part that's `.` or `..` between `/`, `\` or `;`. It may have a control character from U+0080 to
  U+009F. A slash is sent as `%2F`.
- A repeat has to match the first order exactly, including how its address is typed.
- An order is refused for the first of these that applies:
  1. It's malformed (400). That includes an empty field, and an address with no letter or digit at all,
     such as "-" or " ".
  2. A different order has its id (409).
  3. It has some other blank detail (400), such as the account " ", or an address whose only letter is
     the invisible U+3164. The first of `account`, `address` and `payment_token` is named.
- An order that takes over a second to score gets 422 and isn't stored, and other orders wait for it.
- Any order can be labeled, whatever its outcome. Giving the verdict that it already has changes nothing.

### Addresses and links
- In comparing addresses, spacing is any of Unicode's white space, and commas and full stops are just `,`
  and `.`. A letter or a digit may be in any script.
- A dot on an i is ignored even if it's repeated, or the i has an accent below it. One that's above
  another accent counts.
- A link doesn't expire with age. A parcel locker, or a stolen card, joins strangers in one group
  until it's marked as public, so rules about a group should usually have a window.
- Blank details that are already stored link their orders until they're marked. Stored addresses that
  have only invisible characters and gaps are all one address, which marking " " makes public.
- A request to mark takes effect when it has been worked out, and that's its `at`. Orders that come
  meanwhile are scored with the marks from before it.
- If a request to mark has one detail several times, the list shows the first spelling.

### Scorecards and trials
- Until a scorecard is active, every order gets `accept` with a score of 0, and counts as history.
- A scorecard has up to 100 rules with different names, each worth up to a million points either way.
- Thresholds are at least 1, and `review_at` is at most `decline_at`. If they're equal, nothing is held.
- A window goes by when an order came, and not by when it was labeled. It limits which orders count,
  and not which links make up the group.
- A trial takes the orders and labels as they happened. It doesn't guess which orders wouldn't have
  been placed, or which would have been reviewed, under the other scorecard.
- A trial's parameters are compared once their percent escapes are decoded.
- Two trials run at a time, and others wait. One is stopped after ten minutes in all, and on a busy
  server it may be stopped after a minute of computing.

### The server
- It doesn't start unless all three lists of tokens are set, and no token is in two of them.
- An order's `idempotency-key` header is ignored, since its id does that job. Other writes honor one:
  for a day, the same key gets the first reply. Each caller may use 100,000 a day. A request to mark
  whose key is used while it waits for its turn stops waiting.
- The times that are shown, such as `received_at`, stand still after the clock is set back by up to a
  minute, until it has caught up. They follow a larger step.
- Only an order's 503 takes `/healthz` down, and not a label's or a scorecard's. It then stays down until
  something can be saved, even if the fault turns into a full disk.
- Nothing is ever deleted, so addresses and tokens stay in the data folder.
