# Notes

## Open questions
- **Should old orders be imported?** An order's time is when it reaches this service, so that no
  caller can rewrite what was known when. History therefore begins on the day that the service does.
- **Should a link ever expire?** Here it doesn't. A parcel locker, or a stolen card, joins strangers
  in one group for good, so rules about a group should usually have a window.
- **What should the checkout hear before any scorecard is active?** Here it's `accept`, with a score
  of 0, so that the shop keeps selling while history builds up.
- **Is there one currency?** Amounts are added up as they come, so the shop has to convert them.

## What must always hold
1. A trial scores each order using only the orders and labels known at that moment.
2. Submitting the same order twice never raises any count, and gets the first answer again.
3. The listed points always add up to the score.
4. An order that meets no rule is never held or declined.
5. A trial of a scorecard decides each order just as the checkout would have been told, had that
   scorecard been active. The trial itself changes nothing.
6. What has been answered stays as it was: no order, decision or scorecard is ever lost or rewritten.
7. Only the checkout submits orders, only analysts change the scoring, and only reviewers label.
