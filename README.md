# Order Risk Scorecard

An HTTP service that scores a web shop's orders for the risk of fraud. SPEC.md describes it, and
NOTES.md has the rules that it follows.
