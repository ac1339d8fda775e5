# Notes

## Open questions about the spec
1. **How far does a clearance reach?** The spec says only "formally cleared before a match". Here it covers every ban from a match that kicked off before it was issued, in every match that kicks off after it, until the league revokes it. It doesn't cover a later card. Revoking it never reaches back to a match that has kicked off. It doesn't cancel the ban either, so the league has to revoke it to make her serve.
2. **What is good faith?** Here, a club acted in good faith if the rulings issued before kickoff left the player nothing to serve. The code says whether that protects the club. The ban stays to be served.
3. **Changed from what, and refunded from what?** The secretary supplies no ledger. So she marks the match sheets and rulings that the last revision covered as `settled`, and the league is taken to have acted on that revision, under the same code.
4. **Does a forfeit pay off the ban?** Here it doesn't. A player who keeps playing stays suspended, and can cost her team every one of those matches. Some real codes stop after the first.

## Rules that must always hold
1. A suspension is served only in matches that the code counts, and that the player sat out. It never shrinks in any other way than that, or a ruling.
2. A player who was formally cleared before a match never causes its forfeit.
3. No team loses a match by forfeit unless a ruling says so, or it fielded a suspended player without protection.
4. Every changed result names the chain of rulings behind it.
5. Table points always match the results as they now stand.
6. No club is fined twice for one thing, or refunded what it wasn't charged.
7. Only the order in which matches were played matters, and not the order in which they were typed in.

## Other rules
