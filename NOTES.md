# Notes

## Rules that must always hold
1. A suspension is served only in a match that the code counts: one that the player sat out or, if the code says so, one that her own appearance forfeited. It never shrinks in any other way than that, or a ruling.
2. A player who was formally cleared before a match never causes its forfeit.
3. No later ruling makes a player forfeit a match that she was free to play in, either at kickoff while she held a clearance, or under the rulings issued by the match's closing.
4. No team loses a match by forfeit unless a ruling says so, or it fielded a suspended player without protection.
5. Every changed result names the chain of rulings behind it, including those that kept a match open or paid off a ban. It would be the same change without the rulings that it doesn't name. With `--since`, no result differs from the last revision without being listed, whatever was edited.
6. Table points always match the results as they now stand.
7. No club is fined twice for one thing, or refunded what it wasn't charged. Over any run of revisions, each made `--since` the one before, its charges less its refunds are exactly what it now owes. The marks can only keep this while no settled record, kickoff, transfer or code is edited.
8. Only the order in which matches were played matters, and not the order in which they were typed in.
9. A warning changes no result, fine or ban.
10. Every player who has a coming fixture to miss, or a ban to serve that no clearance covers, has exactly one line under `Return to play`, and nobody else has one.
11. No sheet is set aside by an annulment from before its kickoff.
12. Two yellows in one match bring one ban at most, whichever of them the rulings name.

## Other rules
These are the ones that neither SPEC.md nor README.md gives.

### Rulings
- A ruling goes by its `issued`, whenever it's entered. One that's issued at the very moment of a kickoff comes after it. Of two with the same time, the one listed later wins, except in which clearance is named (see Clearances).
- A rescinded card stays rescinded until that ruling is revoked, whatever else is ruled about it. A revocation can't be revoked: the league issues the ruling again.
- A match that's awarded or annulled has a result at once, even ahead of its date. So an award is in the table, its sheet isn't missing, and with `--since` it keeps its teams.

### Cards
- The two yellows of a sending-off don't count towards an accumulation. If one is rescinded, the other does. The count never resets during a season.
- Two yellows make a sending-off even if a ruling moved one to her, or an annulment voids the first. So a ban that's set on either is still its ban. A yellow that's followed by a red keeps a ban of its own.
- Cards in a forfeited match stand.
- An annulment puts right a card too many only if the code voids the card with its match. Two sendings-off that both stand are refused, even if one is a second yellow whose first is void.

### Serving a ban
- A match serves one match of one ban. That's the player's oldest ban that no clearance covers, or else her oldest.
- Any absence from a match that counts serves a ban, even if the ban was only imposed on her later. Matches served for a card that's then rescinded earn no credit.
- A forfeit pays off a ban that she had at kickoff, and never one from the same match. If she's banned again in that match, her suspension is traced as one unbroken run.
- A walkover waits while she has an earlier match to come, which is one that has no result and is dated after every sheet. So a postponed match needs its new date.

### Clearances
- A clearance covers every ban from a match that kicked off no later than it was issued. It doesn't cancel the ban, so the league has to revoke it to make her serve, even after a ruling that lengthens the ban. It doesn't stop a ruling from declaring the match forfeited.
- `Bans still to serve` shows any clearance that nothing revokes, so it calls a player `cleared to play` even if her clearance is dated after a coming fixture. Only her line under `Return to play` says that she misses that fixture.
- The clearance that's named is her latest. If two have that time, the one listed first is named beside a ban that they cover, and beside an appearance if they cover all her bans. The one listed last is named if she's only excused because she was free at kickoff (`cleared_at_kickoff`). No result depends on which is named.

### Good faith, the deadline and protests
- A club is held to know all that follows from the sheets and from all of the code at kickoff. That includes the matches that had closed, the bans that were paid off, and even that its last opponent fielded a suspended player and so forfeited. A ban that's excused by good faith stays to be served.
- The deadline only asks whether she was free to play at the closing. If she wasn't, a later ruling can still bring on a forfeit, as when it reinstates a match that stood annulled at its closing, or replaces her ban with another. A closing moves with its kickoff, and with the code.
- A protest may be dated before its match, or be of one that has no sheet. If the code has no deadline, it's never too late, and is listed as still open until it's revoked. Protests with the same time are shown in the order that they're listed in.

### Forfeits, fines and the table
- If both teams forfeit, the score is 0-0, and both get the points and the fine for a forfeit.
- A club pays one fine for a forfeited match, however many players or rulings caused it. It pays none for an appearance that's protected, or in an annulled match. A card whose offense changes is refunded and charged afresh.
- Head-to-head is points from the matches among all the teams that are level on points, and isn't applied a second time to those still level. Teams that nothing separates share a rank.

### What a change names
- A change names the rulings on the cards and matches that it rests on even if they're settled or revoked, and a protest of its match even if it came too late or the code has no deadline. It doesn't say which record was edited.
- It also names the rulings that spared a player in its match, by lightening her card, clearing her, letting a match that she missed count, letting her match close, or keeping a forfeit that paid off her ban from being excused, even if they're settled. That lasts until she would surely have served the ban. It leaves those out if the match is annulled or her team forfeits it anyway. Where it can't tell whether such a ruling mattered, it names it.
- Where a forfeit pays off a ban, a suspension also rests on whatever excused her earlier appearances during it.
- A forfeit by a player who was free to play under the rulings issued before kickoff names all her earlier clearances, with their revocations.
- A change that names no ruling, as when a player ignores a red card, still traces the forfeit to the card. With `--since`, it says `No ruling: this follows from the records.` Without it, the line ends `from the match sheets.`, and there's never a line `No new ruling`, even if all of a change's rulings are settled.

### With `--since`
- A player whom nothing names may be dropped, and a sheet's score, lineups and cards may be corrected. A ruling isn't altered by being listed elsewhere. If both files are contradictory, LAST's trouble is reported first.
- A LAST with an empty lineup, a card too many or a lost replay has to be corrected first, and what that correction itself changes isn't listed or fined. For an empty lineup, naming a player in LAST who had no ban keeps its results as they were. For a replay that was entered on the annulled fixture, annulling that fixture again in both files, after the replay's kickoff, does the same.

### Missing sheets and `Return to play`
- A missing sheet's suspended players include those who are cleared to play. Their names, and those under `Return to play`, are ordered by code point, so capitals come first and accented letters last. `Bans still to serve` is in the order that the bans were earned.
- `Return to play` takes it that each fixture she misses is played on its date and stands, that she serves nothing in one whose sheet is missing, and that she plays wherever she's free to under her bans as they now stand. It doesn't count on her being excused because a ruling is dated after that kickoff. So `back for` is the first after the last that she misses, and if she misses none, the line is just `Ana: back for M7 (Harriers)`.
