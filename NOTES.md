# Notes

## Rules that must always hold
1. A suspension is served only in a match that the code counts: one that the player sat out or, if the code says so, one that her own appearance forfeited. It never shrinks in any other way than that, or a ruling.
2. A player who was formally cleared before a match never causes its forfeit. No later ruling makes a player forfeit a match that she played while she held a clearance and was free to play.
3. No team loses a match by forfeit unless a ruling says so, or it fielded a suspended player without protection.
4. Every changed result names the chain of rulings behind it, including those that kept a match open or paid off a ban. It would be the same change without the rulings that it doesn't name.
5. Table points always match the results as they now stand.
6. No club is fined twice for one thing, or refunded what it wasn't charged. Over any run of revisions, each made `--since` the one before, its charges less its refunds are exactly what it now owes. The marks can only keep this while no settled record, kickoff, transfer or code is edited.
7. Only the order in which matches were played matters, and not the order in which they were typed in.
8. With `--since`, no result differs from the last revision without being listed, whatever was edited.
9. A warning changes no result, fine or ban.
10. No player forfeits a closed match that she was free to play in under the rulings issued by its closing.
11. Every player who has a coming fixture to miss, or a ban to serve that no clearance covers, has exactly one line under `Return to play`, and nobody else has one.
12. No sheet is set aside by an annulment from before its kickoff.
13. Two yellows in one match bring one ban at most, whichever of them the rulings name.

## Other rules
- A clearance covers every ban from a match that kicked off no later than it was issued, in every match that kicks off after it, until the league revokes it. It doesn't cover a later card. But any clearance that she holds at kickoff, even one from before all her cards, protects her from the rulings that come after that kickoff, as README.md says. Revoking it never reaches back to a match that has kicked off. It doesn't cancel the ban either, so the league has to revoke it to make her serve, even after a ruling that lengthens the ban.
- `Bans still to serve` shows any clearance that nothing revokes, so it calls a player `cleared to play` even if her clearance is dated after a coming fixture. Only her line under `Return to play` says that she misses that fixture.
- A club acted in good faith if the rulings issued before kickoff left the player nothing to serve, or only bans that she was cleared of. The ban stays to be served. A club is held to know all that follows from the sheets, even that its last opponent fielded a suspended player and so forfeited.
- Unless the code has `forfeit_serves_ban`, a forfeit doesn't pay off the ban. A player who keeps playing stays suspended, and can cost her team every one of those matches.
- A forfeit pays off a ban that she had at kickoff, and never one from the same match. If she's banned again in that match, her suspension is traced as one unbroken run.
- What a club could have known at kickoff is judged with all of the code, so it allows for the matches that had closed and the bans that were paid off.
- A protest may be dated before its match, or be of one that has no sheet. If the code has no deadline, it's never too late, and is listed as still open until it's revoked. `Protests` comes after `Sheets missing`, and those with the same time are in the order that they're listed in.
- The deadline only asks whether she was free to play at the closing. If she wasn't, a later ruling can still bring on a forfeit, as when it reinstates a match that stood annulled at its closing, or replaces her ban with another.
- A change names a protest like any ruling on its match, even if it came too late or the code has no deadline.
- A ruling is in time or late by its `issued`, whenever it's entered. A closing moves with its kickoff, and with the code.
- A match serves one match of one ban. That's the player's oldest ban that no clearance covers, or else her oldest.
- Any absence from a match that counts serves a ban, even if the ban was only imposed on her later. Matches served for a card that's then rescinded earn no credit.
- The two yellows of a sending-off don't count towards an accumulation. If one is rescinded, the other does. The count never resets during a season.
- Two yellows make a sending-off even if a ruling moved one to her, or an annulment voids the first. So a ban that's set on either is still its ban. A yellow that's followed by a red keeps a ban of its own.
- Cards in a forfeited match stand.
- An annulment puts right a card too many only if the code voids the card with its match. Two sendings-off that both stand are refused, even if one is a second yellow whose first is void.
- A ruling that's issued at the very moment of a kickoff comes after it. Of two rulings with the same time, the one listed later wins, except in which clearance is named. The report gives a ruling's date in UTC.
- If a player's latest clearances have the same time, the one listed first is named beside a ban that they cover, and beside an appearance if they cover all her bans. The one listed last is named if she's only excused because she was free at kickoff (`cleared_at_kickoff`). No result depends on which is named.
- Of `annul`, `forfeit` and `amend_score` on one match, the latest decides how it stands, so an amended score reinstates an annulled match. A suspended player still forfeits a match whose score was amended, or that was awarded to her team.
- A rescinded card stays rescinded until that ruling is revoked, whatever else is ruled about it. A revocation can't be revoked: the league issues the ruling again.
- If a match is annulled more than once, only the latest annulment in force has to be no earlier than the kickoff, if it has a sheet.
- If both teams forfeit, the score is 0-0, and both get the points and the fine for a forfeit.
- A club pays one fine for a forfeited match, however many players or rulings caused it. It pays none for an appearance that's protected, or in an annulled match. A card whose offense changes is refunded and charged afresh.
- A clearance protects a player under every code. It doesn't stop a ruling from declaring the match forfeited.
- The library has no clock, so a match that's awarded ahead of its date is in the table at once. If the code counts it, it serves a player's ban only once she has no earlier match to come. A match is to come if it has no result and is dated after every sheet, so a postponed one needs its new date.
- A match that's awarded or annulled has a result, so its sheet isn't missing, and with `--since` it keeps its teams.
- With `--since`, a sheet's score, lineups and cards may be corrected, and a player whom nothing names may be dropped. A ruling isn't altered by being listed elsewhere. If both files are contradictory, LAST's trouble is reported first.
- LAST is checked as any records are, so one with an empty lineup, a card too many or a lost replay has to be corrected first. What that correction itself changes isn't listed or fined. For an empty lineup, naming a player in LAST who had no ban keeps its results as they were. For a replay that was entered on the annulled fixture, annulling that fixture again in both files, after the replay's kickoff, does the same.
- A change that names no ruling says `No ruling: this follows from the records.` with `--since`. Without it, the line ends `from the match sheets.`, and there's never a line `No new ruling`, even if all of a change's rulings are settled.
- A missing sheet's suspended players include those who are cleared to play. Their names, and those under `Return to play`, are ordered by code point, so capitals come first and accented letters last.
- `Return to play` takes it that each fixture she misses is played on its date and stands, and that she serves nothing in one whose sheet is missing.
- `Return to play` doesn't name a coming fixture that's already awarded or annulled. A walkover that the code counts still serves one match of her ban when its turn comes, so `misses` can be shorter than the ban.
- Under `Return to play`, each fixture goes by her bans as they now stand and the clearances at its own kickoff, and she's taken to play wherever she's free to. So `back for` is the first after the last that she misses, and if she misses none, the line is just `Ana: back for M7 (Harriers)`. It doesn't count on her being excused because a ruling is dated after that kickoff.
- A change names every ruling on the cards and matches that it rests on, including settled and revoked ones. If there's none, as when a player ignores a red card, it just traces the forfeit to the card. It doesn't say which record was edited.
- Where a forfeit pays off a ban, a suspension also rests on whatever excused her earlier appearances during it.
- A forfeit by a player who was free to play under the rulings issued before kickoff names all her earlier clearances, with their revocations.
- A change also names the rulings that spared a player in its match, by lightening her card, clearing her, letting a match that she missed count, letting her match close, or keeping a forfeit that paid off her ban from being excused, even if they're settled. That lasts until she would surely have served the ban. It leaves those out if the match is annulled or her team forfeits it anyway. Where it can't tell whether such a ruling mattered, it names it.
- Head-to-head is points from the matches among all the teams that are level on points, and isn't applied a second time to those still level. Teams that nothing separates share a rank.
