# Reviews

Behaviors 1, 3, 7, 10 and the first half of 4 have since been fixed. The owner has chosen to keep the others.

## 9 January 2027, at a9050e9

**No bug was found.** All of this went through the built command, which calls the library's `revise`.

- 150,000 random seasons, against a separate model written for the review, with the marks and with `--since`. They had varied codes, every kind of ruling, transfers, missing sheets, early walkovers, shuffled records and many tied times. The table, changes, verdicts, balances, bans and returns to play all agreed, and each change came out the same with the rulings that it doesn't name struck. About 900 were refused, all for a card too many.
- Odd input: the largest scores, bans, points and fines, years 0 and 9999, offsets, repeated and misspelled keys, and names that are empty or have control characters. Also a file that's empty, cut short, doubled or UTF-16, the report fed back in, LAST from a pipe, and a full disk. Each gave a sound report or a refusal.
- Size: 380 matches took 0.2 s with 100 rulings and 1.4 s with 2,000. 1,560 matches with 300 rulings took up to 10 s, as README.md says.

### For the owner to decide

README.md or NOTES.md allows each of these, but each could hurt a club. E and F are the seasons of the return-to-play ticket: the example, and the example with M7 to M9.

1. **Winning an appeal can cost a cleared player a match.** Take F with no rulings, and a ban for every 2 yellows. Cleo is booked in M1, M2 and M4, is cleared on 12 October, and plays on without a forfeit. On 5 November the league rescinds her M1 yellow. Her ban moves to the M4 yellow, which the clearance doesn't cover, so Harriers forfeit M5 and pay 75.00. She was cleared before M5, of the only ban that she then had. Should a clearance follow a ban that moves?
2. **An award or an annulment hides a missing sheet.** Take E with one ruling, that Ospreys forfeit M2. With M2's sheet, Ana has served her ban. Without it, M2 is taken for a walkover, Ana forfeits M4, and there's no `Sheets missing`. It's the same if M2 is annulled under a code that counts annulled matches. Should the report warn when a forfeit rests on such a match?
3. **`set_ban` on the first of two yellows leaves the sending-off's ban, with no warning.** Take F with no rulings, and yellows C6 and C7 for Cleo in M5. Setting C6's ban to 0 leaves her 1 match to serve, and setting it to 2 leaves her 3. Only NOTES.md says to name the second. Should it be refused, or warned of?
4. **The report can show a player as free when her next match would be forfeited.**
   - In F with Ana cleared on 25 November, she "is cleared to play" and has no line under `Return to play`. If she plays M7 on 21 November, Harriers forfeit it. This is NOTES.md's second open question.
   - In F with walkovers counted, M7 postponed from 28 October with no new date, and M8 forfeited by Ospreys in advance, no ban is left to serve. If M7 is then played on 21 November with Ana or Bea, Harriers forfeit it. The only hint was their names under `Sheets missing`.
5. **With the marks, a refund can exceed the charge.** E charges 75.00 for each of two forfeits. Settle its rulings, raise that fine to 100 and revoke R1: Harriers are refunded 200.00 of the 150.00 that they paid. README.md warns of this, and `--since` avoids it. Should the marks stay?
6. **A clearance outlasts a longer ban.** In F with Ana cleared on 5 November and C1's ban set to 5 the next day, she's still cleared and has no line, until the league revokes the clearance.

## 9 January 2027, a second review, at 0b08512

**No bug was found.** This one looked where the first didn't.

- The library, called from another project: README.md's sample, a season saved with `json.encode` and read back as `since`, an empty season, and generated codes and times. Nothing panicked.
- The printed `It rests on` and `It used to rest on` steps, the changes and each club's balance, against a new model, on 66,000 random seasons of up to 24 matches with `--since`. The clubs mostly obeyed the bans that they knew of, and LAST often had another code or kickoff. All agreed, and each change came out the same with all, or only some, of the rulings that it doesn't name struck.
- 6,000 edits of one field at a time, to leave it out or give it a wrong type or an extra key. Also odd ways to write fines and times, a byte-order mark, Latin-1, and wide, combining and right-to-left names. Only sound records were accepted, and they were read rightly.
- Odd arguments, a link to the season, and a pipe that stalls for 70 s on the way in or out. Nothing was lost.
- Time, changing one thing at once: 380 matches took under 2 s with 400 rulings of one kind, 12 cards a match or endless bans. 1,560 matches with 300 rulings took 3 s, or 18 s and 590 MB if the clubs ignore their bans and forfeits pay nothing off. That report is 80 MB.

### For the owner to decide

These follow the first review's six, with the same E and F. No rule forbids any of them, and each was reproduced.

7. **A replay that's entered on the annulled fixture is ignored, with no warning.** In F, give M2 a kickoff of 7 November and the replay's sheet, with no cards, and run it since F. M2 stays annulled, so the replay earns no points and isn't mentioned. The first match's red cards go with its sheet: their fines are refunded, and M5's forfeit is lifted. README.md doesn't say to enter a replay as a new fixture. Should it, or should the report warn of a sheet that's dated after its annulment?
8. **Correcting a score lifts a declared forfeit or an annulment.** In F with no other rulings, the league declares M5 forfeited by Harriers, and then amends its score to 5-4. Harriers now win it, and are refunded 75.00. In F itself, amending M2 reinstates it and lifts both forfeits. The changes are listed, but there's no way to amend just the score, other than to issue the first ruling again. Should `amend_score` leave the match's standing alone?
9. **A club can forfeit over its opponent's offense, in spite of good faith and the deadline.** Take F with no rulings, good faith on, `protest_days` 7 and `opponent_forfeit` false. Bea sits out M4 and plays M5, as `Return to play` told her to. Later M4's sheet is corrected to show that Kestrels fielded Iris, who was suspended. So Bea served nothing, and Harriers forfeit M5 and pay 75.00. Should good faith cover what only the other club could have known?
10. **A change that comes from an edit can be put down to an old ruling.** Take F with only a protest of M1 and its revocation, both in LAST. Retype M1's score as 2-4. The report says `was 4-2, now 2-4` and names the protest and the revocation, with no sign that the sheet was edited. So a slip of the keyboard reads as the league's decision. Should it say which record changed?
11. **A match that's entered twice serves a ban twice, unless the kickoffs are the same.** In F with only a ruling that sets C4's ban to 2, Bea forfeits M5. Enter M4 again as M4b, an hour later, as a slip of time zone would. It's accepted with no warning, and the forfeit is gone. Should the same two teams on one day bring a warning?
12. **A clearance covers all of a player's earlier bans, and not just the one in dispute.** In F with a red card, C6, for Bea in M5, the league clears her on 5 November because M2's annulment was no fault of hers. She's then cleared of C6 too, and has no line under `Return to play`. Should a clearance be able to name a card?
13. **A sending-off's longer ban outlives the sending-off.** Take F with no rulings, yellows C6 and C7 for Cleo in M5, and C7's ban set to 2. Rescinding C6 refunds the second yellow's fine, but she still misses M7 and M8 for a single yellow. Should the ban go too?
14. **A match can be forfeited long after its deadline.** Take F with no rulings and `protest_days` 7.
    - M4 is protested on 25 October, and the league answers by amending its score, but doesn't revoke the protest. Annulling M2 on 20 December then forfeits M4, though M5 had closed. `Protests` does list M4 as still open. Should a ruling on the match end its protest?
    - Iris plays M4 while suspended, and it's annulled on 26 October. Revoking that on 20 December reinstates it as a forfeit by Kestrels, with the fine.
