# Reviews

## 9 January 2027, at a9050e9

**No bug was found.** All of this went through the built command, which calls the library's `revise`.

- 150,000 random seasons, against a separate model written for the review, with the marks and with `--since`. They had varied codes, every kind of ruling, transfers, missing sheets, early walkovers, shuffled records and many tied times. The table, changes, verdicts, balances, bans and returns to play all agreed, and each change came out the same with the rulings that it doesn't name struck. About 900 were refused, all for a card too many.
- Odd input: the largest scores, bans, points and fines, years 0 and 9999, offsets, repeated and misspelled keys, and names that are empty or have control characters. Also a file that's empty, cut short, doubled or UTF-16, the report fed back in, LAST from a pipe, and a full disk. Each gave a sound report or a refusal.
- Size: 380 matches took 0.2 s with 100 rulings and 1.4 s with 2,000. 1,560 matches with 300 rulings took up to 10 s, as README.md says.

### For the owner to decide

README.md or NOTES.md allows each of these, but each could hurt a club. E and F are the seasons of the return-to-play ticket: the example, and the example with M7 to M9.

1. **Winning an appeal can cost a cleared player a match.** Take F with no rulings, and a ban for every 2 yellows. Cleo is booked in M1, M2 and M4, is cleared on 12 October, and plays on without a forfeit. On 5 November the league rescinds her M1 yellow. Her ban moves to the M4 yellow, which the clearance doesn't cover, so Harriers forfeit M5 and pay 75.00. She was cleared before M5, of the only ban that she then had. Should a clearance follow a ban that moves?
2. **An award or an annulment hides a missing sheet.** Take E with one ruling, that Ospreys forfeit M2. With M2's sheet, Ana has served her ban. Without it, M2 is taken for a walkover, Ana forfeits M4, and there's no `Sheets missing`. It's the same if M2 is annulled under a code that counts annulled matches. Should the report warn when a forfeit rests on such a match?
3. **`set_ban` on the first of two yellows leaves the sending-off's ban, with no warning.** Take F with no rulings, and yellows C6 and C7 for Cleo in M5. Setting C6's ban to 0 leaves her 1 match to serve, and setting it to 2 leaves her 3. Only NOTES.md says to name the second. Should it be refused, or warned of?
4. **The report can show a player as free when her next match would be forfeited.**
   - In F with Ana cleared on 25 November, she "is cleared to play" and has no line under `Return to play`. If she plays M7 on 21 November, Harriers forfeit it. This is NOTES.md's second open question.
   - In F with walkovers counted, M7 postponed from 28 October with no new date, and M8 forfeited by Ospreys in advance, no ban is left to serve. If M7 is then played on 21 November with Ana or Bea, Harriers forfeit it. The only hint was their names under `Sheets missing`.
5. **With the marks, a refund can exceed the charge.** E charges 75.00 for each of two forfeits. Settle its rulings, raise that fine to 100 and revoke R1: Harriers are refunded 200.00 of the 150.00 that they paid. README.md warns of this, and `--since` avoids it. Should the marks stay?
6. **A clearance outlasts a longer ban.** In F with Ana cleared on 5 November and C1's ban set to 5 the next day, she's still cleared and has no line, until the league revokes the clearance.
