# Forfeits and unserved suspensions

This program helps the secretary of a futsal league after a result or a card is overturned.

One ruling can reach a long way. If the league annuls a match, a player who sat it out may no longer have served her suspension. Her team may then forfeit the next match that she played in, and a teammate who sat that one out may not have served either.

You give the program the season's fixtures, lineups, cards and rulings, and the league's disciplinary code. It replays the season in the order that the matches were played. Then it tells you the corrected table, which results have changed and why, which fines to charge or refund, and who still has matches to miss. It's a small command, and also a library for other Stet programs.

## Revising a season

From this folder, build the command and run it on the example season:

```sh
stet build
tmp/main examples/season.json
```

In that season, Ana is sent off in match M1 and sits out M2, which the league later annuls. The report begins like this:

```text
Table
  #  Team      P  W  D  L  GF  GA  Pts
  1  Ospreys   2  1  1  0   7   2    4
  2  Kestrels  3  1  1  1   9   6    4
  3  Harriers  3  1  0  2   4  12    3

Changed results
  M2 Ospreys v Harriers: was 1-3, now annulled
    R1 (2026-11-03) annuls M2
  M4 Kestrels v Harriers: was 1-2, now 5-0 (away forfeit)
    R1 (2026-11-03) annuls M2
    It rests on:
      M1: Ana was banned for 1 match (red card C1)
      M2: Ana sat out a match that doesn't count: annulled
      M4: Ana played while suspended, which forfeits the match
  M5 Harriers v Ospreys: was 5-3, now 0-5 (home forfeit)
    R1 (2026-11-03) annuls M2
    It rests on:
      M2: Bea was banned for 1 match (red card C4)
      M4: Bea sat out a match that doesn't count: 5-0 (away forfeit)
      M5: Bea played while suspended, which forfeits the match
```

So Ana was still suspended in M4, and Harriers forfeit it. Bea served nothing by missing a match that her own team forfeited, so they forfeit M5 too. [examples/season.txt](examples/season.txt) is the whole report, which goes on to the fines and the bans.

To revise your own season, copy [examples/season.json](examples/season.json) and change it, as [The records](#the-records) explains. Give `-` in place of the file's name to read it from standard input. The command exits with 1 if the records are malformed or contradict each other, with 2 if it can't read them, and with 3 if it can't write the report.

### Revising it again

Once you've acted on a report, keep a copy of the records that it came from. Go on entering sheets, rulings and corrections in your own file, and give the copy after `--since` the next time. The report then lists only the changes and fines that are new.

For example, [examples/after_appeal.json](examples/after_appeal.json) is the same season with one more ruling, which rescinds Ana's red card:

```sh
tmp/main examples/after_appeal.json --since examples/season.json
```

That lifts both forfeits, and the report ends like this:

```text
Fines
  Harriers: 170.00 to refund
    refund 20.00 for red card C1 in M1
    refund 75.00 for the forfeit in M4
    refund 75.00 for the forfeit in M5

Bans still to serve
  none
```

The file after `--since` is called LAST. The program works out the last revision from all of LAST, under its own code, kickoffs, transfers and sheets, and ignores the `settled` marks in both files.

- Every result that differs from the last revision is listed, whatever was edited. A newly played match is compared with its sheet.
- A fine is refunded to the club that was charged, at the amount that was charged. If its amount has changed, it's refunded and charged afresh.
- You may add fixtures, players and teams, and drop a fixture that has no sheet or ruling.
- The season is refused if a team, sheet or ruling of LAST is gone, if a ruling has been altered, or if a fixture that had a result has another home or away team.
- LAST has to be a file, and is checked as any records are. A message about it begins with `LAST:`.

### Reading the report

The report has these sections, in this order. The first two and the last are left out if they would be empty.

**`Sheets missing`** lists each fixture that has no result, though it kicked off no later than the latest sheet. Each line ends with the two teams' players who had matches to serve, as in `(suspended: Ana, Bea)`. The records can't tell a late sheet from a postponement, so nobody has served a ban in that match yet. **Enter the sheet or the new date before you act on a forfeit that rests on one.**

**`Protests`** lists the protests that aren't revoked, and says of each that its match `is still open` or `was protested too late`.

**`Table`** is the league table, as the results now stand.

**`Changed results`** gives each result that has changed, with the chain of rulings behind it, and traces a player's forfeit back to her card. A ruling's date is printed in UTC, so one that was issued in the evening in the Americas may show the next day's date. With `--since`, if a change names rulings and all of them were in LAST, they're followed by `No new ruling: this follows from the records.` You should then look for an edit or a new sheet. An edit beside a new ruling isn't pointed out.

**`Ineligible appearances`** lists everyone who played while she was suspended, and says whether that forfeits the match or why it's excused.

**`Fines`** says what to charge or refund each club.

**`Bans still to serve`** lists each ban that's left, with any clearance that covers it.

**`Return to play`** has one line for each player who has a coming fixture to miss, or a ban to serve that no clearance covers. The lines are in order of name, and look like these:

    Ana: misses M7 (Harriers), M8 (Harriers); back for M9 (Harriers)
    Bea: misses M7 (Harriers); no return is scheduled
    Nia: no return is scheduled

- A fixture is coming if it kicks off after the latest sheet. It's hers if she's with one of its teams at its kickoff, and that team is the one in brackets.
- She has to sit out the fixtures after `misses`, which are in order of kickoff. The one after `back for` is the first that she's then free to play in, if she gets no more cards. If her fixtures run out first, the line says `no return is scheduled`.
- She needn't sit out a ban that a clearance covers at that fixture's kickoff. A clearance that's dated later is no help.
- A fixture that's already awarded or annulled isn't named, though a walkover that the code counts serves one match.
- If a match that she misses is postponed, or ends in a way that the code doesn't count, her return can move. So go by the latest report.

## The records

The records are one JSON file, like [examples/season.json](examples/season.json). Times are written as in `2026-10-03T18:00:00Z` (RFC 3339). Names have to match exactly, and a field that the program doesn't know is refused.

- **`teams`** lists the names of the teams.
- **`players`** each have a `name` and a `team`, and may have `transfers`, each written as `{"to": TEAM, "at": TIME}`. A ban follows the player to her new team.
- **`fixtures`** each get a `sheet` once they're played, with the score, the lineups and the cards. A lineup is everyone who was named, substitutes included, and an empty one is refused.
- **`rulings`** each have an `id`, the time that they were `issued`, and a `decision` from the first table below. Where two conflict, the later one wins.
- **`code`** is the league's disciplinary code, which the second table describes.

| A decision's `type` | Its fields | What it does |
|-|-|-|
| `annul` | `fixture` | Takes the match out of the table |
| `forfeit` | `fixture`, `by` (`home`, `away` or `both`) | Declares a forfeit, even of a match that wasn't played |
| `amend_score` | `fixture`, `score` | Replaces the score, and lifts any earlier annulment or declared forfeit of the match |
| `rescind` | `card` | Strikes the card, with its ban and its fine |
| `set_ban` | `card`, `matches` | Replaces the card's automatic ban. While two yellows make a sending-off, the latest that's set on either is its one ban, and is listed under the second. If the pair is broken up, each card keeps only a ban that was set on it |
| `reassign` | `card`, `player` | Moves the card to a teammate. The records are refused if all the rulings in force leave a player with two reds or three cards in a match |
| `clear` | `player` | Lets her play in spite of bans from earlier matches, until it's revoked |
| `protest` | `fixture` | Decides nothing, but keeps the match open until it's revoked, if it's issued by the match's ordinary closing |
| `revoke` | `ruling` | Sets a ruling aside. A clearance still protects the matches that had kicked off |

| In the `code` | What it says |
|-|-|
| `points` | What a `win`, `draw`, `loss` and `forfeit` earn. They may be negative |
| `tiebreaks` | Any of `head_to_head`, `goal_difference`, `goals_for` and `wins`, in order |
| `forfeit_goals`, `bigger_win_stands` | A forfeit is lost by that many goals to nil, unless the offender lost by more and such a score stands |
| `bans` | The matches for a `red` and a `second_yellow`, and optionally for an `accumulation` of yellows |
| `served_in` | A ban is served by missing a match whose result stands. These say whether an `annulled` match, an `own_forfeit`, an `opponent_forfeit` and a `walkover` (a forfeit that was never played) count too. A match that's several of these counts only if they all do |
| `annulled_cards` | `all_stand`, `sendings_off_stand` or `none_stand` |
| `good_faith_protects` | Whether a club is spared when the rulings issued before kickoff left its player nothing to serve, or only bans that she was cleared of |
| `fines` | What a club pays for a `yellow`, a `second_yellow`, a `red` and a `forfeit`, from 0 to a billion, with two decimal places |
| `protest_days` | Optional, from 1 to 366. A match closes this many times 24 hours after its kickoff. Without it, no match closes |
| `forfeit_serves_ban` | Optional, and false if left out. Whether each player whose appearance forfeits a match serves one match by it, of her oldest ban that no clearance covers, whatever `served_in` says. An appearance that's excused serves nothing. Without this, a player who keeps playing stays suspended, and can cost her team every one of those matches |

### Mistakes to avoid

- **Enter each match once.** A match that's entered twice under different kickoffs counts twice, both in the table and towards bans, and there's no warning.
- **Enter a replay as a new fixture,** and leave the annulled one as it was. The records are refused if a fixture has a sheet, and the ruling that leaves it annulled was issued before its kickoff. If you overwrite the sheet and don't move the kickoff, the program can't notice.
- **An amended score lifts an earlier annulment or declared forfeit.** To correct the score and keep that ruling, issue the ruling again after the amendment.
- **Enter a sending-off for two yellows as the two yellows,** with no red.

### Cleared players

A clearance covers a player's bans from earlier matches, and not those from a later card. But a ruling can move a ban onto a later card, after she has played on. So under every code, a player who holds any clearance at kickoff doesn't forfeit the match if she was free to play under the rulings issued before kickoff. She was free if they left her nothing to serve, or only bans that she was cleared of.

Her line under `Ineligible appearances` then ends `but was cleared by R1`, with the latest clearance that she held, unless an annulment, good faith or the match's closing excuses her. Her ban stays to be served.

### Closed matches

If the code has `protest_days`, each match closes that long after its kickoff. A suspended player doesn't forfeit a match if the rulings issued no later than its closing left her free to play at its kickoff. That's judged by replaying the season under those rulings alone, with all of the code. Her line ends `but the match had closed`, unless a clearance, an annulment or good faith excuses her. Her ban stays to be served.

- A match that was protested in time closes at the latest of its ordinary closing and the first revocation of each such protest. A protest after the ordinary closing has no effect.
- Closing does nothing else. A later ruling may still annul, award or amend the match, or lift a forfeit.
- **Only rulings can be late.** A ban that follows from the sheets costs the match whenever they're entered, so a late or corrected sheet can forfeit a match long after it closed.

### Marking records as settled

If you don't use `--since`, you can mark what you've dealt with instead. Once you've acted on a report, set `"settled": true` on every sheet and ruling that it covered, and the next report gives the changes and fines since then. If nothing is settled, every fine is still to charge.

The marks can't see an edit. If you later edit a settled record, the code, a kickoff or a transfer, results can change without being listed or fined, and a later report can refund a fine that was never charged. So use `--since` where you can.

## What's proved, and what's only tested

When a rule is *proved*, Stet has checked that it holds for every season that the program accepts. When it's only *tested*, it has been tried on examples or on many random seasons, so a rare mistake could still get through.

### The four promises

The [brief](SPEC.md) makes four promises.

1. **A suspension is served only in matches that the code counts.** This is proved, and so is the number of matches that each player has left of the bans that she was given. It's only tested that the right yellow card brings a ban, and that a match goes towards the right ban when she has several.
2. **A player who was formally cleared before a match never causes its forfeit.** This is proved of a player who still holds her clearance at kickoff, unless a card in a match that kicked off after the clearance has brought her a ban. A clearance doesn't cover that ban, so she can then forfeit. It's only tested that she does so just when she should, and never in a match that she was free to play in at the time.
3. **Every changed result names the chain of rulings behind it.** This is partly proved. Every changed result is listed, and it names the rulings on its own match, on the cards that suspended the player, and on the matches that she missed without serving. It's only tested that it names the rest, such as her clearances, and that it seldom names a ruling that doesn't matter.
4. **Table points always match the results as they now stand.** This is proved. The table's other columns and its ranking are only tested.

The proofs are about the answers that the library works out. Reading the file and printing the report are only tested. Every rule also goes by the records as you entered them, so a missing sheet can bring a forfeit that the sheet would lift.

### All that's proved

The rest of this part is for a reader who wants the details. These rules are proved of every revision, apart from the gaps that are listed after them. A ruling is *in force* if it hasn't been revoked.

- **Order.** Every fixture is replayed, in the order of the kickoffs.
- **Lineups.** Every sheet names somebody for each team.
- **Replays.** A match with a sheet is annulled only if an annulment in force was issued no earlier than its kickoff.
- **Cards.** Bans come only from cards on the sheets. The sheet says whose card it is and the code says how long its ban is, unless a ruling in force says otherwise. A card is dropped only if it's rescinded, or voided with its match. A player's yellows in one match bring one ban at most, and a second yellow has the latest ban that's set on it or on her other one.
- **Suspended players.** At each match, exactly the players with matches to serve are found, whether they played or missed their team's match.
- **Serving.** A player serves one match for each match that she misses and the code counts. With `forfeit_serves_ban`, she also serves one for each match that she forfeits by playing. A walkover doesn't count while she has an earlier match still to come. Her total left to serve is exactly what her cards brought, less those matches.
- **Clearances.** A player who holds a clearance at kickoff never causes a forfeit, unless she was banned in a match that kicked off after the clearance.
- **Forfeits.** A suspended player who plays costs her team the match, unless she's excused. The only excuses are a clearance that she held at kickoff, an annulment, good faith under a code that protects it, and the match having closed. Otherwise a team forfeits only by a ruling in force.
- **Closing.** Nobody is excused because a match had closed, unless some ruling was issued after its closing.
- **Protests.** Exactly those in force are listed, in order of issue. One is called too late exactly if it missed the deadline.
- **Results.** A match is annulled, awarded or amended as the latest ruling in force on it says, though a suspended player can still forfeit one that's awarded or amended. A forfeit has the score that the code gives. A result that stands has its latest amended score, or else its sheet's.
- **Points.** Every team has a row in the table, and its points are the sum of what its results now earn.
- **Continuity.** With `--since`, every team and ruling of LAST is still there, and no ruling is altered. Every match that had a result is still between the same teams, and still has a sheet if it had one, though the sheet may have been corrected.
- **Changes.** Exactly the results that differ from the last revision are listed. A newly played match is compared with its sheet. A change is marked as having no new ruling exactly if it names some, and all of them were in LAST.
- **Chains.** A change names every ruling on its match, with protests and revocations. If a player forfeits the match, or used to, it also names those on the cards that suspended her and on the matches that she missed without serving. If one of those was itself forfeited by a player, it names the rulings behind that too, however far back they go.
- **Fines.** Exactly the fines that are newly owed are charged, at today's amounts. Exactly those that are no longer owed are refunded, at the last revision's amounts. Each goes to the right club, and none is listed twice.
- **Missing sheets.** Exactly the fixtures that have no result and kicked off no later than the latest sheet are listed, in order of kickoff, each with its teams' suspended players in order of name.
- **Return to play.** Every player who is left with a ban that no clearance in force covers has a line, and anyone else has one only if it has her miss a fixture. They're listed once each, in order of name. Unless one of her coming fixtures is awarded, a player is told to sit out exactly if one that has no result kicks off when no clearance covers a ban of hers. A line names only her own coming fixtures that have no result, each with her team at the time, and she misses no more than she has left to serve. If she has never been cleared and none of her coming fixtures is awarded, she misses exactly her next ones until her bans are served, and is back for the one after, if there is one.

### The gaps in the proofs

The proofs take each of these answers as given, so a mistake in one could reach the results, fines, bans and returns without breaking a proof. They're only tested.

- **It isn't proved whether a player was free to play under the rulings issued before kickoff, or by a match's closing.** Good faith and the closing rest on that, and so does a cleared player's protection from later rulings. So it's only tested that those excuses go to everyone who deserves them, and to nobody else.
- **It isn't proved which yellow is a second one, or which completes an accumulation.**
- **It isn't proved which of a player's bans a match goes towards, or that a clearance never covers a later card.** So it's only tested that a player who has been cleared forfeits whenever she should, and that her line under `Return to play` goes by the right bans.
- **It isn't proved that the last revision is what you were told last time.** It's worked out afresh from LAST, or else from the settled records under today's code, kickoffs and transfers. So it's only tested that, over several reports, a club's charges less its refunds are what it owes. With the marks, a late edit can break that.

If a player has ever been cleared, or has an awarded match to come, just which fixtures her line under `Return to play` names is only tested too. Nothing proves that sound records are accepted, or that the program never crashes.

### What's tested

These things are tested on random seasons, with late sheets, deadlines, protests, forfeits that serve bans, and any mix of new and settled rulings.

- Over runs of revisions with `--since`, and edits to the code, kickoffs, transfers, sheets and fixtures in between, the changes are exactly the results that differ from the report before, and each club's ledger comes to what it owes. With the marks, the ledger is kept while sheets and rulings come in one at a time.
- With `--since`, every change that comes of edits alone is put down to the records, and none that comes of new rulings alone.
- A change comes out the same if the rulings that it doesn't name are struck from the records, and from LAST, so long as what's left isn't refused. This is what checks that a chain has the clearances, the rulings on a player's other yellows, those behind good faith, a closing or a ban that was paid off, and those that kept a forfeit from happening.
- A ruling that's named bears on the match, under some choice of the rulings. This is tried on a fixed sample with no deadline, protests or paying off, and has rare exceptions: about one change in 2,000 names a ruling that might have spared a player and in fact couldn't have mattered. With those, it's only tried on examples.
- Records are refused if the rulings leave a player with a card too many, and accepted once that's put right. They're refused for a sheet that's dated after its annulment, and for no other annulment.
- The bans say exactly who would forfeit her next match by playing in it, so long as that match is dated after every sheet and ruling.
- When the coming fixtures are played out, a player who sits out just those on her line, or none if she has no line, forfeits nothing. She would forfeit any of them by coming back for it, unless she's excused because a ruling is dated after it.
- Where good faith protects, or she held a clearance, a ruling that came after kickoff never makes a player forfeit a match that she was free to play in.
- No player forfeits a closed match that she was free to play in under the rulings issued by its closing, and the closing excuses nobody else.
- Results, verdicts, bans and what's paid off them, the returns to play, the table, the warnings, the changes and the fines agree with a separate, plain model.
- The order of the fixtures, players and lineups in the records makes no difference, and nor does that of rulings with different times.

The tests use only examples to check which other records are refused, the steps that a forfeit is traced through, which clearance is shown beside a ban or an appearance, and the report's text.

## Speed

A season of 380 matches and 100 rulings takes about a quarter of a second, with everything on or even if every club ignores its bans. With good faith, a deadline or cleared players, the time grows as matches × rulings × suspended players, and 1,560 such matches with 300 rulings take about 10 seconds. It takes up to twice as long when the last revision has as many matches to replay.

## The library

`revise` takes a `Season`, and returns a `Revision` or fails with a `Problem`. It reads no file and no clock, and `revise(season, since: last)` does what `--since` does. To use it in another Stet project, run `stet add THIS_FOLDER league/forfeits` there, and then call it like this:

```stet
import json
import league/forfeits { Season, revise }

fn changed_results(records: Str) -> List<Text> {
  revision = revise(json.decode_strict<Season>(records))
  revision.changes.map(change => "{change.fixture}: {change.rulings.map(ruling => ruling.id).join(" ")}")
}
```

A `Revision` has all that the report shows, including its `missing_sheets`, `protests` and `returns`. A change that the report marks with `No new ruling` has `names_only_old_rulings` set. If a cleared player is only excused because she was free at kickoff, her verdict is `cleared_at_kickoff`. [forfeits.stet](forfeits.stet) lists all the types.

## Working on it

Start at `revise` in [src/forfeits.stet](src/forfeits.stet), which has the claims that are proved. [src/promises.stet](src/promises.stet) is the map of the terms that they use, and [NOTES.md](NOTES.md) has the finer rules. To check a change, run `stet prove --thorough` and then `stet test --thorough --scripts`.
