# Forfeits and unserved suspensions

A library, and a small command, that revises a futsal league after a result or a card is overturned. It replays the season in the order the matches were played, finds ineligible appearances, and applies forfeits or protection as the league's code directs. It returns the corrected table, each changed result with the rulings behind it, the fines to charge or refund, the bans still to serve, and the matches that each suspended player misses.

## Running it

    stet build
    tmp/main examples/season.json

In that season, the league annuls the match that Ana sat out. So her next match is forfeited, so Bea served nothing by missing that one, and the match after it is forfeited too. [examples/season.txt](examples/season.txt) is the whole report.

Once you've acted on a report, keep a copy of its records, and supply it the next time:

    cp season.json last.json
    # Enter new sheets and rulings in season.json, and correct whatever was wrong.
    tmp/main season.json --since last.json

The last revision is then what all of LAST gives, under its own code, kickoffs, transfers and sheets, and `settled` marks count for nothing in either file.

- Every result that differs from it is listed, whatever was edited. A newly played match is compared with its sheet.
- If a change names rulings and all of them were in LAST, they're followed by `No new ruling: this follows from the records.` So look for an edit or a new sheet. The library sets the change's `names_only_old_rulings`. An edit beside a new ruling isn't pointed out.
- A fine is refunded to the club that was charged, at the amount that was charged. One whose amount has changed is refunded and charged afresh.
- Fixtures, players and teams may be added, and a fixture with no sheet or ruling may be dropped.
- The season is refused if a team, sheet or ruling of LAST is gone, a ruling has been altered, or a fixture that had a result has another home or away team.
- LAST is a file, and is checked as any records are. A message about it begins with `LAST:`.

The report opens with `Sheets missing` if a fixture has no result, though it kicked off no later than the latest sheet. Each line ends with the two teams' players who had matches to serve, as in `(suspended: Ana, Bea)`. The records can't tell a late sheet from a postponement, so nobody has served a ban in that match yet. **Enter the sheet or the new date before you act on a forfeit that rests on one.** The library returns these fixtures as `missing_sheets`.

If any protests aren't revoked, `Protests` comes just before the table, and says of each that its match `is still open` or `was protested too late`. The library returns them as `protests`.

The report ends with `Return to play` if anyone has a coming fixture to miss, or a ban to serve that no clearance covers. Each such player has one line, in order of name, and the library returns them as `returns`:

    Ana: misses M7 (Harriers), M8 (Harriers); back for M9 (Harriers)
    Bea: misses M7 (Harriers); no return is scheduled
    Nia: no return is scheduled

- A fixture is coming if it kicks off after the latest sheet. It's hers if she's with one of its teams at its kickoff, and that team is the one in brackets.
- `misses` lists those that she has to sit out, in order of kickoff, and `back for` is the first that she's then free to play in, if she gets no more cards. If her fixtures run out first, `no return is scheduled`.
- She needn't sit out a ban that a clearance covers at that fixture's kickoff. One that's dated later is no help.
- A fixture that's already awarded or annulled isn't named, though a walkover that the code counts serves one match.
- If a match that she misses is postponed, or ends in a way that the code doesn't count, her return can move. So go by the latest report.

`-` reads the season from standard input. The command exits with 1 if the records are malformed or contradict each other, 2 if it can't read them, and 3 if it can't write the report.

## The library

`revise` takes a `Season` (src/season.stet) and returns a `Revision`, or fails with a `Problem`. `revise(season, since: last)` does what `--since` does. It reads no file and no clock. To use it in another Stet project, run `stet add THIS_FOLDER league/forfeits` there, and then:

```stet
import json
import league/forfeits { Season, revise }

fn changed_results(records: Str) -> List<Text> {
  revision = revise(json.decode_strict<Season>(records))
  revision.changes.map(change => "{change.fixture}: {change.rulings.map(ruling => ruling.id).join(" ")}")
}
```

## The records

Start from [examples/season.json](examples/season.json). Times are RFC 3339, names have to match exactly, and an unknown field is refused.

- **`players`** have a `name` and a `team`, and may have `transfers`, each `{"to": TEAM, "at": TIME}`. A ban follows the player.
- **`fixtures`** have a `sheet` once they're played, with the score, the lineups and the cards. A lineup is everyone who was named, substitutes included, and an empty one is refused. Enter a sending-off for two yellows as the two yellows, with no red.
- **Enter a replay as a new fixture,** and leave the annulled one as it was. The records are refused if a fixture has a sheet, and the ruling that leaves it annulled was issued before its kickoff. An overwritten sheet can't be noticed if the kickoff isn't moved.
- **`settled`**: this is for running without `--since`. Once you've acted on a report, set `"settled": true` on every sheet and ruling that it covered. The next report gives the changes and fines since then. With nothing settled, every fine is still to charge. The marks can't see an edit. A late one to a settled record, the code, a kickoff or a transfer can change results without their being listed or fined, and a later report can then refund a fine that was never charged. So use `--since` where you can.
- **`rulings`** have an `id`, the time they were `issued`, and a `decision`. Where two conflict, the later one wins.

| A decision's `type` | Its fields | What it does |
|-|-|-|
| `annul` | `fixture` | Takes the match out of the table |
| `forfeit` | `fixture`, `by` (`home`, `away` or `both`) | Declares a forfeit, even of a match that wasn't played |
| `amend_score` | `fixture`, `score` | Replaces the score |
| `rescind` | `card` | Strikes the card, with its ban and its fine |
| `set_ban` | `card`, `matches` | Replaces the card's automatic ban. While two yellows make a sending-off, the latest that's set on either is its one ban, and is listed under the second. If the pair is broken up, each card keeps only a ban that was set on it |
| `reassign` | `card`, `player` | Moves the card to a teammate. The records are refused if all the rulings in force leave a player with two reds or three cards in a match |
| `clear` | `player` | Lets her play in spite of bans from earlier matches, until it's revoked |
| `protest` | `fixture` | Decides nothing, but keeps the match open until it's revoked, if it's issued by the match's ordinary closing |
| `revoke` | `ruling` | Sets a ruling aside. A clearance still protects the matches that had kicked off |

| In the `code` | What it says |
|-|-|
| `points` | What a `win`, `draw`, `loss` and `forfeit` earn. They may be negative |
| `tiebreaks` | Any of `head_to_head`, `goal_difference`, `goals_for` and `wins`, in order |
| `forfeit_goals`, `bigger_win_stands` | A forfeit is lost by that many goals to nil, unless the offender lost by more and such a score stands |
| `bans` | The matches for a `red` and a `second_yellow`, and optionally for an `accumulation` of yellows |
| `served_in` | A ban is served by missing a match whose result stands. These say whether an `annulled` match, an `own_forfeit`, an `opponent_forfeit` and a `walkover` (a forfeit that was never played) count too. A match that's several of these counts only if they all do |
| `annulled_cards` | `all_stand`, `sendings_off_stand` or `none_stand` |
| `good_faith_protects` | Whether a club is spared when the rulings issued before kickoff left its player nothing to serve, or only bans that she was cleared of |
| `fines` | What a club pays for a `yellow`, a `second_yellow`, a `red` and a `forfeit`, from 0 to a billion, with two decimal places |
| `protest_days` | Optional, from 1 to 366. A match closes this many times 24 hours after its kickoff. Without it, no match closes |
| `forfeit_serves_ban` | Optional, and false if left out. Whether each player whose appearance forfeits a match serves one match by it, of her oldest ban that no clearance covers, whatever `served_in` says. An appearance that's excused serves nothing |

### Cleared players

A clearance covers a player's bans from earlier matches, and not those from a later card. But a ruling can move a ban onto a later card, after she has played on. So under every code, a player who holds a clearance at kickoff doesn't forfeit the match if the rulings issued before kickoff left her nothing to serve, or only bans that she was cleared of.

Her line then ends `but was cleared by R1`, with the latest clearance that she held, unless an annulment, good faith or the match's closing excuses her. The library's verdict is `cleared_at_kickoff`. Her ban stays to be served.

### Closed matches

A suspended player doesn't forfeit a match if the rulings issued no later than its closing left her nothing to serve at its kickoff, or only bans that she was cleared of. That's judged by replaying the season under those rulings alone, with all of the code. Her line ends `but the match had closed`, unless a clearance, an annulment or good faith excuses her, and her ban stays to be served.

- A match that was protested in time closes at the latest of its ordinary closing and the first revocation of each such protest. A protest after the ordinary closing has no effect.
- Closing does nothing else. A later ruling may still annul, award or amend the match, or lift a forfeit.
- **Only rulings can be late.** A ban that follows from the sheets costs the match whenever they're entered, so a late or corrected sheet can forfeit a match long after it closed.

## What's proved, and what's tested

These rules are proved of every revision that `revise` returns, apart from the gaps listed after them. The claims are in src/forfeits.stet, and their terms are in src/promises.stet. A ruling is in force if it hasn't been revoked.

- **Order.** Every fixture is replayed, in the order of the kickoffs.
- **Lineups.** Every sheet names somebody for each team.
- **Replays.** A match with a sheet is annulled only if an annulment in force was issued no earlier than its kickoff.
- **Cards.** Bans come only from cards on the sheets. The sheet says whose card it is and the code says how long its ban is, unless a ruling in force says otherwise. A card is dropped only if it's rescinded, or voided with its match. A player's yellows in one match bring one ban at most, and a second yellow has the latest ban that's set on it or on her other one.
- **Suspended players.** At each match, exactly the players with matches to serve are found, whether they played or missed their team's match.
- **Serving.** A player serves one match for each match that she misses and the code counts. With `forfeit_serves_ban`, she also serves one for each match that she forfeits by playing. A walkover doesn't count while she has an earlier match still to come. Her total left to serve is exactly what her cards brought, less those matches.
- **Clearances.** A player who holds a clearance at kickoff never causes a forfeit, unless she was banned in a match that kicked off after the clearance.
- **Forfeits.** A suspended player who plays costs her team the match, unless she's excused. The only excuses are a clearance that she held at kickoff, an annulment, good faith under a code that protects it, and the match having closed. Otherwise a team forfeits only by a ruling in force.
- **Closing.** Nobody is excused because a match had closed, unless some ruling was issued after its closing.
- **Protests.** Exactly those in force are listed, in order of issue. One is called too late exactly if it missed the deadline.
- **Results.** A match is annulled, awarded or amended as the latest ruling in force on it says, though a suspended player can still forfeit one that's awarded or amended. A forfeit has the score that the code gives. A result that stands has its latest amended score, or else its sheet's.
- **Points.** Every team has a row in the table, and its points are the sum of what its results now earn.
- **Continuity.** With `--since`, every team and ruling of LAST is still there, and no ruling is altered. Every match that had a result is still between the same teams, and still has a sheet if it had one, though the sheet may have been corrected.
- **Changes.** Exactly the results that differ from the last revision are listed. A newly played match is compared with its sheet. A change is marked as having no new ruling exactly if it names some, and all of them were in LAST.
- **Chains.** A change names every ruling on its match, with protests and revocations. If a player forfeits the match, or used to, it also names those on the cards that suspended her and on the matches that she missed without serving. If one of those was itself forfeited by a player, it names the rulings behind that too, however far back they go.
- **Fines.** Exactly the fines that are newly owed are charged, at today's amounts. Exactly those that are no longer owed are refunded, at the last revision's amounts. Each goes to the right club, and none is listed twice.
- **Missing sheets.** Exactly the fixtures that have no result and kicked off no later than the latest sheet are listed, in order of kickoff, each with its teams' suspended players in order of name.
- **Return to play.** Every player who is left with a ban that no clearance in force covers has a line, and anyone else has one only if it has her miss a fixture. They're listed once each, in order of name. Unless one of her coming fixtures is awarded, a player is told to sit out exactly if one that has no result kicks off when no clearance covers a ban of hers. A line names only her own coming fixtures that have no result, each with her team at the time, and she misses no more than she has left to serve. If she has never been cleared and none of her coming fixtures is awarded, she misses exactly her next ones until her bans are served, and is back for the one after, if there is one.

These are the gaps. The proofs take each of these answers as given, so a mistake in one could reach the results, fines, bans and returns without breaking a proof. They're only tested:

- **Whether a player was free to play under the rulings issued before kickoff, or by a match's closing.** Good faith and the closing rest on that, and so does a cleared player's protection from later rulings. So it isn't proved that those excuses go to everyone who deserves them, or to nobody else.
- **Which yellow is a second one, and which completes an accumulation.**
- **Which of a player's bans a match goes towards, and that a clearance never covers a later card.** So for a player who has been cleared, it isn't proved that she forfeits whenever she should, or that her line under `Return to play` goes by the right bans.
- **That the last revision is what you were told last time.** It's worked out afresh: from LAST, or without `--since`, from the settled records under today's code, kickoffs and transfers. So it isn't proved that, over several reports, a club's charges less its refunds are what it owes. With the marks, a late edit can break that.

The rest of a chain, the table's other columns and its ranking, and the fixtures on a line beside a clearance or an award are only tested too. So are reading the JSON and printing the report. Nothing proves that sound records are accepted, or that a run never panics. And every rule goes by the records as they're entered, so a missing sheet can bring a forfeit that the sheet would lift.

These are tested on random seasons, with late sheets, deadlines, protests, paying off and any mix of new and settled rulings:

- Over runs of revisions with `--since`, and edits to the code, kickoffs, transfers, sheets and fixtures in between, the changes are exactly the results that differ from the report before, and each club's ledger comes to what it owes. With the marks, the ledger is kept while sheets and rulings come in one at a time.
- With `--since`, every change that comes of edits alone is put down to the records, and none that comes of new rulings alone.
- A change comes out the same if the rulings that it doesn't name are struck from the records, and from LAST, so long as what's left isn't refused. This is what checks that a chain has the clearances, the rulings on a player's other yellows, those behind good faith, a closing or a ban that was paid off, and those that kept a forfeit from happening.
- A ruling that's named bears on the match, under some choice of the rulings. This is tried on a fixed sample with no deadline, protests or paying off, and has rare exceptions: about one change in 2,000 names a ruling that might have spared a player and in fact couldn't have mattered. With those, it's only tried on examples.
- Records are refused if the rulings leave a player with a card too many, and accepted once that's put right. They're refused for a sheet that's dated after its annulment, and for no other annulment.
- The bans say exactly who would forfeit her next match by playing in it, so long as that match is dated after every sheet and ruling.
- When the coming fixtures are played out, a player who sits out just those on her line, or none if she has no line, forfeits nothing. She would forfeit any of them by coming back for it, unless she's excused because a ruling is dated after it.
- Where good faith protects, or she held a clearance, a ruling that came after kickoff never makes a player forfeit a match that she was free to play in.
- No player forfeits a closed match that she was free to play in under the rulings issued by its closing, and the closing excuses nobody else.
- Results, verdicts, bans and what's paid off them, the returns to play, the table, the warnings, the changes and the fines agree with a separate, plain model.
- The order of the fixtures, players and lineups in the records makes no difference, and nor does that of rulings with different times.

Which other records are refused, the steps that a forfeit is traced through, which clearance is shown beside a ban or an appearance, each club's balance and the report's text are tested by examples.

A season of 380 matches and 100 rulings takes about a quarter of a second, with everything on or even if every club ignores its bans. With good faith, a deadline or cleared players, the time grows as matches × rulings × suspended players, and 1,560 such matches with 300 rulings take about 10 seconds. It takes up to twice as long when the last revision has as many matches to replay.
