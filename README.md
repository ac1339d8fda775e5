# Forfeits and unserved suspensions

A library, and a small command, that revises a futsal league after a result or a card is overturned. It replays the season in the order the matches were played, finds ineligible appearances, and applies forfeits or protection as the league's code directs. It returns the corrected table, each changed result with the rulings behind it, the fines to charge or refund, and the bans still to serve.

## Running it

    stet build
    tmp/main examples/season.json

In that season, the league annuls the match that Ana sat out. So her next match is forfeited, so Bea served nothing by missing that one, and the match after it is forfeited too. [examples/season.txt](examples/season.txt) is the whole report.

`-` reads the season from standard input. The command exits with 1 if the records are malformed or contradict each other, 2 if it can't read them, and 3 if it can't write the report.

## The library

`revise` in src/forfeits.stet takes a `Season` (src/season.stet) and returns a `Revision`, or fails with a `Problem`. It reads no file and no clock. From a module in src/:

```stet
import json
import ./forfeits { revise }
import ./season { Season }

fn changed_results(records: Str) -> List<Text> {
  revision = revise(json.decode_strict<Season>(records))
  revision.changes.map(change => "{change.fixture}: {change.rulings.map(ruling => ruling.id).join(" ")}")
}
```

## The records

Start from [examples/season.json](examples/season.json). Times are RFC 3339, names have to match exactly, and an unknown field is refused.

- **`players`** have a `name` and a `team`, and may have `transfers`, each `{"to": TEAM, "at": TIME}`. A ban follows the player.
- **`fixtures`** have a `sheet` once they're played, with the score, the lineups and the cards. A lineup is everyone who was named, substitutes included. Enter a sending-off for two yellows as the two yellows, with no red.
- **`settled`**: once you've acted on a report, set `"settled": true` on every sheet and ruling that it covered. The next report gives the changes and fines since then. With nothing settled, every fine is still to charge. Correct a settled record by a ruling, and not by editing it.
- **`rulings`** have an `id`, the time they were `issued`, and a `decision`. Where two conflict, the later one wins.

| A decision's `type` | Its fields | What it does |
|-|-|-|
| `annul` | `fixture` | Takes the match out of the table |
| `forfeit` | `fixture`, `by` (`home`, `away` or `both`) | Declares a forfeit, even of a match that wasn't played |
| `amend_score` | `fixture`, `score` | Replaces the score |
| `rescind` | `card` | Strikes the card, with its ban and its fine |
| `set_ban` | `card`, `matches` | Replaces the card's automatic ban |
| `reassign` | `card`, `player` | Moves the card to a teammate |
| `clear` | `player` | Lets her play in spite of bans from earlier matches, until it's revoked |
| `revoke` | `ruling` | Sets a ruling aside. A clearance still protects the matches that had kicked off |

| In the `code` | What it says |
|-|-|
| `points` | What a `win`, `draw`, `loss` and `forfeit` earn. They may be negative |
| `tiebreaks` | Any of `head_to_head`, `goal_difference`, `goals_for` and `wins`, in order |
| `forfeit_goals`, `bigger_win_stands` | A forfeit is lost by that many goals to nil, unless the offender lost by more and such a score stands |
| `bans` | The matches for a `red` and a `second_yellow`, and optionally for an `accumulation` of yellows |
| `served_in` | A ban is served by missing a match whose result stands. These say whether an `annulled` match, an `own_forfeit`, an `opponent_forfeit` and a `walkover` (a forfeit that was never played) count too. A match that's several of these counts only if they all do |
| `annulled_cards` | `all_stand`, `sendings_off_stand` or `none_stand` |
| `good_faith_protects` | Whether a club is spared when the rulings issued before kickoff left its player nothing to serve |
| `fines` | What a club pays for a `yellow`, a `second_yellow`, a `red` and a `forfeit`, from 0 to a billion, with two decimal places |

## What's proved, and what's tested

These are proved of every revision that `revise` returns. The claims are on that function, and their terms are in src/promises.stet.

- Every fixture is replayed, in the order of the kickoffs.
- A ban is served only in a match that the code counts and that the player wasn't in. What she has left to serve is exactly what her cards brought, less what she served. Which cards stand, what ban each brings, and finding the matches of her team that she missed are only tested.
- A player who was cleared before a match, by a clearance that wasn't revoked before it, never causes its forfeit, unless she was banned in a match that kicked off since the clearance.
- A team forfeits only if a ruling declared it, or a player in its lineup got the verdict `forfeit`, and that verdict always costs it the match. Finding the ineligible players, judging good faith, the score of a forfeit, and which of several rulings prevails are only tested.
- Every team has a row in the table, whose points are the sum of what its results now earn. The other columns and the ranking are only tested.

It's also proved that, given the fines charged before and those owed now, exactly the new ones are charged and exactly the lapsed ones are refunded. Making those two lists is only tested.

The chains are only tested: on random seasons, one new ruling is named by every result that it changes, and with several, each change names at least one of them. Results, verdicts and bans are compared with a separate, plain model on such seasons. Which records are accepted, and the report's text, are tested by examples.

A season of 380 matches and 100 rulings takes a quarter of a second, even if every club ignores its bans. With good faith on, the time grows as matches × rulings × suspended players, and 1,560 such matches with 300 rulings take about 13 seconds.
