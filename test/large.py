#!/usr/bin/env python3
"""Revises a large season with the built program, and checks the table against the results. Then
it amends the code, and checks the fines since that revision, and the cleared players without good
faith. Next, it turns on the deadline and paying off, and makes some of the rulings protests. Last,
it goes back to the middle of the season, and checks the returns to play against the bans and the
fixtures.

Usage: large.py [TEAMS [RULINGS]]. Every team plays every other at home and away.
"""
import collections
import datetime
import json
import os
import random
import subprocess
import sys
import time

team_count = int(sys.argv[1]) if len(sys.argv) > 1 else 24
ruling_count = int(sys.argv[2]) if len(sys.argv) > 2 else 200
rng = random.Random(1)

code = {
    "points": {"win": 3, "draw": 1, "loss": 0, "forfeit": 0},
    "tiebreaks": ["head_to_head", "goal_difference"],
    "forfeit_goals": 5,
    "bigger_win_stands": False,
    "bans": {"red": 2, "second_yellow": 1, "accumulation": {"yellows": 3, "matches": 1}},
    "served_in": {"annulled": False, "own_forfeit": False, "opponent_forfeit": True, "walkover": False},
    "annulled_cards": "sendings_off_stand",
    "good_faith_protects": True,
    "fines": {"yellow": 5, "second_yellow": 10, "red": 20, "forfeit": 75},
}
teams = [f"T{number}" for number in range(team_count)]
squads = {team: [f"{team}p{number}" for number in range(14)] for team in teams}


def hour(number):
    return (datetime.datetime(2026, 1, 1) + datetime.timedelta(hours=number)).isoformat() + "Z"


# Lineups ignore the bans, so most matches are forfeited and the chains are as long as they get.
pairs = [(home, away) for home in teams for away in teams if home != away]
rng.shuffle(pairs)
fixtures = []
for number, (home, away) in enumerate(pairs):
    home_lineup, away_lineup = rng.sample(squads[home], 10), rng.sample(squads[away], 10)
    cards = [
        {"id": f"C{number}-{player}", "player": player, "color": rng.choice(["yellow"] * 9 + ["red"])}
        for player in rng.sample(home_lineup + away_lineup, 3)
    ]
    sheet = {
        "score": {"home": rng.randrange(7), "away": rng.randrange(7)},
        "home_lineup": home_lineup,
        "away_lineup": away_lineup,
        "cards": cards,
    }
    fixtures.append({"id": f"M{number}", "kickoff": hour(number), "home": home, "away": away, "sheet": sheet})

rulings, annulled = [], set()
for number in range(ruling_count):
    index = rng.randrange(len(fixtures))
    card = fixtures[index]["sheet"]["cards"][0]
    decision = rng.choice([
        {"type": "annul", "fixture": f"M{index}"},
        {"type": "rescind", "card": card["id"]},
        {"type": "clear", "player": card["player"]},
    ])
    if decision["type"] == "annul":
        annulled.add(index)
    rulings.append({"id": f"R{number}", "issued": hour(index + rng.randrange(1, 200)), "decision": decision})

players = [{"name": name, "team": team} for team in teams for name in squads[team]]
season = {"code": code, "teams": teams, "players": players, "fixtures": fixtures, "rulings": rulings}


def revise(*options):
    started = time.monotonic()
    command = [os.environ["PROGRAM"], "-", *options]
    report = subprocess.run(command, input=json.dumps(season), stdout=subprocess.PIPE, text=True, check=True).stdout
    print(f"{len(fixtures)} matches and {ruling_count} rulings:", *options, f"{time.monotonic() - started:.2f} s, {len(report)} bytes")
    return report


def excused(report, *endings):
    lines = report.split("Ineligible appearances\n")[1].split("\n\n")[0].splitlines()
    return [line.split(" played ")[0] for line in lines if any(ending in line for ending in endings)]


report = revise()
rows = [[int(cell) for cell in line.split()[2:]] for line in report.split("\n\n")[0].splitlines()[2:]]
played, won, drawn, lost, goals_for, goals_against, points = map(sum, zip(*rows))
assert len(rows) == team_count
assert played == 2 * (len(fixtures) - len(annulled))
assert goals_for == goals_against and points == 3 * won + drawn
assert report.count("now annulled\n") == len(annulled)

# Every fine was charged by that report. Once the code is amended, only the forfeits' are adjusted.
with open("last.json", "w") as last:
    json.dump(season, last)
code["fines"]["forfeit"] = 80
amended = revise("--since", "last.json")
assert "Changed results\n  none\n" in amended
assert amended.count("  refund 75.00 ") == amended.count("  charge 80.00 ") == report.count("  charge 75.00 ") > 0
assert amended.count("  refund ") == amended.count("  charge ") == amended.count("  charge 80.00 ")

# If everyone is cleared before the season, that covers no card, but excuses just as good faith did.
code.update(good_faith_protects=False)
season["rulings"] = rulings + [
    {"id": f"K{each['name']}", "issued": hour(-1), "decision": {"type": "clear", "player": each["name"]}}
    for each in players
]
cleared = revise()
assert cleared.split("\n\n")[0] == report.split("\n\n")[0]
assert "but in good faith" in report
assert excused(cleared, "but was cleared by") == excused(report, "but was cleared by", "but in good faith")

season["rulings"] = rulings
code.update(good_faith_protects=True, protest_days=2, forfeit_serves_ban=True)
protests = rulings[::5]
for ruling in protests:
    index = rng.randrange(len(fixtures))
    ruling.update(issued=hour(index + rng.randrange(1, 96)), decision={"type": "protest", "fixture": f"M{index}"})
report = revise()
assert report.count(" is still open\n") + report.count(" was protested too late\n") == len(protests)
assert "and serves a match for" in report and "which forfeits the match\n" not in report

with open("last.json", "w") as last:
    json.dump(season, last)
assert "Changed results\n  none\n" in revise("--since", "last.json")

halfway = len(fixtures) // 2
for fixture in fixtures[halfway:]:
    del fixture["sheet"]
season["rulings"] = []
code.update(forfeit_serves_ban=False)
bans, returns = revise().split("Bans still to serve\n")[1].split("\nReturn to play\n")
owed = collections.Counter()
for line in bans.splitlines():
    player, matches = line.split()[:2]
    owed[player.rstrip(":")] += int(matches)

expected = []
for player, matches in sorted(owed.items()):
    team = player.split("p")[0]
    hers = [f"{each['id']} ({team})" for each in fixtures[halfway:] if team in (each["home"], each["away"])]
    ending = f"back for {hers[matches]}" if matches < len(hers) else "no return is scheduled"
    expected.append(f"  {player}: misses {', '.join(hers[:matches])}; {ending}")
assert returns.splitlines() == expected
