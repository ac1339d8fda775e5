{
  "code": {
    "points": {"win": 3, "draw": 1, "loss": 0, "forfeit": 0},
    "tiebreaks": ["head_to_head", "goal_difference", "goals_for"],
    "forfeit_goals": 5,
    "bigger_win_stands": true,
    "bans": {"red": 1, "second_yellow": 1, "accumulation": {"yellows": 3, "matches": 1}},
    "served_in": {"annulled": false, "own_forfeit": false, "opponent_forfeit": true, "walkover": false},
    "annulled_cards": "sendings_off_stand",
    "good_faith_protects": false,
    "fines": {"yellow": 5, "second_yellow": 10, "red": 20, "forfeit": 75}
  },
  "teams": ["Harriers", "Kestrels", "Ospreys"],
  "players": [
    {"name": "Ana", "team": "Harriers"},
    {"name": "Bea", "team": "Harriers"},
    {"name": "Cleo", "team": "Harriers"},
    {"name": "Dina", "team": "Harriers"},
    {"name": "Eva", "team": "Harriers"},
    {"name": "Faye", "team": "Harriers"},
    {"name": "Gia", "team": "Harriers"},
    {"name": "Hana", "team": "Kestrels"},
    {"name": "Iris", "team": "Kestrels"},
    {"name": "Jo", "team": "Kestrels"},
    {"name": "Kim", "team": "Kestrels"},
    {"name": "Lea", "team": "Kestrels"},
    {"name": "Mia", "team": "Kestrels"},
    {"name": "Nia", "team": "Ospreys"},
    {"name": "Ola", "team": "Ospreys"},
    {"name": "Pia", "team": "Ospreys"},
    {"name": "Rae", "team": "Ospreys"},
    {"name": "Sara", "team": "Ospreys"},
    {"name": "Tess", "team": "Ospreys"}
  ],
  "fixtures": [
    {
      "id": "M1", "kickoff": "2026-10-03T18:00:00Z", "home": "Harriers", "away": "Kestrels",
      "sheet": {
        "score": {"home": 4, "away": 2},
        "home_lineup": ["Ana", "Bea", "Cleo", "Dina", "Eva", "Faye", "Gia"],
        "away_lineup": ["Hana", "Iris", "Jo", "Kim", "Lea", "Mia"],
        "cards": [
          {"id": "C1", "player": "Ana", "color": "red"},
          {"id": "C2", "player": "Hana", "color": "yellow"}
        ],
        "settled": true
      }
    },
    {
      "id": "M2", "kickoff": "2026-10-10T18:00:00Z", "home": "Ospreys", "away": "Harriers",
      "sheet": {
        "score": {"home": 1, "away": 3},
        "home_lineup": ["Nia", "Ola", "Pia", "Rae", "Sara", "Tess"],
        "away_lineup": ["Bea", "Cleo", "Dina", "Eva", "Faye", "Gia"],
        "cards": [
          {"id": "C3", "player": "Nia", "color": "red"},
          {"id": "C4", "player": "Bea", "color": "red"}
        ],
        "settled": true
      }
    },
    {
      "id": "M3", "kickoff": "2026-10-17T18:00:00Z", "home": "Kestrels", "away": "Ospreys",
      "sheet": {
        "score": {"home": 2, "away": 2},
        "home_lineup": ["Hana", "Iris", "Jo", "Kim", "Lea", "Mia"],
        "away_lineup": ["Ola", "Pia", "Rae", "Sara", "Tess"],
        "cards": [
          {"id": "C5", "player": "Iris", "color": "red"}
        ],
        "settled": true
      }
    },
    {
      "id": "M4", "kickoff": "2026-10-24T18:00:00Z", "home": "Kestrels", "away": "Harriers",
      "sheet": {
        "score": {"home": 1, "away": 2},
        "home_lineup": ["Hana", "Jo", "Kim", "Lea", "Mia"],
        "away_lineup": ["Ana", "Cleo", "Dina", "Eva", "Faye", "Gia"],
        "settled": true
      }
    },
    {
      "id": "M5", "kickoff": "2026-10-31T18:00:00Z", "home": "Harriers", "away": "Ospreys",
      "sheet": {
        "score": {"home": 5, "away": 3},
        "home_lineup": ["Bea", "Cleo", "Dina", "Eva", "Faye", "Gia"],
        "away_lineup": ["Nia", "Ola", "Pia", "Rae", "Sara", "Tess"],
        "settled": true
      }
    },
    {
      "id": "M6", "kickoff": "2026-11-14T18:00:00Z", "home": "Ospreys", "away": "Kestrels"
    }
  ],
  "rulings": [
    {"id": "R1", "issued": "2026-11-03T12:00:00Z", "decision": {"type": "annul", "fixture": "M2"}},
    {"id": "R2", "issued": "2026-11-04T12:00:00Z", "decision": {"type": "rescind", "card": "C5"}},
    {"id": "R3", "issued": "2026-11-10T12:00:00Z", "decision": {"type": "rescind", "card": "C1"}}
  ]
}
