Table
  #  Team      P  W  D  L  GF  GA  Pts
  1  Ospreys   2  1  1  0   7   2    4
  2  Kestrels  3  1  1  1   9   6    4
  3  Harriers  3  1  0  2   4  12    3

Changed results
  M2 Ospreys v Harriers: was 1-3, now annulled
    R1 (2026-11-03) annuls M2
  M4 Kestrels v Harriers: was 1-2, now 5-0 (away forfeit)
    R1 (2026-11-03) annuls M2
    It rests on:
      M1: Ana was banned for 1 match (red card C1)
      M2: Ana sat out a match that doesn't count: annulled
      M4: Ana played while suspended, which forfeits the match
  M5 Harriers v Ospreys: was 5-3, now 0-5 (home forfeit)
    R1 (2026-11-03) annuls M2
    It rests on:
      M2: Bea was banned for 1 match (red card C4)
      M4: Bea sat out a match that doesn't count: 5-0 (away forfeit)
      M5: Bea played while suspended, which forfeits the match

Ineligible appearances
  M4: Ana (Harriers) played while suspended, which forfeits the match
  M5: Bea (Harriers) played while suspended, which forfeits the match

Fines
  Kestrels: 20.00 to refund
    refund 20.00 for red card C5 in M3
  Harriers: 150.00 to pay
    charge 75.00 for the forfeit in M4
    charge 75.00 for the forfeit in M5

Bans still to serve
  Ana: 1 match for C1
  Bea: 1 match for C4

Return to play
  Ana: no return is scheduled
  Bea: no return is scheduled
