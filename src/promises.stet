// The terms that the library's claims are stated in. None of this is compiled, and it's kept apart
// from the code that it judges, so that one slip can't change both. Each subject has a file, and
// the list below the imports is the map of them.
import ./bookings { Booking }
import ./changes { Change }
import ./code { Bans, Code, Points, ServedIn, Tariff }
import ./fines { Fine }
import ./replay { Absence, Appearance, Outcome }
import ./results { Forfeit, Offender, Result }
import ./returns { ComingMatch, ReturnToPlay }
import ./rulings { Ruling, Status }
import ./season { Card, Fixture, Player, Score, Season, Sheet, Side }
import ./suspensions { Ban, BanToServe }
import ./warnings { MissingSheet, PendingProtest }

part promises/records     // What sound records are like, and what they keep from the last ones.
part promises/rulings     // Which rulings are in force, and what they say of a match or a card.
part promises/cards       // Which cards stand, and the ban that each one brings.
part promises/serving     // Who is suspended for a match, and whether it serves her ban.
part promises/clearances  // When a player holds a clearance, and what it protects her from.
part promises/closings    // When a match closes, and how a protest keeps it open.
part promises/results     // Who is excused, who forfeits, and how a match stands.
part promises/points      // What a result is worth in the table.
part promises/chains      // What a result rests on, and which rulings that makes it name.
part promises/changes     // Which results are listed as changed. It ends with two lemmas.
part promises/fines       // What a club owes, and what it means to be fined twice.
part promises/returns     // Which coming fixtures a player misses, and when she is back.
part promises/warnings    // Which missing sheets and protests are listed.
