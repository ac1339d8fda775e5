// What the secretary supplies. These are records of what happened, and a revision never edits them.
import json { Json }
import ./code { Code }
import ./rulings { Ruling }

pub data Season {
  code: Code,
  teams: List<Text>,
  players: List<Player>,
  fixtures: List<Fixture>,
  rulings: List<Ruling> = [],
}

pub data Player { name: Text, team: Text, transfers: List<Transfer> = [] }
pub data Transfer { to: Text, at: Moment }

pub data Fixture {
  id: Text,
  kickoff: Moment,  // For a postponed match, this is when it was really played.
  home: Text,
  away: Text,
  sheet: Sheet? = none,  // A match that hasn't been played has none.
}

pub data Sheet {
  score: Score,
  home_lineup: List<Text>,
  away_lineup: List<Text>,
  cards: List<Card> = [],
  settled: Bool = false,  // The last revision covered this sheet.
}

pub data Card { id: Text, player: Text, color: Color }
pub type Color = yellow | red

pub data Score { home: u32, away: u32 }
pub type Side = home | away

pub Season is Json

pub fn Season.fixtures_in_order(self) -> List<Fixture> {
  @fixtures.sorted_by(fixture => (fixture.kickoff, fixture.id[..]))
}

// Returns the latest kickoff that has a sheet. There's no clock, so this stands in for today.
pub fn Season.last_played(self) -> Moment? {
  claim every fixture in @fixtures {
    fixture.sheet is none or (result is some(last) and fixture.kickoff <= last)
  }

  claim if result is some(last) {
    any fixture in @fixtures { fixture.sheet is not none and fixture.kickoff == last }
  }

  @fixtures.filter_map(fixture => if fixture.sheet is none { none } else { fixture.kickoff }).max()
}

// Returns the records as the last revision had them, as far as the marks can tell.
pub fn Season.settled_part(self) -> Season {
  claim result.code == @code and result.teams == @teams and result.players == @players
  claim result.rulings == @rulings.filter(ruling => ruling.settled)
  claim result.fixtures.size == @fixtures.size and every at, fixture in @fixtures {
    result.fixtures[at]
      == if fixture.sheet?.settled == true { fixture } else { Fixture { ..fixture, sheet: none } }
  }

  fixtures = @fixtures.map(fixture => {
    is_settled = fixture.sheet is some(sheet) and sheet.settled
    if is_settled { fixture } else { Fixture { ..fixture, sheet: none } }
  })

  Season { ..self, fixtures, rulings: @rulings.filter(ruling => ruling.settled) }
}

pub fn Side.other(self) -> Side {
  if self is :home { :away } else { :home }
}

pub fn Score.goals(self, side: Side) -> u32 {
  if side is :home { @home } else { @away }
}

pub fn Score.lead(self, side: Side) -> Int { Int(@goals(side)) - @goals(side.other()) }

pub fn Player.team_at(self, time: Moment) -> Text {
  // It's the team of her latest transfer by then, or else her first.
  claim if @transfers.all(transfer => transfer.at > time) {
    result == @team
  } else {
    any transfer in @transfers {
      transfer.to == result
        and transfer.at <= time
        and not @transfers.any(later => transfer.at < later.at <= time)
    }
  }

  latest = @transfers.filter(transfer => transfer.at <= time).max_by(transfer => transfer.at)
  latest?.to else @team
}

pub fn Fixture.team(self, side: Side) -> Str {
  if side is :home { @home } else { @away }
}

pub fn Fixture.side_of(self, team: Str) -> Side? {
  if team == @home { :home } else if team == @away { :away } else { none }
}

pub fn Fixture.fields(self, player: Str) -> Bool { @sheet is some(sheet) and sheet.has(player) }

pub fn Sheet.lineup(self, side: Side) -> [Text] {
  if side is :home { @home_lineup } else { @away_lineup }
}

pub fn Sheet.has(self, player: Str) -> Bool { @home_lineup.has(player) or @away_lineup.has(player) }

// The player has to be in one of the lineups.
pub fn Sheet.side_of(self, player: Str) -> Side {
  if @home_lineup.has(player) { :home } else { :away }
}
