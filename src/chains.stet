// Picks out the rulings that bear on a result.
//
// A forfeit rests on a few cards and on a few matches that didn't count. Only a ruling about one of
// those can bring it about or lift it, so the same steps explain a change in either direction.
import ./bookings { Booking, survives_annulment }
import ./grounds { Step }
import ./rulings { Ruling }
import ./season { Card, Season }

// The fixtures, cards and players that the steps turn on.
type Subjects {
  results: Set<Text>,
  cards: Set<Text> = Set(),
  banned_since: Map<Text, Moment> = Map(),
  last_played: Map<Text, Moment> = Map(),
}

// Returns the rulings on this fixture and on the steps behind its result, in the order they were
// issued. Those that were later revoked are included, along with their revocations.
pub fn rulings_behind(season: Season, fixture: Str, steps: [Step]) -> List<Ruling> {
  var subjects = Subjects { results: Set() }
  subjects.results.add(fixture)
  for step in steps { subjects.add(season, step) }

  named = Set.of(season.rulings.filter(ruling => subjects.include(ruling)).map(ruling => ruling.id))
  season.rulings
    .filter(ruling => named.has(ruling.revokes() else ruling.id))
    .sorted_by(ruling => ruling.issued)
}

fn Subjects.add(edit self, season: Season, step: Step) {
  match step.event {
    :banned(booking) => {
      edit since = @banned_since.get_or_insert(step.player, step.kickoff)
      if step.kickoff < since { since = step.kickoff }
      @add_cards(season, step, booking)
    }
    :played(_) => {
      edit last = @last_played.get_or_insert(step.player, step.kickoff)
      if step.kickoff > last { last = step.kickoff }
    }
    :not_served(_) => @results.add(step.fixture)
    :served(_) => {}
  }
}

// Adds the cards that decide this ban, and their matches if an annulment can void them.
fn Subjects.add_cards(edit self, season: Season, step: Step, booking: Booking) {
  can_be_voided = not survives_annulment(season.code.annulled_cards, booking.offense)
  for fixture in season.fixtures {
    is_relevant =
      fixture.id == step.fixture or (booking.offense is :yellow and fixture.kickoff < step.kickoff)
    if not is_relevant { continue }

    sheet = fixture.sheet else continue
    for card in sheet.cards {
      if not bears_on(season, card, booking) { continue }
      @cards.add(card.id)
      if can_be_voided and was_ever_annulled(season, fixture.id) { @results.add(fixture.id) }
    }
  }
}

// Which yellow card brings a ban depends on every other yellow that was ever the player's.
fn bears_on(season: Season, card: Card, booking: Booking) -> Bool {
  if booking.offense is :red { return card.id == booking.card }

  card.color is :yellow
    and (card.player == booking.player or season.rulings.any(ruling => {
      ruling.decision is :reassign(moved)
        and moved.card == card.id
        and moved.player == booking.player
    }))
}

fn was_ever_annulled(season: Season, fixture: Str) -> Bool {
  season.rulings.any(ruling => ruling.decision is :annul(annul) and annul.fixture == fixture)
}

fn Subjects.include(self, ruling: Ruling) -> Bool {
  match ruling.decision {
    :annul(annul) => @results.has(annul.fixture)
    :forfeit(award) => @results.has(award.fixture)
    :amend_score(amend) => @results.has(amend.fixture)
    :rescind(rescind) => @cards.has(rescind.card)
    :set_ban(ban) => @cards.has(ban.card)
    :reassign(reassign) => @cards.has(reassign.card)
    :clear(clear) => @banned_since.get(clear.player) is some(since)
      and @last_played.get(clear.player) is some(last)
      and since < ruling.issued < last
    :revoke(_) => false
  }
}
