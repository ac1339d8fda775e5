// Writes a revision out for the secretary to read.
import printf
import time
import unicode
import ./bookings { Offense }
import ./changes { Change }
import ./fines { Adjustments, Fine }
import ./forfeits { Revision }
import ./grounds { Event, Step, event_of }
import ./replay { Outcome, Verdict }
import ./results { Result }
import ./returns { ComingMatch, ReturnToPlay }
import ./rulings { Ruling }
import ./season { Score }
import ./standings { Row }
import ./suspensions { BanToServe }
import ./warnings { MissingSheet, PendingProtest }

// `is_since` says that the revision was compared with the last records, and not with the marks.
pub fn report(revision: Revision, is_since: Bool = false) -> Text {
  outcomes = Map.of(revision.outcomes, outcome => (outcome.fixture, outcome))
  changes =
    revision.changes.flat_map(change => change_lines(change, outcomes[change.fixture], is_since))
  var sections: List<Text> = [
    section("Table", table_lines(revision.standings)),
    section("Changed results", changes),
    section("Ineligible appearances", revision.outcomes.flat_map(appearance_lines)),
    section("Fines", revision.standings.flat_map(row => fine_lines(revision.fines, row.team))),
    section("Bans still to serve", revision.bans.map(ban => ban_line(ban, revision.bans))),
  ]

  returns = revision.returns.map(return_line)
  if not returns.is_empty() { sections.push(section("Return to play", returns)) }

  protests = revision.protests.map(each => protest_line(each, outcomes[each.fixture]))
  if not protests.is_empty() { sections.insert(0, section("Protests", protests)) }

  warnings = revision.missing_sheets.map(each => missing_line(each, outcomes[each.fixture]))
  if not warnings.is_empty() { sections.insert(0, section("Sheets missing", warnings)) }
  sections.join("\n")
}

// Names come from the input, so their control characters are kept away from the terminal.
fn section(title: Str, lines: [Text]) -> Text {
  if lines.is_empty() { return "{title}\n  none\n" }
  "{title}\n" + lines.map(line => "  {printf.replace_control_chars(line)}\n").join("")
}

fn missing_line(missing: MissingSheet, outcome: Outcome) -> Text {
  line = "{missing.fixture} {outcome.home} v {outcome.away}"
  if missing.suspended.is_empty() { return line }
  "{line} (suspended: {missing.suspended.join(", ")})"
}

fn protest_line(protest: PendingProtest, outcome: Outcome) -> Text {
  state = if protest.is_too_late { "was protested too late" } else { "is still open" }
  "{protest.ruling}: {protest.fixture} {outcome.home} v {outcome.away} {state}"
}

fn table_lines(rows: [Row]) -> List<Text> {
  var cells: List<List<Text>> = [["#", "Team", "P", "W", "D", "L", "GF", "GA", "Pts"]]
  for row in rows {
    numbers = [
      row.played(),
      row.won,
      row.drawn,
      row.lost,
      row.goals_for,
      row.goals_against,
      row.points,
    ]
    cells.push(["{row.rank}", row.team] + numbers.map(number => "{number}"))
  }

  alignments = List.filled_by(cells[0].size, column => {
    if column == 1 { unicode.Align.left } else { unicode.Align.right }
  })

  unicode.format_table(cells, alignments).lines().map(line => "{line}")
}

fn change_lines(change: Change, outcome: Outcome, is_since: Bool) -> List<Text> {
  var lines: List<Text> = [
    "{change.fixture} {outcome.home} v {outcome.away}: was {result_text(change.was)}, "
      + "now {result_text(change.now)}",
  ]
  lines += change.rulings.map(ruling => "  {ruling_text(ruling)}")
  if change.rulings.is_empty() {
    source = if is_since { "records" } else { "match sheets" }
    lines.push("  No ruling: this follows from the {source}.")
  } else if change.names_only_old_rulings {
    lines.push("  No new ruling: this follows from the records.")
  }

  lines += step_lines("It rests on:", change.grounds)
  if change.former_grounds != change.grounds {
    lines += step_lines("It used to rest on:", change.former_grounds)
  }

  lines
}

fn result_text(result: Result) -> Text {
  match result {
    :unplayed => "not played"
    :annulled => "annulled"
    :stands(score) => score_text(score)
    :forfeited(forfeit) => "{score_text(forfeit.score)} ({forfeit.by.name} forfeit)"
  }
}

fn score_text(score: Score) -> Text { "{score.home}-{score.away}" }

fn ruling_text(ruling: Ruling) -> Text {
  decision = match ruling.decision {
    :annul(annul) => "annuls {annul.fixture}"
    :forfeit(award) => "declares {award.fixture} forfeited ({award.by.name})"
    :amend_score(amend) => "amends {amend.fixture} to {score_text(amend.score)}"
    :rescind(rescind) => "rescinds {rescind.card}"
    :set_ban(ban) => "sets the ban for {ban.card} to {matches_text(ban.matches)}"
    :reassign(reassign) => "moves {reassign.card} to {reassign.player}"
    :clear(clear) => "clears {clear.player}"
    :protest(protest) => "protests {protest.fixture}"
    :revoke(revoke) => "revokes {revoke.ruling}"
  }

  "{ruling.id} ({time.date(ruling.issued)}) {decision}"
}

fn matches_text(count: Int) -> Text { count.with_noun("match", "matches") }

fn step_lines(title: Str, steps: [Step]) -> List<Text> {
  if steps.is_empty() { return [] }
  ["  {title}"] + steps.map(step => "    {step.fixture}: {step.player} {event_text(step.event)}")
}

fn event_text(event: Event) -> Text {
  match event {
    :banned(booking) =>
      "was banned for {matches_text(booking.ban)} ({card_text(booking.offense, booking.card)})"
    :served(card) => "served a match for {card}"
    :not_served(result) => "sat out a match that doesn't count: {result_text(result)}"
    :played(verdict) => verdict_text(verdict)
    :paid_off(card) => "{verdict_text(:forfeit)} and serves a match for {card}"
  }
}

fn card_text(offense: Offense, card: Str) -> Text { "{offense.name.replace("_", " ")} card {card}" }

fn verdict_text(verdict: Verdict) -> Text {
  "played while suspended, " + match verdict {
    :forfeit => "which forfeits the match"
    :cleared(ruling) | :cleared_at_kickoff(ruling) => "but was cleared by {ruling}"
    :good_faith => "but in good faith"
    :closed => "but the match had closed"
    :annulled => "but the match is annulled"
  }
}

fn appearance_lines(outcome: Outcome) -> List<Text> {
  outcome.appearances.map(each => {
    "{outcome.fixture}: {each.player} ({outcome.team(each.side)}) {event_text(event_of(each))}"
  })
}

fn fine_lines(fines: Adjustments, team: Str) -> List<Text> {
  charges = fines.charges.filter(fine => fine.team == team).map(fine => fine_line("charge", fine))
  refunds = fines.refunds.filter(fine => fine.team == team).map(fine => fine_line("refund", fine))
  if charges.is_empty() and refunds.is_empty() { return [] }

  balance = fines.balance(team)
  heading = if balance < 0 {
    "{team}: {balance.abs()} to refund"
  } else {
    "{team}: {balance} to pay"
  }

  [heading] + charges + refunds
}

fn fine_line(action: Str, fine: Fine) -> Text {
  reason = match fine.reason {
    :card(id, offense) => card_text(offense, id)
    :forfeit => "the forfeit"
  }

  "  {action} {fine.amount} for {reason} in {fine.fixture}"
}

fn ban_line(ban: BanToServe, bans: [BanToServe]) -> Text {
  line = "{ban.player}: {matches_text(ban.matches)} for {ban.card}"
  ruling = ban.cleared_by else return line
  if bans.any(other => other.player == ban.player and other.cleared_by is none) {
    "{line}, which {ruling} covers, but she has another ban"
  } else {
    "{line}, but she is cleared to play by {ruling}"
  }
}

fn return_line(plan: ReturnToPlay) -> Text {
  ending = plan.back_for.map(next => "back for {coming_text(next)}") else "no return is scheduled"
  if plan.misses.is_empty() { return "{plan.player}: {ending}" }
  "{plan.player}: misses {plan.misses.map(coming_text).join(", ")}; {ending}"
}

fn coming_text(coming: ComingMatch) -> Text { "{coming.fixture} ({coming.team})" }
