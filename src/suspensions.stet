// The bans that are still to be served, and the matches that serve them.
import ./bookings { Booking }
import ./clearances { Held, is_cleared_of, latest_clearance }
import ./code { ServedIn }
import ./promises { has_no_new_ban, imposed, left_to_serve }
import ./results { Result }
import ./rulings { Ruling }
import ./season { Side }

pub data Ban {
  player: Text,
  card: Text,
  earned_at: Moment,  // This is the kickoff of the match in which the card was shown.
  remaining: Remaining,
}

pub type Remaining = Int where it >= 1

// `cleared_by` is a clearance that covers this ban, until it's revoked. She may play only if all of
// her bans are covered.
pub data BanToServe { player: Text, card: Text, matches: Int, cleared_by: Text? }

// The bans are in the order that they were earned.
pub type Suspensions { pub readonly bans: List<Ban> = [] }

pub fn Suspensions.new() -> Suspensions { Suspensions {} }

// Returns each suspended player once.
pub fn Suspensions.players(self) -> List<Text> {
  claim result.all_distinct(player => player)
  claim every player: Text { result.has(player) == (left_to_serve(@bans, player) > 0) }

  Set.of(@bans.map(ban => ban.player)).keys()
}

pub fn Suspensions.impose(edit self, bookings: [Booking], earned_at: Moment) {
  claim every player: Text {
    left_to_serve(@bans, player) == left_to_serve(old @bans, player) + imposed(bookings, player)
  }

  claim every ban in @bans {
    (old @bans).has(ban)
      or (ban.earned_at == earned_at
        and any booking in bookings { booking.player == ban.player and booking.ban > 0 })
  }

  for booking in bookings {
    remaining = Remaining.of(booking.ban) else continue
    @bans.push(Ban { player: booking.player, card: booking.card, earned_at, remaining })
  }
}

// Returns the bans as a revision lists them.
pub fn Suspensions.to_serve(self, rulings: [Ruling]) -> List<BanToServe> {
  @bans.map(ban => {
    cleared_by = if is_cleared_of(rulings, ban, :unrevoked) {
      latest_clearance(rulings, ban.player, :unrevoked, :listed_first)
    } else {
      none
    }

    BanToServe { player: ban.player, card: ban.card, matches: ban.remaining, cleared_by }
  })
}

// Says whether the player has a ban that no clearance covers.
pub fn Suspensions.keeps_out(self, player: Str, rulings: [Ruling], held: Held) -> Bool {
  @find_uncleared(player, rulings, held) is not none
}

fn Suspensions.find_uncleared(self, player: Str, rulings: [Ruling], held: Held) -> Size? {
  @bans.find_where(ban => ban.player == player and not is_cleared_of(rulings, ban, held))
}

// Takes one match off one of a suspended player's bans, and returns that ban's card. It picks the
// oldest that she isn't cleared of, if there is one, since that's the ban that kept her out.
pub fn Suspensions.serve(edit self, player: Str, rulings: [Ruling], kickoff: Moment) -> Text {
  claim every other: Text {
    left_to_serve(@bans, other)
      == left_to_serve(old @bans, other) - (if other == player { 1 } else { 0 })
  }

  claim has_no_new_ban(@bans, old @bans)

  index = @find_uncleared(player, rulings, :at_kickoff(kickoff))
    else @bans.find_where(ban => ban.player == player)
    else panic("the player is suspended")
  ban = @bans[index]
  if ban.remaining == 1 { _ = @bans.remove(index) } else { @bans[index].remaining -= 1 }
  ban.card
}

// Says whether a player of this side who missed the match has served one match of a ban.
pub fn counts(rule: ServedIn, result: Result, was_played: Bool, side: Side) -> Bool {
  match result {
    :unplayed => false
    :stands(_) => true
    :annulled => was_played and rule.annulled
    :forfeited(forfeit) => (was_played or rule.walkover)
      and (rule.own_forfeit or not forfeit.by.includes(side))
      and (rule.opponent_forfeit or not forfeit.by.includes(side.other()))
  }
}
