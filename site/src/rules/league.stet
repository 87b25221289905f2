// The league as it stands: who has which players and picks, and how the season is going.
import json { Json }
import ./club { Club }
import ./ids
import ./lineup
import ./picks { Pick, PickBook, years_on_offer }
import ./plan { Plan, first_plan }
import ./player { Player, wage_owed }
import ./scouting
import ./season { Season }

// In thousands of pounds.
pub const wage_limit = 110

pub type Asset = player(id: Int) | pick(Pick)
pub Asset is Json

pub data League {
  seed: u32,
  year: Int,
  players: List<Player>,
  picks: PickBook,
  season: Season,
  plans: [Plan; 8],
}

pub League is Json

pub fn League.new(seed: u32) -> League {
  claim result.year == 1 and ids.are_unique(result, [])
  claim result.season == Season {} and result.picks.protections.is_empty()

  players = scouting.founders(seed, wage_limit - 10)
  var league = League {
    seed,
    year: 1,
    players,
    picks: PickBook(),
    season: Season {},
    plans: [Plan.grow; 8],
  }

  for club in Club.all {
    league.plans[Int(club)] = first_plan(league.strength_rank(club))
  }

  league
}

pub fn League.plan(self, club: Club) -> Plan { @plans[Int(club)] }

pub fn League.player(self, id: Int) -> Player? { @players.first_where(player => player.id == id) }

pub fn League.squad(self, club: Club) -> List<Player> {
  @players.filter(player => player.club == club)
}

pub fn League.strength(self, club: Club, seasons_ahead: Int = 0) -> Int {
  claim result
    == lineup.strength(@players.filter(player => player.club == club), seasons_ahead: seasons_ahead)

  lineup.strength(@squad(club), seasons_ahead: seasons_ahead)
}

// The strongest club's rank is 1.
pub fn League.strength_rank(self, club: Club) -> Int {
  own = @strength(club)
  1 + Club.all.count(other => @strength(other) > own)
}

pub fn League.payroll(self, club: Club) -> Int {
  claim result == @players.filter(player => player.club == club).sum(player => wage_owed(player))

  @squad(club).sum(player => player.wage())
}

pub fn League.credit_win(edit self, club: Club) {
  claim identical(self, League { ..old self, players: @players })
  claim @players.size == old @players.size
    and every i, was in old @players { @players[i] == Player { ..was, wins: @players[i].wins } }

  squad = @squad(club)
  for edit player in @players {
    if player.club == club and lineup.is_starter(squad, player) { player.wins += 1 }
  }
}

pub fn League.wage(self, asset: Asset) -> Int {
  if asset is :player(id) { @player(id)?.wage() else 0 } else { 0 }
}

pub fn League.owns(self, club: Club, asset: Asset) -> Bool {
  match asset {
    :player(id) => @players.any(player => player.id == id and player.club == club)
    :pick(pick) => @year <= pick.year < @year + years_on_offer and @picks.owner(pick) == club
  }
}

pub fn League.is_pledged(self, asset: Asset) -> Bool {
  asset is :pick(pick) and @picks.is_pledged(pick)
}

pub fn League.can_trade(self, club: Club, asset: Asset) -> Bool {
  @owns(club, asset) and not @is_pledged(asset)
}

// All that a club has: its players from the best down, and then its picks.
pub fn League.assets(self, club: Club) -> List<Asset> {
  players = @squad(club).sorted_by(player => -player.rating).map(player => Asset.player(player.id))
  players + @picks.held_by(club, @year).map(pick => Asset.pick(pick))
}

test "every club starts under the limit, with five players and its own three picks" (seed: u32) {
  league = League(seed)
  for club in Club.all {
    expect league.payroll(club) <= wage_limit
    expect league.assets(club).size == 8
    for asset in league.assets(club) {
      expect Club.all.filter(other => league.owns(other, asset)) == [club]
    }
  }
}
