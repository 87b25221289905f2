// What's written down about each trade and each season.
import json { Json }
import ./club { Club, home_club }
import ./forecast
import ./league { Asset, League }
import ./picks { Pick, Protection }
import ./player { Player }
import ./trade { Trade, are_own_assets }

// A dynasty is this many titles within this many seasons.
pub const dynasty_titles = 3
pub const dynasty_span = 5

// An asset as it looked just before it was traded.
pub type Snapshot = player(Player) | pick(pick: Pick, forecast: Int)
pub Snapshot is Json

pub fn Snapshot.asset(self) -> Asset {
  match self {
    :player(player) => :player(player.id)
    :pick(pick, _) => :pick(pick)
  }
}

pub fn Snapshot.title(self) -> Text {
  match self {
    :player(player) => player.name
    :pick(pick, _) => pick.title()
  }
}

fn snapshot(league: League, asset: Asset) -> Snapshot? {
  match asset {
    :player(id) => :player(try league.player(id))
    :pick(pick) => :pick(pick, forecast.odds(league, pick).position())
  }
}

// A trade that was made. `round` is how many rounds of that year had been played. `terms` has the
// protection that its picks were traded with, whether this trade set it or an earlier one.
pub type Deal {
  pub readonly key number: Int,
  pub readonly year: Int,
  pub readonly round: Int,
  pub readonly proposer: Club,
  pub readonly partner: Club,
  pub readonly gave: List<Snapshot>,
  pub readonly got: List<Snapshot>,
  pub readonly terms: Map<Pick, Protection> = Map(),
}

pub Deal is Json

// Each asset has its snapshot, in order, and a player's shows them as they were in the league.
spec fn are_snapshots_of(snapshots: [Snapshot], assets: [Asset], league: League) -> Bool {
  snapshots.size == assets.size and every i, snapshot in snapshots {
    match snapshot {
      :player(player) => assets[i] == :player(player.id) and league.player(player.id) == player
      :pick(pick, _) => assets[i] == :pick(pick)
    }
  }
}

pub spec fn Deal.is_record_of(self, trade: Trade, before: League) -> Bool {
  @proposer == trade.proposer
    and @partner == trade.partner
    and @year == before.year
    and @round == before.season.rounds.size
    and are_snapshots_of(@gave, trade.gives, before)
    and are_snapshots_of(@got, trade.gets, before)
}

pub proof fn a_record_shows_each_named_player(
  deal: Deal,
  trade: Trade,
  before: League,
  player: Player,
) {
  require deal.is_record_of(trade, before) and before.player(player.id) == player
  claim if trade.gives.has(:player(player.id)) { deal.gave.has(:player(player)) }
  claim if trade.gets.has(:player(player.id)) { deal.got.has(:player(player)) }
}

spec fn has_pick(snapshots: [Snapshot], pick: Pick) -> Bool {
  any snapshot in snapshots { snapshot is :pick(named, _) and named == pick }
}

// Whether the deal accounts for a pick that belonged to `was`, and then to `now`.
pub spec fn Deal.explains(self, pick: Pick, was: Club, now: Club) -> Bool {
  if has_pick(@gave, pick) { return was == @proposer and now == @partner }
  if has_pick(@got, pick) { return was == @partner and now == @proposer }
  was == now
}

pub fn Deal.new(number: Int, before: League, trade: Trade) -> Deal {
  claim if are_own_assets(before, trade.proposer, trade.gives)
      and are_own_assets(before, trade.partner, trade.gets) {
    result.is_record_of(trade, before)
  }

  Deal {
    number,
    year: before.year,
    round: before.season.rounds.size,
    proposer: trade.proposer,
    partner: trade.partner,
    gave: trade.gives.filter_map(asset => snapshot(before, asset)),
    got: trade.gets.filter_map(asset => snapshot(before, asset)),
    terms: trade.preview(before).picks.protections.filter((pick, _) => trade.has_pick(pick)),
  }
}

pub fn Deal.involves(self, club: Club) -> Bool { club == @proposer or club == @partner }

pub data SeasonRecord { key year: Int, standings: List<Club>, champion: Club }
pub SeasonRecord is Json

// The manager's titles in the span of seasons that ends with this year's.
pub fn recent_titles(seasons: [SeasonRecord], year: Int) -> Int {
  seasons.count(
    season => season.champion == home_club and year - dynasty_span < season.year <= year
  )
}

// The year in which the manager first completed a dynasty.
pub fn dynasty_year(seasons: [SeasonRecord]) -> Int? {
  seasons.first_where(season => recent_titles(seasons, season.year) >= dynasty_titles)?.year
}

test "a dynasty takes three titles in five seasons, and not in six" {
  (won, expected) = each<(List<Int>, Int?)>(([1, 3, 5, 6], 5), ([1, 3, 6], none), ([1, 3, 6, 7], 7))
  seasons = List.filled_by(8, i => {
    SeasonRecord {
      year: i + 1,
      standings: [],
      champion: if won.has(i + 1) { :puddleby } else { :mizzle },
    }
  })

  expect dynasty_year(seasons) == expected
}
