// Follows each asset of a past trade forward, to find what it became.
import ./club { Club }
import ./draft { Selection }
import ./game { Game }
import ./history { Deal, Snapshot }
import ./league { Asset }
import ./picks { Pick }
import ./player { Player }
import ./summer { Exit }

pub type Ending = kept | traded(deal: Int) | left(exit: Exit, year: Int)

// A player's time at one club. `last` is the player at the end of it, or today.
pub data Spell { first: Player, last: Player, ending: Ending }

pub fn Spell.wins(self) -> Int { @last.wins - @first.wins }
pub fn Spell.titles(self) -> Int { @last.titles - @first.titles }

pub fn Spell.best_rating(self) -> Int {
  summers = @last.age - @first.age
  max(@last.rating, @last.past[@last.past.size - summers..].max() else @last.rating)
}

// `forecast` is the position that was expected just before the trade. `selection` is how the pick
// was used in the end, by this club or by a later owner.
pub data PickStory { pick: Pick, forecast: Int, selection: Selection?, traded_in: Int? }

// What one asset became for the club that got it. A pick that the club used has both parts.
pub data Thread { pick: PickStory? = none, spell: Spell? = none }

// The number of the trade that carried the thread on, if there was one.
pub fn Thread.next_deal(self) -> Int? {
  if @spell?.ending is some(:traded(number)) { return number }
  (try @pick).traded_in
}

pub fn threads(game: Game, deal: Deal, club: Club) -> List<Thread> {
  received = if club == deal.proposer { deal.got } else { deal.gave }
  received.map(snapshot => match snapshot {
    :player(player) => Thread { spell: follow_player(game, player, deal.number) }
    :pick(pick, forecast) => follow_pick(game, pick, forecast, deal.number)
  })
}

// The first trade after the numbered one that moved the asset, and how the asset looked then.
fn next_move(game: Game, asset: Asset, after: Int) -> (Int, Snapshot)? {
  for deal in game.deals {
    if deal.number <= after { continue }
    if deal.gave.first_where(it => it.asset() == asset) is some(sent) { return (deal.number, sent) }
    if deal.got.first_where(it => it.asset() == asset) is some(sent) { return (deal.number, sent) }
  }

  none
}

fn follow_player(game: Game, first: Player, after: Int) -> Spell {
  if next_move(game, :player(first.id), after) is some((number, :player(last))) {
    return Spell { first, last, ending: :traded(number) }
  }

  if game.departures.first_where(it => it.player.id == first.id) is some(departure) {
    return Spell { first, last: departure.player, ending: :left(departure.exit, departure.year) }
  }

  // Someone who was drafted today doesn't join the league's players until the summer.
  Spell { first, last: game.league.player(first.id) else first, ending: :kept }
}

fn follow_pick(game: Game, pick: Pick, forecast: Int, after: Int) -> Thread {
  selection = game.selections.first_where(it => it.turn.pick == pick)
  traded_in = next_move(game, :pick(pick), after).map(((number, _)) => number)
  var thread = Thread { pick: PickStory { pick, forecast, selection, traded_in } }
  if traded_in is none and selection is some(used) {
    thread.spell = follow_player(game, used.prospect.signed_by(used.turn.club), after)
  }

  thread
}
