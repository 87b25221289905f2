// Follows each asset of a past trade forward, to find what it became.
import ./club { Club }
import ./draft { Selection }
import ./game { Game }
import ./history { Deal, Snapshot }
import ./league { Asset }
import ./picks { Pick, Protection }
import ./player { Player }
import ./settlement { Outcome, Settlement }
import ./summer { Exit }

pub type Ending = kept | traded(deal: Int) | left(exit: Exit, year: Int)

// A player's time at one club. `last` is the player at the end of it, or today.
pub data Spell { first: Player, last: Player, ending: Ending }

pub fn Spell.wins(self) -> Int { @last.wins - @first.wins }
pub fn Spell.titles(self) -> Int { @last.titles - @first.titles }

pub fn Spell.best_rating(self) -> Int {
  summers = @last.age - @first.age
  max(@last.rating, @last.past[@last.past.size - summers..].max() else @last.rating)
}

pub data PickStory {
  pick: Pick,
  // The position that was expected just before the trade. A backup wasn't traded, so it has none.
  forecast: Int?,
  // How the pick was used in the end, by this club or by a later owner.
  selection: Selection?,
  traded_in: Int?,
  // The terms that it was traded with, and how those ended.
  protection: Protection? = none,
  outcome: Outcome? = none,
  // The club had bought its own pick back, and then had to hand it to this one as a backup.
  paid_to: Club? = none,
}

// What one asset became for the club that got it. If a pick went back while the club held it, the
// backup comes next. If the club used either, the newcomer's spell follows.
pub data Thread { pick: PickStory? = none, backup: PickStory? = none, spell: Spell? = none }

// The number of the trade that carried the thread on, if there was one.
pub fn Thread.next_deal(self) -> Int? {
  if @spell?.ending is some(:traded(number)) { return number }
  (@backup else try @pick).traded_in
}

pub fn threads(game: Game, deal: Deal, club: Club) -> List<Thread> {
  received = if club == deal.proposer { deal.got } else { deal.gave }
  received.map(snapshot => match snapshot {
    :player(player) => Thread { spell: follow_player(game, player, deal.number) }
    :pick(pick, forecast) => follow_pick(game, pick, forecast, deal)
  })
}

// The first trade after the numbered one that moved the asset, and how the asset looked then.
fn next_move(game: Game, asset: Asset, after: Int) -> (Int, Snapshot)? {
  for deal in game.deals {
    if deal.number <= after { continue }
    if deal.gave.first_where(it => it.asset() == asset) is some(sent) { return (deal.number, sent) }
    if deal.got.first_where(it => it.asset() == asset) is some(sent) { return (deal.number, sent) }
  }

  none
}

fn follow_player(game: Game, first: Player, after: Int) -> Spell {
  if next_move(game, :player(first.id), after) is some((number, :player(last))) {
    return Spell { first, last, ending: :traded(number) }
  }

  if game.departures.first_where(it => it.player.id == first.id) is some(departure) {
    return Spell { first, last: departure.player, ending: :left(departure.exit, departure.year) }
  }

  // Someone who was drafted today doesn't join the league's players until the summer.
  Spell { first, last: game.league.player(first.id) else first, ending: :kept }
}

fn story_of(game: Game, pick: Pick, forecast: Int?, after: Int) -> PickStory {
  selection = game.selections.first_where(it => it.turn.pick == pick)
  traded_in = next_move(game, :pick(pick), after).map(((number, _)) => number)
  PickStory { pick, forecast, selection, traded_in }
}

// The settlement that handed the pick over as a backup, if that was its next move after the deal.
fn next_payment(game: Game, story: PickStory, after: Int) -> Settlement? {
  game.settlements.first_where(it => {
    it.outcome == :went_back
      and it.pick.backup() == story.pick
      and after <= it.after_deal
      and not (story.traded_in is some(number) and number <= it.after_deal)
  })
}

fn follow_pick(game: Game, pick: Pick, forecast: Int, deal: Deal) -> Thread {
  after = deal.number
  var story = story_of(game, pick, forecast, after)
  if next_payment(game, story, after) is some(payment) {
    (story.paid_to, story.traded_in) = (payment.holder, none)
  }

  if deal.terms.get(pick) is some(protection) {
    story.protection = protection
    story.outcome =
      game.settlements.first_where(it => it.pick == pick and after <= it.after_deal)?.outcome
  }

  var thread = Thread { pick: story }
  if story.outcome == :went_back and story.traded_in is none {
    thread.backup = story_of(game, pick.backup(), none, after)
  }

  last = thread.backup else story
  if last.traded_in is none and last.paid_to is none and last.selection is some(used) {
    thread.spell = follow_player(game, used.prospect.signed_by(used.turn.club), after)
  }

  thread
}
