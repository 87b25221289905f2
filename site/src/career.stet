// The saved game, and each thing that the manager can do to it.
import storage
import ./rules/game { Game }
import ./rules/league { League }
import ./rules/player { Player }
import ./rules/trade { Trade }

// Everyone's first league is the same, so friends can compare what they made of it.
const first_seed = 3

live saved = storage.slot("career", Game(League(first_seed)))

pub live is_save_unreadable = @saved.is_unreadable
pub live game = @saved.value
pub live league = @game.league
pub live phase = @game.phase()
pub live offers = @game.offers()

pub fn release(player: Player) { @saved.change(it => it.release(player)) }

pub fn take_back(player: Player) { @saved.change(it => it.take_back(player)) }

pub fn make_trade(trade: Trade) { @saved.change(it => it.make_trade(trade)) }

pub fn close_window() { @saved.change(it => it.close_window()) }

pub fn play_round() { @saved.change(it => it.play_round()) }

pub fn play_out_phase() { @saved.change(it => it.play_out_phase()) }

pub fn select(id: Int) { @saved.change(it => it.select(id)) }

pub fn let_rival_select() { @saved.change(it => it.let_rival_select()) }

pub fn start_next_year() { @saved.change(it => it.start_next_year()) }

pub fn start_over(seed: u32) { @saved.set(Game(League(seed))) }
