// The tabs and the button that moves the year on, which stay in view as the page scrolls.
import widgets/tabs
import ../career
import ../playback
import ../rules/club { home_club }
import ../rules/game { Phase }
import ../rules/league { wage_limit }
import ../screens { Screen }
import ../talks
import ./words { money }

live excess = career.league.payroll(home_club) - wage_limit

table phase_title(phase: Phase) -> Str {
  :preseason   => "Preseason"
  :first_half  => "First half"
  :deadline    => "Trade deadline"
  :second_half => "Second half"
  :final       => "The final"
  :draft       => "Draft day"
}

live next_step: Text = match career.phase {
  _ if playback.is_playing => "Pause"
  :preseason => "Start the season"
  :first_half | :second_half => "Play on"
  :deadline => "Play the second half"
  :final => "Play the final"
  :draft if screens.current != :picks => "Go to the draft"
  :draft => "Start Year {career.league.year + 1}"
}

live is_blocked = @excess > 0 or (screens.current == :picks and career.game.turn() is not none)

// Just after a trade window opens, a press is more likely a double click or a late Pause than a
// wish to shut the window again.
var may_shut_window = true

task protect_new_window {
  restart on career.game.is_window_open

  if career.game.is_window_open { await sleep(600ms) }
  @may_shut_window = career.game.is_window_open
}

fn go_on() {
  if playback.is_playing { return playback.pause() }
  if career.phase == :draft { return go_on_from_final() }
  if career.game.is_window_open and not @may_shut_window { return }
  playback.play()
  screens.show(:season)
}

fn go_on_from_final() {
  if screens.current != :picks { return screens.show(:picks) }
  career.start_next_year()
  talks.clear()
  screens.show(:desk)
}

pub view Toolbar() {
  <div class="bar">
    <div class="page-width inside">
      <tabs.Tabs
        id="screens"
        aria-label="Screens"
        items={Screen.all}
        selected={screens.current}
        on.select={screens.show(value)}
      >
        view label(screen) { {screen.title} }
      </tabs.Tabs>
      <div class="next">
        <span id="date">
          <strong>"Year {career.league.year}"</strong>
          " · "
          <span class="phase">{phase_title(career.phase)}</span>
        </span>
        <button class="gold" disabled={@is_blocked} on.click={go_on()}>{@next_step}</button>
      </div>
    </div>
    if @excess > 0 {
      <p class="over" role="alert">
        "You’re {money(@excess)} over the wage limit. Trade your way under it, or release someone from your squad."
      </p>
    }
  </div>
}
