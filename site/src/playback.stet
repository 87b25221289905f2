// Plays the season out on screen, a match at a time.
import ./career
import ./choreography
import ./rules/club { home_club }
import ./rules/contest { Contest }
import ./rules/game { Phase }

pub table Pace | title: Str | hops_a_second: F64 {
  drizzle      | "Drizzle"  | 2.5
  shower       | "Shower"   | 6.0
  downpour     | "Downpour" | 22.0
}

pub var pace = Pace.shower

// How far into the match on screen the ball has got, in hops.
pub var clock = 0.0

// Play stops by itself when the game leaves this phase, even if another tab moves it on.
var watched: Phase? = none

pub live is_playing = @watched == career.phase

// The next match of the manager's, or else the final.
pub live contest = featured(career.game.next_contests())

pub fn featured(contests: [Contest]) -> Contest? {
  contests.first_where(it => it.involves(home_club)) else contests.first()
}

pub fn set_pace(chosen: Pace) { @pace = chosen }

pub fn play() {
  career.close_window()
  if @contest is not none { @watched = career.phase }
}

pub fn pause() { @watched = none }

// A skip, a new league or another tab can all end the match that's on screen.
task follow_the_game {
  restart on @contest

  @clock = 0.0
  if not @is_playing { pause() }
}

fn advance(seconds: F64) {
  @clock += seconds * @pace.hops_a_second
  if @clock < choreography.length(@contest else return) { return }
  @clock = 0.0
  career.play_round()
}

task run_clock {
  run while @is_playing

  var last_frame = await Window.next_frame()
  loop {
    now = await Window.next_frame()

    // A hidden tab gets no frames, and shouldn't jump ahead when it's shown again.
    advance(min(now - last_frame, 250.0) / 1000.0)
    last_frame = now
  }
}
