// Turns a match's rallies into the flight of a ball. Time is counted in hops of the ball.
import ./rules/club { Club, home_club }
import ./rules/contest { Contest }
import ./rules/player { Role }

pub const court_width = 900.0

// Each side defends the hoop at its own end.
pub type Side = left | right

pub data Point { x: F64, y: F64 }

// A place that the ball touches. A hoop and its net are named for the side that shoots there.
pub type Stop = sky | umbrella(Side, Role) | hoop(Side) | net(Side)

// `progress` is how far the ball has gone from one stop to the next, from 0 to 1.
pub data Flight { from: Stop, to: Stop, progress: F64 }

pub data Scene { left_score: Int = 0, right_score: Int = 0, flight: Flight? = none }

// The final score stays up for this long.
const closing_hops = 3.0

// The manager's club always plays from the left.
pub fn club_on(contest: Contest, side: Side) -> Club {
  left = if contest.involves(home_club) { home_club } else { contest.host }
  if side == :left { left } else { contest.opponent(left) }
}

fn mirrored(side: Side, x: F64) -> F64 {
  if side == :left { x } else { court_width - x }
}

// The two sides stand among each other, as in table football.
pub fn feet(side: Side, role: Role) -> Point {
  y = if side == :left { 388.0 } else { 362.0 }
  Point { x: mirrored(side, 160.0 + 232.0 * F64(Int(role))), y }
}

pub fn Stop.point(self) -> Point {
  match self {
    :sky => Point { x: court_width / 2.0, y: 40.0 }
    :umbrella(side, role) => Point { x: feet(side, role).x, y: feet(side, role).y - 154.0 }
    :hoop(side) => Point { x: mirrored(side, 842.0), y: 150.0 }
    :net(side) => Point { x: mirrored(side, 842.0), y: 350.0 }
  }
}

pub fn Flight.ball(self) -> Point {
  (from, to) = (@from.point(), @to.point())
  arc = if @from is :umbrella(_, _) { 320.0 * @progress * (1.0 - @progress) } else { 0.0 }
  Point { x: from.x + (to.x - from.x) * @progress, y: from.y + (to.y - from.y) * @progress - arc }
}

// The serving side passes up the court. If it's to lose the rally, the other awning blocks its
// shot.
fn route(server: Side, scorer: Side) -> List<Stop> {
  opening: List<Stop> = if server == scorer {
    [:sky, :umbrella(scorer, :awning), :umbrella(scorer, :twirler)]
  } else {
    [:sky, :umbrella(server, :twirler), :umbrella(server, :flicker), :umbrella(scorer, :awning)]
  }

  opening + [:umbrella(scorer, :flicker), :hoop(scorer), :net(scorer)]
}

// Every hop of a match, in order. The sides take turns to serve.
pub fn hops(contest: Contest) -> List<(Stop, Stop)> {
  var all = List<(Stop, Stop)>()
  is_host_left = club_on(contest, :left) == contest.host
  for rally, is_hosts in contest.rallies {
    server: Side = if rally % 2 == 0 { :left } else { :right }
    stops = route(server, if is_hosts == is_host_left { :left } else { :right })
    for i in 1..stops.size { all.push((stops[i - 1], stops[i])) }
  }

  all
}

pub fn length(contest: Contest) -> F64 { F64(hops(contest).size) + closing_hops }

pub fn scene(contest: Contest, time: F64) -> Scene {
  var shown = Scene {}
  for index, (from, to) in hops(contest) {
    progress = time - F64(index)
    if progress < 1.0 {
      return Scene { ..shown, flight: Flight { from, to, progress } }
    }

    if to == :hoop(:left) { shown.left_score += 1 }
    if to == :hoop(:right) { shown.right_score += 1 }
  }

  shown
}

test "the baskets that are shown add up to the match's score" (rallies: List<Bool>) {
  contest = Contest { host: :mizzle, guest: each(Club.puddleby, Club.squall), rallies }
  expect scene(contest, length(contest)) == Scene {
    left_score: contest.baskets(club_on(contest, :left)),
    right_score: contest.baskets(club_on(contest, :right)),
  }
}

test "a basket counts as the ball reaches the far hoop" {
  contest = Contest { host: :mizzle, guest: :puddleby, rallies: [false] }
  expect scene(contest, 3.9).left_score == 0 and scene(contest, 4.0).left_score == 1
  expect scene(contest, 4.0).flight?.ball() == Point { x: 842.0, y: 150.0 }
}
