// One moment of a match.
import ../choreography { Flight, Scene, Side, feet }
import ../rules/club { Club }
import ../rules/league { League }
import ../rules/lineup { starter, volunteer_rating }
import ../rules/player { Role }
import ./art { Athlete }
import ./scenery { Hoop, Rain, Square }

// `time` turns the umbrellas.
pub view Court(league: League, left: Club, right: Club, scene: Scene, time: F64, caption: Str) {
  <svg
    class="court"
    viewBox="0 0 900 440"
    role="img"
    aria-label="{caption}: {left.town} {scene.left_score}, {right.town} {scene.right_score}"
  >
    <Square/>
    for side in Side.all {
      <Hoop side={side} is_lit={scene.flight?.from == :hoop(side)}/>
    }
    for role in Role.all {
      <Starter
        league={league}
        club={right}
        side={:right}
        role={role}
        flight={scene.flight}
        time={time}
      />
      <Starter
        league={league}
        club={left}
        side={:left}
        role={role}
        flight={scene.flight}
        time={time}
      />
    }
    if scene.flight is some(flight) { <Ball flight={flight}/> }
    <Rain/>
    <rect x="235" y="14" width="430" height="68" rx="12" fill="#0b1826"/>
    <path d="M250 32v32" stroke={left.color} stroke-width="8" stroke-linecap="round"/>
    <path d="M650 32v32" stroke={right.color} stroke-width="8" stroke-linecap="round"/>
    <text class="town" x="325" y="56">{left.town}</text>
    <text class="town" x="575" y="56">{right.town}</text>
    <text class="score" x="450" y="52">"{scene.left_score} – {scene.right_score}"</text>
    <text class="detail" x="450" y="72">{caption}</text>
  </svg>
}

view Starter(league: League, club: Club, side: Side, role: Role, flight: Flight?, time: F64) {
  live player = starter(league.squad(club), role)
  live place = feet(side, role)

  // Whoever has just sent the ball on jumps, and swings their umbrella after it.
  live swing = if flight is some(hop) and hop.from == :umbrella(side, role) {
    4.0 * hop.progress * (1.0 - hop.progress)
  } else {
    0.0
  }

  <g class="starter-{side.name}" transform="translate({@place.x} {@place.y})">
    <ellipse rx="44" ry="7" fill={club.color} opacity="0.3"/>
    <g transform="translate(0 {-12.0 * @swing}) scale({if side == :left { 1.25 } else { -1.25 }} 1.25)">
      <Athlete
        club={club}
        look={@player?.id else 0}
        spin={time * 1.3 + F64(Int(role))}
        tilt={22.0 * @swing}
      />
    </g>
    <text class="name" y="22">{@player?.name else "A volunteer"}</text>
    <text class="detail" y="37">"{role.title} {@player?.rating else volunteer_rating}"</text>
  </g>
}

view Ball(flight: Flight) {
  live ball = flight.ball()

  for step in 1..=5 {
    earlier = Flight { ..flight, progress: max(flight.progress - F64(step) * 0.05, 0.0) }.ball()
    <circle cx={earlier.x} cy={earlier.y} r={11 - step} fill="#ffc9a3" opacity="0.16"/>
  }
  <g
    class="ball"
    transform="translate({@ball.x} {@ball.y}) rotate({@ball.x * 2.0})"
    stroke="#5a2208"
    stroke-width="1.2"
  >
    <circle r="12" fill="#f47b35"/>
    <path d="M-12 0H12M0 -12V12M-8 -9Q-2 0 -8 9M8 -9Q2 0 8 9" fill="none"/>
  </g>
}
