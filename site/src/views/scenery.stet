// The rainy square where every match is played.
import random
import ../choreography { Side, Stop }

// Each house's left edge, width and height.
const houses = [
  (-10, 95, 120), (85, 70, 165), (155, 105, 105), (260, 75, 145), (335, 85, 95), (420, 60, 190),
  (480, 100, 110), (580, 70, 150), (650, 100, 100), (750, 75, 160), (825, 90, 115),
]

pub view Square() {
  <defs>
    <linearGradient id="dusk" x2="0" y2="1">
      <stop offset="0" stop-color="#13283f"/>
      <stop offset="1" stop-color="#4c7594"/>
    </linearGradient>
  </defs>
  <rect width="900" height="330" fill="url(#dusk)"/>
  for index, (x, width, height) in houses key index {
    <path d="M{x} 330v{-height}l{width / 2} -26l{width / 2} 26V330Z" fill="#213c56"/>
    for floor in 0..height / 48 {
      is_lit = (index + floor) % 3 == 0
      <path
        d="M{x + width / 2 - 17} {342 - height + floor * 40}h11v17h-11zm23 0h11v17h-11z"
        fill={if is_lit { "#8f8355" } else { "#2b4a67" }}
      />
    }
  }
  <rect y="325" width="900" height="115" fill="#27505c"/>
  <g fill="none" stroke="#ffffff30" stroke-width="2">
    <path d="M60 335H840L892 432H8ZM450 335V432"/>
    <ellipse cx="450" cy="380" rx="95" ry="24"/>
  </g>
}

// The hoop that a side shoots at, on a post that's shaped like an umbrella's handle.
pub view Hoop(side: Side, is_lit: Bool) {
  live rim = Stop.hoop(side).point()

  <g
    transform="translate({@rim.x} {@rim.y}) scale({if side == :left { 1 } else { -1 }} 1)"
    fill="none"
    stroke-linecap="round"
  >
    if is_lit { <circle r="46" fill="#f2b01e55"/> }
    <path d="M42 225V-42a16 16 0 0 0 -32 0M42 0H24" stroke="#c9a977" stroke-width="6"/>
    <path
      d="M-23 2L-10 42L8 6L11 42L23 2M-8 6L11 42M-8 6L-10 42"
      stroke="#ffffffaa"
      stroke-width="1.5"
    />
    <ellipse rx="24" ry="6" stroke="#ff8a4c" stroke-width="4"/>
  </g>
}

// The drops repeat every 220 units down the picture, which is how far the style sheet moves them.
fn scatter_drops() -> Text {
  var rng = random.new(1), path = ""
  for _ in 0..60 {
    (x, y) = (rng.below(900), rng.below(220))
    for repeat in -1..=1 { path.add("M{x} {y + repeat * 220}v14") }
  }

  path
}

const drops = scatter_drops()

pub view Rain() {
  <path class="rain" d={drops} stroke="#cfe6ff40" stroke-width="1.5"/>
}
