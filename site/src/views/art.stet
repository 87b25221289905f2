// The drawings that several screens share.
import ../rules/club { Club }

const quarter_turn = 1.5708

const skin_tones: List<Literal> = ["#f3c9a5", "#8d5a3b", "#d9a06f", "#5f3d2a", "#eab68f"]
const hair_colors: List<Literal> = ["#2b2118", "#a5522b", "#1b1b24", "#d8b25c"]

// A club's umbrella, seen from above.
pub view Crest(club: Club, size: Int = 20) {
  <svg class="crest" viewBox="-11 -11 22 22" width={size} height={size} aria-hidden="true">
    for panel in 0..8 {
      <path
        d="M0 0L0 -10Q3.2 -7.7 7.07 -7.07Z"
        transform="rotate({panel * 45})"
        fill={if panel % 2 == 0 { club.color } else { club.trim }}
        stroke={club.color}
        stroke-width="0.7"
        stroke-linejoin="round"
      />
    }
    <circle r="1.3" fill="#14293d"/>
  </svg>
}

pub view ClubName(club: Club) {
  <span class="club-name"><Crest club={club}/>{club.town}</span>
}

// The outline of the cloth between two ribs, seen from the side. The angles are round the handle,
// with 0 toward the viewer, and whatever is at the back is cut off.
fn cloth(from: F64, to: F64) -> Text {
  left = 40.0 * from.clamp(-quarter_turn, quarter_turn).sin()
  right = 40.0 * to.clamp(-quarter_turn, quarter_turn).sin()
  hem = "Q{((left + right) / 2.0).to_fixed(1)} {((left - right) / 4.0).to_fixed(1)}"
  (start, end) = (left.to_fixed(1), right.to_fixed(1))
  "M0 -28Q{start} -28 {start} 0{hem} {end} 0Q{end} -28 0 -28Z"
}

// An open canopy whose hem is centered on the origin. `spin` is in radians.
view Canopy(spin: F64) {
  live offset = spin - (spin / quarter_turn).floor() * quarter_turn

  for panel in 0..6 {
    from = @offset + F64(panel - 4) * quarter_turn / 2.0
    <path d={cloth(from, from + quarter_turn / 2.0)} class="kit" class.pale={panel % 2 == 0}/>
  }
}

// An athlete who stands on the origin, facing right. `look` chooses their skin and hair.
pub view Athlete(club: Club, look: Int, spin: F64 = 0.4, tilt: F64 = 0.0) {
  live skin = skin_tones[look.floor_mod(skin_tones.size)]

  <g
    style.--club-kit={club.color}
    style.--club-trim={club.trim}
    stroke-linecap="round"
    stroke-linejoin="round"
  >
    <path d="M-18 -22V-8M-7 -22V-8" stroke={@skin} stroke-width="5"/>
    <path d="M-18 -11V-3H-14M-7 -11V-3H-2" fill="none" stroke="#1b2430" stroke-width="7"/>
    <path d="M-20 -52H-5L1 -21H-26Z" class="kit" stroke-width="3"/>
    <path d="M-25 -28H0" class="stripe" stroke-width="3"/>
    <circle cx="-14" cy="-66" r="11" fill={hair_colors[look.floor_mod(hair_colors.size)]}/>
    <circle cx="-11" cy="-63" r="9.5" fill={@skin}/>
    <path d="M-11 -65v1M-5 -65v1" stroke="#14110f" stroke-width="2.2"/>
    <path d="M-12 -47L-3 -41" class="stripe" stroke-width="5"/>
    <g transform="rotate({tilt} 0 -42)">
      <path d="M0 -92V-35a4 4 0 0 0 8 0" fill="none" stroke="#9a7b57" stroke-width="2.5"/>
      <g transform="translate(0 -86)"><Canopy spin={spin}/></g>
    </g>
    <circle cy="-42" r="3.5" fill={@skin}/>
  </g>
}

pub view Portrait(club: Club, look: Int, height: Int = 40) {
  <svg
    class="portrait"
    viewBox="-42 -117 84 119"
    width={height * 84 / 119}
    height={height}
    aria-hidden="true"
  >
    <Athlete club={club} look={look}/>
  </svg>
}

// The Golden Brolly, which goes to each year's champion.
pub view Trophy(size: Int = 24) {
  <svg
    class="portrait"
    viewBox="0 0 24 24"
    width={size}
    height={size}
    fill="currentColor"
    aria-hidden="true"
  >
    <path d="M2 11Q2 2.5 12 2.5T22 11q-3.3-2.2-6.6 0-3.4-2.2-6.8 0Q5.3 8.8 2 11"/>
    <path d="M11.2 1h1.6v18h3.2l1.5 4h-11L8 19h3.2z"/>
  </svg>
}
