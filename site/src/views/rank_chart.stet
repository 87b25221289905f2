// A chart of clubs' ranks over time, with 1st at the top.
import ../rules/club { Club, club_count }
import ./words { ordinal }

pub data Line { key club: Club, ranks: List<Int>, is_featured: Bool }

fn x_of(column: Int, columns: Int) -> Int { 50 + column * 650 / max(columns - 1, 1) }
fn y_of(rank: Int) -> Int { rank * 16 - 6 }

// The columns are numbered from `first`.
pub view RankChart(lines: [Line], first: Int, columns: Int, label: Str) {
  <div class="scroller">
    <svg viewBox="0 0 780 148" role="img" aria-label={label}>
      for rank in 1..=club_count {
        <text x="26" y={y_of(rank) + 4} text-anchor="end">{ordinal(rank)}</text>
        <path d="M36 {y_of(rank)}H700" stroke="#efeadd"/>
      }
      for column in 0..columns {
        <text x={x_of(column, columns)} y="144" text-anchor="middle">"{first + column}"</text>
      }
      for line in lines.sorted_by(line => line.is_featured) {
        <Trace line={line} columns={columns}/>
      }
    </svg>
  </div>
}

view Trace(line: Line, columns: Int) {
  live points = List.filled_by(line.ranks.size, i => (x_of(i, columns), y_of(line.ranks[i])))

  <g class.featured={line.is_featured}>
    <polyline points={@points.map(((x, y)) => "{x},{y}").join(" ")} stroke={line.club.color}/>
    for index, (x, y) in @points key index {
      <circle cx={x} cy={y} r={if line.is_featured { 4 } else { 2 }} fill={line.club.color}/>
    }
    if @points.last() is some((x, y)) { <text x={x + 9} y={y + 4}>{line.club.town}</text> }
  </g>
}
