// A chart of clubs' ranks over time, with 1st at the top.
import ../rules/club { Club, club_count }
import ./words { ordinal }

pub data Line { key club: Club, ranks: List<Int>, is_featured: Bool }

// Across the chart, places are in percent, so that it can narrow without shrinking its text.
fn x_of(column: Int, columns: Int) -> F64 { F64(column * 1000 / max(columns - 1, 1)) / 10.0 }
fn y_of(rank: Int) -> Int { rank * 16 - 6 }

// The columns are numbered from `first`.
pub view RankChart(lines: [Line], first: Int, columns: Int, label: Str) {
  <div class="margins">
    <svg width="100%" height="148" role="img" aria-label={label}>
      for rank in 1..=club_count {
        <text x="-12" y={y_of(rank) + 4} text-anchor="end">{ordinal(rank)}</text>
        <rect y={y_of(rank)} width="100%" height="1" fill="#efeadd"/>
      }
      for column in 0..columns {
        <text x="{x_of(column, columns)}%" y="144" text-anchor="middle">"{first + column}"</text>
      }
      for line in lines.sorted_by(line => line.is_featured) {
        <Trace line={line} columns={columns}/>
      }
    </svg>
  </div>
}

view Trace(line: Line, columns: Int) {
  live points = List.filled_by(line.ranks.size, i => (x_of(i, columns), y_of(line.ranks[i])))

  <g class.featured={line.is_featured}>
    <svg viewBox="0 0 100 148" preserveAspectRatio="none">
      <polyline points={@points.map(((x, y)) => "{x},{y}").join(" ")} stroke={line.club.color}/>
    </svg>
    for index, (x, y) in @points key index {
      <circle cx="{x}%" cy={y} r={if line.is_featured { 4 } else { 2 }} fill={line.club.color}/>
    }
    if @points.last() is some((x, y)) { <text x="{x}%" dx="9" y={y + 4}>{line.club.town}</text> }
  </g>
}
