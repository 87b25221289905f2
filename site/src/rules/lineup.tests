import ./samples { athlete }

test "a second star in the same role is only a reserve" {
  squad = [athlete(1, :flicker, 25, 80), athlete(2, :flicker, 25, 90), athlete(3, :awning, 25, 60)]
  expect starter(squad, :flicker)?.id == 2
  expect starter(squad, :twirler) is none
  expect strength(squad) == 3 * (90 + 60 + 40) + 80
}

test "later strength counts growth and retirement" {
  squad = [athlete(1, :flicker, 30, 80), athlete(2, :awning, 20, 60)]
  expect strength(squad, seasons_ahead: 1) == 3 * (40 + 67 + 40) + 40
}

expect strength([]) == 400
expect starter([athlete(1, :awning, 30, 35)], :awning) is none
