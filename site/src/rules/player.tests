import ./samples { athlete }

test "a career rises, holds, fades and ends" {
  var player = athlete(1, :flicker, 20, 60)
  while player.after_summer(0) is some(older) { player = older }
  expect player.past == [60, 67, 73, 77, 80, 80, 80, 77, 72, 66]
  expect (player.age, player.rating) == (30, 58)
}

test "the scouts' forecast is what happens without luck" (age: Age, rating: Rating) {
  first = athlete(1, :awning, age, rating)
  var player: Player? = first
  for seasons in 0..12 {
    expect first.rating_in(seasons) == player?.rating
    player = (player else continue).after_summer(0)
  }
}

test "a rookie deal lasts three seasons, and then the wage follows the rating" {
  expect athlete(1, :awning, 21, 80).next_wage() == 5
  expect athlete(1, :awning, 22, 86).wage() == 5
  expect athlete(1, :awning, 22, 86).next_wage() == 43
  expect athlete(1, :awning, 23, 70).wage() == 17
  expect athlete(1, :awning, 30, 30).wage() == 2
  expect athlete(1, :awning, 30, 70).next_wage() is none
}

expect athlete(1, :twirler, 20, 60).ceiling() == 80
expect athlete(1, :twirler, 28, 60).ceiling() == 60
