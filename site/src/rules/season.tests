test "each club plays once a round, and hosts each other club once a season" {
  var meetings = Set<(Club, Club)>()
  for round in 0..round_count {
    expect Set.of(fixtures(round).flat_map(((host, guest)) => [host, guest])).size == 8
    for fixture in fixtures(round) { meetings.add(fixture) }
  }

  expect meetings.size == 8 * 7
}

test "the table goes by wins, then margin, then town, and the draft reverses it" {
  season = Season {
    rounds: [
      [
        Contest { host: :puddleby, guest: :galeport, rallies: [true, true, true] },
        Contest { host: :mizzle, guest: :thunderby, rallies: [false, true, false, false] },
        Contest { host: :sopping, guest: :dewhurst, rallies: [true, true, false, false, false] },
        Contest { host: :squall, guest: :fogmouth, rallies: [false, true, true, true] },
      ],
    ],
  }

  expect season.standings().map(club => club.town).join(" ")
    == "Puddleby Squall Thunderby Dewhurst Sopping Fogmouth Mizzle Galeport"
  expect (season.wins(:thunderby), season.margin(:thunderby), season.margin(:mizzle)) == (1, 2, -2)
  expect (season.draft_position(:galeport), season.draft_position(:puddleby)) == (1, 8)
}

test "more wins beat a better margin, and the final counts for neither" {
  narrow = Contest { host: :squall, guest: :mizzle, rallies: [true, false, true, false, true] }
  rout = Contest { host: :mizzle, guest: :squall, rallies: [true, true, true] }
  season = Season { rounds: [[narrow], [narrow], [rout]], final: each<Contest?>(none, rout) }
  expect (season.wins(:squall), season.margin(:squall)) == (2, -1)
  expect (season.wins(:mizzle), season.margin(:mizzle)) == (1, 1)
  expect season.standings().map(club => club.town).join(" ")
    == "Squall Mizzle Dewhurst Fogmouth Galeport Puddleby Sopping Thunderby"
}
