// How figures are written.
import ../rules/forecast { Odds }

pub fn money(thousands: Int) -> Text { "£{thousands}k" }

pub fn tenths(amount: Int) -> Text { (F64(amount) / 10.0).to_fixed(1) }

// A place in the table or the draft, so it's at most 8.
pub fn ordinal(place: Int) -> Text {
  match place {
    1 => "1st"
    2 => "2nd"
    3 => "3rd"
    else => "{place}th"
  }
}

pub fn chance_of_first(odds: Odds) -> Text { chance_within(odds, 1) }

// Nothing is called certain while there are rounds left to play.
pub fn chance_within(odds: Odds, top: Int) -> Text {
  match odds.percent_within(top) {
    0 if not odds.is_settled => "under 1%"
    100 if not odds.is_settled => "over 99%"
    percent => "{percent}%"
  }
}

pub fn signed(amount: Int) -> Text {
  if amount > 0 { "+{amount}" } else if amount < 0 { "−{-amount}" } else { "0" }
}

expect [tenths(705), ordinal(3), signed(-2), signed(4)] == ["70.5", "3rd", "−2", "+4"]

test "a chance is 0% or 100% only once it's settled" {
  (first, is_settled, expected) = each(
    (0.0, false, "under 1%"),
    (0.004, false, "under 1%"),
    (0.006, false, "1%"),
    (0.994, false, "99%"),
    (0.996, false, "over 99%"),
    (1.0, false, "over 99%"),
    (0.0, true, "0%"),
    (1.0, true, "100%"),
  )
  expect chance_of_first(Odds { chances: [first, 1.0 - first], is_settled }) == expected
}
