// How figures are written.

pub fn money(thousands: Int) -> Text { "£{thousands}k" }

pub fn tenths(amount: Int) -> Text { (F64(amount) / 10.0).to_fixed(1) }

// A place in the table or the draft, so it's at most 8.
pub fn ordinal(place: Int) -> Text {
  match place {
    1 => "1st"
    2 => "2nd"
    3 => "3rd"
    else => "{place}th"
  }
}

pub fn signed(amount: Int) -> Text {
  if amount > 0 { "+{amount}" } else if amount < 0 { "−{-amount}" } else { "0" }
}

expect [tenths(705), ordinal(3), signed(-2), signed(4)] == ["70.5", "3rd", "−2", "+4"]
