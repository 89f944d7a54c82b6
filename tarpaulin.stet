// How a tarpaulin ages. Its age is the number of whole weeks that it has been up.

import ./plan { Weeks }

// The kind of tarpaulin that the island uses.
pub data Tarpaulin {
  // Its name in shipments.
  item: Text,
  // It keeps out all rain for this long.
  sound_weeks: Weeks,
  // Then it lets in more each week for this long, and after that it is worn out.
  failing_weeks: u16,
}

// The millimetres that get past a tarpaulin of this age, or past none, as README.md gives them.
pub spec fn Tarpaulin.lets_in(self, age: Size?, rain_mm: u16) -> Int {
  weeks = age else return rain_mm
  parts = @failing_weeks + 1
  rain_mm * min(max(weeks + 1 - @sound_weeks, 0), parts) / parts
}

pub fn Tarpaulin.is_worn_out(self, age: Size) -> Bool {
  // It's worn out exactly when it keeps out none of the heaviest rain.
  claim result == (@lets_in(age, u16.max_value()) == u16.max_value())

  age >= Int(@sound_weeks) + @failing_weeks
}

// How much of a week's rain gets past a tarpaulin of this age, or past none.
pub fn Tarpaulin.leak(self, age: Size?, rain_mm: u16) -> Size {
  claim result == @lets_in(age, rain_mm)
  claim result <= rain_mm
  claim if age is some(weeks) and weeks < @sound_weeks { result == 0 }
  claim if age is none { result == rain_mm }
  claim if age is some(weeks) and @is_worn_out(weeks) { result == rain_mm }

  weeks = age else return rain_mm
  if weeks < @sound_weeks { return 0 }
  if @is_worn_out(weeks) { return rain_mm }
  Int(rain_mm) * (weeks - @sound_weeks + 1) / (Int(@failing_weeks) + 1)
}
