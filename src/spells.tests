// For the tests that draw spells of days, such as outages.
pub type DayOfYear = Int where 0 <= it < 365

// Each is its first day, counted from 1 January, and its length.
pub type Spells = List<(DayOfYear, u8)>

pub fn is_in(spells: Spells, day_of_year: Int) -> Bool {
  spells.any(((start, length)) => 0 <= day_of_year - start < length)
}
