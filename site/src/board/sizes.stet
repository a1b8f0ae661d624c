// The board's fixed sizes, in pixels. board.stet hands them on to board.css.

// A row's columns are the train's name, a gap for the inspection on the eve of the month, the days,
// and the month's distance.
pub const name_width = 84
pub const eve_width = 10
pub const total_width = 56

// The days share any room that's left, so they have this width whenever the board scrolls sideways.
pub const least_day_width = 34
pub const day_height = 38

pub fn least_width(days: Size) -> Int {
  name_width + eve_width + days * least_day_width + total_width
}
