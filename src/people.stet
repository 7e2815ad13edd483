// Population grids hold estimates, so people are counted to a thousandth.
pub type People = Decimal(3)

pub fn people_text(count: People) -> Text { count.text().without_trailing_zeros() }
