// A weighted average lies between its two ends, as a point of an edge does.
pub proof fn average_is_between(a: Int, b: Int, share: Int, whole: Int) {
  require 0 <= share <= whole
  claim min(a, b) * whole <= a * (whole - share) + b * share <= max(a, b) * whole
}

pub proof fn scaling_keeps_the_sign(factor: Int, value: Int) {
  require factor > 0
  claim (factor * value < 0) == (value < 0) and (factor * value > 0) == (value > 0)
}
