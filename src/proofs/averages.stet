// A weighted average lies between its two ends, as a point of an edge does.
pub proof fn average_is_between(a: Int, b: Int, share: Int, whole: Int) {
  require 0 <= share <= whole
  claim min(a, b) * whole <= a * (whole - share) + b * share <= max(a, b) * whole
}
