// Shares out the corners among the polygons, so that they go where they spare the most people.
import ./ladder { Ladder, Rung }

// A bay pays only once it has several corners, so the best step isn't always in the best shares.
// This many of the last corners are shared out exactly, which is slower.
const exact_corners = 64

// The rung for each ladder, or none if even the lowest rungs have more corners than the total.
pub fn share_out(ladders: [Ladder], total: Int) -> List<Rung>? {
  if ladders.any(ladder => ladder.is_empty()) { return none }

  var shares = Shares(ladders, total)
  if shares.spare < 0 { return none }
  _ = shares.climb(ladders, exact_corners)
  shares.finish(ladders)
  List.filled_by(ladders.size, at => ladders[at][shares.levels[at]])
}

// What one more corner would save, once the total has been shared out.
pub fn corner_rate(ladders: [Ladder], total: Int) -> F64 {
  usable = ladders.filter(ladder => not ladder.is_empty())
  var shares = Shares(usable, total)
  shares.climb(usable, 0)
}

type Shares { levels: List<Int>, spare: Int }

fn Shares.new(ladders: [Ladder], total: Int) -> Shares {
  Shares {
    levels: List.filled(ladders.size, 0),
    spare: total - ladders.sum(ladder => ladder[0].ring.size),
  }
}

// A move up one ladder. `rate` is what it saves for each corner.
type Step { at: Int, level: Int, corners: Int, rate: F64 }

fn is_better(a: Step, b: Step) -> Bool { a.rate > b.rate or (a.rate == b.rate and a.at < b.at) }

fn Shares.steps(self, ladders: [Ladder], at: Int) -> List<Step> {
  (ladder, from) = (ladders[at], @levels[at])
  List.filled_by(ladder.size - from - 1, i => {
    level = from + 1 + i
    corners = ladder[level].ring.size - ladder[from].ring.size
    Step { at, level, corners, rate: (ladder[from].cost - ladder[level].cost) / F64(corners) }
  })
}

// Takes the best steps that leave `kept` corners spare. Returns the rate of the best that didn't.
fn Shares.climb(edit self, ladders: [Ladder], kept: Int) -> F64 {
  var queue = Heap<Step>(), best_missed = 0.0
  for at in 0..ladders.size {
    if @steps(ladders, at).max_by(each => each.rate) is some(step) { queue.push(step, is_better) }
  }

  while queue.pop(is_better) is some(step) {
    if step.corners <= @spare - kept {
      @levels[step.at] = step.level
      @spare -= step.corners
    } else {
      best_missed = max(best_missed, step.rate)
    }

    steps = @steps(ladders, step.at).filter(each => each.corners <= @spare - kept)
    if steps.max_by(each => each.rate) is some(next) { queue.push(next, is_better) }
  }

  best_missed
}

// Spends what's spare in the best way, as a knapsack is packed.
fn Shares.finish(edit self, ladders: [Ladder]) {
  options = List.filled_by(ladders.size, at => @steps(ladders, at))
  if options.all(steps => steps.is_empty()) { return }

  // For each number of corners, the most that they save so far, and each ladder's step in that.
  var savings = List.filled(@spare + 1, 0.0), choices = List<List<Step?>>()
  for steps in options {
    var chosen: List<Step?> = List.filled(if steps.is_empty() { 0 } else { @spare + 1 }, none)
    for corners in reverse 0..chosen.size {
      for step in steps {
        if step.corners > corners { break }
        saving = savings[corners - step.corners] + step.rate * F64(step.corners)
        if saving > savings[corners] {
          savings[corners] = saving
          chosen[corners] = step
        }
      }
    }

    choices.push(chosen)
  }

  for chosen in choices.reversed() {
    if chosen.is_empty() { continue }
    step = chosen[@spare] else continue
    @levels[step.at] = step.level
    @spare -= step.corners
  }
}
