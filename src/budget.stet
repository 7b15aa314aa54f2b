// Searches for the finest file that fits a budget.

// Prices are handled as base 2 logarithms. At the lowest nothing is given up, and at the highest
// everything is.
pub const lowest = -60.0
const highest = 60.0
const first_guess = -10.0
const most_trials = 24
const most_halvings = 24
const full_enough = 0.995

// `excess` is the logarithm of the file's size over the size that's aimed for.
type Trial { log_price: F64, excess: F64 }

// A price whose file fits, and a lower one whose file doesn't.
pub data Gap { fits: F64, too_large: F64 }

// It has a gap if the size jumps there, from too little of the budget to too much.
pub data Found { file: List<u8>, gap: Gap? = none }

// Halving the price tends to make a file about a third larger. `boldness` grows with each trial, to
// get across a stretch where the size hardly changes.
fn extrapolate(trial: Trial, boldness: F64) -> F64 {
  (trial.log_price + boldness * trial.excess / 0.4).clamp(lowest, highest)
}

fn next_price(over: Trial?, under: Trial?, trials: Int) -> F64 {
  claim if trials == most_trials - 1 and over is none { identical(result, lowest) }
  claim if trials == most_trials - 1 and over is not none and under is none {
    identical(result, highest)
  }

  // A search that has only gone one way ends by trying that extreme.
  if trials == most_trials - 1 and over is none { return lowest }
  if trials == most_trials - 1 and under is none { return highest }
  boldness = F64(2).powi(trials - 1)
  match (over, under) {
    (some(a), some(b)) => {
      part = (a.excess / (a.excess - b.excess)).clamp(0.1, 0.9)
      a.log_price + part * (b.log_price - a.log_price)
    }
    (some(a), none) => extrapolate(a, boldness)
    (none, some(b)) => extrapolate(b, boldness)
    (none, none) => first_guess
  }
}

// Returns how much of the room that's left by the `least` bytes a file of this size takes.
fn share_used(size: Size, least: Size, budget: Size) -> F64 {
  fixed = F64(least) - 1.0
  (F64(size) - fixed) / (F64(budget) - fixed)
}

// It takes 99.5% of that room.
pub spec fn is_full(size: Size, least: Size, budget: Size) -> Bool {
  share_used(size, least, budget) >= 0.995
}

// It takes 99.5% of the whole budget. Under 10KB it may leave the same 50 bytes as it could there,
// which are only a few splats.
pub fn is_enough(size: Size, budget: Size) -> Bool {
  claim if result and budget >= 10_000 { 1000 * size >= 995 * budget }
  claim if 1000 * size >= 995 * budget { result }

  budget - size <= max(budget, 10_000) / 200
}

// Where many splats are alike, the size is level and then very steep, and guessing from its slope
// only creeps toward the budget. Halving doesn't depend on the slope.
fn halve(budget: Size, take first: List<u8>, wide: Gap, make: fn(F64) -> List<u8>) -> Found {
  proved require first.size <= budget
  claim result.file.size <= budget
  claim result.file == old first or any price: F64 { result.file == make(price) }
  claim if is_enough((old first).size, budget) { result.file == old first }
  claim (result.gap is none) == is_enough(result.file.size, budget)

  var best = first, gap = wide
  for _ in 0..most_halvings {
    if is_enough(best.size, budget) { break }
    log_price = (gap.fits + gap.too_large) / 2.0
    file = make(log_price)
    if file.size > budget {
      gap.too_large = log_price
    } else {
      (best, gap.fits) = (file, log_price)
    }
  }

  if is_enough(best.size, budget) { Found { file: best } } else { Found { file: best, gap } }
}

// Returns the best file from `make` that fits, or `fallback` if none does. `make` is given the
// logarithm of a price.
pub fn fill(budget: Size, take fallback: List<u8>, make: fn(F64) -> List<u8>) -> Found {
  proved require fallback.size <= budget
  claim result.file.size <= budget

  // It falls back only if even the file at the highest price doesn't fit.
  claim (result.file == fallback and make(highest).size > budget)
    or any price: F64 { result.file == make(price) }

  // If every file fits, it returns the finest, or one that all but fills the budget.
  claim if every price: F64 { make(price).size <= budget } {
    result.gap is none
      and (result.file == make(lowest) or is_full(result.file.size, fallback.size, budget))
  }

  least = fallback.size
  spec last_resort = fallback
  var best = fallback, over: Trial? = none, under: Trial? = none
  for trials in 0..most_trials {
    invariant if under is none {
      best == last_resort
    } else {
      any tried: F64 { best == make(tried) }
    }

    invariant trials == 0 or over is not none or under is not none

    invariant if trials == most_trials {
      over is not none and (under is not none or make(highest).size > budget)
    }

    log_price = next_price(over, under, trials)
    file = make(log_price)
    used = share_used(file.size, least, budget)
    trial = Trial { log_price, excess: (used / full_enough.sqrt()).log2() }
    if file.size > budget {
      over = trial
    } else {
      (best, under) = (file, trial)
      if used >= full_enough or log_price == lowest { break }
    }
  }

  (some(a), some(b)) = (over, under) else return Found { file: best }
  halve(budget, best, Gap { fits: b.log_price, too_large: a.log_price }, make)
}

// Returns a file that fits, and is no smaller than `first`. `make` is given a step from 1 to
// `steps`, and makes a file that's at most a little larger than the one before, or than `first`.
pub fn fill_by_steps(
  budget: Size,
  take first: List<u8>,
  steps: Size,
  make: fn(Size) -> List<u8>,
) -> List<u8> {
  proved require first.size <= budget
  claim (old first).size <= result.size <= budget
  claim result == old first or any step: Size { result == make(step) }

  // It's enough, or else it's as large as a step whose next doesn't fit, or as the last step.
  claim is_enough(result.size, budget) or any step in 0..=steps {
    (step == 0 or make(step).size <= result.size)
      and (step == steps or make(step + 1).size > budget)
  }

  var best = first, fits: Size = 0, most = steps
  while fits < most and not is_enough(best.size, budget) {
    invariant fits <= most <= steps and (fits == 0 or make(fits).size <= best.size)
    invariant most == steps or make(most + 1).size > budget

    step = most - (most - fits) / 2
    file = make(step)
    if file.size > budget {
      most = step - 1
    } else {
      fits = step
      if file.size >= best.size { best = file }
    }
  }

  best
}
