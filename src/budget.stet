// When a file uses enough of a budget, and three ways to search for one that does. They know
// nothing of splats. filling.stet runs them in turn, and says why it takes three.

// The base 2 logarithm of a price (see candidate.stet). A lower price tends to give a larger file.
pub type LogPrice = F64

pub const lowest: LogPrice = -60.0  // Nothing is given up.
const highest: LogPrice = 60.0      // Everything is.
const first_guess: LogPrice = -10.0
const most_trials = 24
const most_halvings = 24

// The file at one end fits, and the one at the other, which is lower, doesn't.
pub data Gap { fits: LogPrice, too_large: LogPrice }

// It has a gap if the file isn't enough, and the search tried one that's too large.
pub data Found { file: List<u8>, gap: Gap? = none }

// When to stop
//
// There are two marks, and both are 99.5%. The first search aims for that share of the *spare*
// bytes, which are those that the keepsakes leave. Keepsakes can take nearly all of a budget, and
// 0.5% of the whole might then be all that the rest of the room gets. The later searches may make
// dozens more files, so they only run if the first misses an easier mark, which is that share of
// the *whole* budget. That's the one that a user sees.

const full_thousandths = 995
const full_share = F64(full_thousandths) / 1000.0

// A smaller budget may leave as much as this one, which is 50 bytes, or only a few splats.
const small_budget = 10_000

// Returns the share of the spare bytes that a file of this size takes, if the keepsakes need
// `least`. One of their bytes counts as spare, so that the share is never zero.
fn share_used(size: Size, least: Size, budget: Size) -> F64 {
  fixed = F64(least) - 1.0
  (F64(size) - fixed) / (F64(budget) - fixed)
}

// The first mark, as claims state it.
pub spec fn is_full(size: Size, least: Size, budget: Size) -> Bool {
  share_used(size, least, budget) >= 0.995
}

// The easier mark.
pub fn is_enough(size: Size, budget: Size) -> Bool {
  claim if result and budget >= 10_000 { 1000 * size >= 995 * budget }
  claim if 1000 * size >= 995 * budget { result }

  may_go_unused = max(budget, small_budget) * (1000 - full_thousandths) / 1000
  budget - size <= may_go_unused
}

fn Found.new(take file: List<u8>, take gap: Gap, budget: Size) -> Found {
  if is_enough(file.size, budget) { Found { file } } else { Found { file, gap } }
}

// Following the slope

// Any share from `full_share` to 1 ends the search. Guesses are made in logarithms, where the
// square root is halfway between those, so a guess that's a little off either way still lands.
const aimed_share = full_share.sqrt()

// `excess` is the logarithm of the file's share over the share that's aimed for.
type Trial { log_price: LogPrice, excess: F64 }

// Halving the price tends to make a file about a third larger. `boldness` grows with each trial, to
// get across a stretch where the size hardly changes.
fn extrapolate(trial: Trial, boldness: F64) -> LogPrice {
  (trial.log_price + boldness * trial.excess / 0.4).clamp(lowest, highest)
}

fn next_price(over: Trial?, under: Trial?, trials: Int) -> LogPrice {
  claim if trials == most_trials - 1 and over is none { identical(result, lowest) }
  claim if trials == most_trials - 1 and over is not none and under is none {
    identical(result, highest)
  }

  // A search that has only gone one way ends by trying that extreme.
  if trials == most_trials - 1 and over is none { return lowest }
  if trials == most_trials - 1 and under is none { return highest }
  boldness = F64(2).powi(trials - 1)
  match (over, under) {
    (some(a), some(b)) => {
      part = (a.excess / (a.excess - b.excess)).clamp(0.1, 0.9)
      a.log_price + part * (b.log_price - a.log_price)
    }
    (some(a), none) => extrapolate(a, boldness)
    (none, some(b)) => extrapolate(b, boldness)
    (none, none) => first_guess
  }
}

// Guesses each price from the sizes so far. Returns the last file from `make` that fits, or
// `fallback`, which has only the keepsakes, if none does.
pub fn follow_slope(
  budget: Size,
  take fallback: List<u8>,
  make: fn(LogPrice) -> List<u8>,
) -> Found {
  proved require fallback.size <= budget
  claim result.file.size <= budget

  // It falls back only if even the file at the highest price doesn't fit.
  claim (result.file == fallback and make(highest).size > budget)
    or any log_price: LogPrice { result.file == make(log_price) }

  // If every file fits, it returns the finest, or one that all but fills the budget.
  claim if every log_price: LogPrice { make(log_price).size <= budget } {
    result.gap is none
      and (result.file == make(lowest) or is_full(result.file.size, fallback.size, budget))
  }

  claim if result.gap is not none { not is_enough(result.file.size, budget) }

  least = fallback.size
  spec last_resort = fallback
  var best = fallback, over: Trial? = none, under: Trial? = none
  for trials in 0..most_trials {
    invariant if under is none {
      best == last_resort
    } else {
      any tried: LogPrice { best == make(tried) }
    }

    invariant trials == 0 or over is not none or under is not none

    // A search that uses all of its trials has a gap, or has found that nothing fits.
    invariant if trials == most_trials {
      over is not none and (under is not none or make(highest).size > budget)
    }

    log_price = next_price(over, under, trials)
    file = make(log_price)
    used = share_used(file.size, least, budget)
    trial = Trial { log_price, excess: (used / aimed_share).log2() }
    if file.size > budget {
      over = trial
    } else {
      (best, under) = (file, trial)
      if used >= full_share or log_price == lowest { break }
    }
  }

  (some(a), some(b)) = (over, under) else return Found { file: best }
  Found(best, Gap { fits: b.log_price, too_large: a.log_price }, budget)
}

// Halving the gap

// Tries the middle of the gap again and again, until a file is enough. If a gap is still left, the
// size jumps there, from too little of the budget to too much.
pub fn halve_gap(budget: Size, take first: Found, make: fn(LogPrice) -> List<u8>) -> Found {
  proved require first.file.size <= budget
  claim result.file.size <= budget
  claim result.file == (old first).file
    or any log_price: LogPrice { result.file == make(log_price) }
  claim if (old first).gap is none or is_enough((old first).file.size, budget) {
    result.file == (old first).file
  }

  claim (result.gap is none) == ((old first).gap is none or is_enough(result.file.size, budget))

  wide = first.gap else return first
  var best = take first.file, gap = wide
  for _ in 0..most_halvings {
    if is_enough(best.size, budget) { break }
    log_price = (gap.fits + gap.too_large) / 2.0
    file = make(log_price)
    if file.size > budget {
      gap.too_large = log_price
    } else {
      (best, gap.fits) = (file, log_price)
    }
  }

  Found(best, gap, budget)
}

// Halving a range of small steps

// Returns a file that fits, and is no smaller than `first`. `make` is given a step from 1 to
// `steps`, and makes a file that's at most a little larger than the one before, or than `first`.
pub fn halve_steps(
  budget: Size,
  take first: List<u8>,
  steps: Size,
  make: fn(Size) -> List<u8>,
) -> List<u8> {
  proved require first.size <= budget
  claim (old first).size <= result.size <= budget
  claim result == old first or any step: Size { result == make(step) }

  // It's enough, or else it's as large as a step whose next doesn't fit, or as the last step.
  claim is_enough(result.size, budget) or any step in 0..=steps {
    (step == 0 or make(step).size <= result.size)
      and (step == steps or make(step + 1).size > budget)
  }

  var best = first, fits: Size = 0, most = steps
  while fits < most and not is_enough(best.size, budget) {
    invariant fits <= most <= steps and (fits == 0 or make(fits).size <= best.size)
    invariant most == steps or make(most + 1).size > budget

    step = most - (most - fits) / 2
    file = make(step)
    if file.size > budget {
      most = step - 1
    } else {
      fits = step
      if file.size >= best.size { best = file }
    }
  }

  best
}
