// Searches for the lowest price at which a file fits its budget.

// Prices are handled as base 2 logarithms. At the lowest nothing is given up, and at the highest
// everything is.
const lowest = -60.0
const highest = 60.0
const first_guess = -10.0
const most_trials = 24
const full_enough = 0.995

// `excess` is the logarithm of the file's size over the size that's aimed for.
type Trial { log_price: F64, excess: F64 }

// Halving the price tends to make a file about a third larger. `boldness` grows with each trial, to
// get across a stretch where the size hardly changes.
fn extrapolate(trial: Trial, boldness: F64) -> F64 {
  (trial.log_price + boldness * trial.excess / 0.4).clamp(lowest, highest)
}

fn next_price(over: Trial?, under: Trial?, trials: Int) -> F64 {
  boldness = F64(2).powi(trials - 1)
  match (over, under) {
    (some(a), some(b)) => {
      part = (a.excess / (a.excess - b.excess)).clamp(0.1, 0.9)
      a.log_price + part * (b.log_price - a.log_price)
    }
    (some(a), none) => extrapolate(a, boldness)
    (none, some(b)) => extrapolate(b, boldness)
    (none, none) => first_guess
  }
}

// Returns the best file from `make` that fits, or `fallback` if none does.
pub fn fill(budget: Size, take fallback: List<u8>, make: fn(F64) -> List<u8>) -> List<u8> {
  proved require fallback.size <= budget
  claim result.size <= budget
  claim result == fallback or any price: F64 { result == make(price) }

  // Only the bytes beyond the fallback's depend on the price.
  fixed = F64(fallback.size) - 1.0
  spare = F64(budget) - fixed
  spec last_resort = fallback
  var best = fallback, over: Trial? = none, under: Trial? = none
  for trials in 0..most_trials {
    invariant best == last_resort or any price: F64 { best == make(price) }

    log_price = next_price(over, under, trials)
    file = make(log_price.exp2())
    used = (F64(file.size) - fixed) / spare
    trial = Trial { log_price, excess: (used / full_enough.sqrt()).log2() }
    if file.size > budget {
      over = trial
    } else {
      (best, under) = (file, trial)
      if used >= full_enough or log_price == lowest { break }
    }
  }

  best
}
