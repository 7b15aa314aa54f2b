fn bytes(count: Int) -> List<u8> { List.filled(count, 0) }

// The two searches for a price, as filling.stet runs them.
fn search(budget: Size, fallback: List<u8>, make: fn(LogPrice) -> List<u8>) -> Found {
  halve_gap(budget, follow_slope(budget, fallback, make), make)
}

test "a smooth curve is followed in a few trials" {
  budget = each(2000, 30_000, 900_000)
  var trials = 0
  found = search(budget, bytes(100), log_price => {
    trials += 1
    bytes(100 + (500.0 * log_price.exp2().pow(-0.5)).to_int_clamped(0, 2_000_000))
  })

  expect 0.99 * F64(budget) <= F64(found.file.size) <= F64(budget) and trials <= 8
}

test "with room to spare, it ends at the lowest price" {
  var last_price = 1.0
  _ = search(each(5100, 1 << 40), bytes(100), log_price => {
    last_price = log_price.exp2()
    bytes(5000)
  })

  expect last_price == lowest.exp2()
}

test "if nothing fits, the fallback is returned" {
  expect search(3, [1, 2, 3], _ => bytes(4)) == Found { file: [1, 2, 3] }
}

test "a size that jumps over the budget gives the smaller file, and where it jumps" {
  found = search(900, bytes(10), log_price => bytes(if log_price < 5.2 { 5000 } else { 200 }))
  expect found.file.size == 200
  expect found.gap is some(gap) and 5.19999 < gap.too_large < 5.2 <= gap.fits < 5.20001
}

// It's level, and then rises to a megabyte as the logarithm of the price falls by `width`.
fn ramp(log_price: LogPrice, width: F64, least: Int) -> List<u8> {
  bytes(least + (1e6 * (-7.3 - log_price) / width).to_int_clamped(0, 1_000_000))
}

test "a size that's level and then steep still fills the budget" {
  (budget, width) = (each(10_000, 500_000, 900_000), each(1.0, 0.01))
  size = search(budget, bytes(30), log_price => ramp(log_price, width, 100)).file.size
  expect 995 * budget / 1000 <= size <= budget
}

test "a file that takes 99.5% of the budget stays, even if that's nearly all keepsakes" {
  least = each(994_999, 995_000)
  size = search(1_000_000, bytes(least), log_price => ramp(log_price, 1e-3, least)).file.size
  expect (size == least) == (least == 995_000)
}

type Growth = Int where -100 <= it <= 50

test "steps of at most 50 bytes fill a budget, however the size falls between them" (
  growths: List<Growth>,
  percent: u8,
) {
  var sizes: List<Int> = [100]
  for growth in growths { sizes.push(max(sizes[sizes.size - 1] + growth, 0)) }
  last = sizes[growths.size]
  budget = max(last * percent / 200, 100)
  size = halve_steps(budget, bytes(100), growths.size, step => bytes(sizes[step])).size
  expect max(min(last, budget - 50), 100) <= size <= budget
}
