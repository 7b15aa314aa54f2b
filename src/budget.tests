fn bytes(count: Int) -> List<u8> { List.filled(count, 0) }

test "a smooth curve is followed in a few trials" {
  budget = each(2000, 30_000, 900_000)
  var trials = 0
  file = fill(budget, bytes(100), log_price => {
    trials += 1
    bytes(100 + (500.0 * log_price.exp2().pow(-0.5)).to_int_clamped(0, 2_000_000))
  })

  expect 0.99 * F64(budget) <= F64(file.size) <= F64(budget) and trials <= 8
}

test "with room to spare, it ends at the lowest price" {
  var last_price = 1.0
  _ = fill(each(5100, 1 << 40), bytes(100), log_price => {
    last_price = log_price.exp2()
    bytes(5000)
  })

  expect last_price == lowest.exp2()
}

test "if nothing fits, the fallback is returned" {
  expect fill(3, [1, 2, 3], _ => bytes(4)) == [1, 2, 3]
}

test "a size that jumps over the budget gives the smaller file" {
  expect fill(
    900,
    bytes(10),
    log_price => bytes(if log_price.exp2() < 37.0 { 5000 } else { 200 }),
  ).size == 200
}
