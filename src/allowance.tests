fn at(time: Duration) -> MonotonicTime { MonotonicTime.distant_past() + time }

test "a write counts for as long as it's in flight, and for exactly a second more" {
  var allowance = Allowance.new(1)
  expect allowance.try_start(at(0s)) == :allowed
  expect allowance.try_start(at(1h)) == :wait(1s)

  allowance.finish(at(2h))
  expect allowance.try_start(at(2h + 1s - 1us)) == :wait(1us)
  expect allowance.try_start(at(2h + 1s)) == :allowed
}

// A Window groups its entries when the limit is over 64.
test "the whole limit can be used at once, and again a second later" {
  rate = each(1, 2, 64, 65, 1000)
  var allowance = Allowance.new(rate)
  for now in [at(0s), at(1s)] {
    for _ in 0..rate { expect allowance.try_start(now) == :allowed }
    expect allowance.try_start(now) == :wait(1s)
    for _ in 0..rate { allowance.finish(now) }
    expect allowance.try_start(now) == :wait(1s)
  }
}
