import random

expect freshness(1.0, 0) == 0.0
expect freshness(1.0, 1).is_near(0.632120558828558, 1e-14)
expect freshness(6.0, 3).is_near(0.432332358381694, 1e-14)

test "freshness matches a simulated source" {
  changes = each(0.5, 3.0, 20.0)
  checks = each(1, 4)
  gap = 1.0 / F64(checks)
  var rng = random.new(1), fresh_time = 0.0
  for _ in 0..20_000 * checks {
    first_change = -(1.0 - rng.float()).ln() / changes
    fresh_time += min(first_change, gap)
  }

  expect (fresh_time / 20_000.0).is_near(freshness(changes, checks), 0.005)
}

test "the gains add up to the freshness" {
  changes = each(1e-9, 9e-4, 1.1e-3, 0.05, 1.0, 30.0, 1e6)
  var total = 0.0
  for nth in 1..=200 {
    total += gain(changes, nth)
    expect (total / freshness(changes, nth)).is_near(1.0, 1e-13)
  }
}

test "each check gains less than the one before, up to rounding" {
  changes = each(1e-18, 1e-3, 1.0, 1000.0, 1e9, 1e18)
  nth = each(1, 2, 3, 1000, 1001, 1_000_000, 1_000_001, 1_000_000_000, 1 << 59)
  expect 0.0 < gain(changes, nth + 1) <= gain(changes, nth) * (1.0 + 1e-11)
}

// A number from 1 to 2^60, with each size as likely as any other.
type Doublings = Int where 0 <= it <= 59
data Magnitude { doublings: Doublings, fraction: u8 }

fn Magnitude.value(self) -> Int { Int((i128(256 + Int(@fraction)) << @doublings) >> 8) }

// This is what proofs/most_gain.stet assumes, of any two checks and not just of neighbors.
test "no check gains more than an earlier one" (
  pace: Magnitude,
  nth: Magnitude,
  skipped: Magnitude,
) {
  changes = F64(pace.value()) * each(1e-20, 1e-9, 10.0)
  earlier = gain(changes, nth.value())
  later = gain(changes, nth.value() + skipped.value())
  expect 0.0 < later <= min(earlier * (1.0 + 1e-11), earlier + 1e-15)
}

// These values were worked out to 60 digits.
test "a tiny gain keeps its precision" {
  expect (gain(1.0, 1_000_000_000) / 5.000000001666666e-19).is_near(1.0, 1e-12)
  expect (gain(1000.0, 1_000_002) / 4.996652931360858e-10).is_near(1.0, 1e-12)
  expect (gain(1000.0, 999_999) / 4.996682901375854e-10).is_near(1.0, 1e-11)
}
