import random

const day = 24h

// Long enough that nothing in these tests fades noticeably.
const ages = day * 10_000_000

fn after_checks(gap: Duration, changed: Int, quiet: Int) -> Evidence {
  var evidence = Evidence.new()
  for i in 0..changed + quiet { evidence.add(gap, i < changed, ages) }
  evidence
}

fn changes_per_hour(evidence: Evidence) -> F64 { evidence.rate(day, 1.0) * 3600.0 }

fn is_within(value: F64, expected: F64, share: F64) -> Bool {
  (value - expected).abs() <= expected * share
}

test "with no evidence, the estimate is the starting one" {
  expect is_within(changes_per_hour(Evidence.new()), 1.0 / 24.0, 1e-9)
}

test "a check that finds a change may be hiding several" {
  // Counting one change for each would give 0.9 an hour.
  expect is_within(changes_per_hour(after_checks(1h, 9000, 1000)), 10.0.ln(), 0.001)
}

test "a source that has changed at every check is fast, but not infinitely" {
  expect 5.0 < changes_per_hour(after_checks(1h, 100, 0)) < 7.0
}

test "a source that has never changed is slow, but not still" {
  expect is_within(changes_per_hour(after_checks(1h, 0, 10_000)), 1.0 / 10_000.0, 0.01)
}

test "a Poisson source's rate is recovered from uneven checks, far from the starting estimate" {
  per_hour = each(0.01, 1.0, 500.0)
  var rng = random.new(7), evidence = Evidence.new()
  for _ in 0..5000 {
    hours = (0.1 + 4.0 * rng.float()) / per_hour
    gap = Duration.from_float_seconds(hours * 3600.0) else panic("the gap is short")
    evidence.add(gap, rng.chance(1.0 - (-per_hour * hours).exp()), ages)
  }

  expect is_within(changes_per_hour(evidence), per_hour, 0.05)
}

test "the estimate follows a source that changes its pace" {
  var evidence = Evidence.new()
  for hour in 0..1000 { evidence.add(1h, hour % 2 == 0, day * 7) }
  for hour in 0..2000 { evidence.add(1h, hour % 20 == 0, day * 7) }
  expect is_within(changes_per_hour(evidence), 0.05, 0.1)
}

test "memory doesn't grow with the number of checks" {
  var evidence = Evidence.new()
  for i in 0..10_000 { evidence.add(1h + i * 1ms, true, ages) }
  expect evidence.changed.size == 1
}

test "memory doesn't keep gaps that have faded away" {
  var evidence = Evidence.new()
  for minutes in 1..=1000 { evidence.add(minutes * 1m, true, day) }
  for _ in 0..40 { evidence.add(day, false, day) }
  expect evidence.changed.size < 5
}

test "putting gaps of nearly the same length in one bucket hardly changes the estimate" {
  // Where every check finds a change, the estimate depends most on the gaps' exact lengths.
  shortest = each(1024, 1100, 1500)
  longest = shortest + shortest / each(2, 3, 5, 9, 17, 33)
  var evidence = Evidence.new(), history = List<Seen>()
  for i in 0..200 {
    minutes = Minutes(if i % 2 == 0 { shortest } else { longest })
    evidence.add(minutes * 1m, true, ages)
    history.push(Seen { minutes, has_changed: true })
  }

  expected = plain_rate(history, 24.0 * 60.0, F64.infinity())
  expect is_within(evidence.rate(day, 1.0) * 60.0, expected, 0.003)
}

test "the estimate is a positive, finite root at the ends of every range" {
  longest = (1 << 60) * 1us
  gap = each(1us, 1h, longest)
  usual = each(1us, 1h, longest)
  half_life = each(1us, longest)
  kept = each(0.0, 1e-300, 1.0)
  var evidence = Evidence.new()
  for _ in 0..each(0, 1, 50) { evidence.add(gap, true, half_life) }
  if each(false, true) { evidence.add(each(1us, longest), false, half_life) }

  rate = evidence.rate(usual, kept)
  expect rate > 0.0 and rate.is_finite()
  expect evidence.score(rate, usual.float_seconds(), kept).0.abs() < 1e-9
}

// A length of time from 1us to the longest there is, with each size as likely as any other.
type Doublings = Int where 0 <= it <= 60

fn doubled(times: Doublings) -> Duration { (1 << times) * 1us }

data Times { usual: Doublings, half_life: Doublings, age: Doublings }

test "the estimate is a positive, finite root after any gaps" (
  gaps: List<(Doublings, Bool)>,
  times: Times,
) {
  half_life = doubled(times.half_life)
  var evidence = Evidence.new()
  for (gap, has_changed) in gaps { evidence.add(doubled(gap), has_changed, half_life) }

  usual = doubled(times.usual)
  kept = weight_left(doubled(times.age), half_life)
  rate = evidence.rate(usual, kept)
  expect rate > 0.0 and rate.is_finite()

  // The score changes its sign here, so the search didn't stop early where it's merely flat.
  expect evidence.score(rate * (1.0 - 1e-5), usual.float_seconds(), kept).0 > 0.0
  expect evidence.score(rate * (1.0 + 1e-5), usual.float_seconds(), kept).0 < 0.0
}

type Minutes = Int where 1 <= it <= 5000
data Seen { minutes: Minutes, has_changed: Bool }

// The plain version keeps every observation, and searches for the top of the log posterior itself.
// Its rates are per minute.
fn plain_rate(history: [Seen], usual: F64, half_life: F64) -> F64 {
  var low = -20.0, high = 10.0
  for _ in 0..60 {
    left = low + (high - low) / 3.0
    right = high - (high - low) / 3.0
    at_left = log_posterior(history, usual, half_life, left.exp())
    at_right = log_posterior(history, usual, half_life, right.exp())
    if at_left < at_right { low = left } else { high = right }
  }

  low.exp()
}

fn log_posterior(history: [Seen], usual: F64, half_life: F64, rate: F64) -> F64 {
  var total = (rate * usual / (1.0 + rate * usual).powi(2)).ln(), age = 0.0
  for seen in reverse history {
    expected = rate * F64(seen.minutes)
    log_chance = if seen.has_changed { (1.0 - (-expected).exp()).ln() } else { -expected }
    total += 0.5.pow(age / half_life) * log_chance
    age += F64(seen.minutes)
  }

  total
}

test "the estimate agrees with a plain version that keeps every gap" (
  history: List<Seen>,
  usual: Minutes,
  half_life: Minutes,
) {
  var evidence = Evidence.new()
  for seen in history {
    evidence.add(seen.minutes * 1m, seen.has_changed, half_life * 1h)
  }

  expected = plain_rate(history, F64(usual), F64(half_life) * 60.0)
  expect is_within(evidence.rate(usual * 1m, 1.0) * 60.0, expected, 0.005)
}
