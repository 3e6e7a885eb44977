// Estimates a source's rate of change from checks that only say whether anything changed.
//
// Under a Poisson model, a gap of t seconds holds at least one change with probability
// 1 - e^(-rate * t). The estimate is the rate that makes the observed gaps most probable, so a gap
// that changed counts as one or more changes, and not as just one.

// Gaps that changed are put in buckets by the exponent of their length and this many bits after it.
// The gaps in a bucket differ by at most 1/16, and there are under 1,000 buckets of all lengths.
const bucket_bits = 4

// A bucket is dropped once it has faded to this fraction of one observation.
const negligible_weight = 1e-12

// Gaps of nearly the same length, each of which held a change.
type Bucket { key: u64, weight: F64, mean_seconds: F64 }

// What has been seen of one source. A new observation has a weight of 1, which then fades.
pub type Evidence {
  // For gaps with no change, the likelihood depends only on their total length.
  quiet_seconds: F64 = 0.0,
  changed: List<Bucket> = [],
}

pub fn Evidence.new() -> Evidence { Evidence {} }

// The share of its weight that an observation still has at this age.
pub fn weight_left(age: Duration, half_life: Duration) -> F64 {
  (-age.float_seconds() / half_life.float_seconds()).exp2()
}

// Adds a gap between two checks. All that was seen before has aged by that gap.
pub fn Evidence.add(edit self, gap: Duration, has_changed: Bool, half_life: Duration) {
  kept = weight_left(gap, half_life)
  @quiet_seconds *= kept
  for edit bucket in @changed { bucket.weight *= kept }
  @changed.retain(bucket => bucket.weight >= negligible_weight)

  seconds = gap.float_seconds()
  if has_changed { @add_changed(seconds) } else { @quiet_seconds += seconds }
}

// What `add` leaves, for claims, which can't make a call that edits its argument.
pub fn Evidence.with_gap(self, gap: Duration, has_changed: Bool, half_life: Duration) -> Evidence {
  var evidence = self
  evidence.add(gap, has_changed, half_life)
  evidence
}

fn Evidence.add_changed(edit self, seconds: F64) {
  key = seconds.bits() >> (52 - bucket_bits)
  if @changed.find_where(bucket => bucket.key == key) is some(at) {
    edit bucket = @changed[at]
    bucket.weight += 1.0
    bucket.mean_seconds += (seconds - bucket.mean_seconds) / bucket.weight
  } else {
    @changed.push(Bucket { key, weight: 1.0, mean_seconds: seconds })
  }
}

// Returns the most probable number of changes per second, with the evidence scaled by `kept`.
//
// The prior is logistic in the rate's logarithm, and centered on one change per `usual_interval`.
// It pulls no harder than one change would, however wrong it is, yet it keeps the rate finite when
// every check has found a change, and above zero when none has.
pub fn Evidence.rate(self, usual_interval: Duration, kept: F64) -> F64 {
  claim terminates

  usual = usual_interval.float_seconds()

  // The score is convex and falls as the rate grows, so Newton's method climbs to its only root
  // from below and never passes it. The slowest climb, across the whole range of Durations, takes
  // under 100 steps.
  var rate = 0.0
  for _ in 0..200 {
    (score, slope) = @score(rate, usual, kept)
    step = -score / slope
    if step <= rate * 1e-12 { return rate }
    rate += step
  }

  panic("Newton's method reaches the root in under 200 steps")
}

// The score is the derivative of the log posterior by the rate's logarithm. This returns it, and
// its own derivative by the rate.
fn Evidence.score(self, rate: F64, usual: F64, kept: F64) -> (F64, F64) {
  var score = -rate * @quiet_seconds, slope = -@quiet_seconds
  for bucket in @changed {
    (pull, pull_slope) = pull_of_change(rate * bucket.mean_seconds)
    score += bucket.weight * pull
    slope += bucket.weight * pull_slope * bucket.mean_seconds
  }

  prior = 1.0 / (1.0 + rate * usual)
  (kept * score + 2.0 * prior - 1.0, kept * slope - 2.0 * usual * prior * prior)
}

// What a changed gap adds to the score if x changes were expected in it, which is x / (e^x - 1),
// and the derivative of that by x.
fn pull_of_change(x: F64) -> (F64, F64) {
  // Near 0, the formulas below lose their precision, and the series doesn't.
  if x < 1e-4 { return (1.0 - x / 2.0 + x * x / 12.0, x / 6.0 - 0.5) }
  pull = x / x.expm1()
  (pull, pull * ((1.0 - pull) / x - 1.0))
}
