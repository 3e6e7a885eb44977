// Shows why stopping every source at one price is the best that can be done.
//
// Another allocation differs by giving up some checks, each worth at least the price, for others
// that are each worth at most the price. It can only have more checks if the price is nothing.

part of allocation

// No allowed allocation gains more than one that stops at one price, up to rounding. This assumes
// that no check of a source gains over `rounding` more than an earlier one, which is only tested.
pub proof fn no_allocation_gains_more(
  demands: [Demand],
  budget: Int,
  counts: [Count],
  other: [Count],
  rounding: Int,
) {
  require stops_at_one_price(demands, counts, budget) and is_allowed(demands, other, budget)
  require rounding >= 0 and every demand in demands { demand.diminishes(rounding) }

  spec gained = total_gain(demands, other, demands.size) - total_gain(demands, counts, demands.size)
  claim gained <= 2 * budget * rounding

  prove every price: Price {
    if stops_at(price, demands, counts) and (price == free or counts.sum() == budget) {
      gained <= 2 * budget * rounding
    }
  } by {
    all_trade_at(price, demands, counts, other, rounding, demands.size)

    // Either the price is nothing, or the budget is spent and the other can't have more checks.
    prove amount(price) * (other.sum() - counts.sum()) <= 0
  }
}

// A gain's exact value in units of 2^-1074, the smallest float, so that adding gains doesn't round.
// No gain is below zero, though it may be -0.0.
spec fn amount(price: Price) -> Int {
  opaque

  claim result >= 0 and (price > free or result == 0)

  if price <= free { return 0 }
  exponent = Int(price - free) / (1 << 52)
  fraction = Int(price - free) % (1 << 52)
  if exponent == 0 { fraction } else { ((1 << 52) + fraction) * (1 << (exponent - 1)) }
}

spec fn Demand.diminishes(self, rounding: Int) -> Bool {
  every earlier: Count {
    every later: Count {
      if 1 <= earlier <= later { amount(@worth(later)) <= amount(@worth(earlier)) + rounding }
    }
  }
}

// What a source's first `count` checks gain together.
spec fn Demand.gain_of(self, count: Count) -> Int {
  if count == 0 { 0 } else { @gain_of(count - 1) + amount(@worth(count)) }
}

// What the first `size` sources gain together.
spec fn total_gain(demands: [Demand], counts: [Count], size: Int) -> Int {
  require 0 <= size <= demands.size and counts.size == demands.size

  range_list(0, size).sum(i => demands[i].gain_of(counts[i]))
}

proof fn amounts_keep_order(low: Price, high: Price) {
  about amount(low), amount(high)

  decreases high

  claim if low <= high { amount(low) <= amount(high) }

  if low < high { amounts_keep_order(low, high - 1) }
}

// Among the first `size` sources, a check that's added gains at most the price, and one that's
// given up loses at least that.
proof fn all_trade_at(
  price: Price,
  demands: [Demand],
  counts: [Count],
  other: [Count],
  rounding: Int,
  size: Int,
) {
  require stops_at(price, demands, counts) and other.size == demands.size
  require every i, demand in demands {
    demand.least <= other[i] <= demand.most and demand.least <= counts[i] <= demand.most
  }

  require rounding >= 0 and every demand in demands { demand.diminishes(rounding) }
  require 0 <= size <= demands.size
  decreases size

  spec theirs = other[..size].sum()
  spec ours = counts[..size].sum()
  claim total_gain(demands, other, size) - total_gain(demands, counts, size)
    <= amount(price) * (theirs - ours) + rounding * (theirs + ours)

  if size > 0 {
    spec last = size - 1
    all_trade_at(price, demands, counts, other, rounding, last)
    if other[last] > counts[last] {
      gains_at_most(demands[last], counts[last], other[last], amount(price) + rounding)
    } else {
      gains_at_least(demands[last], other[last], counts[last], amount(price) - rounding)
    }
  }
}

proof fn gains_at_most(demand: Demand, few: Count, many: Count, limit: Int) {
  require few <= many and every nth in few + 1..=many { amount(demand.worth(nth)) <= limit }
  decreases many

  claim demand.gain_of(many) - demand.gain_of(few) <= limit * (many - few)

  if few < many { gains_at_most(demand, few, many - 1, limit) }
}

proof fn gains_at_least(demand: Demand, few: Count, many: Count, limit: Int) {
  require few <= many and every nth in few + 1..=many { amount(demand.worth(nth)) >= limit }
  decreases many

  claim demand.gain_of(many) - demand.gain_of(few) >= limit * (many - few)

  if few < many { gains_at_least(demand, few, many - 1, limit) }
}

// `amount` reads a float's bits rightly.
pub proof fn amounts_are_exact() {
  claim amount(5e-324.ordered_bits()) == 1 and amount(0.75.ordered_bits()) == 3 << 1072
}
