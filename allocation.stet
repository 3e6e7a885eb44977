// Divides a budget of checks among sources, for the most weighted freshness.
//
// Each check of a source gains less than the one before. So the best allocation, once promises are
// paid for, buys every check that gains more than some price and none that gains less. A binary
// search finds that price, in a time that hardly depends on the size of the budget.
//
// The budget and the counts here are for a whole round. A count may fall between two paces, which
// pacing.stet puts right.

part proofs/most_gain

import ./paces { Count, Round, step_at }
import ./poisson

// What one source asks of the budget. `changes` is how many are expected in a round.
pub data Demand { weight: F64, changes: F64, least: Count, most: Count, round: Round }
  where least <= most

// A weighted gain, as an integer that sorts the same way. Halving a range of these reaches two
// neighboring floats within 64 steps.
pub type Price = u64

pub const free: Price = 0.0.ordered_bits()

// The checks that lead from one pace to the next share its gain equally. So a price buys all of
// them or none, and only the source that gets the last of the budget can stop between two paces.
//
// The search spends most of its time here, and is a third faster with this inlined.
pub inline fn Demand.worth(self, nth: Count) -> Price {
  require nth >= 1

  step = step_at(nth - 1, @round)
  if step == 1 {
    return (@weight * poisson.gain(@changes, nth)).ordered_bits()
  }

  // If the round is cut into `step` equal parts, the faster pace has one more check in each.
  gain = poisson.gain(@changes / F64(step), nth.ceil_div(step))
  (@weight * gain / F64(step)).ordered_bits()
}

// Returns each source's number of checks. Any that would gain nothing are left unspent, and where
// two gain the same, the earlier source gets its check first.
pub fn allocate(demands: [Demand], budget: i128) -> List<Count> {
  proved require demands.sum(demand => demand.least) <= budget

  claim terminates
  claim stops_at_one_price(demands, result, budget)

  var cheap = free, dear = Price.max_value()
  var few: List<Count> = demands.map(demand => demand.least)
  var many = all_bought_at(cheap, demands, few, demands.map(demand => demand.most))
  if total(many) <= budget {
    proof tied_counts_stop(free, demands, many, many, many)
    return many
  }

  while dear - cheap > 1 {
    // The budget covers the few checks that are worth more than `dear`, but not the many that are
    // worth more than `cheap`.
    invariant free <= cheap < dear and few.sum() <= budget < many.sum()
    invariant are_bought_at(dear, demands, few) and are_bought_at(cheap, demands, many)
    invariant every i in 0..demands.size { few[i] <= many[i] }
    decreases dear - cheap

    price = cheap + (dear - cheap) / 2
    counts = all_bought_at(price, demands, few, many)
    spent = total(counts)
    if spent == budget {
      proof tied_counts_stop(price, demands, counts, counts, counts)
      return counts
    }

    if spent < budget {
      dear = price
      few = counts
    } else {
      cheap = price
      many = counts
    }
  }

  // The checks between the two are tied, so it doesn't matter which of them get what's left.
  counts = top_up(few, many, budget)
  proof tied_counts_stop(dear, demands, few, many, counts)
  counts
}

pub fn total(counts: [Count]) -> i128 {
  claim result == counts.sum()

  counts.sum(count => i128(count))
}

fn all_bought_at(price: Price, demands: [Demand], few: [Count], many: [Count]) -> List<Count> {
  proved require few.size == demands.size and many.size == demands.size
  proved require every i, demand in demands {
    few[i] <= many[i] and demand.reaches(price, few[i]) and demand.ends_by(price, many[i])
  }

  claim are_bought_at(price, demands, result)
  claim every i in 0..demands.size { few[i] <= result[i] <= many[i] }

  List.filled_by(demands.size, i => demands[i].bought_at(price, few[i], many[i]))
}

// The number of checks that are worth more than the price, given that it's from `few` to `many`.
fn Demand.bought_at(self, price: Price, few: Count, many: Count) -> Count {
  require few <= many

  claim few <= result <= many
  claim if @reaches(price, few) and @ends_by(price, many) {
    @reaches(price, result) and @ends_by(price, result)
  }

  // Most prices that are tried leave a source at one end of its range.
  if few == many or @worth(few + 1) <= price { return few }
  if @worth(many) > price { return many }
  few + (many - few).partition_point(extra => @worth(few + extra + 1) > price)
}

// Raises the counts from `few` toward `many`, in order, until they add up to the budget.
fn top_up(few: [Count], many: [Count], budget: i128) -> List<Count> {
  proved require few.size == many.size and few.sum() <= budget <= many.sum()
  proved require every i in 0..few.size { few[i] <= many[i] }

  claim result.size == few.size and result.sum() == budget
  claim every i in 0..few.size { few[i] <= result[i] <= many[i] }

  var counts = List<Count>(), left = budget - total(few)
  for i, count in few {
    invariant counts.size == i and counts.sum() + few[i..].sum() + left == budget
    invariant 0 <= left <= many[i..].sum() - few[i..].sum()

    extra = Int(min(i128(many[i] - count), left))
    counts.push(count + extra)
    left -= extra
  }

  counts
}

// The claims above are written in terms of these definitions.

// The last of these checks is promised, or is worth more than the price.
spec fn Demand.reaches(self, price: Price, count: Count) -> Bool {
  @least <= count <= @most and (count == @least or @worth(count) > price)
}

// One more check wouldn't fit, or isn't worth more than the price.
spec fn Demand.ends_by(self, price: Price, count: Count) -> Bool {
  @least <= count <= @most and (count == @most or @worth(count + 1) <= price)
}

spec fn are_bought_at(price: Price, demands: [Demand], counts: [Count]) -> Bool {
  counts.size == demands.size and every i, demand in demands {
    demand.reaches(price, counts[i]) and demand.ends_by(price, counts[i])
  }
}

// The counts pay for every promise, and fit the budget.
pub spec fn is_allowed(demands: [Demand], counts: [Count], budget: Int) -> Bool {
  counts.size == demands.size
    and counts.sum() <= budget
    and every i, demand in demands { demand.least <= counts[i] <= demand.most }
}

// The counts are allowed, and all sources stop at one price. Some of the budget is left only if
// that price is nothing.
pub spec fn stops_at_one_price(demands: [Demand], counts: [Count], budget: Int) -> Bool {
  nothing = 0.0.ordered_bits()
  is_allowed(demands, counts, budget) and any price: Price {
    stops_at(price, demands, counts)
      and (price == nothing or (price > nothing and counts.sum() == budget))
  }
}

// Each source's last check is promised or worth at least the price, and its next would be worth at
// most the price. Rounding can make a check seem to gain a little more than the one before it, so
// a later check may vouch for the last, and an earlier one for the next.
spec fn stops_at(price: Price, demands: [Demand], counts: [Count]) -> Bool {
  counts.size == demands.size and every i, demand in demands {
    (counts[i] == demand.least
        or any nth: Count { nth >= max(counts[i], 1) and demand.worth(nth) >= price })
      and (counts[i] == demand.most
        or any nth: Count { 1 <= nth <= counts[i] + 1 and demand.worth(nth) <= price })
  }
}

proof fn tied_counts_stop(
  price: Price,
  demands: [Demand],
  few: [Count],
  many: [Count],
  counts: [Count],
) {
  require are_bought_at(price, demands, few)
    and many.size == demands.size
    and counts.size == demands.size
  require every i, demand in demands {
    few[i] <= counts[i] <= many[i] <= demand.most
      and (many[i] == demand.least or demand.worth(many[i]) >= price)
  }

  claim stops_at(price, demands, counts)
}

// Of the sources with this demand, one has at least this many checks, and one has at most this
// many.
pub spec fn is_among(demands: [Demand], counts: [Count], demand: Demand, count: Count) -> Bool {
  counts.size == demands.size
    and (any i in 0..counts.size { identical(demands[i], demand) and counts[i] >= count })
    and (any i in 0..counts.size { identical(demands[i], demand) and counts[i] <= count })
}

pub proof fn counts_among_others_stop(
  demands: [Demand],
  others: [Count],
  counts: [Count],
  budget: Int,
) {
  require stops_at_one_price(demands, others, budget)
  require counts.size == demands.size and counts.sum() == others.sum()
  require every i, demand in demands { is_among(demands, others, demand, counts[i]) }

  claim stops_at_one_price(demands, counts, budget)
}
