// Divides a budget of checks among sources, for the most weighted freshness.
//
// Each check of a source gains less than the one before. So the best allocation, once promises are
// paid for, buys every check that gains more than some price and none that gains less. A binary
// search finds that price, in a time that hardly depends on the size of the budget.

import ./poisson

// A number of checks in one period, which can't be more than the period has microseconds.
pub type Count = Int where 0 <= it <= 1 << 60

// What one source asks of the budget. `changes` is how many are expected in a period.
pub data Demand { weight: F64, changes: F64, least: Count, most: Count } where least <= most

// A weighted gain, as an integer that sorts the same way. Halving a range of these reaches two
// neighboring floats within 64 steps.
type Price = u64

const free: Price = 0.0.ordered_bits()

fn Demand.worth(self, nth: Int) -> Price {
  require nth >= 1

  (@weight * poisson.gain(@changes, nth)).ordered_bits()
}

// Returns each source's number of checks. Any that would gain nothing are left unspent, and where
// two gain the same, the earlier source gets its check first.
pub fn allocate(demands: [Demand], budget: Int) -> List<Count> {
  require demands.sum(demand => i128(demand.least)) <= budget

  var cheap = free, dear = Price.max_value()
  var few: List<Count> = demands.map(demand => demand.least)
  var many = all_bought_at(cheap, demands, few, demands.map(demand => demand.most))
  if total(many) <= budget { return many }

  // The budget covers the few checks that are worth more than `dear`, but not the many that are
  // worth more than `cheap`.
  while dear - cheap > 1 {
    price = cheap + (dear - cheap) / 2
    counts = all_bought_at(price, demands, few, many)
    if total(counts) <= budget {
      dear = price
      few = counts
    } else {
      cheap = price
      many = counts
    }
  }

  // The checks between the two are tied, so it doesn't matter which of them get what's left.
  top_up(few, many, budget)
}

fn total(counts: [Count]) -> i128 { counts.sum(count => i128(count)) }

fn all_bought_at(price: Price, demands: [Demand], few: [Count], many: [Count]) -> List<Count> {
  List.filled_by(demands.size, i => demands[i].bought_at(price, few[i], many[i]))
}

// The number of checks that are worth more than the price, given that it's from `few` to `many`.
fn Demand.bought_at(self, price: Price, few: Count, many: Count) -> Count {
  require few <= many

  // Most prices that are tried leave a source at one end of its range.
  if few == many or @worth(few + 1) <= price { return few }
  if @worth(many) > price { return many }
  few + (many - few).partition_point(extra => @worth(few + extra + 1) > price)
}

// Raises the counts from `few` toward `many`, in order, until they add up to the budget.
fn top_up(few: [Count], many: [Count], budget: Int) -> List<Count> {
  var counts = List<Count>(), left = Int(budget - total(few))
  for i, count in few {
    extra = min(many[i] - count, left)
    counts.push(count + extra)
    left -= extra
  }

  counts
}
