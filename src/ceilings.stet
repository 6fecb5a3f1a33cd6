// Shows that no assignment can beat a certain total, without trying them all.
//
// Put any price on each student, and let each sheet buy whoever leaves it the greatest surplus,
// even if another sheet buys them too. A real assignment gives no sheet a greater surplus than
// that, and pays each price at most once. So its total is at most the surpluses plus the prices.
// That holds for all prices, and good ones only make the ceiling lower.
import ./assignment {
  Owner, Weights, earned, is_assignment, is_one_to_one, is_reached, is_unbeaten, total,
}

pub data Market { prices: List<i16>, surpluses: List<Int>, ceiling: Int }

// No sheet can do better than its surplus at these prices.
pub spec fn Market.covers(self, weights: Weights) -> Bool {
  @prices.size == weights.student_count
    and @surpluses.size == weights.rows.size
    and (every price in @prices { price >= 0 })
    and (every sheet, row in weights.rows { is_at_least_best(@surpluses[sheet], row, @prices) })
    and @ceiling == @surpluses.sum() + @prices.sum()
}

spec fn is_at_least_best(surplus: Int, row: [i16], prices: [i16]) -> Bool {
  surplus >= 0
    and row.size == prices.size
    and every student in 0..row.size { row[student] - prices[student] <= surplus }
}

pub spec fn is_at_most_best(surplus: Int, row: [i16], prices: [i16]) -> Bool {
  surplus <= 0
    or any student in 0..min(row.size, prices.size) { surplus <= row[student] - prices[student] }
}

pub fn Market.new(weights: Weights, prices: [i16]) -> Market {
  require prices.size == weights.student_count, prices.all(price => price >= 0)
  claim result.covers(weights) and result.prices == prices
  claim every sheet, row in weights.rows { is_at_most_best(result.surpluses[sheet], row, prices) }

  surpluses = weights.rows.map(row => best_surplus(row, prices))
  Market { prices, surpluses, ceiling: surpluses.sum() + prices.sum(price => Int(price)) }
}

fn best_surplus(row: [i16], prices: [i16]) -> Int {
  require row.size == prices.size
  claim is_at_least_best(result, row, prices) and is_at_most_best(result, row, prices)

  var best: i32 = 0
  for student, points in row { best = max(best, i32(points) - prices[student]) }
  best
}

// How much of its surplus a sheet gives up by going to this owner.
pub fn Market.regret(self, weights: Weights, sheet: Size, owner: Owner) -> Int {
  price = if owner is some(student) { @prices[student] } else { 0 }
  @surpluses[sheet] - (weights.points(sheet, owner) - price)
}

// The ceiling, less this sheet's regret at this owner.
pub spec fn Market.bound(self, weights: Weights, sheet: Size, owner: Owner) -> Int {
  if sheet >= min(@surpluses.size, weights.rows.size) { return @ceiling }
  @ceiling - @surpluses[sheet] + earned(weights.rows[sheet], owner) - earned(@prices, owner)
}

// Each of this sheet's bounds that's above the floor is the total of a real assignment.
pub spec fn Market.is_exact_above(self, weights: Weights, sheet: Size, floor: Int) -> Bool {
  every owner: Owner {
    bound = @bound(weights, sheet, owner)
    if weights.knows(owner) and bound > floor { is_reached(weights, sheet, owner, bound) }
  }
}

// No assignment that gives this sheet to this owner has a greater total than the result.
pub fn Market.ceiling_with(self, weights: Weights, sheet: Size, owner: Owner) -> Int {
  proved require @covers(weights) and sheet < weights.rows.size
  claim result == @bound(weights, sheet, owner)
  claim every owners: [Owner] {
    if is_assignment(weights, owners) and owners[sheet] == owner {
      total(weights.rows, owners) <= result
    }
  } by {
    total_is_under_ceiling(self, weights, owners, sheet)
  }

  @ceiling - @regret(weights, sheet, owner)
}

pub proof fn ceiling_is_unbeaten(market: Market, weights: Weights) {
  require market.covers(weights)
  claim is_unbeaten(weights, market.ceiling)

  prove every owners: [Owner] {
    if is_assignment(weights, owners) { total(weights.rows, owners) <= market.ceiling }
  } by {
    total_is_under_surpluses(market, weights, owners, weights.rows.size)
    each_price_is_paid_once(market.prices, owners)
  }
}

pub proof fn total_is_under_ceiling(
  market: Market,
  weights: Weights,
  owners: [Owner],
  sheet: Size,
) {
  require market.covers(weights), is_assignment(weights, owners), sheet < owners.size
  claim total(weights.rows, owners) <= market.bound(weights, sheet, owners[sheet])

  total_is_under_surpluses(market, weights, owners, sheet)
  each_price_is_paid_once(market.prices, owners)
}

// The prices of the students who get a sheet.
spec fn paid(prices: [i16], owners: [Owner]) -> Int {
  last = owners.last() else return 0
  paid(prices, owners[..owners.size - 1]) + earned(prices, last)
}

// After paying its price, each sheet is left with at most its surplus, and `sheet` falls short of
// that by its regret.
proof fn total_is_under_surpluses(market: Market, weights: Weights, owners: [Owner], sheet: Size) {
  require market.covers(weights), owners.size <= weights.rows.size
  claim total(weights.rows, owners) - paid(market.prices, owners)
    <= market.surpluses[..owners.size].sum()
      - if sheet < owners.size {
        market.surpluses[sheet]
          - earned(weights.rows[sheet], owners[sheet])
          + earned(market.prices, owners[sheet])
      } else {
        0
      }

  if owners.size > 0 {
    total_is_under_surpluses(market, weights, owners[..owners.size - 1], sheet)
  }
}

// Once the last sheet has paid a student's price, no earlier sheet can have, so it's set to 0.
proof fn each_price_is_paid_once(prices: [i16], owners: [Owner]) {
  require is_one_to_one(owners, prices.size), every price in prices { price >= 0 }
  decreases owners.size
  claim paid(prices, owners) <= prices.sum()

  if owners.last() is some(last) {
    earlier = owners[..owners.size - 1]
    if last is some(student) {
      each_price_is_paid_once(prices.with_item_at(student, 0), earlier)
    } else {
      each_price_is_paid_once(prices, earlier)
    }
  }
}
