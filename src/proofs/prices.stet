// Why prices that are raised by the chains' losses make a sheet's ceilings exact. The ceiling as a
// whole doesn't rise, so the sheet's bound at each place falls by that place's loss. And the chain
// that frees the place loses no more than that.
part of prices

spec fn is_raised(market: Market, vacancy: Vacancy, losses: [Int]) -> Bool {
  market.covers(vacancy.weights)
    and vacancy.is_valid()
    and losses.size == vacancy.nobody() + 1
    and (every student, price in market.prices {
      price == vacancy.clearing.prices[student] + losses[student] - losses[vacancy.nobody()]
    })
    and every sheet, row in vacancy.weights.rows {
      is_at_most_best(market.surpluses[sheet], row, market.prices)
    }
}

proof fn raising_is_exact(vacancy: Vacancy, losses: [Int], limit: Int, market: Market) {
  require is_raised(market, vacancy, losses), vacancy.has_losses(losses, limit)
  claim market.is_exact_above(vacancy.weights, vacancy.leaving, vacancy.clearing.ceiling - limit)

  ceiling_does_not_rise(vacancy, losses, limit, market)
  prove every owner: Owner {
    bound = market.bound(vacancy.weights, vacancy.leaving, owner)
    if vacancy.weights.knows(owner) and bound > vacancy.clearing.ceiling - limit {
      is_reached(vacancy.weights, vacancy.leaving, owner, bound)
    }
  } by {
    bound_is_reached(vacancy, losses, limit, market, owner)
  }
}

proof fn bound_is_reached(
  vacancy: Vacancy,
  losses: [Int],
  limit: Int,
  market: Market,
  owner: Owner,
) {
  require is_raised(market, vacancy, losses), vacancy.has_losses(losses, limit)
  require market.ceiling <= vacancy.clearing.ceiling, vacancy.weights.knows(owner)
  require market.bound(vacancy.weights, vacancy.leaving, owner) > vacancy.clearing.ceiling - limit
  claim is_reached(
    vacancy.weights,
    vacancy.leaving,
    owner,
    market.bound(vacancy.weights, vacancy.leaving, owner),
  )

  Vacancy { weights, best, clearing, leaving } = vacancy
  place = owner else vacancy.nobody()
  bound = market.bound(weights, leaving, owner)
  ceilings.total_is_under_ceiling(clearing, weights, best, leaving)

  // The bound has fallen by this place's loss, so the chain that frees the place reaches it.
  prove bound <= clearing.bound(weights, leaving, owner) - losses[place]
  prove every owners: [Owner] {
    if vacancy.frees(owners, place, losses[place]) { is_reached(weights, leaving, owner, bound) }
  } by {
    assignment.moving_changes_total(weights, owners, leaving, owner)
  }
}

proof fn ceiling_does_not_rise(vacancy: Vacancy, losses: [Int], limit: Int, market: Market) {
  require is_raised(market, vacancy, losses), vacancy.has_losses(losses, limit)
  claim market.ceiling <= vacancy.clearing.ceiling

  Vacancy { best, clearing, .. } = vacancy

  // No move is a shortcut, so each sheet's surplus falls by as much as its owner's price rises.
  prove every sheet in 0..best.size {
    market.surpluses[sheet] + earned(market.prices, best[sheet])
      <= clearing.surpluses[sheet] + earned(clearing.prices, best[sheet])
  } by {
    prove every student in 0..vacancy.nobody() {
      losses[vacancy.place_of(sheet)] <= losses[student] + vacancy.regret(sheet, student)
    }
  }

  pairs_add_up(best, market.surpluses, market.prices, clearing.surpluses, clearing.prices)
}

// If no pair of a sheet and its owner has risen, and no student without a sheet, nor has the sum.
proof fn pairs_add_up(
  owners: [Owner],
  surpluses: [Int],
  prices: [i16],
  old_surpluses: [Int],
  old_prices: [i16],
) {
  require is_one_to_one(owners, prices.size), old_prices.size == prices.size
  require surpluses.size == owners.size, old_surpluses.size == owners.size
  require every sheet, owner in owners {
    surpluses[sheet] + earned(prices, owner) <= old_surpluses[sheet] + earned(old_prices, owner)
  }

  require every student, price in prices { owners.has(student) or price <= old_prices[student] }
  decreases owners.size
  claim surpluses.sum() + prices.sum() <= old_surpluses.sum() + old_prices.sum()

  if owners.last() is some(owner) {
    last = owners.size - 1
    rest = if owner is some(student) {
      prices.with_item_at(student, old_prices[student])
    } else {
      prices
    }

    pairs_add_up(owners[..last], surpluses[..last], rest, old_surpluses[..last], old_prices)
  }
}
