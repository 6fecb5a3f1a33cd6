// When a sheet leaves its owner, a second can move there, a third can take the second's place, and
// so on. This finds the cheapest such chain that frees each place. There's a place for each
// student, and a last one for nobody.
part proofs/chains

import ./assignment { Owner, Weights, earned, is_assignment, total }
import ./ceilings { Market }

// The best assignment and its clearing prices, with the sheet that leaves its owner.
pub spec data Vacancy { weights: Weights, best: [Owner], clearing: Market, leaving: Size }

pub spec fn Vacancy.is_valid(self) -> Bool {
  is_assignment(@weights, @best)
    and @leaving < @best.size
    and @clearing.covers(@weights)
    and @clearing.ceiling == total(@weights.rows, @best)
}

pub spec fn Vacancy.nobody(self) -> Size { @weights.student_count }

pub spec fn Vacancy.place_of(self, sheet: Int) -> Size {
  if 0 <= sheet < @best.size { @best[sheet] else @nobody() } else { @nobody() }
}

// What a sheet gives up by moving to this place.
pub spec fn Vacancy.regret(self, sheet: Int, place: Size) -> Int {
  if not (0 <= sheet < min(@clearing.surpluses.size, @weights.rows.size)) { return 0 }
  @clearing.surpluses[sheet] - earned(@weights.rows[sheet], place) + earned(@clearing.prices, place)
}

// Once `place` is free, `freed` can be made free instead, at this cost.
pub spec fn Vacancy.is_step(self, place: Size, freed: Size, cost: Int) -> Bool {
  (any sheet in 0..@best.size { @place_of(sheet) == freed and cost == @regret(sheet, place) })
    or (place < @nobody() and freed == @nobody() and cost == earned(@clearing.prices, place))
    or (place == @nobody() and freed < @nobody() and not @best.has(freed) and cost == 0)
}

// No step from this place is a cheaper way to free another.
pub spec fn Vacancy.has_no_shortcut(self, losses: [Int], place: Size) -> Bool {
  losses.size == @nobody() + 1
    and place <= @nobody()
    and (every sheet in 0..@best.size {
      @place_of(sheet) <= @nobody()
        and losses[@place_of(sheet)] <= losses[place] + @regret(sheet, place)
    })
    and losses[@nobody()] <= losses[place] + earned(@clearing.prices, place)
    and if place == @nobody() {
      every student in 0..@nobody() { @best.has(student) or losses[student] <= losses[place] }
    }
}

// This assignment has room for the leaving sheet at `place`, and the others lose at most `loss`.
pub spec fn Vacancy.frees(self, owners: [Owner], place: Size, loss: Int) -> Bool {
  is_assignment(@weights, owners)
    and @leaving < min(owners.size, @clearing.surpluses.size)
    and owners[@leaving] is none
    and not owners.has(place)
    and total(@weights.rows, owners) + earned(@clearing.prices, place)
      >= @clearing.ceiling - @clearing.surpluses[@leaving] - loss
}

// The losses are those of real chains, and there's no cheaper one. They're cut off at `limit`.
pub spec fn Vacancy.has_losses(self, losses: [Int], limit: Int) -> Bool {
  losses.size == @nobody() + 1
    and @place_of(@leaving) <= @nobody()
    and losses[@place_of(@leaving)] == 0
    and (every place in 0..losses.size { @has_no_shortcut(losses, place) })
    and every place in 0..losses.size {
      if losses[place] < limit {
        any owners: [Owner] { @frees(owners, place, losses[place]) }
      }
    }
}

// This is Dijkstra's search.
pub fn losses_to_make_room(
  weights: Weights,
  best: [Owner],
  clearing: Market,
  leaving: Size,
  limit: Int,
) -> List<Int> {
  proved require Vacancy { weights, best, clearing, leaving }.is_valid() and limit > 0
  claim Vacancy { weights, best, clearing, leaving }.has_losses(result, limit)

  spec vacancy = Vacancy { weights, best, clearing, leaving }
  nobody = weights.student_count
  var has_sheet = List.filled(nobody, false)
  for owner in best {
    if owner is some(student) { has_sheet[student] = true }
  }

  var losses = List.filled(nobody + 1, limit), is_done = List.filled(nobody + 1, false)
  losses[best[leaving] else nobody] = 0
  proof search_begins(vacancy, losses, is_done, limit)
  while cheapest_open(losses, is_done, limit) is some(place) {
    // Each loss so far is a real chain's, and no step from a place that's done can lower one.
    invariant vacancy.is_searching(losses, is_done, limit)

    spec (earlier, was_done) = (losses, is_done)
    is_done[place] = true
    step_from(place, edit losses, weights, best, clearing, has_sheet, proof_only(leaving))
    proof search_goes_on(vacancy, earlier, was_done, losses, is_done, place, limit)
  }

  proof search_ends(vacancy, losses, is_done, limit)
  losses
}

// Lowers the loss of each place that's cheaper to free by way of this one.
fn step_from(
  place: Size,
  edit losses: List<Int>,
  weights: Weights,
  best: [Owner],
  clearing: Market,
  has_sheet: [Bool],
  leaving: ProofOnly<Size>,
) {
  proved require Vacancy { weights, best, clearing, leaving }.is_valid()
  proved require losses.size == weights.student_count + 1 and place < losses.size
  proved require has_sheet.size == weights.student_count
    and every student in 0..has_sheet.size { has_sheet[student] == best.has(student) }
  claim Vacancy { weights, best, clearing, leaving }.has_no_shortcut(losses, place)
  claim Vacancy { weights, best, clearing, leaving }.lowers(old losses, losses, place)

  spec vacancy = Vacancy { weights, best, clearing, leaving }
  nobody = weights.student_count
  loss = losses[place]
  owner: Owner = if place == nobody { none } else { place }

  // Any sheet can move here, which frees its own place.
  for sheet, former in best {
    invariant vacancy.lowers(old losses, losses, place) and losses[place] == loss
    invariant every moved in 0..sheet {
      losses[vacancy.place_of(moved)] <= loss + vacancy.regret(moved, place)
    }

    freed = former else nobody
    regret = clearing.regret(weights, sheet, owner)
    losses[freed] = min(losses[freed], loss + regret)
  }

  if owner is some(student) {
    // Or this student goes without a sheet, and their price is lost.
    losses[nobody] = min(losses[nobody], loss + clearing.prices[student])
  } else {
    // A student who had no sheet is as free as nobody is.
    for student in 0..nobody {
      if not has_sheet[student] { losses[student] = min(losses[student], loss) }
    }
  }
}

fn cheapest_open(losses: [Int], is_done: [Bool], limit: Int) -> Size? {
  proved require losses.size == is_done.size
  claim if result is some(place) {
    place < losses.size and not is_done[place] and losses[place] < limit
  }

  claim every other, loss in losses {
    is_done[other] or loss >= if result is some(place) { losses[place] } else { limit }
  }

  var cheapest: Size? = none, least = limit
  for place, loss in losses {
    invariant if cheapest is some(found) {
      found < place and not is_done[found] and least == losses[found] and least < limit
    } else {
      least == limit
    }

    if loss < least and not is_done[place] {
      cheapest = place
      least = loss
    }
  }

  cheapest
}
