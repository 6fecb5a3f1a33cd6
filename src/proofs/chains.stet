// Why the search's losses are real, and the least.
part of chains

// Each loss is as it was, or has been lowered by a step from this place.
spec fn Vacancy.lowers(self, earlier: [Int], losses: [Int], place: Size) -> Bool {
  losses.size == earlier.size and place < losses.size and every freed in 0..losses.size {
    losses[freed] == earlier[freed]
      or (losses[freed] < earlier[freed] and @is_step(place, freed, losses[freed] - earlier[place]))
  }
}

// The chain has only moved sheets to places that are done, from those or from its end. So a step to
// a place that isn't done never moves a sheet twice.
spec fn Vacancy.stays_within(self, owners: [Owner], is_done: [Bool], end: Size) -> Bool {
  owners.size == @best.size and every sheet in 0..owners.size {
    sheet == @leaving
      or owners[sheet] == @best[sheet]
      or (is_marked(is_done, owners[sheet] else @nobody())
        and (is_marked(is_done, @place_of(sheet)) or @place_of(sheet) == end))
  }
}

spec fn is_marked(is_done: [Bool], place: Size) -> Bool { place < is_done.size and is_done[place] }

spec fn Vacancy.has_chain(self, is_done: [Bool], place: Size, loss: Int) -> Bool {
  opaque
  any owners: [Owner] {
    @frees(owners, place, loss) and @stays_within(owners, is_done, place)
  }
}

spec fn Vacancy.is_searching(self, losses: [Int], is_done: [Bool], limit: Int) -> Bool {
  losses.size == @nobody() + 1
    and is_done.size == losses.size
    and @place_of(@leaving) <= @nobody()
    and losses[@place_of(@leaving)] == 0
    and (every loss in losses { 0 <= loss <= limit })
    and (every place in 0..losses.size {
      if losses[place] < limit { @has_chain(is_done, place, losses[place]) }
    })
    and (every place in 0..losses.size {
      if is_done[place] { @has_no_shortcut(losses, place) }
    })
    and every place in 0..losses.size {
      every other in 0..losses.size {
        if is_done[place] and not is_done[other] { losses[place] <= losses[other] }
      }
    }
}

proof fn search_begins(vacancy: Vacancy, losses: [Int], is_done: [Bool], limit: Int) {
  require vacancy.is_valid(), limit > 0
  require losses.size == vacancy.nobody() + 1, is_done.size == losses.size
  require every place in 0..losses.size {
    not is_done[place]
      and losses[place] == if place == vacancy.place_of(vacancy.leaving) { 0 } else { limit }
  }

  claim vacancy.is_searching(losses, is_done, limit)

  assignment.moving_changes_total(vacancy.weights, vacancy.best, vacancy.leaving, none)
}

proof fn search_goes_on(
  vacancy: Vacancy,
  earlier: [Int],
  was_done: [Bool],
  losses: [Int],
  is_done: [Bool],
  place: Size,
  limit: Int,
) {
  require vacancy.is_valid(), vacancy.is_searching(earlier, was_done, limit)
  require place < earlier.size, not was_done[place], earlier[place] < limit
  require every other, loss in earlier { was_done[other] or loss >= earlier[place] }
  require is_done == was_done.with_item_at(place, true)
  require vacancy.lowers(earlier, losses, place), vacancy.has_no_shortcut(losses, place)
  claim vacancy.is_searching(losses, is_done, limit)

  // No step gains anything, so a place that's done keeps its loss.
  prove every freed in 0..losses.size {
    losses[freed] == earlier[freed] or earlier[place] <= losses[freed] < earlier[freed]
  }

  prove every freed in 0..losses.size {
    if earlier[freed] < limit { vacancy.has_chain(is_done, freed, earlier[freed]) }
  }

  prove every freed in 0..losses.size {
    if losses[freed] != earlier[freed] { vacancy.has_chain(is_done, freed, losses[freed]) }
  } by {
    chain_grows(vacancy, is_done, place, earlier[place], freed, losses[freed] - earlier[place])
  }
}

proof fn search_ends(vacancy: Vacancy, losses: [Int], is_done: [Bool], limit: Int) {
  require vacancy.is_valid(), vacancy.is_searching(losses, is_done, limit)
  require every place, loss in losses { is_done[place] or loss >= limit }
  claim vacancy.has_losses(losses, limit)
}

proof fn chain_grows(
  vacancy: Vacancy,
  is_done: [Bool],
  place: Size,
  loss: Int,
  freed: Size,
  cost: Int,
) {
  require vacancy.is_valid(), vacancy.has_chain(is_done, place, loss)
  require vacancy.is_step(place, freed, cost), freed != vacancy.place_of(vacancy.leaving)
  require place <= vacancy.nobody(), is_marked(is_done, place), not is_marked(is_done, freed)
  claim vacancy.has_chain(is_done, freed, loss + cost)

  prove every owners: [Owner] {
    if vacancy.frees(owners, place, loss) and vacancy.stays_within(owners, is_done, place) {
      vacancy.has_chain(is_done, freed, loss + cost)
    }
  } by {
    if range_list(0, owners.size).first_where(sheet => {
      vacancy.place_of(sheet) == freed and cost == vacancy.regret(sheet, place)
    }) is some(sheet) {
      sheet_moves(vacancy, is_done, owners, place, loss, sheet)
    }
  }
}

proof fn sheet_moves(
  vacancy: Vacancy,
  is_done: [Bool],
  owners: [Owner],
  place: Size,
  loss: Int,
  sheet: Size,
) {
  require vacancy.is_valid(), sheet < owners.size, sheet != vacancy.leaving
  require vacancy.frees(owners, place, loss), vacancy.stays_within(owners, is_done, place)
  require place <= vacancy.nobody(), is_marked(is_done, place)
  require not is_marked(is_done, vacancy.place_of(sheet))
  claim vacancy.has_chain(is_done, vacancy.place_of(sheet), loss + vacancy.regret(sheet, place))

  owner: Owner = if place == vacancy.nobody() { none } else { place }
  assignment.moving_changes_total(vacancy.weights, owners, sheet, owner)
}
