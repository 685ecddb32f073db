// Lemmas that tie `choose`'s running total to the sums in its claims.
part of choice

spec fn load_after_marking(systems: [System], is_marked: [Bool], ids: [SystemId]) -> Int {
  range_list(0, systems.size).sum(id => {
    if (id < is_marked.size and is_marked[id]) or any need in ids { need == id } {
      systems[id].machines
    } else {
      0
    }
  })
}

proof fn load_with_adds_the_extra(plan: Plan, decisions: [Decision], is_marked: [Bool], rank: Int) {
  require 0 <= rank < plan.functions.size, is_marked.size == plan.systems.size
  require every id in 0..is_marked.size {
    is_marked[id] == is_needed_above(plan, decisions, rank, id)
  }

  claim load_with(plan, decisions, rank)
    == load_after_marking(plan.systems, is_marked, plan.functions[rank].needs.keys())
}

proof fn lower_decisions_take_no_room(
  plan: Plan,
  earlier: [Decision],
  later: [Decision],
  rank: Int,
) {
  require earlier.is_prefix_of(later), rank <= earlier.size
  claim load_with(plan, later, rank) == load_with(plan, earlier, rank)
}

proof fn one_more_id(systems: [System], is_marked: [Bool], ids: [SystemId], at: Int) {
  require is_marked.size == systems.size, 0 <= at < ids.size, ids[at] < systems.size
  require every j in 0..at { ids[j] != ids[at] }
  claim load_after_marking(systems, is_marked, ids[..at + 1])
    == load_after_marking(systems, is_marked, ids[..at])
      + (if is_marked[ids[at]] { 0 } else { systems[ids[at]].machines })

  sum_differs_at(
    range_list(0, systems.size),
    ids[at],
    id => if (id < is_marked.size and is_marked[id]) or any need in ids[..at + 1] { need == id } {
      systems[id].machines
    } else {
      0
    },
    id => if (id < is_marked.size and is_marked[id]) or any need in ids[..at] { need == id } {
      systems[id].machines
    } else {
      0
    },
  )
}
