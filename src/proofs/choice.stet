// What ties the machines that a function adds to the sums in `choose`'s claims.
part of choice

proof fn extra_is_added_load(plan: Plan, counts: Sharing, decisions: [Decision], rank: Int) {
  require counts.is_for(plan), 0 <= rank < plan.functions.size
  require every id, system in counts.systems {
    is_held_above(system, rank) == is_needed_above(plan, decisions, rank, id)
  }

  claim counts.extra_machines[rank]
    == load_with(plan, decisions, rank) - load_above(plan, decisions, rank)
}
