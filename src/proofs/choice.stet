// What ties the machines that a function adds to the sums in `choose`'s claims.
part of choice

spec fn load_after_marking(systems: [System], is_marked: [Bool], ids: [SystemId]) -> Int {
  range_list(0, systems.size).sum(id => {
    if (id < is_marked.size and is_marked[id]) or any need in ids { need == id } {
      systems[id].machines
    } else {
      0
    }
  })
}

proof fn one_more_id(systems: [System], is_marked: [Bool], ids: [SystemId], at: Int) {
  require is_marked.size == systems.size, 0 <= at < ids.size, ids[at] < systems.size
  require every j in 0..at { ids[j] != ids[at] }
  claim load_after_marking(systems, is_marked, ids[..at + 1])
    == load_after_marking(systems, is_marked, ids[..at])
      + (if is_marked[ids[at]] { 0 } else { systems[ids[at]].machines })

  sum_differs_at(
    range_list(0, systems.size),
    ids[at],
    id => if (id < is_marked.size and is_marked[id]) or any need in ids[..at + 1] { need == id } {
      systems[id].machines
    } else {
      0
    },
    id => if (id < is_marked.size and is_marked[id]) or any need in ids[..at] { need == id } {
      systems[id].machines
    } else {
      0
    },
  )
}
