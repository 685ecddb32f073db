// What the proofs need to know of the lines.
part of sharing

pub spec fn is_in_order(line: Line, functions: Int) -> Bool {
  line.turn <= line.ranks.size and every at, rank in line.ranks {
    rank < functions and every ahead in 0..at { line.ranks[ahead] < rank }
  }
}

pub spec fn are_lines_of(lines: [Line], plan: Plan) -> Bool {
  lines.size == plan.systems.size and every id, line in lines {
    line.machines == plan.systems[id].machines and every rank, function in plan.functions {
      is_in_line(line, rank) == function.needs.has(id)
    }
  }
}

pub spec fn are_same_lines(a: [Line], b: [Line]) -> Bool {
  a.size == b.size and every id, line in a {
    line.machines == b[id].machines and line.ranks == b[id].ranks
  }
}
