// Keeps count of the machines that each function needs beyond those of the functions above it.
//
// The functions that need a system stand in line for it, in order of priority, and one of them
// holds it. Its machines count for the holder and for all that are ahead of it, and it's free to
// those behind. A choice goes down the ranks, and retains or gives up each function. One that's
// given up passes on what it holds, so by the time that a function is reached, only retained ones
// hold anything above it. That way a new choice only has to count the systems that change hands.
import ./plan { Machines, Plan, SystemId }

part proofs/sharing

// `turn` is the holder's position in `ranks`, or is just past the end if nobody holds the system.
pub data Line { machines: Machines, ranks: List<Size> = [], turn: Size = 0 }

pub fn Line.holder(self) -> Size? { @ranks.get(@turn) }

pub spec fn is_in_line(line: Line, rank: Int) -> Bool {
  any other in line.ranks { other == rank }
}

pub spec fn is_held_above(line: Line, rank: Int) -> Bool {
  line.turn < line.ranks.size and line.ranks[line.turn] < rank
}

pub spec fn machines_for(line: Line, rank: Int) -> Int {
  if is_in_line(line, rank) and not is_held_above(line, rank) { line.machines } else { 0 }
}

pub type Sharing {
  pub readonly lines: List<Line>,  // One for each system. The other lists are by rank.
  pub readonly extra_machines: List<Int>,
  received: List<List<SystemId>>,  // All that it holds, and any that were since taken from it.
  is_retained: List<Bool>,
}
  claim @received.size == @extra_machines.size and @is_retained.size == @extra_machines.size
  claim every line in @lines { is_in_order(line, @extra_machines.size) }

  // No count is ever out of date.
  claim every rank, extra in @extra_machines {
    extra == @lines.sum(line => machines_for(line, rank))
  }

  // A holder can find all that it has to pass on.
  claim every id, line in @lines {
    if line.turn < line.ranks.size { @received[line.ranks[line.turn]].has(id) }
  }

  // No system gets past a retained function.
  claim every line in @lines {
    every at in 0..line.turn { not @is_retained[line.ranks[at]] }
  }

pub spec fn Sharing.is_for(self, plan: Plan) -> Bool {
  @extra_machines.size == plan.functions.size and are_lines_of(@lines, plan)
}

// Each system begins with the first function in its line.
pub fn Sharing.new(plan: Plan) -> Sharing {
  claim result.is_for(plan)

  lines = line_up(plan)
  count = plan.functions.size
  var extra_machines = List.filled(count, 0), received = List.filled(count, List<SystemId>())
  for id, line in lines {
    first = line.holder() else continue
    extra_machines[first] += line.machines
    received[first].push(id)
  }

  Sharing { lines, extra_machines, received, is_retained: List.filled(count, false) }
}

fn line_up(plan: Plan) -> List<Line> {
  claim are_lines_of(result, plan)
  claim every line in result { line.turn == 0 and is_in_order(line, plan.functions.size) }

  var lines = plan.systems.map(system => Line { machines: system.machines })
  for rank, function in plan.functions {
    invariant every id, line in lines {
      line.machines == plan.systems[id].machines and line.turn == 0 and is_in_order(line, rank)
    }

    join(edit lines, rank, function.needs)
  }

  lines
}

fn join(edit lines: [Line], rank: Size, needs: Set<SystemId>) {
  claim every id, line in old lines {
    lines[id].machines == line.machines
      and lines[id].turn == line.turn
      and lines[id].ranks == if needs.has(id) { line.ranks + [rank] } else { line.ranks }
  }

  for id in needs {
    invariant every other, line in old lines {
      has_joined = needs.has(other) and not _rest.has(other)
      lines[other].machines == line.machines
        and lines[other].turn == line.turn
        and lines[other].ranks == if has_joined { line.ranks + [rank] } else { line.ranks }
    }

    lines[id].ranks.push(rank)
  }
}

// The function takes each system that it needs, unless a higher one holds it.
pub fn Sharing.retain(edit self, rank: Size, needs: Set<SystemId>) {
  proved require every id in needs { id < @lines.size }
  proved require every id, line in @lines { is_in_line(line, rank) == needs.has(id) }
  claim are_same_lines(@lines, old @lines)
  claim every id, line in old @lines {
    is_held_above(@lines[id], rank + 1) == (is_held_above(line, rank) or is_in_line(line, rank))
  }

  if @is_retained[rank] { return }
  for id in needs {
    invariant every other, line in old @lines {
      is_held_above(@lines[other], rank + 1)
        == (is_held_above(line, rank + 1) or (needs.has(other) and not _rest.has(other)))
    }

    @take_back(id, rank)
  }

  @is_retained[rank] = true
}

fn Sharing.take_back(edit self, id: SystemId, rank: Size) {
  proved require id < @lines.size and is_in_line(@lines[id], rank)
  claim are_same_lines(@lines, old @lines) and is_held_above(@lines[id], rank + 1)
  claim every other, line in old @lines { other == id or @lines[other].turn == line.turn }

  if @lines[id].holder() is some(holder) and holder <= rank { return }
  while @lines[id].holder() != rank {
    if @lines[id].holder() is some(lower) { @extra_machines[lower] -= @lines[id].machines }
    @lines[id].turn -= 1
  }

  @received[rank].push(id)
}

// The function passes each system that it holds to the next in line.
pub fn Sharing.give_up(edit self, rank: Size) {
  claim are_same_lines(@lines, old @lines)
  claim every id, line in old @lines {
    is_held_above(@lines[id], rank + 1) == is_held_above(line, rank)
  }

  @is_retained[rank] = false
  ids = replace(edit @received[rank], [])
  for done, id in ids {
    invariant are_same_lines(@lines, old @lines)
    invariant every other, line in old @lines {
      is_held_above(@lines[other], rank) == is_held_above(line, rank)
    }

    invariant every other, line in @lines {
      if line.holder() is some(holder) {
        if holder == rank {
          any at in done..ids.size { ids[at] == other }
        } else {
          @received[holder].has(other)
        }
      }
    }

    edit line = @lines[id]
    if line.holder() != rank { continue }
    line.turn += 1
    next = line.holder() else continue
    @extra_machines[next] += line.machines
    @received[next].push(id)
  }
}
