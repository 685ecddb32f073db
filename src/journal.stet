// Watches the standby site, and notes each change with its time.
import ./choice { Shortage }
import ./plan { CutoffFault, Machines, Plan, SystemId }
import ./standby { News, Original, Replacement, Standby }

part proofs/journal

// How a business function stands.
pub type Service = recovering | in_service | blocked | no_room(Shortage)

pub type Change =
  | aftershock(machines_lost: Int, machines_left: Machines)
  | cutoff_failed(SystemId, attempt: Int, CutoffFault)
  | original(SystemId, Original)
  | replacement(SystemId, Replacement)
  | function(rank: Size, Service)

pub data Event { at: Duration, change: Change }

// The order of the timeline. What changes in one round of news is noted stage by stage, so that
// each line comes after its cause, and within a stage in the order of the plan. An instant has
// several rounds if one leads at once to another, as when a startup takes 0s.
type Stage =
  | aftershock      // The news comes first, since it causes all the rest.
  | attempt_failed  // A cutoff's failed attempts come before its end.
  | cutoff_ended    // That comes before the writes that it allows, or the functions that it blocks.
  | given_up        // A function goes before its systems do, so it's never back without them.
  | stopped         // Machines are freed before others take them.
  | chosen          // A function is chosen before its systems start.
  | moved_on        // A replacement waits, starts, is ready or accepts writes.
  | after_writes    // A start or a wait is put off, if it would precede a dependency's writes.
  | back            // A function is back only after all its systems accept writes.

pub fn service(site: Standby, rank: Size) -> Service {
  require rank < site.plan.functions.size

  // A function is back just when it's retained and each of its systems accepts writes.
  claim (result is :in_service)
    == (site.status.decisions[rank] is :retained
      and every id in site.plan.functions[rank].needs { site.status.replacements[id] is :writable })

  // No old copy can write to a function that's back.
  claim if result is :in_service {
    every id in site.plan.functions[rank].needs { site.status.originals[id] is :cut_off(_) }
  }

  match site.status.decisions[rank] {
    :retained => if site.status.is_back[rank] { :in_service } else { :recovering }
    :blocked => :blocked
    :no_room(shortage) => :no_room(shortage)
  }
}

// Whether the event has evidence that this system's original refused a write.
pub spec fn is_cutoff(event: Event, id: Int) -> Bool {
  event.change is :original(named, :cut_off(confirmation))
    and named == id
    and confirmation.system == id
}

pub spec fn is_opening(event: Event, id: Int) -> Bool {
  event.change is :replacement(named, :writable) and named == id
}

// What the latest event about this function says.
pub spec fn last_service(events: [Event], rank: Int) -> Service? {
  latest = events.last() else return none
  if latest.change is :function(named, state) and named == rank { return state }
  last_service(events[..events.size - 1], rank)
}

// The private fields hold what was last noted.
pub type Journal {
  pub readonly events: List<Event>,
  time: Duration,
  machines: Machines,
  originals: List<Original>,
  replacements: List<Replacement>,
  services: List<Service?>,
}
  // The events are in order of time.
  claim every at, event in @events {
    event.at <= @time and every earlier in 0..at { @events[earlier].at <= event.at }
  }

  // A replacement's writes never come before the evidence that its original was cut off.
  claim every at, event in @events {
    if event.change is :replacement(id, :writable) {
      any earlier in 0..at { is_cutoff(@events[earlier], id) }
    }
  }

  // The evidence for each cutoff comes from that very original.
  claim every event in @events {
    if event.change is :original(id, :cut_off(confirmation)) { confirmation.system == id }
  }

  // What's remembered has been noted.
  claim every id, original in @originals {
    if original is :cut_off(_) {
      any event in @events { is_cutoff(event, id) }
    }
  }

  claim every rank, state in @services { state == last_service(@events, rank) }

pub fn Journal.new(plan: Plan) -> Journal {
  Journal {
    events: [],
    time: 0s,
    machines: plan.machines,
    originals: List.filled(plan.systems.size, :unconfirmed),
    replacements: List.filled(plan.systems.size, :off),
    services: List.filled(plan.functions.size, none),
  }
}

// Notes what has changed now that the site has heard this news, in the order that Stage gives.
pub fn Journal.note(edit self, now: Duration, news: [News], site: Standby) {
  require @time <= now

  // The past isn't rewritten, and what's added is dated now.
  claim (old @events).is_prefix_of(@events)
  claim every at in (old @events).size..@events.size { @events[at].at == now }

  // A function is noted as back only if it is.
  claim every at in (old @events).size..@events.size {
    if @events[at].change is :function(rank, :in_service) {
      rank < site.plan.functions.size and service(site, rank) is :in_service
    }
  }

  // An original or a replacement is noted only in the state that it's in.
  claim every at in (old @events).size..@events.size {
    match @events[at].change {
      :original(id, state) => site.status.originals.get(id) == state
      :replacement(id, state) => site.status.replacements.get(id) == state
      else => true
    }
  }

  // No return and no loss of service goes unnoted.
  claim every rank in 0..site.plan.functions.size {
    (last_service(@events, rank) is some(:in_service)) == (service(site, rank) is :in_service)
  }

  @time = now
  changes = @in_order(@changes(news, site), site)
  for done, change in changes {
    invariant has_each_original(changes[done..], @originals, site)
    invariant has_each_service(changes[done..], @services, site)

    @add(change)
  }
}

fn Journal.add(edit self, change: Change) {
  proved require if change is :replacement(id, :writable) {
    any event in @events { is_cutoff(event, id) }
  }

  proved require if change is :original(id, :cut_off(confirmation)) { confirmation.system == id }

  @events.push(Event { at: @time, change })
  match change {
    :aftershock(_, machines_left) => @machines = machines_left
    :cutoff_failed(_, _, _) => {}
    :original(id, state) => @originals[id] = state
    :replacement(id, state) => @replacements[id] = state
    :function(rank, state) => @services[rank] = state
  }
}

// All that has yet to be noted.
fn Journal.changes(self, news: [News], site: Standby) -> List<Change> {
  claim every change in result { is_true_of(change, site) }
  claim has_each_original(result, @originals, site) and has_each_service(result, @services, site)

  var changes = List<Change>()
  if news.any(item => item is :aftershock(_)) {
    changes.push(:aftershock(@machines - site.status.machines, site.status.machines))
  }

  for item in news {
    if item is :cutoff_failed(id, attempt, fault) {
      changes.push(:cutoff_failed(id, attempt, fault))
    }
  }

  for id, state in site.status.originals {
    if state != @originals[id] { changes.push(:original(id, state)) }
  }

  for id, state in site.status.replacements {
    if state != @replacements[id] { changes.push(:replacement(id, state)) }
  }

  for rank in 0..site.plan.functions.size {
    state = service(site, rank)
    if is_change_of_service(@services[rank], state) { changes.push(:function(rank, state)) }
  }

  changes
}

// A function that still lacks room isn't given up a second time, though its shortage may differ
// after every choice. The account gives the shortage that it has at the end.
fn is_change_of_service(noted: Service?, state: Service) -> Bool {
  if state is :no_room(_) { noted is not some(:no_room(_)) } else { noted != state }
}

fn Journal.in_order(self, take changes: List<Change>, site: Standby) -> List<Change> {
  claim every change in result { (old changes).has(change) }
  claim every change in old changes { result.has(change) }

  // No replacement's change comes before an original's.
  claim every at, change in result {
    if change is :original(_, _) {
      every earlier in 0..at { result[earlier] is not :replacement(_, _) }
    }
  }

  changes.sorted_by(change => Int(@stage(change, site)))
}

fn Journal.stage(self, change: Change, site: Standby) -> Stage {
  match change {
    :aftershock(_, _) => :aftershock
    :cutoff_failed(_, _, _) => :attempt_failed
    :original(_, _) => :cutoff_ended
    :function(_, :blocked | :no_room(_)) => :given_up
    :replacement(_, :off) => :stopped
    :function(_, :recovering) => :chosen
    :replacement(_, :read_only | :writable) => :moved_on
    :replacement(id, :waiting(_) | :starting(_) | :already_running) => {
      if @is_ahead_of_writes(id, site) { :after_writes } else { :moved_on }
    }
    :function(_, :in_service) => :back
  }
}

// Whether the plan lists the system ahead of a dependency that has just begun to accept writes.
fn Journal.is_ahead_of_writes(self, id: SystemId, site: Standby) -> Bool {
  site.plan.systems[id].depends_on.any(dependency => {
    id < dependency
      and site.status.replacements[dependency] is :writable
      and @replacements[dependency] is not :writable
  })
}
