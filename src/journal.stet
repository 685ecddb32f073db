// Watches the standby site, and notes each change with its time.
import ./choice { Shortage }
import ./plan { CutoffFault, Machines, Plan, SystemId }
import ./standby { News, Original, Replacement, Standby }

// How a business function stands.
pub type Service = recovering | in_service | blocked | no_room(Shortage)

pub type Change =
  | aftershock(machines_lost: Int, machines_left: Machines)
  | cutoff_failed(SystemId, attempt: Int, CutoffFault)
  | original(SystemId, Original)
  | replacement(SystemId, Replacement)
  | function(rank: Size, Service)

pub data Event { at: Duration, change: Change }

pub fn service(site: Standby, rank: Size) -> Service {
  require rank < site.plan.functions.size

  // A function is back just when it's retained and each of its systems accepts writes.
  claim (result is :in_service)
    == (site.status.decisions[rank] is :retained
      and every id in site.plan.functions[rank].needs { site.status.replacements[id] is :writable })

  // No old copy can write to a function that's back.
  claim if result is :in_service {
    every id in site.plan.functions[rank].needs { site.status.originals[id] is :cut_off(_) }
  }

  match site.status.decisions[rank] {
    :retained => if site.status.is_back[rank] { :in_service } else { :recovering }
    :blocked => :blocked
    :no_room(shortage) => :no_room(shortage)
  }
}

// Whether the event has evidence that this system's original refused a write.
pub spec fn is_cutoff(event: Event, id: Int) -> Bool {
  event.change is :original(named, :cut_off(confirmation))
    and named == id
    and confirmation.system == id
}

pub spec fn is_opening(event: Event, id: Int) -> Bool {
  event.change is :replacement(named, :writable) and named == id
}

// What the latest event about this function says.
pub spec fn last_service(events: [Event], rank: Int) -> Service? {
  latest = events.last() else return none
  if latest.change is :function(named, state) and named == rank { return state }
  last_service(events[..events.size - 1], rank)
}

// The private fields hold what was last noted.
pub type Journal {
  pub readonly events: List<Event>,
  time: Duration,
  machines: Machines,
  originals: List<Original>,
  replacements: List<Replacement>,
  services: List<Service?>,
}
  // The events are in order of time.
  claim every at, event in @events {
    event.at <= @time and every earlier in 0..at { @events[earlier].at <= event.at }
  }

  // A replacement's writes never come before the evidence that its original was cut off.
  claim every at, event in @events {
    if event.change is :replacement(id, :writable) {
      any earlier in 0..at { is_cutoff(@events[earlier], id) }
    }
  }

  // The evidence for each cutoff comes from that very original.
  claim every event in @events {
    if event.change is :original(id, :cut_off(confirmation)) { confirmation.system == id }
  }

  // What's remembered has been noted.
  claim every id, original in @originals {
    if original is :cut_off(_) {
      any event in @events { is_cutoff(event, id) }
    }
  }

  claim every rank, state in @services { state == last_service(@events, rank) }

pub fn Journal.new(plan: Plan) -> Journal {
  Journal {
    events: [],
    time: 0s,
    machines: plan.machines,
    originals: List.filled(plan.systems.size, :unconfirmed),
    replacements: List.filled(plan.systems.size, :off),
    services: List.filled(plan.functions.size, none),
  }
}

// Notes what has changed now that the site has heard this news. A cutoff is noted before the writes
// that it allows, those before the starts that they allow, and a function is given up before its
// systems stop.
pub fn Journal.note(edit self, now: Duration, news: [News], site: Standby) {
  require @time <= now

  // The past isn't rewritten, and what's added is dated now.
  claim (old @events).is_prefix_of(@events)
  claim every at in (old @events).size..@events.size { @events[at].at == now }

  // A function is noted as back only if it is.
  claim every at in (old @events).size..@events.size {
    if @events[at].change is :function(rank, :in_service) {
      rank < site.plan.functions.size and service(site, rank) is :in_service
    }
  }

  // An original or a replacement is noted only in the state that it's in.
  claim every at in (old @events).size..@events.size {
    match @events[at].change {
      :original(id, state) => site.status.originals.get(id) == state
      :replacement(id, state) => site.status.replacements.get(id) == state
      else => true
    }
  }

  // No return and no loss of service goes unnoted.
  claim every rank in 0..site.plan.functions.size {
    (last_service(@events, rank) is some(:in_service)) == (service(site, rank) is :in_service)
  }

  @time = now
  @note_news(news, site)
  @note_functions(site, state => state is :blocked | :no_room(_))
  @note_replacements(site, state => state is :off)
  @note_functions(site, state => state is :recovering)
  @note_replacements(site, state => state is not :off)
  @note_replacements(site, is_start_or_wait)  // Any that were held back.
  @note_functions(site, state => state is :in_service)
}

fn Journal.add(edit self, change: Change) {
  proved require if change is :replacement(id, :writable) {
    any event in @events { is_cutoff(event, id) }
  }

  proved require if change is :original(id, :cut_off(confirmation)) { confirmation.system == id }

  @events.push(Event { at: @time, change })
  match change {
    :aftershock(_, machines_left) => @machines = machines_left
    :cutoff_failed(_, _, _) => {}
    :original(id, state) => @originals[id] = state
    :replacement(id, state) => @replacements[id] = state
    :function(rank, state) => @services[rank] = state
  }
}

fn Journal.note_news(edit self, news: [News], site: Standby) {
  claim every id, original in site.status.originals { @originals.get(id) == original }

  if news.any(item => item is :aftershock(_)) {
    @add(:aftershock(@machines - site.status.machines, site.status.machines))
  }

  for item in news {
    if item is :cutoff_failed(id, attempt, fault) { @add(:cutoff_failed(id, attempt, fault)) }
  }

  for id, original in site.status.originals {
    // Without this, the proof takes a long search.
    invariant every done in 0..id { @originals.get(done) == site.status.originals[done] }

    if original != @originals[id] { @add(:original(id, original)) }
  }
}

fn Journal.note_replacements(edit self, site: Standby, is_due: fn(Replacement) -> Bool) {
  proved require every id, original in site.status.originals { @originals.get(id) == original }
  claim @originals == old @originals and @services == old @services

  for id, state in site.status.replacements {
    if state != @replacements[id] and is_due(state) and not @is_held_back(site, id) {
      @add(:replacement(id, state))
    }
  }
}

fn is_start_or_wait(state: Replacement) -> Bool {
  state is :waiting(_) | :starting(_) | :already_running
}

// A start or a wait isn't noted ahead of the writes of a system that it depends on.
fn Journal.is_held_back(self, site: Standby, id: SystemId) -> Bool {
  states = site.status.replacements
  is_start_or_wait(states[id]) and site.plan.systems[id].depends_on.any(dependency => {
    states[dependency] is :writable and @replacements[dependency] is not :writable
  })
}

fn Journal.note_functions(edit self, site: Standby, is_due: fn(Service) -> Bool) {
  claim every rank in 0..site.plan.functions.size {
    state = service(site, rank)
    rank < @services.size
      and if is_due(state) {
        (@services[rank] is some(:in_service)) == (state is :in_service)
      } else {
        @services[rank] == (old @services)[rank]
      }
  }

  for rank in 0..site.plan.functions.size {
    state = service(site, rank)
    is_still_short = state is :no_room(_) and @services[rank] is some(:no_room(_))
    if @services[rank] != state and not is_still_short and is_due(state) {
      @add(:function(rank, state))
    }
  }
}
