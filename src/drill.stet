// Runs a drill. Every cutoff, startup and aftershock has a task of its own, and one coordinator
// owns the standby site and acts on their news.
import queue
import tasks
import ./cutoff { Confirmation }
import ./drill_clock { DrillClock, Timekeeper }
import ./journal { Journal, last_service, service }
import ./main_site { MainSite, SimulatedMainSite }
import ./plan { Plan }
import ./standby { News, Standby }
import ./workers { Inbox, Job, Tray }

const queue_size = 64

// What happened, and how the site was left.
pub type Outcome { pub readonly journal: Journal, pub readonly site: Standby }
  // The journal is up to date.
  claim every rank in 0..@site.plan.functions.size {
    (last_service(@journal.events, rank) is some(:in_service))
      == (service(@site, rank) is :in_service)
  }

// Whether the plan's own original has refused a write, within the plan's attempts.
spec fn has_refused_a_write(plan: Plan, system_id: Int) -> Bool {
  any SimulatedMainSite.cut_off(site, id, attempt) returned :write_refused {
    id == system_id
      and site.systems == plan.systems
      and site.systems.get(id) is some(system)
      and system.cutoff_faults.size < attempt <= plan.cutoff_attempts
  }
}

pub fn run(plan: Plan) -> Outcome {
  claim if succeeds { identical(result.site.plan, plan) }

  // No cutoff is confirmed unless the plan's faults for it ran out within the plan's attempts.
  claim before Confirmation.new(confirmed) { has_refused_a_write(plan, confirmed) }

  // Nor is one reported, however its evidence was made.
  claim before Tray.post(_, item) {
    if item is :cutoff_confirmed(confirmation) { has_refused_a_write(plan, confirmation.system) }
  }

  // There's one site, so it can't be restarted by making another.
  claim Standby.new.calls.size <= 1

  // The site hears just what was taken from the tray, with nothing added or left out.
  claim before Standby.hear(_, _, news) { last Tray.take_all returned taken and taken == news }

  with DrillClock = Timekeeper(), Inbox = Tray() {
    with MainSite = SimulatedMainSite { systems: plan.systems } {
      // A job that had to wait for another to end would stop the clock, and so wait forever.
      queue.Queue<Job>.new(queue_size).feed_workers(
        max_tasks: tasks.unlimited,
        start => coordinate(plan, job => {
          DrillClock.enlist()
          if not start(job) { fail NoAnswer {} }
        }),
        // A worker fails only if it's canceled, which `feed_workers` reports by itself.
        job => drill_clock.as_worker(() => workers.work(plan, job)) catch NoAnswer {} {},
      )
    }
  }
}

fn coordinate(plan: Plan, start: fn(Job) fails NoAnswer) -> Outcome {
  for id in 0..plan.systems.size { start(:cut_off(id)) }
  for aftershock in plan.aftershocks { start(:strike(aftershock)) }

  var site = Standby(plan), log = Journal(plan), news = List<News>()
  loop {
    noted = log.events.size
    log.note(DrillClock.now(), news, site)
    var may_wait = true
    for event in log.events[noted..] {
      match event.change {
        :replacement(id, :starting(since)) => start(:start_up(id, since))
        // If its cutoff is confirmed already, it has to open in this instant, even with no news.
        :replacement(_, :already_running) => may_wait = false
        else => {}
      }
    }

    news = next_news(may_wait) else break
    site.hear(DrillClock.now(), news)
  }

  Outcome { journal: log, site }
}

// If it may wait, it lets time pass until there's news, and returns none once every worker is done.
fn next_news(may_wait: Bool) -> List<News>? {
  loop {
    drill_clock.wait_until_idle()
    news = Inbox.take_all()
    if not news.is_empty() or not may_wait { return news }
    if not DrillClock.advance() { return none }
  }
}
