// The jobs that run side by side during a drill. Workers decide nothing: they only post news.
import ./cutoff
import ./drill_clock
import ./main_site { MainSite }
import ./plan { Aftershock, Attempts, Plan, SystemId }
import ./standby { News }

pub type Job = cut_off(SystemId) | start_up(SystemId, since: Duration) | strike(Aftershock)

pub shared port Inbox = Tray { post, take_all }

// Its field is private, so that other modules can only add news by posting it.
pub type Tray { news: List<News> }

pub fn Tray.new() -> Tray { Tray { news: [] } }

pub fn Tray.post(edit self, item: News) {
  claim @news == old @news + [item]

  @news.push(item)
}

// The news is sorted, so that nothing depends on which worker happened to post first.
pub fn Tray.take_all(edit self) -> List<News> {
  // No news is made up, lost or kept to be read again.
  claim is_permutation(result, old @news) and @news.is_empty()

  replace(edit @news, []).sorted_by(reading_order)
}

// All the news of one cutoff comes from one worker, and stays in the order that it was posted.
fn reading_order(news: News) -> (Int, Int) {
  match news {
    :aftershock(machines_lost) => (0, machines_lost)
    :cutoff_confirmed(confirmation) => (1, confirmation.system)
    :cutoff_failed(id, _, _) | :cutoff_given_up(id) => (1, id)
    :started(id, _) => (2, id)
  }
}

pub fn work(plan: Plan, job: Job) {
  // A cutoff is confirmed only when that very original has refused a write.
  claim before Inbox.post(item) {
    if item is :cutoff_confirmed(confirmation) {
      last MainSite.cut_off(id: confirmation.system) returned :write_refused
    }
  }

  // A startup is reported only once that system's whole startup time has been slept.
  claim before Inbox.post(item) {
    if item is :started(id, since) {
      job == :start_up(id, since)
        and plan.systems.get(id) is some(system)
        and drill_clock.sleep(length: system.startup_time) returned _
    }
  }

  // A cutoff is given up only once its last attempt has failed.
  claim before Inbox.post(item) {
    if item is :cutoff_given_up(id) {
      cutoff.attempt(id: id, number: plan.cutoff_attempts) returned :failed(_)
    }
  }

  match job {
    :cut_off(id) => cut_off(id, plan.cutoff_attempts)
    :start_up(id, since) => {
      drill_clock.sleep(plan.systems[id].startup_time)
      Inbox.post(:started(id, since))
    }
    :strike(aftershock) => {
      drill_clock.sleep(aftershock.at)
      Inbox.post(:aftershock(aftershock.machines_lost))
    }
  }
}

fn cut_off(id: SystemId, attempts: Attempts) {
  for attempt in 1..=attempts {
    match cutoff.attempt(id, attempt) {
      :confirmed(confirmation) => return Inbox.post(:cutoff_confirmed(confirmation))
      :failed(fault) => Inbox.post(:cutoff_failed(id, attempt, fault))
    }
  }

  Inbox.post(:cutoff_given_up(id))
}
