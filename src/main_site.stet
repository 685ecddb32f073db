// The main computer center, as the standby site can reach it after the earthquake.
import ./drill_clock
import ./plan { Attempts, CutoffFault, System, SystemId }

pub port MainSite {
  // Orders an original to be cut off, and then tries a write through it. Only a write that's
  // refused shows that the old copy can no longer write.
  cut_off(id: SystemId, attempt: Attempts) within forever
    -> write_refused | unconfirmed(CutoffFault)
}

// Answers as the plan says.
pub data SimulatedMainSite { systems: List<System> }

pub SimulatedMainSite is MainSite {
  fn cut_off(self, id: SystemId, attempt: Attempts) -> MainSite.cut_off {
    // An original refuses writes just when the faults that the plan gives it have run out.
    claim result is :canceled
      or (result is :write_refused) == (attempt > @systems[id].cutoff_faults.size)

    system = @systems[id]
    drill_clock.sleep(system.cutoff_time) catch _ { return :canceled }
    if system.cutoff_faults.get(attempt - 1) is some(fault) {
      :unconfirmed(fault)
    } else {
      :write_refused
    }
  }
}
