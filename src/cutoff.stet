// One attempt to cut off an original. Keep this module small: only it can make a Confirmation.
import ./main_site { MainSite }
import ./plan { Attempts, CutoffFault, SystemId }

// Evidence that this system's original has refused a write.
pub type Confirmation { pub readonly system: SystemId }

// Main's file has a rule about when this may be called.
fn Confirmation.new(system: SystemId) -> Confirmation { Confirmation { system } }

pub type Answer = confirmed(Confirmation) | failed(CutoffFault)

// It fails if the task is canceled.
pub fn attempt(id: SystemId, number: Attempts) -> Answer {
  // A cutoff is confirmed just when that very original has refused a write.
  claim if succeeds {
    (result is :confirmed(_))
      == (last MainSite.cut_off(id: id, attempt: number) returned :write_refused)
  }

  claim if succeeds and result is :confirmed(confirmation) { confirmation.system == id }

  match MainSite.cut_off(id, number) {
    :write_refused => :confirmed(Confirmation(id))
    :unconfirmed(fault) => :failed(fault)
    :timed_out | :malformed => :failed(:no_answer)
    :canceled => fail NoAnswer {}
  }
}
