import sim
import tasks
import ./samples { confirmation }

with Inbox = Tray()

test "a cutoff is tried again until the original refuses a write" {
  MainSite.cut_off.answer_next(:unconfirmed(:still_writable))
  MainSite.cut_off.answer_next(:write_refused)
  cut_off(7, 3)
  expect Inbox.take_all()
    == [:cutoff_failed(7, 1, :still_writable), :cutoff_confirmed(confirmation(7))]
}

test "silence confirms nothing" {
  MainSite.cut_off.answer_next(each(:unconfirmed(:no_answer), :timed_out, :malformed))
  cut_off(7, 1)
  expect Inbox.take_all() == [:cutoff_failed(7, 1, :no_answer), :cutoff_given_up(7)]
}

test "a canceled attempt neither confirms a cutoff nor gives it up" {
  MainSite.cut_off.answer_next(:canceled)
  expect cut_off(7, 1) fails NoAnswer {}
  expect Inbox.take_all().is_empty()
}

shared type UnreliableSite { stopped: Set<SystemId> = Set() }

UnreliableSite is MainSite {
  fn cut_off(edit self, id: SystemId, _attempt: Attempts) -> MainSite.cut_off {
    if sim.should_fail("ignore the order") { return :unconfirmed(:still_writable) }
    @stopped.add(id)
    :write_refused
  }
}

test "whatever is lost, each cutoff ends once, and a confirmed original has really stopped"
    with MainSite = UnreliableSite {} {
  simulate(() => tasks.each_index(3, id => cut_off(id, 2)))

  news = Inbox.take_all()
  for id in 0..3 {
    expect news.count(
      item => item == :cutoff_confirmed(confirmation(id)) or item == :cutoff_given_up(id)
    ) == 1
    if news.has(:cutoff_confirmed(confirmation(id))) { expect MainSite.stopped.has(id) }
  }
}
