// Starts a core's loop again when a panic or a lack of memory stops it, so that only one reply is
// lost.
import tasks

// A frugal loop goes without its spare buffer. A burst leaves a little more memory in use for good,
// so a loop that insisted on the buffer might never start again.
type Start = usual | frugal | frugal_after_pause

// This is the whole rule. It returns none if the server should give up.
table next_start(stopped: Start, had_datagram: Bool, has_any_come: Bool) -> Start? {
  // The datagram may be what stopped the loop, and it's been used up.
  _      | true  | _     => :usual
  // No request can be to blame, so starting again would only spin.
  _      | false | false => none
  // Another core's request may have taken the memory, and will soon be over.
  :usual | false | true  => :frugal
  _      | false | true  => :frugal_after_pause
}

// This is about how often the runtime measures the memory that's in use.
const pause = 10ms

// Whether any core has had a datagram.
pub type FirstDatagram { has_come: Bool = false }

pub fn FirstDatagram.new() -> FirstDatagram { FirstDatagram {} }

fn FirstDatagram.note(edit self) { @has_come = true }

fn FirstDatagram.has_any_come(self) -> Bool { @has_come }

pub locked port Traffic = FirstDatagram { note, has_any_come }

// One attempt at a loop, from its start until it's stopped.
pub type Attempt { pub readonly is_frugal: Bool, had_datagram: Bool = false }

// The loop calls this for each datagram, before it does anything with it.
pub fn Attempt.note_datagram(edit self) {
  // A stopped attempt is lost, but its report says whether it had a side effect.
  tasks.mark_side_effect()
  if not @had_datagram { Traffic.note() }  // That takes a lock, so it's only done once.
  @had_datagram = true
}

pub data CannotAnswer { reason: tasks.StopReason }

pub CannotAnswer is Shown {
  fn text(self) -> LogLine { "can't answer any request ({@reason.name})" }
}

// Returns once it's canceled.
pub fn keep_running<E: Copy>(answer_datagrams: fn(edit Attempt) fails E) {
  var start: Start = :usual
  while not tasks.is_canceled() {
    tasks.isolated(limits: tasks.request_limits, () => {
      var attempt = Attempt { is_frugal: start is not :usual }
      answer_datagrams(edit attempt)
    }) catch tasks.StopReport(report) {
      if tasks.is_canceled() { return }
      start = next_start(start, report.had_side_effect, Traffic.has_any_come())
        else fail CannotAnswer { reason: report.reason }
      if start is :frugal_after_pause { _ = tasks.sleep(pause) }
    }
  }
}
