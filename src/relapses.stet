// Finds the processes that can't be paused, because something else keeps resuming them.
import ./procfs { ProcessId }

const relapses_to_fail = 3

// A look can come between a pause and the resume that undoes it. So a pause has only held once two
// looks that are this far apart have found the process stopped.
const holding_time = 50ms

// The same for one that's known to keep resuming, since whatever resumes it may just be late.
const holding_time_after_failure = 1s

// A process is `stopping` if a pause has yet to take its full effect.
pub type Motion = running | stopping | stopped

// What has become of a process's pauses since the last one that held.
data History {
  should_be_stopped: Bool = false,
  stopped_since: MonotonicTime? = none,
  relapses: Int = 0,
  keeps_resuming: Bool = false,
}

pub type Relapses {
  at_last_look: Map<ProcessId, History> = Map(),
  at_this_look: Map<ProcessId, History> = Map(),
}

pub fn Relapses.new() -> Relapses { Relapses {} }

pub fn Relapses.note_pause(edit self, process: ProcessId) {
  @at_this_look.get_or_insert(process, History {}).should_be_stopped = true
}

pub fn Relapses.note_resume(edit self, process: ProcessId) {
  if edit @at_this_look.get(process) is some(history) { history.should_be_stopped = false }
}

pub fn Relapses.begin_look(edit self) { @at_last_look = replace(edit @at_this_look, Map()) }

// Returns whether the process keeps resuming. It only asks for the motion of one that was paused.
pub fn Relapses.observe<E>(edit self, process: ProcessId, motion: fn() -> Motion fails E) -> Bool {
  var history = @at_last_look.swap_remove(process) else return false
  match motion() {
    :running => {
      has_relapsed = replace(edit history.should_be_stopped, false)
      if has_relapsed { history.relapses += 1 }
      history.keeps_resuming = has_relapsed and history.relapses >= relapses_to_fail
      history.stopped_since = none
    }
    :stopping => {}
    :stopped => {
      now = Clock.monotonic()
      since = history.stopped_since else now
      enough = if history.keeps_resuming { holding_time_after_failure } else { holding_time }
      if now - since >= enough { return false }
      history.stopped_since = since
    }
  }

  @at_this_look[process] = history
  history.keeps_resuming
}
