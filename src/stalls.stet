// Tells a thread that's stuck waiting from one that keeps waking to get on with a long call.
import ./procfs { Thread }

// A thread that hasn't woken once in this time has stalled.
const stalling_time = 2s

// `since` is when a look first saw the thread in this wait.
data Wait { sleeps: Int, since: MonotonicTime }

// The waits of the blocked and traced threads, by thread.
pub type Stalls { at_last_look: Map<Int, Wait> = Map(), at_this_look: Map<Int, Wait> = Map() }

pub fn Stalls.new() -> Stalls { Stalls {} }

pub fn Stalls.begin_look(edit self) { @at_last_look = replace(edit @at_this_look, Map()) }

// Notes the thread's wait, if it's in one, and returns whether it has stalled.
pub fn Stalls.observe(edit self, thread: Thread) -> Bool {
  if thread.state is not :blocked | :traced { return false }
  sleeps = procfs.sleeps_of(thread.id) else return false
  now = Clock.monotonic()
  since = match @at_last_look.get(thread.id) {
    some(earlier) if earlier.sleeps == sleeps => earlier.since
    else => now
  }

  @at_this_look[thread.id] = Wait { sleeps, since }
  now - since >= stalling_time
}
