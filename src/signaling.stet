// Sends the pauses and resumes that a round has chosen, and describes those that fail.
import system { FsError }
import ./assessment { Action }
import ./host { Host, Member }
import ./procfs { ProcessId }

pub type Failure =
  | pause_refused(ProcessId, FsError)
  | pause_undone(ProcessId)  // Something else keeps resuming the process.
  | resume_refused(ProcessId, FsError)

pub fn Failure.is_of_pause(self) -> Bool { self is :pause_refused(..) | :pause_undone(_) }

// A pause that's undone only shows at later looks, so `carry_out` can't return these.
pub fn undone_pauses(members: [Member]) -> List<Failure> {
  members.filter(member => member.keeps_resuming).map(member => Failure.pause_undone(member.id))
}

// Returns the refusals.
pub fn carry_out(members: [Member], actions: [Action]) -> List<Failure> {
  claim before Host.pause(id) {
    any member in members { member.id == id and actions.get(member.job) == :pause }
  }

  claim before Host.resume(id) {
    any member in members { member.id == id and actions.get(member.job) == :resume }
  }

  // None is left out, even after one has failed, and every failure is reported.
  claim every member in members {
    member.is_paused or actions.get(member.job) != :pause or Host.pause(member.id) called
  }

  claim every member in members {
    actions.get(member.job) != :resume or Host.resume(member.id) called
  }

  claim result.any(each => each.is_of_pause()) == (Host.pause failed _)
  claim result.any(each => not each.is_of_pause()) == (Host.resume failed _)

  // Parents stop first and continue last, so that a shell never sees its child stopped.
  var failures = List<Failure>()
  for member in members {
    if actions[member.job] != :pause or member.is_paused { continue }
    Host.pause(member.id) catch e { failures.push(:pause_refused(member.id, e)) }
  }

  for _, member in reverse members {
    if actions[member.job] != :resume { continue }
    Host.resume(member.id) catch e { failures.push(:resume_refused(member.id, e)) }
  }

  failures
}
