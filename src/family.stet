// Follows which processes make up a job: the one that was named, the children of any member, and
// whatever is in a process group or session that a member started. Members stay members when their
// parents exit.
import ./procfs { Entry, ProcessId }

pub type Family {
  pub readonly members: Set<ProcessId>,  // in the order that they were found
  // The pids of members, and of former members whose group or session is still in use. Linux
  // doesn't reuse those until it's empty.
  leaders: Set<Int>,
}

pub fn Family.of(pid: Int, living: [Entry]) -> Family {
  named = living.filter(entry => entry.id.pid == pid).map(entry => entry.id)
  Family { members: Set.of(named), leaders: Set.of([pid]) }.refreshed(living)
}

pub fn Family.has_pid(self, pid: Int) -> Bool { @members.any(member => member.pid == pid) }

pub fn Family.refreshed(self, living: [Entry]) -> Family {
  survivors = @members.intersection(Set.of(living.map(entry => entry.id)))
  var next = Family { members: survivors, leaders: @departed_leaders(living) }
  for member in survivors { next.leaders.add(member.pid) }

  loop {
    newcomers = living.filter(entry => not next.members.has(entry.id) and next.leads(entry))
    if newcomers.is_empty() { return next }
    for entry in newcomers {
      next.members.add(entry.id)
      next.leaders.add(entry.id.pid)
    }
  }
}

fn Family.leads(self, entry: Entry) -> Bool {
  @leaders.has(entry.parent) or @leaders.has(entry.group) or @leaders.has(entry.session)
}

fn Family.departed_leaders(self, living: [Entry]) -> Set<Int> {
  var in_use = Set<Int>()
  for entry in living { in_use.extend([entry.group, entry.session]) }
  @leaders.intersection(in_use).difference(Set.of(living.map(entry => entry.id.pid)))
}
