// Follows which processes make up a job: the one that was named, the children of any member, and
// whatever is in a process group or session that a member started. Members stay members when their
// parents exit.
import ./procfs { Entry, ProcessId }

pub type Family {
  pub readonly members: Set<ProcessId>,  // parents first
  // The pids of members, and of former members whose group or session is still in use. Linux
  // doesn't reuse those until it's empty.
  leaders: Set<Int>,
}

pub fn Family.of(pid: Int, living: [Entry]) -> Family {
  named = living.filter(entry => entry.id.pid == pid).map(entry => entry.id)
  Family { members: Set.of(named), leaders: Set.of([pid]) }.refreshed(living)
}

pub fn Family.has_pid(self, pid: Int) -> Bool { @members.any(member => member.pid == pid) }

spec fn is_tied(entry: Entry, pid: Int) -> Bool {
  pid == entry.parent or pid == entry.group or pid == entry.session
}

// Every process whose parent, group or session is one of `pids` is one of them too.
spec fn is_closed(pids: [Int], living: [Entry]) -> Bool {
  every entry in living {
    every pid in pids { not is_tied(entry, pid) or pids.has(entry.id.pid) }
  }
}

spec fn Family.is_among(self, pids: [Int]) -> Bool {
  (every member in @members { pids.has(member.pid) }) and every pid in @leaders { pids.has(pid) }
}

pub fn Family.refreshed(self, living: [Entry]) -> Family {
  // No stranger joins: the family stays inside any closed circle that it was in.
  claim every pids: [Int] {
    if @is_among(pids) and is_closed(pids, living) { result.is_among(pids) }
  }

  // No living member is dropped, and nor is a member's child, group or session left out.
  claim every entry in living { not @members.has(entry.id) or result.members.has(entry.id) }
  claim every entry in living {
    every member in result.members {
      not is_tied(entry, member.pid) or result.members.has(entry.id)
    }
  }

  survivors = @members.intersection(Set.of(living.map(entry => entry.id)))
  var next = Family { members: survivors, leaders: @departed_leaders(living) }
  for member in survivors {
    invariant next.members == survivors
    invariant every pids: [Int] {
      if @is_among(pids) { next.is_among(pids) }
    }

    invariant every each in survivors { _rest.has(each) or next.leaders.has(each.pid) }

    next.leaders.add(member.pid)
  }

  loop {
    invariant every pids: [Int] {
      if @is_among(pids) and is_closed(pids, living) { next.is_among(pids) }
    }

    invariant every member in survivors { next.members.has(member) }
    invariant every member in next.members { next.leaders.has(member.pid) }

    // The oldest go first, so that parents come before their children.
    newcomers = living
      .filter(entry => not next.members.has(entry.id) and next.leads(entry))
      .sorted_by(entry => (entry.id.start_time, entry.id.pid))
    if newcomers.is_empty() { return next }
    prove every pids: [Int] {
      if @is_among(pids) and is_closed(pids, living) {
        every entry in newcomers { pids.has(entry.id.pid) }
      }
    }

    for entry in newcomers {
      invariant every pids: [Int] {
        if @is_among(pids) and is_closed(pids, living) { next.is_among(pids) }
      }

      invariant every member in survivors { next.members.has(member) }
      invariant every member in next.members { next.leaders.has(member.pid) }

      next.members.add(entry.id)
      next.leaders.add(entry.id.pid)
    }
  }
}

fn Family.leads(self, entry: Entry) -> Bool {
  @leaders.has(entry.parent) or @leaders.has(entry.group) or @leaders.has(entry.session)
}

fn Family.departed_leaders(self, living: [Entry]) -> Set<Int> {
  claim every pid in result { @leaders.has(pid) }

  var in_use = Set<Int>()
  for entry in living { in_use.extend([entry.group, entry.session]) }
  @leaders.intersection(in_use).difference(Set.of(living.map(entry => entry.id.pid)))
}
