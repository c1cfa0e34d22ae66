// What the watcher can learn about the machine, and do to it.
import io
import system { FsError }
import ./ledger { Inode, Listed, Sighting }
import ./planner { JobId, Space }
import ./procfs { ProcessId }

pub data Member {
  job: JobId,
  id: ProcessId,
  is_paused: Bool,
  keeps_resuming: Bool = false,  // Something else undoes its pauses, so it counts as running.
}

pub data Snapshot {
  free: Space,
  members: List<Member> = [],  // the jobs' living processes, parents first
  sightings: List<Sighting> = [],
  listed: List<Listed> = [],  // the scratch folder's files, apart from those in the jobs' folders
  held_by_outsiders: Set<Inode> = Set(),
  blind_spots: List<Text> = [],  // what couldn't be measured, and why
}

// A look takes extra care over a job that seems to hold more than its entry in `maximums`.
// Pausing or resuming a process that has exited succeeds.
pub port Host {
  look(maximums: [Space]) within forever -> ok(Snapshot) | failed(io.Error)
  pause(process: ProcessId) fails FsError
  resume(process: ProcessId) fails FsError
}
