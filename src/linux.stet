// The real machine, as /proc and the file system show it.
import io
import unix { FileInfo, Process }
import ./family { Family }
import ./host { Member, Snapshot }
import ./options { Options, Refusal }
import ./planner { Space }
import ./procfs
import ./survey { Survey, Volume }

pub type Linux { scratch: Path, volume: Volume, families: List<Family> }

pub fn Linux.attach(given: Options) -> Linux {
  scratch = given.scratch.path()
  Linux { scratch, volume: Volume.of(scratch), families: find_families(given) }
}

fn find_families(given: Options) -> List<Family> {
  living = procfs.living()
  var families = List<Family>()
  for (name, pid, _) in given.jobs {
    found = Family.of(pid, living)
    first = found.members.keys().first()
      else fail Refusal { message: "{name}: no process {pid} is running" }

    if found.has_pid(Process.pid()) {
      fail Refusal { message: "{name}: pausing process {pid} would pause this watcher too" }
    }

    if families.find_where(other => other.members.has_any(found.members)) is some(at) {
      fail Refusal { message: "{given.jobs[at].0} and {name} have a process in common" }
    }

    _ = procfs.numbers_in("/proc/{first.pid}/fd")  // This fails for another user's job.
    families.push(found)
  }

  families
}

fn Linux.free_space(self) -> Space {
  match FileInfo.disk_space(@scratch) {
    :ok(space) => space.available
    :failed(reason) => fail io.error(@scratch, reason)
  }
}

pub fn Linux.snapshot(edit self) -> Snapshot {
  free_before = @free_space()
  living = procfs.living()
  var found = Survey { volume: copy @volume }, members = List<Member>()
  for edit each in @families { each = each.refreshed(living) }

  for job, each in @families {
    for id in each.members {
      threads = procfs.living_threads(id.pid)
      thread = threads.first() else continue
      members.push(Member { job, id, is_paused: threads.all(one => one.state is :stopped) })
      found.add_member(job, thread.id)
    }
  }

  insiders = Set.of(members.map(member => member.id))
  for entry in living {
    if not insiders.has(entry.id) { found.add_outsider(entry.id.pid) }
  }

  Snapshot {
    // The jobs write and delete while they're measured, and the lower reading is the safe one.
    free: min(free_before, @free_space()),
    members,
    sightings: take found.sightings,
    held_by_outsiders: take found.held_by_outsiders,
    blind_spots: take found.blind_spots,
  }
}
