// The real machine, as /proc and the file system show it.
import io
import system { FsError }
import unix { Process, ProcessControl, SignalKind }
import ./family { Family }
import ./held_files
import ./host { Host, Member, Snapshot }
import ./listing
import ./options { Options, Refusal }
import ./planner { JobId, Space }
import ./procfs { ProcessId }
import ./recount { Recount }
import ./relapses { Motion, Relapses }
import ./stalls { Stalls }
import ./survey { Survey }
import ./trail { Trail }
import ./volume { JobFolder, Volume }

pub type Linux {
  volume: Volume,
  families: List<Family>,
  told_to_stop: Set<ProcessId> = Set(),
  shells: Set<Int> = Set(),  // the pids of the processes that have a child in another group
  stalls: Stalls = Stalls.new(),
  relapses: Relapses = Relapses.new(),
  trail: Trail? = none,  // which only a watch keeps
}

pub fn Linux.attach(given: Options) -> Linux {
  var volume = Volume.of(given.scratch.path())
  volume.job_folders = find_folders(given, volume)
  Linux { volume, families: find_families(given) }
}

fn find_folders(given: Options, volume: Volume) -> List<JobFolder> {
  given.folders.map(((name, folder)) => {
    job = given.jobs.find_where(each => each.0 == name)
      else fail Refusal { message: "--folder: there's no job named {name}" }

    if Volume.of(folder.path()).device != volume.device {
      fail Refusal { message: "{folder.text()} isn't on the scratch folder's file system" }
    }

    for (other_name, other) in given.folders {
      if other_name != name and io.is_within(folder.path(), other.path()) {
        fail Refusal { message: "the folders of {name} and {other_name} overlap" }
      }
    }

    JobFolder { job, real_path: io.real_path(folder.path()) }
  })
}

fn find_families(given: Options) -> List<Family> {
  living = procfs.living()
  var families = List<Family>()
  for (name, pid, _) in given.jobs {
    found = Family.of(pid, living)
    first = found.members.keys().first()
      else fail Refusal { message: "{name}: no process {pid} is running" }

    if found.has_pid(Process.pid()) {
      fail Refusal { message: "{name}: pausing process {pid} would pause this watcher too" }
    }

    if families.find_where(other => other.members.has_any(found.members)) is some(at) {
      fail Refusal { message: "{given.jobs[at].0} and {name} have a process in common" }
    }

    // These fail for another user's job, or a protected one. A thread that has exited is root's.
    if procfs.living_threads(first.pid).first() is some(thread) {
      _ = procfs.numbers_in("/proc/{thread.id}/fd")
      _ = procfs.mappings(thread.id)
    }

    families.push(found)
  }

  families
}

// A blocked thread stops as soon as it leaves the kernel, but until then it may be in a long write.
// One that has stalled may not leave before its job is resumed, as when it's in vfork and its child
// has stopped.
table is_paused(state: procfs.State, has_stalled: Bool, was_told_to_stop: Bool) -> Bool {
  :stopped | _    | _    => true
  :blocked | true | true => true
  :traced  | true | _    => true
  _        | _    | _    => false
}

// This is for a process that wasn't found stopped. A resume wakes every thread, so if one has
// stopped, the rest are on their way. A traced one may be waiting to be passed the signal.
fn motion_of(pid: Int) -> Motion {
  // This is read first, since the signal may be taken meanwhile.
  if procfs.has_stop_pending(pid) != false { return :stopping }
  states = procfs.living_threads(pid).map(thread => thread.state)
  if states.is_empty() or states.has(:stopped) or states.has(:traced) {
    :stopping
  } else {
    :running
  }
}

data Roll {
  members: List<Member> = [],
  threads: List<(JobId, Int)> = [],  // a living one of each member's, by which to find its files
  outsiders: List<Int> = [],
}

fn Linux.call_roll(edit self) -> Roll {
  living = procfs.living()
  for edit each in @families { each = each.refreshed(living) }

  groups = Map.of(living, entry => (entry.id.pid, entry.group))
  apart = living.filter(entry => groups.get(entry.parent) != entry.group)
  @shells = Set.of(apart.map(entry => entry.parent))

  var roll = Roll {}
  @stalls.begin_look()
  @relapses.begin_look()
  for job, each in @families {
    for id in each.members {
      // One that has exited just now counts as running, since it may have handed over to another.
      threads = procfs.living_threads(id.pid)
      are_paused =
        threads.map(one => is_paused(one.state, @stalls.observe(one), @told_to_stop.has(id)))
      is_stopped = are_paused.has(true) and not are_paused.has(false)
      keeps_resuming =
        @relapses.observe(id, () => if is_stopped { :stopped } else { motion_of(id.pid) })
      roll.members.push(Member {
        job,
        id,
        is_paused: is_stopped and not keeps_resuming,
        keeps_resuming,
      })

      if threads.first() is some(thread) { roll.threads.push((job, thread.id)) }
    }
  }

  insiders = Set.of(roll.members.map(member => member.id))
  roll.outsiders = living.filter(entry => not insiders.has(entry.id)).map(entry => entry.id.pid)

  still_paused = roll.members.filter(member => member.is_paused).map(member => member.id)
  @told_to_stop = @told_to_stop.intersection(Set.of(still_paused))
  roll
}

pub fn Linux.snapshot(edit self, maximums: [Space]) -> Snapshot {
  // No file is measured until it's settled who has finished and who has stopped, so those jobs'
  // sizes are final. Their room is what the others are given.
  claim before procfs.living() {
    Survey.record never called and listing.list_scratch never called
  }

  claim before procfs.living_threads(_) {
    Survey.record never called and listing.list_scratch never called
  }

  // The free space is read before the look and after it, and neither reading is overstated.
  claim before procfs.living() { Volume.free_space.calls.size == 1 }
  claim before Survey.record { Volume.free_space.calls.size == 1 }
  claim if succeeds {
    Volume.free_space.calls.size == 2
      and every Volume.free_space(_) returned reading { result.free <= reading }
  }

  free_before = @volume.free_space()
  roll = @call_roll()
  var found = Survey { volume: copy @volume, began: Clock.now() }
  if @trail is some(trail) { trail.recall(edit found) }

  // The listing spans the jobs' folders, since a file may be moving into one or out of it. The open
  // files come after it, so that one which a job has just opened isn't taken for nobody's.
  begun = listing.list_scratch(@volume)
  for folder in @volume.job_folders { found.add_tree(folder.job, :in_folder, folder.real_path) }
  var scratch = begun.rechecked(@volume)
  for (job, thread) in roll.threads { held_files.add_member(edit found, job, thread) }
  for pid in roll.outsiders { held_files.add_outsider(edit found, pid) }
  if edit @trail is some(trail) { trail.follow(edit found) }

  confirmed = Recount {
    volume: take found.volume,
    began: found.began,
    readings: take found.readings,
    maximums: Map.of(roll.members, member => (member.job, maximums[member.job])),
  }.confirm()

  // In the listing, a file that was dropped would seem to be nobody's.
  scratch.files.retain(name => confirmed.dropped.get(name.path) != name.inode)

  Snapshot {
    // The jobs write and delete while they're measured, and the lower reading is the safe one.
    free: min(free_before, @volume.free_space()),
    members: roll.members,
    sightings: take confirmed.sightings,
    listed: take scratch.files,
    held_by_outsiders: take found.held_by_outsiders,
    blind_spots: found.blind_spots + scratch.blind_spots,
  }
}

// The kernel took the signal, or else the process has gone.
spec fn was_delivered() -> Bool {
  ProcessControl.signal_exact returned :done
    or ProcessControl.signal_exact returned :failed(:missing)
}

fn send(process: ProcessId, signal: SignalKind) {
  outcome = ProcessControl.signal_exact(process.pid, process.start_time, signal)
  if outcome is :failed(reason) and reason != :missing { fail reason }
}

const shell_patience = 200ms

// A signal takes a moment to arrive. If a shell with job control sees its child stop meanwhile, it
// goes on to its next command.
fn await_stop(pid: Int) {
  began = Clock.monotonic()
  while Clock.monotonic() - began < shell_patience {
    if procfs.state_now(pid) != :active { return }
  }
}

pub Linux is Host {
  fn look(edit self, maximums: [Space]) -> Host.look {
    if @trail is none { @trail = Trail.new() }
    snapshot = @snapshot(maximums) catch e { return :failed(e) }
    :ok(snapshot)
  }

  fn pause(edit self, process: ProcessId) fails FsError {
    claim before ProcessControl.signal_exact(pid, start_time, signal) {
      ProcessId { pid, start_time } == process and signal == :stop
    }

    claim succeeds == was_delivered()

    send(process, :stop)
    @told_to_stop.add(process)
    @relapses.note_pause(process)
    if @shells.has(process.pid) { await_stop(process.pid) }
  }

  fn resume(edit self, process: ProcessId) fails FsError {
    claim before ProcessControl.signal_exact(pid, start_time, signal) {
      ProcessId { pid, start_time } == process and signal == :cont
    }

    claim succeeds == was_delivered()

    send(process, :cont)
    _ = @told_to_stop.swap_remove(process)
    @relapses.note_resume(process)
  }
}
