// Runs whole nights on a made-up machine, whose jobs write between one look and the next.
import system { FakeStdout }
import ./planner { Space }
import ./procfs { ProcessId }
import ./samples { SampleJob, snapshot_of, terms_of }

// Each running job writes its entry in `speeds` before every look, and ends at its maximum.
shared type SteadyMachine {
  free: Int,
  jobs: List<SampleJob>,
  speeds: List<Int>,
  may_pause: Bool = true,
  resumes_to_refuse: Int = 0,
  listed: List<ledger.Listed> = [],
}

SteadyMachine is Host {
  fn look(edit self, _maximums: [Space]) -> Host.look {
    for id, edit job in @jobs {
      if job.stage != :running { continue }
      if job.held == job.maximum { job.stage = :gone }
      written = min(@speeds[id], job.maximum - job.held)
      job.held += written
      @free -= written
      if @free < 0 { panic("the disk filled up") }
    }

    // Space comes free only after everyone has written, which is the worst case.
    for edit job in @jobs {
      if job.stage is :gone { @free += replace(edit job.held, 0) }
    }

    :ok(Snapshot { ..snapshot_of(@free, @jobs), listed: @listed })
  }

  fn pause(edit self, process: ProcessId) fails system.FsError {
    if not @may_pause { fail system.FsError.denied }
    @jobs[process.pid - 100].stage = :paused
  }

  fn resume(edit self, process: ProcessId) fails system.FsError {
    if @resumes_to_refuse > 0 {
      @resumes_to_refuse -= 1
      fail system.FsError.denied
    }

    @jobs[process.pid - 100].stage = :running
  }
}

const two_jobs: List<SampleJob> = [
  SampleJob { name: "bridge", held: 10, maximum: 45 },
  SampleJob { name: "tower", held: 30, maximum: 40 },
]

with Host = SteadyMachine { free: 15, jobs: two_jobs, speeds: [1, 1] }, Stdout = FakeStdout.new()

fn watch_for(time: Duration, interval: Duration = 1s) -> Watcher {
  var watcher = Watcher(terms_of(Host.jobs))
  tasks.limit_waits(time, () => watcher.watch(interval))
  watcher
}

fn log() -> Text { Stdout.out.utf8_lossy() }

fn have_all_finished() -> Bool { Host.jobs.all(job => job.stage is :gone) }

test "each choice is explained once" {
  _ = watch_for(1h)
  expect have_all_finished()
  expect log().count("bridge: pause.") == 1 and log().count("bridge: resume.") == 1
  expect log().count("Room: ") == 3
  expect log().ends_with("Every job has finished.\n\n")
}

test "only the first explanation names the jobs that have no folder" {
  _ = watch_for(1h)
  expect log().cut_text("\n\n").0.contains("\nNo --folder for bridge, tower: ")
  expect log().count("No --folder") == 1
}

test "a change in nobody's files alone isn't explained" {
  _ = tasks.all(
    () => watch_for(1h),
    () => {
      _ = tasks.sleep(2.5s)
      Host.listed = [ledger.Listed { inode: 9, bytes: 3, path: "/s/mesh" }]
      _ = tasks.sleep(2s)
      Host.listed = [ledger.Listed { inode: 8, bytes: 4, path: "/s/soil" }]
    },
  )

  expect log().count("Room: ") == 3
  expect log().count("Nobody's: ") == 2 and log().count("Nobody's: 4 B") == 2
}

test "a watcher that's stopped resumes nothing, and the next one carries on" {
  _ = watch_for(3s)
  expect Host.resume never called
  expect log().contains("bridge stays paused. Watch it again, or run: kill -CONT 100\n")
  _ = watch_for(1h)
  expect have_all_finished()
}

test "if something else takes the room, all wait until it's given back" {
  _ = tasks.all(
    () => watch_for(1h),
    () => {
      _ = tasks.sleep(2.5s)
      Host.free -= 8
      _ = tasks.sleep(1m)
      expect Host.jobs.all(job => job.stage is :paused)
      expect log().count("NO FINISHING ORDER") == 1
      Host.free += 8
    },
  )

  expect have_all_finished()
}

test "a change in the shortage alone isn't explained" {
  Host.free = 8  // Each job writes a byte before the first look, and tower then needs 9.
  _ = tasks.all(
    () => watch_for(10s),
    () => {
      _ = tasks.sleep(2.5s)
      Host.free -= 3
    },
  )

  expect log().count("Short by ") == 1 and log().contains("Short by 3 B:")
}

test "a lost order is reported, even if no job's turn changes" {
  Host.jobs[0].maximum = 53  // Bridge will need nearly all that tower gives back.
  _ = tasks.all(
    () => watch_for(4s),
    () => {
      _ = tasks.sleep(2.5s)
      expect not log().contains("NO FINISHING ORDER")
      Host.free -= 3
    },
  )

  expect Host.jobs[1].stage == :running
  expect log().count("NO FINISHING ORDER") == 1
}

// Has tower remove most of its scratch, which the disk gives back after a delay. Returns how many
// times tower was paused.
fn pauses_while_freeing(delay: Duration, speed_meanwhile: Int) -> Int {
  _ = tasks.all(
    () => watch_for(1h),
    () => {
      _ = tasks.sleep(2.5s)
      Host.jobs[1].held -= 30
      Host.speeds[1] = speed_meanwhile
      _ = tasks.sleep(delay)
      Host.free += 30
      Host.speeds[1] = 1
    },
  )

  expect have_all_finished()
  expect log().count("NO FINISHING ORDER") == log().count("tower: pause.")
  log().count("tower: pause.")
}

test "scratch that takes a few seconds to come free raises no alarm" {
  expect pauses_while_freeing(4s, 0) == 0
}

test "scratch that doesn't come free isn't awaited for long" {
  expect pauses_while_freeing(1m, 0) == 1
}

test "a job that writes on before its scratch has come free is paused" {
  expect pauses_while_freeing(each(4s, 1m), 1) == 1
}

test "a shortage that the removed scratch can't make up isn't waited out" {
  _ = tasks.all(
    () => watch_for(3.5s),
    () => {
      _ = tasks.sleep(2.5s)
      Host.jobs[1].held -= 2  // One byte net, as it writes another before the next look.
      Host.free -= 8
    },
  )

  expect Host.jobs[1].stage == :paused
}

// Has school remove scratch that doesn't come free yet, as something else takes room.
fn is_school_paused_at_once(removed: Int, free: Int) -> Bool {
  Host.free = 30
  Host.speeds = [0, 0]
  Host.jobs = [
    SampleJob { name: "tower", held: 0, maximum: 25, stage: :paused },
    SampleJob { name: "school", held: 20, maximum: 22, keeps: 12 },
  ]

  _ = tasks.all(
    () => watch_for(3.5s),
    () => {
      _ = tasks.sleep(2.5s)
      expect Host.jobs[1].stage == :running
      Host.jobs[0].stage = :paused
      Host.jobs[1].held -= removed
      Host.free = free
    },
  )

  Host.jobs[1].stage is :paused
}

test "a job that has shrunk isn't waited for if it would cost the others their order" {
  expect is_school_paused_at_once(removed: 10, free: 26)

  // In these there's only an order once the blocks have come free.
  expect is_school_paused_at_once(removed: 20, free: 16)
  expect not is_school_paused_at_once(removed: 20, free: 17)
}

test "the wait for scratch ends after 10 seconds, however long the interval is" {
  _ = tasks.all(
    () => watch_for(71s, interval: 1m),
    () => {
      _ = tasks.sleep(1s)
      Host.jobs[1].held -= 30
      Host.speeds[1] = 0
      _ = tasks.sleep(68s)
      expect Host.jobs[1].stage == :running
    },
  )

  expect Host.jobs[1].stage == :paused
}

// Has the watcher act on a look at these jobs. Returns their lines, if it explains itself.
fn Watcher.shown(edit self, free: Space, jobs: [SampleJob]) -> List<Text> {
  Host.jobs = jobs
  Stdout.out.clear()
  @act_on(snapshot_of(free, jobs), Clock.monotonic())
  log().lines().filter_map(line => line.strip_prefix("  ").map(rest => "{rest}"))
}

fn with_grace(jobs: [SampleJob]) -> Watcher { Watcher(Terms { ..terms_of(jobs), grace: 10 }) }

fn tower(held: Space, stage: samples.Stage = :running) -> SampleJob {
  SampleJob { name: "tower", held, maximum: 38, stage }
}

fn school(held: Space, stage: samples.Stage = :running) -> SampleJob {
  SampleJob { name: "school", held, maximum: 22, stage }
}

test "a raise is explained once, and the job runs on until it passes the raised maximum" {
  var watcher = with_grace([tower(0)])
  _ = watcher.shown(99, [tower(0)])
  expect watcher.shown(99, [tower(38)]) == []
  expect watcher.shown(99, [tower(40)]) == [
    "tower: keep running. It holds 40 B and may write 8 B more, which is set aside for it. Its maximum was raised from 38 B to 48 B.",
  ]

  for held in [40, 10, 48] { expect watcher.shown(99, [tower(held)]) == [] }
  expect Host.pause never called
  expect watcher.shown(99, [tower(49)]) == [
    "tower: pause. It is 1 B OVER ITS MAXIMUM of 48 B, and needs a new one. Its maximum was raised from 38 B to 48 B.",
  ]

  expect Host.jobs[0].stage == :paused
}

test "a job that's over runs on, or resumes, exactly if there's room for its raise" {
  free = each(7, 8)
  stage = each<samples.Stage>(:running, :paused)
  var watcher = with_grace([tower(0)])
  _ = watcher.shown(free, [tower(40, stage)])
  expect (Host.jobs[0].stage is :running) == (free == 8)
  expect log().contains("Its raise to 48 B is withheld, as it would leave no order.") == (free == 7)
  expect log().contains("Its maximum was raised from 38 B to 48 B.") == (free == 8)
  expect not log().contains("NO FINISHING ORDER")
}

test "a withheld raise is explained once, is made when there's room, and then stays" {
  small = SampleJob { ..school(0), maximum: 5 }
  jobs = [SampleJob { ..tower(40, :paused), keeps: 4 }, small]
  var watcher = with_grace(jobs)
  _ = watcher.shown(5, [tower(37, :paused), small])
  expect watcher.shown(5, jobs)[0]
    == "tower: keep paused. It is 2 B OVER ITS MAXIMUM of 38 B, and needs a new one. Its raise to 48 B is withheld, as it would leave no order. It keeps up to 4 B."

  expect watcher.shown(7, jobs) == []
  expect watcher.shown(8, jobs)[0].contains("Its maximum was raised")
  expect watcher.shown(7, jobs)[0].contains("Its maximum was raised")
  expect log().contains("Short by 1 B:")
}

test "a raised job takes its turn by what it has left to write" {
  var watcher = with_grace([tower(0), school(0)])
  _ = watcher.shown(25, [tower(40), school(0)])
  expect Host.jobs.map(job => job.stage) == [:running, :paused]
  _ = watcher.shown(10, [tower(40), school(17)])
  expect Host.jobs.map(job => job.stage) == [:paused, :running]
}

test "a raise isn't kept waiting for another job's deleted blocks" {
  var watcher = with_grace([tower(0), school(0)])
  _ = watcher.shown(12, [tower(38), school(20)])
  expect watcher.shown(12, [tower(38), school(0)]) == [] and watcher.freeing.wait is not none
  lines = watcher.shown(10, [tower(40), school(0)])
  expect lines[0].starts_with("tower: keep running.") and lines[0].ends_with("to 48 B.")
  expect lines[1].starts_with("school: pause.") and watcher.freeing.wait is none
}

test "a job that was raised earlier still gets time for its own blocks to come free" {
  var watcher = with_grace([tower(0)])
  _ = watcher.shown(8, [tower(40)])
  expect watcher.shown(8, [tower(0)]) == []
  expect Host.pause never called
}

test "parents are paused first, and resumed last" {
  members = snapshot_of(0, two_jobs).members
  _ = signaling.carry_out(members, [:pause, :pause])
  _ = signaling.carry_out(members, [:resume, :resume])
  expect Host.pause.calls.map(call => call.args.process.pid) == [100, 101]
  expect Host.resume.calls.map(call => call.args.process.pid) == [101, 100]
}

test "nobody resumes beside a job that can't be paused" {
  Host.may_pause = false
  Host.jobs = [two_jobs[0], SampleJob { ..two_jobs[1], stage: :paused }]
  expect watch_for(3s).has_failed_to_pause
  expect Host.resume never called
  expect log().count("COULDN'T PAUSE process 100") == 1
}

test "a refused pause is remembered once every job has finished" {
  Host.may_pause = false
  (watcher, _) = tasks.all(
    () => watch_for(1h),
    () => {
      _ = tasks.sleep(0.5s)
      Host.may_pause = true
    },
  )

  expect have_all_finished() and watcher.has_failed_to_pause
}

test "a refused resume is reported once, is tried until it's taken, and is no trouble" {
  Host.jobs = [SampleJob { ..two_jobs[1], stage: :paused }]
  Host.resumes_to_refuse = 3
  watcher = watch_for(1h)
  expect Host.resume.calls.size == 4
  expect log().count("COULDN'T") == 1
  expect log().contains("\nCOULDN'T RESUME process 100: access is denied\n")
  expect have_all_finished() and not watcher.has_failed_to_pause and not watcher.has_lost_output
}

test "a process that keeps resuming is reported once, and then in each new explanation" {
  var watcher = Watcher(terms_of(two_jobs))
  for (free, explanations) in [(15, 1), (15, 1), (0, 2), (0, 2)] {
    var snapshot = snapshot_of(free, two_jobs)
    snapshot.members[0].keeps_resuming = true
    watcher.act_on(snapshot, Clock.monotonic())
    watcher.report_undone_pauses(snapshot.members)
    expect log().count("Room: ") == explanations
    expect log().count("COULDN'T PAUSE process 100: something else") == explanations
  }

  expect watcher.has_failed_to_pause
  expect watcher.time_to_next_look(1s, Clock.monotonic()) == 1s
}

test "a full log doesn't strand the jobs" {
  Stdout.write_unbuffered.answer_next(:failed(:full))
  expect watch_for(1h).has_lost_output
  expect have_all_finished()
}

test "a look that fails ends the watch" {
  Host.look.answer_next(:failed(io.error("scratch", :missing)))
  expect watch_for(1h) fails io.Error { reason: :missing, .. }
  expect log().contains("No longer watching.")
}

type Small = Int where 0 <= it <= 20
type Speed = Int where 1 <= it <= 20
data Writer { held: Small, need: Small, speed: Speed }
type Writers = List<Writer> where it.size <= 6

// The jobs start paused, as nothing could keep them from filling the disk before the first look.
test "the disk never fills, and all finish unless there was no order at the start" (
  free: Small,
  writers: Writers,
  restart_after: Speed,
) {
  Host.free = free
  Host.speeds = writers.map(each => Int(each.speed))
  Host.jobs = writers.map(each => SampleJob {
    held: each.held,
    maximum: each.held + each.need,
    stage: :paused,
  })

  had_order = assessment.assess(terms_of(Host.jobs), snapshot_of(free, Host.jobs)).plan.is_workable

  _ = watch_for(1s * restart_after)
  _ = watch_for(3m)
  expect have_all_finished() == had_order
  expect log().contains("NO FINISHING ORDER") == not had_order
  expect Host.pause never called
  if not had_order { expect Host.resume never called }
}
