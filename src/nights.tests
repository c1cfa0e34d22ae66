// Runs drawn nights on a made-up machine, which checks rules 1 to 4, 8 and 10 against its own
// books after every round. It shares no code with the ledger or the planner, and tries every order.
import sim
import system { FakeStdout }
import tasks
import ./assessment { JobTerms, Terms }
import ./host { Host, Member, Snapshot }
import ./ledger { Listed, Sighting }
import ./planner { Space }
import ./procfs { ProcessId }
import ./watcher { Watcher }

type Small = Int where 0 <= it <= 20

// A running job takes one step before each look, and finishes when it has none left.
type Step =
  | write(Small)         // but no further than its maximum
  | write_result(Small)  // the same, to a file that it leaves behind
  | write_unseen(Small)  // the same, to one in the scratch folder that no look finds with it
  | overshoot            // to one byte past its maximum
  | overshoot_grace      // to one byte past its stated maximum plus the grace
  | remove(Small)
  | think

type Steps = List<Step> where it.size <= 8

data DrawnJob {
  held: Small,
  need: Small,
  steps: Steps,
  keeps: Small? = none,  // but no more than its maximum
  starts_paused: Bool = false,
  has_helper: Bool = false,   // a second process
  shares_mesh: Bool = false,  // whether it holds the one deleted file that jobs may share
}

type DrawnJobs = List<DrawnJob> where it.size <= 4

// What the rest of the machine does before a look.
type Event =
  | calm
  | outsider_writes(Small)
  | outsider_cleans_up
  | input_arrives(Small)  // in the scratch folder
  | nobodys_files_go
  | signal_by_hand(Small)

type Events = List<Event> where it.size <= 12

table Lag | time: Duration {  // how long removed blocks take to come free
  at_once | 0s
  short   | 3s
  long    | 15s
}

table Pace | interval: Duration {
  usual    | 1s
  slow     | 7s
  rare     | 1m
}

data Night {
  jobs: DrawnJobs,
  room_on_disk: Small,
  reserve: Small = 0,
  room_in_allowance: Small? = none,
  grace: Small = 0,
  mesh: Small = 0,
  input: Small = 0,  // a file that's in the scratch folder from the start
  lag: Lag = :at_once,
  pace: Pace = :usual,
  restart_after: Small = 20,  // intervals
}

data Job {
  stated: Int,
  raise: Int = 0,  // by this watch
  keeps: Int?,
  scratch: Int,
  results: Int = 0,
  unseen: Int = 0,
  shares_mesh: Bool,
  steps: List<Step>,
  are_paused: List<Bool>,  // one for each living process
}

fn Job.maximum(self) -> Int { @stated + @raise }

fn Job.is_living(self) -> Bool { not @are_paused.is_empty() }

fn Job.is_running(self) -> Bool { @are_paused.has(false) }

// The truth about the disk.
data Books {
  jobs: List<Job> = [],
  mesh: Int = 0,
  nobodys: List<Int> = [],  // each file's size
  free: Int = 0,
  terms: Terms = Terms { jobs: [] },
}

fn Books.ids(self) -> List<Int> { List.filled_by(@jobs.size, id => id) }

fn Books.held(self, id: Int) -> Int {
  first_sharer = @jobs.find_where(job => job.is_living() and job.shares_mesh)
  @jobs[id].scratch + @jobs[id].results + if first_sharer == id { @mesh } else { 0 }
}

fn Books.need(self, id: Int) -> Int { @jobs[id].maximum() - @held(id) }

fn Books.left_of_grace(self, id: Int) -> Int { @jobs[id].stated + @terms.grace - @held(id) }

fn Books.raises_due(self) -> List<Int> {
  over = @ids().filter(id => @jobs[id].is_living() and @held(id) > @jobs[id].stated)
  over.filter(id => @jobs[id].raise != @terms.grace)
}

fn Books.with_raises(take self, ids: [Int]) -> Books {
  for id in ids { @jobs[id].raise = @terms.grace }
  self
}

// Returns whether any maximum has changed.
fn Books.raise_maximums(edit self) -> Bool {
  due = @raises_due()
  is_room_for_all = @with_raises(due).has_order()
  for id in due {
    is_withheld = @has_order() and not @with_raises([id]).has_order()
    if is_room_for_all or not is_withheld { @jobs[id].raise = @terms.grace }
  }

  @raises_due() != due
}

// What a job may add and keep to its maximum, which covers the mesh even while another is charged.
fn Books.may_write(self, id: Int) -> Int {
  job = @jobs[id]
  job.maximum() - job.scratch - job.results - job.unseen - if job.shares_mesh { @mesh } else { 0 }
}

fn Books.used(self) -> Int { @ids().sum(id => @held(id)) + @nobodys.sum() }

// `coming` is space that's counted as though the disk already had it back.
fn Books.balance(self, coming: Int = 0) -> Int {
  on_disk = @free + coming - @terms.reserve
  if @terms.allowance is some(limit) { min(on_disk, limit - @used()) } else { on_disk }
}

fn Books.room(self, coming: Int) -> Int { max(@balance(coming), 0) }

fn Books.waiting(self) -> List<Int> {
  @ids().filter(id => @jobs[id].is_living() and @need(id) >= 0)
}

// Ends a job, and returns the space that goes with it.
fn Books.finish(edit self, id: Int) -> Int {
  before = @used()
  @jobs[id].scratch = 0
  @jobs[id].are_paused.clear()
  before - @used()
}

// The room once these jobs have finished too, if each leaves all that it's expected to.
fn Books.room_after(self, done: [Int]) -> Int {
  does_mesh_stay =
    @ids().any(id => @jobs[id].is_living() and @jobs[id].shares_mesh and not done.has(id))
  change = done.sum(id => {
    job = @jobs[id]
    mesh = if does_mesh_stay { @held(id) - job.scratch - job.results } else { 0 }
    @held(id) - min(max(job.keeps else 0, job.results) + mesh, job.maximum())
  })

  max(@balance() + change, 0)
}

fn Books.can_finish_after(self, done: [Int]) -> Bool {
  left = @waiting().filter(id => not done.has(id))
  left.is_empty()
    or left.any(id => @need(id) <= @room_after(done) and @can_finish_after(done + [id]))
}

fn Books.has_order(self) -> Bool { @can_finish_after([]) }

fn Books.do_runners_fit(self, coming: Int) -> Bool {
  running = @ids().filter(id => @jobs[id].is_running())
  running.all(id => @need(id) >= 0) and running.sum(id => @need(id)) <= @room(coming)
}

fn sighting(job: Int, inode: Int, bytes: Int, links: Int) -> Sighting {
  Sighting { job, tie: :writes, inode, bytes, links, path: "/{inode}", is_in_scratch: false }
}

fn Books.snapshot(self) -> Snapshot {
  var snapshot = Snapshot { free: max(@free, 0) }
  for id, job in @jobs {
    for process, is_paused in job.are_paused {
      pid = id * 2 + process
      snapshot.members.push(Member { job: id, id: ProcessId { pid, start_time: 0 }, is_paused })
      snapshot.sightings.push(sighting(id, 10 + id, job.scratch, links: 0))
      if job.shares_mesh { snapshot.sightings.push(sighting(id, 1, @mesh, links: 0)) }
    }

    snapshot.sightings.push(sighting(id, 20 + id, job.results, links: 1))
    snapshot.listed.push(Listed { inode: 20 + id, bytes: job.results, path: "/s/result{id}" })
  }

  for at, bytes in @nobodys {
    for name in ["first", "second"] {
      snapshot.listed.push(Listed { inode: 30 + at, bytes, path: "/s/{name}{at}" })
    }
  }

  snapshot
}

data Removal { at: MonotonicTime, bytes: Int }

shared type Machine {
  books: Books = Books {},
  lag: Duration = 0s,
  events: List<Event> = [],
  outsider_holds: Int = 0,
  unfreed: List<Removal> = [],
  shrinkages: List<Removal> = [],  // each fall in what a job holds
  has_started: Bool = false,       // Nothing moves before the first look.
  // Each is true for a pause. It's none before a watch's first look.
  round_signals: List<Bool>? = none,
  says_no_order: Bool = false,
  has_raised: Bool = false,  // at the latest look
  had_order: Bool = false,   // then, before any raise
  overdraft: Int = 0,        // what the jobs have written without room for it
  broken_rules: List<Text> = [],
}

fn Machine.check(edit self, rule: Str, holds: Bool) {
  if not holds { @broken_rules.push_unique(rule) }
}

// Nothing but the watcher's signals has changed the books since the look that it acted on.
fn Machine.audit(edit self, signals: [Bool]) {
  said = Stdout.out.utf8_lossy()
  Stdout.out.clear()
  if said.contains("Room: ") { @says_no_order = said.contains("NO FINISHING ORDER") }

  // Only a round that does nothing may be waiting for blocks, and only for recent ones.
  now = Clock.monotonic()
  recent = @shrinkages.filter(each => signals.is_empty() and now - each.at <= 10s)
  has_order = @books.has_order()
  @check("1: the running jobs fit", @books.do_runners_fit(recent.sum(each => each.bytes)))
  @check("2: a resume needs an order", has_order or not signals.has(false))
  @check("3: no order is denied", not (has_order and @says_no_order))
  @check("3: a lost order is reported", has_order or @says_no_order or not recent.is_empty())

  is_owed_a_runner = has_order and not @books.waiting().is_empty() and not signals.has(true)
  @check("4: some job runs", not is_owed_a_runner or @books.jobs.any(job => job.is_running()))

  running = @books.ids().filter(id => @books.jobs[id].is_running())
  is_order_kept =
    @books.can_finish_after(running) and running.all(id => @books.can_finish_after([id]))
  @check("8: no running job costs the others their order", not has_order or is_order_kept)
  @check("10: no job runs past its grace", running.all(id => @books.left_of_grace(id) >= 0))
  @check("10: no raise turns an order into none", not (@had_order and @says_no_order))
  @check("a raise is explained", not @has_raised or said.contains("Its maximum was raised"))
}

type Target = scratch | results | unseen

fn Machine.grow(edit self, id: Int, wanted: Int, target: Target = :scratch) {
  // A write that finds the disk full waits for the blocks that are being freed.
  bytes = max(wanted, 0)
  @overdraft += max(bytes - @books.room(@unfreed.sum(each => each.bytes)), 0)
  if bytes > @books.free { @free_blocks(older_than: 0s) }
  written = min(bytes, @books.free)
  @books.free -= written
  match target {
    :scratch => @books.jobs[id].scratch += written
    :results => @books.jobs[id].results += written
    :unseen => {
      @books.jobs[id].unseen += written
      @books.nobodys.push(written)
    }
  }
}

fn Machine.free_blocks(edit self, older_than: Duration) {
  now = Clock.monotonic()
  @books.free += @unfreed.filter(each => now - each.at >= older_than).sum(each => each.bytes)
  @unfreed.retain(each => now - each.at < older_than)
}

fn Machine.advance(edit self, id: Int) {
  (at, held) = (Clock.monotonic(), @books.held(id))
  if @books.jobs[id].steps.is_empty() {
    bytes = @books.finish(id)
    @unfreed.push(Removal { at, bytes })
  } else {
    match @books.jobs[id].steps.remove(0) {
      :write(bytes) => @grow(id, min(bytes, @books.may_write(id)))
      :write_result(bytes) => @grow(id, min(bytes, @books.may_write(id)), :results)
      :write_unseen(bytes) => @grow(id, min(bytes, @books.may_write(id)), :unseen)
      :overshoot => @grow(id, @books.need(id) + 1)
      :overshoot_grace => @grow(id, @books.left_of_grace(id) + 1)
      :remove(most) => {
        bytes = min(most, @books.jobs[id].scratch)
        @books.jobs[id].scratch -= bytes
        @unfreed.push(Removal { at, bytes })
      }
      :think => {}
    }
  }

  if @books.held(id) < held {
    @shrinkages.push(Removal { at, bytes: held - @books.held(id) })
  }
}

fn Machine.undergo(edit self, event: Event) {
  match event {
    :calm => {}
    :outsider_writes(most) => {
      bytes = min(most, @books.free)
      @books.free -= bytes
      @outsider_holds += bytes
    }
    :outsider_cleans_up => @books.free += replace(edit @outsider_holds, 0)
    :input_arrives(most) => {
      bytes = min(most, @books.free)
      @books.free -= bytes
      @books.nobodys.push(bytes)
    }
    :nobodys_files_go => @books.free += replace(edit @books.nobodys, []).sum()
    :signal_by_hand(pid) => {
      edit job = @books.jobs.get(pid % 8 / 2) else return
      edit is_paused = job.are_paused.get(pid % 2) else return
      is_paused = not is_paused
    }
  }
}

fn Machine.signal(edit self, process: ProcessId, is_pause: Bool) {
  @books.jobs[process.pid / 2].are_paused[process.pid % 2] = is_pause
  if edit @round_signals is some(signals) { signals.push(is_pause) }
}

Machine is Host {
  fn look(edit self, _maximums: [Space]) -> Host.look {
    if @round_signals.take() is some(signals) { @audit(signals) }
    if replace(edit @has_started, true) {
      for id in @books.ids() {
        if @books.jobs[id].is_running() { @advance(id) }
      }

      if not @events.is_empty() { @undergo(@events.remove(0)) }
      @free_blocks(older_than: @lag)
    }

    @had_order = @books.has_order()
    @has_raised = @books.raise_maximums()
    @round_signals = []
    :ok(@books.snapshot())
  }

  fn pause(edit self, process: ProcessId) { @signal(process, is_pause: true) }

  fn resume(edit self, process: ProcessId) { @signal(process, is_pause: false) }
}

with Stdout = FakeStdout.new(), Host = Machine {}

fn books_of(night: Night) -> Books {
  jobs = night.jobs.map(job => Job {
    stated: job.held + job.need + if job.shares_mesh { night.mesh } else { 0 },
    keeps: job.keeps.map(keeps => min(Int(keeps), job.held + job.need)),
    scratch: job.held,
    shares_mesh: job.shares_mesh,
    steps: job.steps,
    are_paused: List.filled(if job.has_helper { 2 } else { 1 }, job.starts_paused),
  })

  free = night.room_on_disk + night.reserve
  var books = Books { jobs, mesh: night.mesh, nobodys: [night.input], free }
  books.terms = Terms {
    jobs: jobs.map(job => JobTerms { name: "job", maximum: job.stated, keeps: job.keeps }),
    allowance: night.room_in_allowance.map(room => room + books.used()),
    reserve: night.reserve,
    grace: night.grace,
  }

  books
}

fn run(night: Night, events: [Event]) { run_from(books_of(night), night, events) }

fn run_from(books: Books, night: Night, events: [Event]) {
  sim.set_max_delay(0ms)  // The 10 seconds are checked exactly.
  Host.books = books
  Host.lag = night.lag.time
  Host.events = events
  interval = night.pace.interval
  for time in [interval * night.restart_after + 10ms, interval * 50 + 1m] {
    Host.round_signals = none
    for edit job in Host.books.jobs { job.raise = 0 }
    Stdout.out.clear()
    var watching = Watcher(Host.books.terms)
    tasks.limit_waits(time, () => watching.watch(interval))
  }

  expect Host.broken_rules == []

  // Whoever could finish has done so.
  expect Host.books.waiting().is_empty() or not Host.books.has_order()
}

test "the rules hold, whatever the jobs and the rest of the machine do" (
  night: Night,
  events: Events,
) {
  run(night, events)
}

fn Step.is_too_far(self) -> Bool { self is :overshoot | :overshoot_grace }

// Leaves out some kinds of step, which the test above keeps.
fn Night.without(self, is_left_out: fn(Step) -> Bool) -> Night {
  jobs =
    @jobs.map(job => DrawnJob { ..job, steps: job.steps.filter(step => not is_left_out(step)) })
  Night { ..self, jobs }
}

test "jobs that keep to their maximums never take the reserve or pass the allowance" (
  night: Night,
) {
  run(night.without(step => step.is_too_far()), [])
  expect Host.overdraft == 0
}

test "jobs that write only scratch all finish, if there was an order at the start" (night: Night) {
  run(night.without(step => step.is_too_far() or step is :write_result(_) | :write_unseen(_)), [])
  if books_of(night).has_order() { expect Host.books.jobs.all(job => not job.is_living()) }
}

// It shares nothing, and ends by clearing its scratch and writing the last of what it may keep.
fn DrawnJob.as_stated(self) -> DrawnJob {
  var steps = List<Step>(), left: Small = @keeps else 0
  for step in @steps.first_items(5) {
    match step {
      :write_result(wanted) => {
        bytes = min(wanted, left)
        steps.push(:write_result(bytes))
        left -= bytes
      }
      :overshoot | :overshoot_grace | :write_unseen(_) => {}
      else => steps.push(step)
    }
  }

  steps.extend([:remove(20), :remove(20), :write_result(left)])
  DrawnJob { ..self, steps, shares_mesh: false }
}

test "jobs that keep to what was stated all finish, in the least room that has an order" (
  drawn: Night,
) {
  night = Night { ..drawn, jobs: drawn.jobs.map(job => job.as_stated()), room_on_disk: 0 }
  var books = books_of(night)
  while not books.has_order() {
    books.free += 1
    books.terms.allowance = books.terms.allowance.map(limit => limit + 1)
  }

  run_from(books, night, [])
  expect Host.overdraft == 0 and Host.books.jobs.all(job => not job.is_living())
}

test "with room to spare, jobs that stay within the grace all finish, and none is paused" (
  drawn: Night,
) {
  jobs = drawn.without(step => step.is_too_far()).jobs.map(job => {
    DrawnJob { ..job, steps: [:overshoot] + job.steps.first_items(7), shares_mesh: false }
  })

  night = Night { ..drawn, jobs, grace: max(drawn.grace, 1), room_in_allowance: none }
  var books = books_of(night)
  books.free += 1000
  run_from(books, night, [])
  expect Host.books.jobs.all(job => not job.is_living())
  expect Host.pause never called
}

test "the rules hold when jobs are already past their maximums, and room is scarce" (
  night: Night,
  excesses: [Small; 4],
  events: Events,
) {
  var books = books_of(night)
  for id, edit job in books.jobs {
    if excesses[id] == 0 { continue }
    job.scratch += night.jobs[id].need + min(excesses[id], night.grace)
  }

  books.terms.allowance = night.room_in_allowance.map(room => room + books.used())
  run_from(books, night, events)
}

// A drawn night found this. The second job shrinks while it runs beside the first.
test "there's no wait for blocks if one running job alone would cost the others their order" {
  steps: Steps = [:remove(1), :think, :think]
  jobs: DrawnJobs = [
    DrawnJob { held: 0, need: 3, steps },
    DrawnJob { held: 1, need: 1, steps, keeps: 2 },
    DrawnJob { held: 1, need: 1, steps, keeps: 1 },
  ]

  run(Night { jobs, room_on_disk: 3, lag: :short, pace: :rare, restart_after: 0 }, [])
}
