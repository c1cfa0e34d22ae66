// Sets what was measured against what the operator stated, and says what to do with each job.
import ./host { Snapshot }
import ./ledger
import ./lookahead
import ./planner { JobId, Outlook, Plan, Space }

part proofs/assessment

pub data JobTerms {
  name: Text,
  maximum: Space,
  keeps: Space? = none,  // the most that its files take once it has finished
  has_folder: Bool = false,
  raised_from: Space? = none,  // the stated maximum, once the grace has been added to `maximum`
}

pub data Terms {
  jobs: List<JobTerms>,
  allowance: Space? = none,  // the most that the jobs' files and nobody's may take together
  reserve: Space = 0,        // how much of the disk to keep free
  grace: Space = 0,          // how much to raise a maximum by, when its job is seen over it
}

pub fn Terms.maximums(self) -> List<Space> { @jobs.map(job => job.maximum) }

pub type Action =
  | keep_running
  | pause
  | keep_paused
  | resume_soon  // It has a turn, but another job has to stop first.
  | resume
  | finished

pub data Assessment {
  files: List<ledger.File>,
  nobodys: List<ledger.Listed>,
  outlook: Outlook,
  plan: Plan,
  actions: List<Action>,  // one for each job
}

fn has_finished(snapshot: Snapshot, job: JobId) -> Bool {
  not snapshot.members.any(member => member.job == job)
}

// A job may have both paused and running processes, as when one forked while it was being paused.
fn has_paused_process(snapshot: Snapshot, job: JobId) -> Bool {
  snapshot.members.any(member => member.job == job and member.is_paused)
}

fn has_running_process(snapshot: Snapshot, job: JobId) -> Bool {
  snapshot.members.any(member => member.job == job and not member.is_paused)
}

// The free space already shows all these files, so they're only taken off the allowance.
fn Terms.room(self, free: Space, files: [ledger.File], nobodys: [ledger.Listed]) -> Int {
  on_disk = free - @reserve
  allowance = @allowance else return on_disk
  min(on_disk, allowance - ledger.total(files) - ledger.total_listed(nobodys))
}

// The spec functions below put the rules in terms of what was stated and measured, so that they
// don't rest on the outlook that the planner is given.
spec fn room_with(free: Int, terms: Terms, files: [ledger.File], nobodys: [ledger.Listed]) -> Int {
  on_disk = free - terms.reserve
  allowance = terms.allowance else return on_disk
  min(on_disk, allowance - files.sum(file => file.charge.bytes) - nobodys.sum(file => file.bytes))
}

// What a job is expected to leave, once it has finished along with those that `done` marks.
spec fn left_behind(
  job: JobId,
  done: [Bool],
  terms: Terms,
  snapshot: Snapshot,
  files: [ledger.File],
) -> Int {
  stated = terms.jobs.get(job) else return 0
  living = snapshot.members.map(member => member.job)
  results = ledger.only_named_elsewhere_by(job, files)
  others = ledger.charged_to(job, files)
    - results
    - files.sum(file => ledger.given_back(file, job, living, done))

  min(max(stated.keeps else 0, results) + others, stated.maximum)
}

spec fn room_after(
  finished: [JobId],
  terms: Terms,
  snapshot: Snapshot,
  files: [ledger.File],
  nobodys: [ledger.Listed],
) -> Int {
  jobs = range_list(0, terms.jobs.size)
  done = jobs.map(job => finished.has(job))
  change = jobs.sum(job => if finished.has(job) {
    ledger.charged_to(job, files) - left_behind(job, done, terms, snapshot, files)
  } else {
    0
  })

  max(room_with(snapshot.free, terms, files, nobodys) + change, 0)
}

spec fn left_to_write(job: JobId, terms: Terms, files: [ledger.File]) -> Int {
  (terms.jobs.get(job)?.maximum else 0) - ledger.charged_to(job, files)
}

spec fn is_owed_a_turn(job: JobId, terms: Terms, snapshot: Snapshot, files: [ledger.File]) -> Bool {
  0 <= job < terms.jobs.size
    and snapshot.members.any(member => member.job == job)
    and left_to_write(job, terms, files) >= 0
}

// The order has each living job that's within its maximum, once, and each of them can reach its
// maximum in the room that there is now, together with what the files of those before it give back.
spec fn is_workable(
  order: [JobId],
  terms: Terms,
  snapshot: Snapshot,
  files: [ledger.File],
  nobodys: [ledger.Listed],
) -> Bool {
  has_everyone = every job in 0..terms.jobs.size {
    order.has(job) or not is_owed_a_turn(job, terms, snapshot, files)
  }

  has_everyone and every turn, job in order {
    is_owed_a_turn(job, terms, snapshot, files)
      and not order[..turn].has(job)
      and left_to_write(job, terms, files)
        <= room_after(order[..turn], terms, snapshot, files, nobodys)
  }
}

// Over 10 living jobs have --keeps, and jobs share a scratch file.
spec fn may_miss_order(terms: Terms, snapshot: Snapshot, files: [ledger.File]) -> Bool {
  living = snapshot.members.map(member => member.job)
  keepers = range_list(0, terms.jobs.size)
    .count(job => living.has(job) and terms.jobs.get(job)?.keeps is not none)
  keepers > 10 and files.any(file => ledger.is_shared_scratch(file, living))
}

fn scratch_of(job: JobId, to_come: [ledger.JobScratch]) -> List<planner.Scratch> {
  claim every scratch in result { to_come.any(each => each.scratch == scratch) }
  claim every done: [Bool] {
    result.sum(scratch => planner.freed(scratch, done))
      == to_come.sum(each => if each.job == job { planner.freed(each.scratch, done) } else { 0 })
  }

  to_come.filter(each => each.job == job).map(each => each.scratch)
}

spec fn describes(
  job: planner.Job,
  id: JobId,
  terms: Terms,
  snapshot: Snapshot,
  files: [ledger.File],
) -> Bool {
  living = snapshot.members.map(member => member.job)
  keeps = terms.jobs.get(id)?.keeps else 0
  job.wants_turn == is_owed_a_turn(id, terms, snapshot, files)
    and job.is_paused == snapshot.members.any(member => member.job == id and member.is_paused)
    and (not job.wants_turn or job.need == left_to_write(id, terms, files))
    and job.results_to_come == max(keeps - ledger.only_named_elsewhere_by(id, files), 0)
    and (lookahead.shares_nothing(job) or files.any(file => ledger.is_shared_scratch(file, living)))
    and every done: [Bool] {
      job.scratch.sum(scratch => planner.freed(scratch, done))
        == files.sum(file => ledger.given_back(file, id, living, done))
    }
}

fn outlook_of(
  terms: Terms,
  snapshot: Snapshot,
  files: [ledger.File],
  nobodys: [ledger.Listed],
) -> Outlook {
  claim result.room == room_with(snapshot.free, terms, files, nobodys)
  claim every done: [JobId] {
    if done.all(job => is_owed_a_turn(job, terms, snapshot, files)) {
      planner.room_once(result, done) == room_after(done, terms, snapshot, files, nobodys)
    }
  }

  claim may_miss_order(terms, snapshot, files) or lookahead.is_search_exact(result.jobs)
  claim result.jobs.size == terms.jobs.size
  claim every id, job in result.jobs {
    job.is_paused == has_paused_process(snapshot, id)
      and job.wants_turn == is_owed_a_turn(id, terms, snapshot, files)
      and (not job.wants_turn or job.need == left_to_write(id, terms, files))
  }

  to_come = ledger.scratch_to_come(files, snapshot.members.map(member => member.job))
  var jobs = List<planner.Job>()
  for id, stated in terms.jobs {
    need = stated.maximum - ledger.held_by(files, id)
    wants_turn = need >= 0 and not has_finished(snapshot, id)
    job = planner.Job {
      wants_turn,
      need: if wants_turn { need } else { 0 },
      is_paused: has_paused_process(snapshot, id),
      scratch: scratch_of(id, to_come),
      results_to_come: if stated.keeps is some(keeps) {
        max(keeps - ledger.results_of(files, id), 0)
      } else {
        0
      },
    }

    jobs.push(job)
  }

  outlook = Outlook { room: terms.room(snapshot.free, files, nobodys), jobs }
  proof search_is_exact(outlook.jobs, terms, snapshot, files)
  prove every done: [JobId] {
    if done.all(job => is_owed_a_turn(job, terms, snapshot, files)) {
      planner.room_once(outlook, done) == room_after(done, terms, snapshot, files, nobodys)
    }
  } by {
    rooms_agree(outlook, done, terms, snapshot, files, nobodys)
  }

  outlook
}

// What `assess` would say, for a caller that tries several terms on the same files.
pub fn finds_order(
  terms: Terms,
  snapshot: Snapshot,
  files: [ledger.File],
  nobodys: [ledger.Listed],
) -> Bool {
  planner.decide(outlook_of(terms, snapshot, files, nobodys)).is_workable
}

fn action_for(job: JobId, snapshot: Snapshot, runners: [JobId]) -> Action {
  if has_finished(snapshot, job) { return :finished }
  if not runners.has(job) {
    return if has_running_process(snapshot, job) { :pause } else { :keep_paused }
  }

  if not has_paused_process(snapshot, job) { return :keep_running }

  // While a job writes out of turn, the measurements are already too old to resume another on.
  if snapshot.members.all(member => member.is_paused or runners.has(member.job)) {
    :resume
  } else {
    :resume_soon
  }
}

pub fn assess(terms: Terms, snapshot: Snapshot) -> Assessment {
  claim result.actions.size == terms.jobs.size
  claim result.files == ledger.attribute(
    snapshot.sightings,
    snapshot.held_by_outsiders,
    snapshot.members.map(member => member.job),
  )
  claim result.nobodys == ledger.nobodys(snapshot.listed, result.files)
  claim result.outlook == outlook_of(terms, snapshot, result.files, result.nobodys)
  claim result.plan == planner.decide(result.outlook)
  claim result.plan.is_workable == finds_order(terms, snapshot, result.files, result.nobodys)

  // An order is found exactly when what was measured and stated leaves one, with one exception.
  claim if result.plan.is_workable {
    is_workable(result.plan.order, terms, snapshot, result.files, result.nobodys)
  }

  claim every order: [JobId] {
    if is_workable(order, terms, snapshot, result.files, result.nobodys) {
      result.plan.is_workable or may_miss_order(terms, snapshot, result.files)
    }
  }

  // What a living job writes comes out of a living job's maximum, unless it's in another's folder.
  claim every file in result.files {
    every seen in snapshot.sightings {
      if seen.inode == file.charge.inode
          and seen.tie == :writes
          and snapshot.members.any(member => member.job == seen.job) {
        file.charge.tie == :in_folder
          or snapshot.members.any(member => member.job == file.charge.job)
      }
    }
  }

  // The runners can all reach their stated maximums at once.
  claim result.plan.runners.sum(job => left_to_write(job, terms, result.files))
    <= max(room_with(snapshot.free, terms, result.files, result.nobodys), 0)

  // The room is never more than the disk or the allowance has left.
  claim result.outlook.room + terms.reserve <= snapshot.free
  claim if terms.allowance is some(allowance) {
    result.outlook.room + ledger.total(result.files) + ledger.total_listed(result.nobodys)
      <= allowance
  }

  // No job is given allowance that a file in the scratch folder has taken, whoever wrote it.
  claim if terms.allowance is some(allowance) {
    every name in snapshot.listed {
      result.files.any(file => file.charge.inode == name.inode)
        or result.plan.runners.sum(job => left_to_write(job, terms, result.files))
          <= max(allowance - ledger.total(result.files) - name.bytes, 0)
    }
  }

  // An order has to include every living job that's within its maximum, and no other.
  claim every id, job in result.outlook.jobs {
    job.wants_turn
      == (snapshot.members.any(member => member.job == id)
        and ledger.charged_to(id, result.files) <= terms.jobs[id].maximum)
  }

  // What's set aside for a runner takes it all the way to its stated maximum.
  claim every job in result.plan.runners {
    result.outlook.jobs[job].need + ledger.charged_to(job, result.files) == terms.jobs[job].maximum
  }

  // Every running process is paused unless room has been set aside for its job.
  claim every member in snapshot.members {
    if not member.is_paused and result.actions.get(member.job) is some(action) {
      action == :pause or result.plan.runners.has(member.job)
    }
  }

  // A job resumes only with room set aside, in a workable order, and with nothing left to pause.
  claim every job, action in result.actions {
    if action == :resume {
      result.plan.runners.has(job) and result.plan.is_workable and not result.actions.has(:pause)
    }
  }

  // No runner is paused. One that has a paused process resumes, unless another job is to stop
  // first.
  claim every member in snapshot.members {
    if result.plan.runners.has(member.job) {
      action = result.actions[member.job]
      action == :resume
        or (action == :keep_running and not member.is_paused)
        or (action == :resume_soon and any other in snapshot.members {
          not other.is_paused and not result.plan.runners.has(other.job)
        })
    }
  }

  // While there's an order with a job in it, some living process belongs to a runner.
  claim if result.plan.is_workable and not result.plan.order.is_empty() {
    any member in snapshot.members { result.plan.runners.has(member.job) }
  }

  living = snapshot.members.map(member => member.job)
  files = ledger.attribute(snapshot.sightings, snapshot.held_by_outsiders, living)
  nobodys = ledger.nobodys(snapshot.listed, files)
  outlook = outlook_of(terms, snapshot, files, nobodys)
  plan = planner.decide(outlook)
  proof orders_agree(outlook, plan.order, terms, snapshot, files, nobodys)
  prove every order: [JobId] {
    if is_workable(order, terms, snapshot, files, nobodys) {
      planner.can_finish_in(outlook, order) and planner.has_everyone(outlook, order)
    }
  } by {
    orders_agree(outlook, order, terms, snapshot, files, nobodys)
  }

  actions = List.filled_by(terms.jobs.size, job => action_for(job, snapshot, plan.runners))
  Assessment { files, nobodys, outlook, plan, actions }
}

spec fn running_need(job: JobId, terms: Terms, snapshot: Snapshot, files: [ledger.File]) -> Int {
  is_running = any member in snapshot.members { member.job == job and not member.is_paused }
  if is_running { left_to_write(job, terms, files) } else { 0 }
}

// No running job is past its maximum, and they can all reach theirs once `coming` bytes are free.
pub spec fn do_running_jobs_fit(
  terms: Terms,
  snapshot: Snapshot,
  files: [ledger.File],
  nobodys: [ledger.Listed],
  coming: Int,
) -> Bool {
  jobs = range_list(0, terms.jobs.size)
  jobs.all(job => running_need(job, terms, snapshot, files) >= 0)
    and jobs.sum(job => running_need(job, terms, snapshot, files))
      <= max(room_with(snapshot.free + coming, terms, files, nobodys), 0)
}

// Whether the jobs that are running could all reach their maximums, if `coming` bytes came free.
pub fn would_running_jobs_fit(
  terms: Terms,
  snapshot: Snapshot,
  files: [ledger.File],
  nobodys: [ledger.Listed],
  coming: Space,
) -> Bool {
  claim if result { do_running_jobs_fit(terms, snapshot, files, nobodys, coming) }

  var spare = max(terms.room(snapshot.free + coming, files, nobodys), 0)
  for id, job in terms.jobs {
    invariant spare >= 0
      and spare + range_list(0, id).sum(each => running_need(each, terms, snapshot, files))
        == max(room_with(snapshot.free + coming, terms, files, nobodys), 0)

    if not has_running_process(snapshot, id) { continue }
    need = job.maximum - ledger.held_by(files, id)
    if not 0 <= need <= spare { return false }
    spare -= need
  }

  true
}

// Whichever running job finishes first, the rest have an order.
pub spec fn do_running_jobs_spare_order(snapshot: Snapshot, outlook: Outlook) -> Bool {
  every id, job in outlook.jobs {
    is_running = snapshot.members.any(member => member.job == id and not member.is_paused)
    not (job.wants_turn and is_running) or planner.has_order_after(outlook, [id])
  }
}

// Whether what the running jobs leave would cost the others an order. If there's none now, this
// asks about the one that there may be once `coming` bytes are free.
pub fn would_running_jobs_cost_order(
  terms: Terms,
  snapshot: Snapshot,
  found: Assessment,
  coming: Space,
) -> Bool {
  claim if not result and found.plan.is_workable and planner.has_order_after(found.outlook, []) {
    do_running_jobs_spare_order(snapshot, found.outlook)
  }

  jobs = found.outlook.jobs
  prove planner.marks_of(found.outlook, []) == lookahead.none_done(jobs)
  prove every id in 0..jobs.size {
    planner.marks_of(found.outlook, [id]) == lookahead.none_done(jobs).with_item_at(id, true)
  }

  running = List.filled_by(jobs.size, id => has_running_process(snapshot, id))
  if found.plan.is_workable {
    return not lookahead.spares_order(jobs, found.outlook.room, running)
  }

  room = terms.room(snapshot.free + coming, found.files, found.nobodys)
  lookahead.finds_order(jobs, room) and not lookahead.spares_order(jobs, room, running)
}
