// Sets what was measured against what the operator stated, and says what to do with each job.
import ./accounts { Accounts }
import ./grace
import ./host { Snapshot }
import ./ledger
import ./lookahead
import ./planner { JobId, Outlook, Plan, Space }

part proofs/assessment

pub data JobTerms {
  name: Text,
  maximum: Space,
  keeps: Space? = none,  // the most that its files take once it has finished
  has_folder: Bool = false,
  raised_from: Space? = none,  // the stated maximum, once the grace has been added to `maximum`
}

pub data Terms {
  jobs: List<JobTerms>,
  allowance: Space? = none,  // the most that the jobs' files and nobody's may take together
  reserve: Space = 0,        // how much of the disk to keep free
  grace: Space = 0,          // how much to raise a maximum by, when its job is seen over it
}

pub fn Terms.maximums(self) -> List<Space> { @jobs.map(job => job.maximum) }

pub type Action =
  | keep_running
  | pause
  | keep_paused
  | resume_soon  // It has a turn, but another job has to stop first.
  | resume
  | finished

pub data Assessment {
  terms: Terms,  // with this look's raises
  withheld_raises: List<JobId>,
  accounts: Accounts,
  outlook: Outlook,
  plan: Plan,
  actions: List<Action>,  // one for each job
}

// The free space already shows all these files, so they're only taken off the allowance.
fn Terms.room(self, free: Space, accounts: Accounts) -> Int {
  on_disk = free - @reserve
  allowance = @allowance else return on_disk
  min(on_disk, allowance - ledger.total(accounts.files) - ledger.total_listed(accounts.nobodys))
}

// The spec functions below put the rules in terms of what was stated and measured, so that they
// don't rest on the outlook that the planner is given.
spec fn room_with(free: Int, terms: Terms, accounts: Accounts) -> Int {
  on_disk = free - terms.reserve
  allowance = terms.allowance else return on_disk
  of_jobs = accounts.files.sum(file => file.charge.bytes)
  min(on_disk, allowance - of_jobs - accounts.nobodys.sum(file => file.bytes))
}

// What a job is expected to leave, once it has finished along with those that `done` marks.
spec fn left_behind(job: JobId, done: [Bool], terms: Terms, accounts: Accounts) -> Int {
  stated = terms.jobs.get(job) else return 0
  results = ledger.only_named_elsewhere_by(job, accounts.files)
  others = ledger.charged_to(job, accounts.files)
    - results
    - accounts.files.sum(file => ledger.given_back(file, job, accounts.living, done))

  min(max(stated.keeps else 0, results) + others, stated.maximum)
}

spec fn room_after(finished: [JobId], terms: Terms, accounts: Accounts) -> Int {
  jobs = range_list(0, terms.jobs.size)
  done = jobs.map(job => finished.has(job))
  change = jobs.sum(job => if finished.has(job) {
    ledger.charged_to(job, accounts.files) - left_behind(job, done, terms, accounts)
  } else {
    0
  })

  max(room_with(accounts.free, terms, accounts) + change, 0)
}

spec fn left_to_write(job: JobId, terms: Terms, accounts: Accounts) -> Int {
  (terms.jobs.get(job)?.maximum else 0) - ledger.charged_to(job, accounts.files)
}

spec fn is_owed_a_turn(job: JobId, terms: Terms, accounts: Accounts) -> Bool {
  0 <= job < terms.jobs.size
    and accounts.living.has(job)
    and left_to_write(job, terms, accounts) >= 0
}

// The order has each living job that's within its maximum, once, and each of them can reach its
// maximum in the room that there is now, together with what the files of those before it give back.
spec fn is_workable(order: [JobId], terms: Terms, accounts: Accounts) -> Bool {
  has_everyone = every job in 0..terms.jobs.size {
    order.has(job) or not is_owed_a_turn(job, terms, accounts)
  }

  has_everyone and every turn, job in order {
    is_owed_a_turn(job, terms, accounts)
      and not order[..turn].has(job)
      and left_to_write(job, terms, accounts) <= room_after(order[..turn], terms, accounts)
  }
}

// Over 10 living jobs have --keeps, and jobs share a scratch file.
spec fn may_miss_order(terms: Terms, accounts: Accounts) -> Bool {
  keepers = range_list(0, terms.jobs.size)
    .count(job => accounts.living.has(job) and terms.jobs.get(job)?.keeps is not none)
  keepers > 10 and accounts.files.any(file => ledger.is_shared_scratch(file, accounts.living))
}

fn scratch_of(job: JobId, to_come: [ledger.JobScratch]) -> List<planner.Scratch> {
  claim every scratch in result { to_come.any(each => each.scratch == scratch) }
  claim every done: [Bool] {
    result.sum(scratch => planner.freed(scratch, done))
      == to_come.sum(each => if each.job == job { planner.freed(each.scratch, done) } else { 0 })
  }

  to_come.filter(each => each.job == job).map(each => each.scratch)
}

spec fn describes(job: planner.Job, id: JobId, terms: Terms, accounts: Accounts) -> Bool {
  keeps = terms.jobs.get(id)?.keeps else 0
  job.wants_turn == is_owed_a_turn(id, terms, accounts)
    and job.is_paused == accounts.members.any(member => member.job == id and member.is_paused)
    and (not job.wants_turn or job.need == left_to_write(id, terms, accounts))
    and job.results_to_come == max(keeps - ledger.only_named_elsewhere_by(id, accounts.files), 0)
    and (lookahead.shares_nothing(job)
      or accounts.files.any(file => ledger.is_shared_scratch(file, accounts.living)))
    and every done: [Bool] {
      job.scratch.sum(scratch => planner.freed(scratch, done))
        == accounts.files.sum(file => ledger.given_back(file, id, accounts.living, done))
    }
}

fn outlook_of(terms: Terms, accounts: Accounts) -> Outlook {
  claim result.room == room_with(accounts.free, terms, accounts)
  claim every done: [JobId] {
    if done.all(job => is_owed_a_turn(job, terms, accounts)) {
      planner.room_once(result, done) == room_after(done, terms, accounts)
    }
  }

  claim may_miss_order(terms, accounts) or lookahead.is_search_exact(result.jobs)
  claim result.jobs.size == terms.jobs.size
  claim every id, job in result.jobs {
    job.is_paused == accounts.has_paused_process(id)
      and job.wants_turn == is_owed_a_turn(id, terms, accounts)
      and (not job.wants_turn or job.need == left_to_write(id, terms, accounts))
  }

  to_come = ledger.scratch_to_come(accounts.files, accounts.living)
  var jobs = List<planner.Job>()
  for id, stated in terms.jobs {
    need = stated.maximum - ledger.held_by(accounts.files, id)
    wants_turn = need >= 0 and accounts.living.has(id)
    job = planner.Job {
      wants_turn,
      need: if wants_turn { need } else { 0 },
      is_paused: accounts.has_paused_process(id),
      scratch: scratch_of(id, to_come),
      results_to_come: if stated.keeps is some(keeps) {
        max(keeps - ledger.results_of(accounts.files, id), 0)
      } else {
        0
      },
    }

    jobs.push(job)
  }

  outlook = Outlook { room: terms.room(accounts.free, accounts), jobs }
  proof search_is_exact(outlook.jobs, terms, accounts)
  prove every done: [JobId] {
    if done.all(job => is_owed_a_turn(job, terms, accounts)) {
      planner.room_once(outlook, done) == room_after(done, terms, accounts)
    }
  } by {
    rooms_agree(outlook, done, terms, accounts)
  }

  outlook
}

// Whether there's an order under just these terms, with no further raise.
pub fn finds_order(terms: Terms, accounts: Accounts) -> Bool {
  planner.decide(outlook_of(terms, accounts)).is_workable
}

fn action_for(job: JobId, accounts: Accounts, runners: [JobId]) -> Action {
  if not accounts.living.has(job) { return :finished }
  if not runners.has(job) {
    return if accounts.has_running_process(job) { :pause } else { :keep_paused }
  }

  if not accounts.has_paused_process(job) { return :keep_running }

  // While a job writes out of turn, the measurements are already too old to resume another on.
  if accounts.members.all(member => member.is_paused or runners.has(member.job)) {
    :resume
  } else {
    :resume_soon
  }
}

fn Assessment.of(
  take terms: Terms,
  take withheld_raises: List<JobId>,
  take accounts: Accounts,
) -> Assessment {
  claim result.actions.size == terms.jobs.size
  claim result.terms == terms and result.accounts == accounts
  claim result.outlook == outlook_of(terms, accounts)
  claim result.plan == planner.decide(result.outlook)
  claim result.plan.is_workable == finds_order(terms, accounts)

  // An order is found exactly when what was measured and stated leaves one, with one exception.
  claim if result.plan.is_workable { is_workable(result.plan.order, terms, accounts) }
  claim every order: [JobId] {
    if is_workable(order, terms, accounts) {
      result.plan.is_workable or may_miss_order(terms, accounts)
    }
  }

  // The runners can all reach their stated maximums at once.
  claim result.plan.runners.sum(job => left_to_write(job, terms, accounts))
    <= max(room_with(accounts.free, terms, accounts), 0)

  // The room is never more than the disk or the allowance has left.
  claim result.outlook.room + terms.reserve <= accounts.free
  claim if terms.allowance is some(allowance) {
    result.outlook.room + ledger.total(accounts.files) + ledger.total_listed(accounts.nobodys)
      <= allowance
  }

  // An order has to include every living job that's within its maximum, and no other.
  claim every id, job in result.outlook.jobs {
    job.wants_turn
      == (accounts.living.has(id)
        and ledger.charged_to(id, accounts.files) <= terms.jobs[id].maximum)
  }

  // What's set aside for a runner takes it all the way to its stated maximum.
  claim every job in result.plan.runners {
    result.outlook.jobs[job].need + ledger.charged_to(job, accounts.files)
      == terms.jobs[job].maximum
  }

  // Every running process is paused unless room has been set aside for its job.
  claim every member in accounts.members {
    if not member.is_paused and result.actions.get(member.job) is some(action) {
      action == :pause or result.plan.runners.has(member.job)
    }
  }

  // A job resumes only with room set aside, in a workable order, and with nothing left to pause.
  claim every job, action in result.actions {
    if action == :resume {
      result.plan.runners.has(job) and result.plan.is_workable and not result.actions.has(:pause)
    }
  }

  // No runner is paused. One that has a paused process resumes, unless another job is to stop
  // first.
  claim every member in accounts.members {
    if result.plan.runners.has(member.job) {
      action = result.actions[member.job]
      action == :resume
        or (action == :keep_running and not member.is_paused)
        or (action == :resume_soon and any other in accounts.members {
          not other.is_paused and not result.plan.runners.has(other.job)
        })
    }
  }

  // While there's an order with a job in it, some living process belongs to a runner.
  claim if result.plan.is_workable and not result.plan.order.is_empty() {
    any member in accounts.members { result.plan.runners.has(member.job) }
  }

  outlook = outlook_of(terms, accounts)
  plan = planner.decide(outlook)
  proof orders_agree(outlook, plan.order, terms, accounts)

  // The converse: any order that works by the accounts is one that the planner would accept.
  prove every order: [JobId] {
    if is_workable(order, terms, accounts) {
      planner.can_finish_in(outlook, order) and planner.has_everyone(outlook, order)
    }
  } by {
    orders_agree(outlook, order, terms, accounts)
  }

  actions = List.filled_by(terms.jobs.size, job => action_for(job, accounts, plan.runners))
  Assessment { terms, withheld_raises, accounts, outlook, plan, actions }
}

// Counts a look's files, makes the raises that are due, and chooses each job's action. `earlier`
// has the terms with any raises from before this look.
pub fn assess(earlier: Terms, snapshot: Snapshot) -> Assessment {
  spec counted = Accounts.of(snapshot)
  spec decided = grace.make_raises(earlier, counted)
  spec terms = decided.terms
  claim result == Assessment.of(terms, decided.withheld, counted)

  // What a living job writes comes out of a living job's maximum, unless it's in another's folder.
  claim every file in counted.files {
    every seen in snapshot.sightings {
      if seen.inode == file.charge.inode and seen.tie == :writes and counted.living.has(seen.job) {
        file.charge.tie == :in_folder or counted.living.has(file.charge.job)
      }
    }
  }

  // No job is given allowance that a file in the scratch folder has taken, whoever wrote it.
  claim if terms.allowance is some(allowance) {
    every name in snapshot.listed {
      counted.files.any(file => file.charge.inode == name.inode)
        or result.plan.runners.sum(job => left_to_write(job, terms, counted))
          <= max(allowance - ledger.total(counted.files) - name.bytes, 0)
    }
  }

  accounts = Accounts.of(snapshot)
  prove every name in snapshot.listed {
    accounts.files.any(file => file.charge.inode == name.inode)
      or name.bytes <= accounts.nobodys.sum(file => file.bytes)
  }

  raises = grace.make_raises(earlier, accounts)
  Assessment.of(raises.terms, raises.withheld, accounts)
}

spec fn running_need(job: JobId, terms: Terms, accounts: Accounts) -> Int {
  is_running = any member in accounts.members { member.job == job and not member.is_paused }
  if is_running { left_to_write(job, terms, accounts) } else { 0 }
}

// No running job is past its maximum, and they can all reach theirs once `coming` bytes are free.
pub spec fn do_running_jobs_fit(terms: Terms, accounts: Accounts, coming: Int) -> Bool {
  jobs = range_list(0, terms.jobs.size)
  jobs.all(job => running_need(job, terms, accounts) >= 0)
    and jobs.sum(job => running_need(job, terms, accounts))
      <= max(room_with(accounts.free + coming, terms, accounts), 0)
}

// Whether the jobs that are running could all reach their maximums, if `coming` bytes came free.
pub fn would_running_jobs_fit(terms: Terms, accounts: Accounts, coming: Space) -> Bool {
  claim if result { do_running_jobs_fit(terms, accounts, coming) }

  var spare = max(terms.room(accounts.free + coming, accounts), 0)
  for id, job in terms.jobs {
    invariant spare >= 0
      and spare + range_list(0, id).sum(each => running_need(each, terms, accounts))
        == max(room_with(accounts.free + coming, terms, accounts), 0)

    if not accounts.has_running_process(id) { continue }
    need = job.maximum - ledger.held_by(accounts.files, id)
    if not 0 <= need <= spare { return false }
    spare -= need
  }

  true
}

// Whichever running job finishes first, the rest have an order.
pub spec fn do_running_jobs_spare_order(accounts: Accounts, outlook: Outlook) -> Bool {
  every id, job in outlook.jobs {
    is_running = accounts.members.any(member => member.job == id and not member.is_paused)
    not (job.wants_turn and is_running) or planner.has_order_after(outlook, [id])
  }
}

// Whether what the running jobs leave would cost the others an order. If there's none now, this
// asks about the one that there may be once `coming` bytes are free.
pub fn would_running_jobs_cost_order(found: Assessment, coming: Space) -> Bool {
  claim if not result and found.plan.is_workable and planner.has_order_after(found.outlook, []) {
    do_running_jobs_spare_order(found.accounts, found.outlook)
  }

  jobs = found.outlook.jobs
  prove planner.marks_of(found.outlook, []) == lookahead.none_done(jobs)
  prove every id in 0..jobs.size {
    planner.marks_of(found.outlook, [id]) == lookahead.none_done(jobs).with_item_at(id, true)
  }

  running = List.filled_by(jobs.size, id => found.accounts.has_running_process(id))
  if found.plan.is_workable {
    return not lookahead.spares_order(jobs, found.outlook.room, running)
  }

  room = found.terms.room(found.accounts.free + coming, found.accounts)
  lookahead.finds_order(jobs, room) and not lookahead.spares_order(jobs, room, running)
}
