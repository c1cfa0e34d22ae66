// Sets what was measured against what the operator stated, and says what to do with each job.
import ./host { Snapshot }
import ./ledger
import ./planner { JobId, Outlook, Plan, Space }

pub data JobTerms { name: Text, maximum: Space }

pub data Terms {
  jobs: List<JobTerms>,
  allowance: Space? = none,  // the most that the jobs' files may take together
  reserve: Space = 0,        // how much of the disk to keep free
}

pub type Action =
  | keep_running
  | pause
  | keep_paused
  | resume_soon  // It has a turn, but another job has to stop first.
  | resume
  | finished

pub data Assessment {
  files: List<ledger.File>,
  outlook: Outlook,
  plan: Plan,
  actions: List<Action>,  // one for each job
}

fn has_finished(snapshot: Snapshot, job: JobId) -> Bool {
  not snapshot.members.any(member => member.job == job)
}

// A job may have both paused and running processes, as when one forked while it was being paused.
fn has_paused_process(snapshot: Snapshot, job: JobId) -> Bool {
  snapshot.members.any(member => member.job == job and member.is_paused)
}

fn has_running_process(snapshot: Snapshot, job: JobId) -> Bool {
  snapshot.members.any(member => member.job == job and not member.is_paused)
}

fn Terms.room(self, free: Space, used: Space) -> Int {
  on_disk = free - @reserve
  if @allowance is some(allowance) { min(on_disk, allowance - used) } else { on_disk }
}

fn outlook_of(terms: Terms, snapshot: Snapshot, files: [ledger.File]) -> Outlook {
  claim result.room == terms.room(snapshot.free, ledger.total(files))
  claim result.jobs.size == terms.jobs.size
  claim every id, job in result.jobs {
    job.is_paused == has_paused_process(snapshot, id)
      and not (job.wants_turn and has_finished(snapshot, id))
  }

  claim every id, job in result.jobs {
    if job.wants_turn {
      job.need + ledger.held_by(files, id) == terms.jobs[id].maximum
    }
  }

  var jobs = List<planner.Job>()
  for id, job in terms.jobs {
    need = job.maximum - ledger.held_by(files, id)
    wants_turn = need >= 0 and not has_finished(snapshot, id)
    is_paused = has_paused_process(snapshot, id)
    jobs.push(planner.Job { wants_turn, need: if wants_turn { need } else { 0 }, is_paused })
  }

  Outlook {
    room: terms.room(snapshot.free, ledger.total(files)),
    jobs,
    scratch: ledger.scratch_to_come(files, job => has_finished(snapshot, job)),
  }
}

fn action_for(job: JobId, snapshot: Snapshot, runners: [JobId]) -> Action {
  if has_finished(snapshot, job) { return :finished }
  if not runners.has(job) {
    return if has_running_process(snapshot, job) { :pause } else { :keep_paused }
  }

  if not has_paused_process(snapshot, job) { return :keep_running }

  // While a job writes out of turn, the measurements are already too old to resume another on.
  if snapshot.members.all(member => member.is_paused or runners.has(member.job)) {
    :resume
  } else {
    :resume_soon
  }
}

pub fn assess(terms: Terms, snapshot: Snapshot) -> Assessment {
  claim result.actions.size == terms.jobs.size
  claim result.plan == planner.decide(result.outlook)

  // The room is never more than the disk or the allowance has left.
  claim result.outlook.room + terms.reserve <= snapshot.free
  claim if terms.allowance is some(allowance) {
    result.outlook.room + ledger.total(result.files) <= allowance
  }

  // An order has to include every living job that's within its maximum, and no other.
  claim every id, job in result.outlook.jobs {
    job.wants_turn
      == (snapshot.members.any(member => member.job == id)
        and ledger.held_by(result.files, id) <= terms.jobs[id].maximum)
  }

  // What's set aside for a runner takes it all the way to its stated maximum.
  claim every job in result.plan.runners {
    result.outlook.jobs[job].need + ledger.held_by(result.files, job) == terms.jobs[job].maximum
  }

  // Every running process is paused unless room has been set aside for its job.
  claim every member in snapshot.members {
    if not member.is_paused and result.actions.get(member.job) is some(action) {
      action == :pause or result.plan.runners.has(member.job)
    }
  }

  // A job resumes only with room set aside, in a workable order, and with nothing left to pause.
  claim every job, action in result.actions {
    if action == :resume {
      result.plan.runners.has(job) and result.plan.is_workable and not result.actions.has(:pause)
    }
  }

  files = ledger.attribute(snapshot.sightings, snapshot.held_by_outsiders)
  outlook = outlook_of(terms, snapshot, files)
  plan = planner.decide(outlook)
  actions = List.filled_by(terms.jobs.size, job => action_for(job, snapshot, plan.runners))
  Assessment { files, outlook, plan, actions }
}
