// Decides when a round should wait for the blocks of deleted files. A large file goes some seconds
// before its blocks are free. Meanwhile its job seems to need all that room again, and the disk
// seems not to have it.
import ./assessment { Assessment }
import ./ledger
import ./planner { Space }

// How long the file system gets to free the blocks of a file that has gone.
const freeing_time = 10s

// `held` is what each job held at the wait's latest look.
pub data Wait { since: MonotonicTime, held: List<Space> }

pub fn Wait.time_left(self, now: MonotonicTime) -> Duration {
  max(freeing_time - (now - @since), 0s)
}

pub data Freeing {
  held: List<Space> = [],  // by each job, in the last round that didn't wait
  wait: Wait? = none,
}

pub spec fn are_holdings(held: [Space], found: Assessment) -> Bool {
  held.size == found.terms.jobs.size
    and every job, holds in held { holds == ledger.charged_to(job, found.accounts.files) }
}

// How much less the jobs hold than they did, leaving out those that have grown.
pub spec fn shrinkage(earlier: [Space], files: [ledger.File]) -> Int {
  range_list(0, earlier.size).sum(job => max(earlier[job] - ledger.charged_to(job, files), 0))
}

// Each job that's due a pause has shrunk, and hasn't grown again since the round before.
pub spec fn have_all_shrunk(earlier: Freeing, found: Assessment) -> Bool {
  every job, action in found.actions {
    holds = ledger.charged_to(job, found.accounts.files)
    if action == :pause {
      (earlier.held.get(job) is some(before) and holds < before)
        and if earlier.wait is some(wait) { wait.held.get(job) is some(latest) and holds <= latest }
    }
  }
}

fn holdings(found: Assessment) -> List<Space> {
  claim are_holdings(result, found)

  List.filled_by(found.terms.jobs.size, job => ledger.held_by(found.accounts.files, job))
}

// Starts again from a round that doesn't wait.
pub fn Freeing.since(found: Assessment) -> Freeing { Freeing { held: holdings(found) } }

// A shortage that the deleted blocks can't make up is real.
fn Freeing.may_be_false_alarm(self, found: Assessment, held: [Space], had_order: Bool) -> Bool {
  proved require are_holdings(held, found)
  proved require @held.is_empty() or @held.size == held.size
  claim if result {
    @held.size == held.size
      and every job, earlier in @held { found.actions.get(job) != :pause or held[job] < earlier }
  }

  var gone: Space = 0
  for job, earlier in @held {
    invariant gone == shrinkage(@held[..job], found.accounts.files)

    if held[job] < earlier {
      gone += earlier - held[job]
    } else if found.actions[job] is :pause {
      return false
    }
  }

  gone > 0
    and (found.actions.has(:pause) or (had_order and not found.plan.is_workable))
    and assessment.would_running_jobs_fit(found.terms, found.accounts, coming: gone)
    and not assessment.would_running_jobs_cost_order(found, coming: gone)
}

// Returns the wait that this round begins or goes on with, or none if it should act. A wait ends as
// soon as a job that's due to be paused writes again, since its room isn't there yet.
pub fn Freeing.next_wait(self, found: Assessment, had_order: Bool, now: MonotonicTime) -> Wait? {
  proved require @held.is_empty() or @held.size == found.terms.jobs.size
  claim if result is some(next) {
    next.since == (@wait?.since else now)
      and now - next.since < 10s
      and are_holdings(next.held, found)
  }

  claim if result is not none { have_all_shrunk(self, found) }
  claim if result is not none {
    assessment.do_running_jobs_fit(
      found.terms,
      found.accounts,
      shrinkage(@held, found.accounts.files),
    )
  }

  claim if result is not none
      and found.plan.is_workable
      and planner.has_order_after(found.outlook, []) {
    assessment.do_running_jobs_spare_order(found.accounts, found.outlook)
  }

  held = holdings(found)
  wait = @wait else Wait { since: now, held }
  if now - wait.since >= freeing_time or not @may_be_false_alarm(found, held, had_order) {
    return none
  }

  for job, action in found.actions {
    if action is :pause and held[job] > wait.held[job] { return none }
  }

  Wait { since: wait.since, held }
}
