// Lets a job run a little past its stated maximum, by raising that maximum once.
import ./accounts { Accounts }
import ./assessment { JobTerms, Terms }
import ./ledger
import ./planner { JobId, Space }

pub spec fn stated_maximum(job: JobTerms) -> Int { job.raised_from else job.maximum }

fn raises_due(terms: Terms, accounts: Accounts) -> List<JobId> {
  claim every id: JobId {
    result.has(id)
      == (terms.grace > 0
        and terms.jobs.get(id) is some(job)
        and job.raised_from is none
        and accounts.living.has(id)
        and ledger.charged_to(id, accounts.files) > stated_maximum(job))
  }

  if terms.grace == 0 { return [] }
  List.filled_by(terms.jobs.size, id => id).filter(id => {
    terms.jobs[id].raised_from is none
      and accounts.living.has(id)
      and ledger.held_by(accounts.files, id) > terms.jobs[id].maximum
  })
}

pub fn raised(job: JobTerms, grace: Space) -> JobTerms {
  claim result == (JobTerms { ..job, maximum: result.maximum, raised_from: job.maximum })
  claim result.maximum == min(job.maximum + grace, Int.max_value())

  // The grace may itself be the largest size, which is more than any job can hold.
  JobTerms { ..job, maximum: job.maximum.saturating_add(grace), raised_from: job.maximum }
}

fn with_all_raised(terms: Terms, due: [JobId]) -> Terms {
  jobs = List.filled_by(terms.jobs.size, id => {
    if due.has(id) { raised(terms.jobs[id], terms.grace) } else { terms.jobs[id] }
  })

  Terms { ..terms, jobs }
}

// `terms` has the raises that were made, and `withheld` the jobs that were due one and got none.
pub data Raises { terms: Terms, withheld: List<JobId> = [] }

// Makes the raises that are due, apart from any that would cost the jobs their order.
pub fn make_raises(take terms: Terms, accounts: Accounts) -> Raises {
  spec earlier = old terms
  spec owed = raises_due(earlier, accounts)

  // Only a job that's due a raise gets one. Nothing else changes.
  claim result.terms == (Terms { ..earlier, jobs: result.terms.jobs })
  claim result.terms.jobs.size == earlier.jobs.size
  claim every id, job in earlier.jobs {
    result.terms.jobs[id] == job
      or (owed.has(id) and result.terms.jobs[id] == raised(job, earlier.grace))
  }

  // They're all made if that leaves an order.
  claim if assessment.finds_order(with_all_raised(earlier, owed), accounts) {
    every id in owed {
      result.terms.jobs[id] == raised(earlier.jobs[id], earlier.grace)
    }
  }

  // No raise turns an order into none.
  claim if assessment.finds_order(earlier, accounts) {
    assessment.finds_order(result.terms, accounts)
  }

  // And none is withheld unless there's an order to keep.
  claim every id in owed {
    result.terms.jobs[id] == raised(earlier.jobs[id], earlier.grace)
      or assessment.finds_order(result.terms, accounts)
  }

  // The withheld ones are just those that are still due.
  claim every id: JobId {
    result.withheld.has(id) == (owed.has(id) and result.terms.jobs[id].raised_from is none)
  }

  due = raises_due(terms, accounts)
  if due.is_empty() { return Raises { terms } }

  with_all = with_all_raised(terms, due)
  if assessment.finds_order(with_all, accounts) { return Raises { terms: with_all } }

  var has_order = assessment.finds_order(terms, accounts)
  for id in due {
    invariant has_order == assessment.finds_order(terms, accounts)

    var next = copy terms
    next.jobs[id] = with_all.jobs[id]
    leaves_order = assessment.finds_order(next, accounts)
    if has_order and not leaves_order { continue }
    terms = next
    has_order = leaves_order
  }

  withheld = due.filter(id => terms.jobs[id].raised_from is none)
  Raises { terms, withheld }
}
