// Lets a job run a little past its stated maximum, by raising that maximum once.
import ./assessment { JobTerms, Terms }
import ./host { Snapshot }
import ./ledger
import ./planner { JobId, Space }

pub spec fn stated_maximum(job: JobTerms) -> Int { job.raised_from else job.maximum }

// The jobs that are due a raise. Once the raises have been made, those left are the withheld ones.
pub fn jobs_due(terms: Terms, snapshot: Snapshot, files: [ledger.File]) -> List<JobId> {
  claim every id: JobId {
    result.has(id)
      == (terms.grace > 0
        and terms.jobs.get(id) is some(job)
        and job.raised_from is none
        and snapshot.members.any(member => member.job == id)
        and ledger.charged_to(id, files) > stated_maximum(job))
  }

  if terms.grace == 0 { return [] }
  List.filled_by(terms.jobs.size, id => id).filter(id => {
    terms.jobs[id].raised_from is none
      and snapshot.members.any(member => member.job == id)
      and ledger.held_by(files, id) > terms.jobs[id].maximum
  })
}

pub fn raised(job: JobTerms, grace: Space) -> JobTerms {
  claim result == (JobTerms { ..job, maximum: result.maximum, raised_from: job.maximum })
  claim result.maximum == min(job.maximum + grace, Int.max_value())

  // The grace may itself be the largest size, which is more than any job can hold.
  JobTerms { ..job, maximum: job.maximum.saturating_add(grace), raised_from: job.maximum }
}

fn with_all_raised(terms: Terms, due: [JobId]) -> Terms {
  jobs = List.filled_by(terms.jobs.size, id => {
    if due.has(id) { raised(terms.jobs[id], terms.grace) } else { terms.jobs[id] }
  })

  Terms { ..terms, jobs }
}

// Makes the raises that are due, apart from any that would cost the jobs their order.
pub fn with_raises(take terms: Terms, snapshot: Snapshot) -> Terms {
  spec earlier = old terms
  spec seen = ledger.attribute(
    snapshot.sightings,
    snapshot.held_by_outsiders,
    snapshot.members.map(member => member.job),
  )
  spec rest = ledger.nobodys(snapshot.listed, seen)
  spec owed = jobs_due(earlier, snapshot, seen)

  // Only a job that's due a raise gets one. Nothing else changes.
  claim result == (Terms { ..earlier, jobs: result.jobs }) and result.jobs.size == earlier.jobs.size
  claim every id, job in earlier.jobs {
    result.jobs[id] == job or (owed.has(id) and result.jobs[id] == raised(job, earlier.grace))
  }

  // They're all made if that leaves an order.
  claim if assessment.finds_order(with_all_raised(earlier, owed), snapshot, seen, rest) {
    every id in owed { result.jobs[id] == raised(earlier.jobs[id], earlier.grace) }
  }

  // No raise turns an order into none.
  claim if assessment.finds_order(earlier, snapshot, seen, rest) {
    assessment.finds_order(result, snapshot, seen, rest)
  }

  // And none is withheld unless there's an order to keep.
  claim every id in owed {
    result.jobs[id] == raised(earlier.jobs[id], earlier.grace)
      or assessment.finds_order(result, snapshot, seen, rest)
  }

  if terms.grace == 0 { return terms }

  living = snapshot.members.map(member => member.job)
  files = ledger.attribute(snapshot.sightings, snapshot.held_by_outsiders, living)
  due = jobs_due(terms, snapshot, files)
  if due.is_empty() { return terms }

  nobodys = ledger.nobodys(snapshot.listed, files)
  with_all = with_all_raised(terms, due)
  if assessment.finds_order(with_all, snapshot, files, nobodys) { return with_all }

  var has_order = assessment.finds_order(terms, snapshot, files, nobodys)
  for id in due {
    invariant has_order == assessment.finds_order(terms, snapshot, files, nobodys)

    var next = copy terms
    next.jobs[id] = with_all.jobs[id]
    leaves_order = assessment.finds_order(next, snapshot, files, nobodys)
    if has_order and not leaves_order { continue }
    terms = next
    has_order = leaves_order
  }

  terms
}
