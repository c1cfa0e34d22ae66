// Lets a job run a little past its stated maximum, by raising that maximum once.
import ./assessment { JobTerms, Terms }
import ./host { Snapshot }
import ./ledger

pub spec fn stated_maximum(job: JobTerms) -> Int { job.raised_from else job.maximum }

// Raises the maximum of each living job that's seen over its stated one for the first time.
pub fn with_raises(take terms: Terms, snapshot: Snapshot) -> Terms {
  spec earlier = old terms
  spec seen = ledger.attribute(
    snapshot.sightings,
    snapshot.held_by_outsiders,
    snapshot.members.map(member => member.job),
  )

  // A living job that's over its stated maximum gets the grace, once. Nothing else changes.
  claim result == (Terms { ..earlier, jobs: result.jobs }) and result.jobs.size == earlier.jobs.size
  claim every id, job in earlier.jobs {
    now = result.jobs[id]
    is_over = snapshot.members.any(member => member.job == id)
      and ledger.charged_to(id, seen) > stated_maximum(job)

    if is_over and earlier.grace > 0 and job.raised_from is none {
      now == (JobTerms { ..job, maximum: now.maximum, raised_from: job.maximum })
        and now.maximum == min(job.maximum + earlier.grace, Int.max_value())
    } else {
      now == job
    }
  }

  // No raise turns an order into none.
  claim if assessment.assess(earlier, snapshot).plan.is_workable {
    assessment.assess(result, snapshot).plan.is_workable
  }

  if terms.grace == 0 { return terms }

  living = snapshot.members.map(member => member.job)
  files = ledger.attribute(snapshot.sightings, snapshot.held_by_outsiders, living)
  for id, edit job in terms.jobs {
    if job.raised_from is none and living.has(id) and ledger.held_by(files, id) > job.maximum {
      job.raised_from = job.maximum

      // The grace may itself be the largest size, which is more than any job can hold.
      job.maximum = job.maximum.saturating_add(terms.grace)
    }
  }

  terms
}
