// Lets a job run a little past its stated maximum, by raising that maximum once.
import ./assessment { Terms }
import ./host { Snapshot }
import ./ledger

// Raises the maximum of each living job that's seen over its stated one for the first time.
pub fn with_raises(take terms: Terms, snapshot: Snapshot) -> Terms {
  if terms.grace == 0 { return terms }

  living = snapshot.members.map(member => member.job)
  files = ledger.attribute(snapshot.sightings, snapshot.held_by_outsiders, living)
  for id, edit job in terms.jobs {
    if job.raised_from is none and living.has(id) and ledger.held_by(files, id) > job.maximum {
      job.raised_from = job.maximum

      // The grace may itself be the largest size, which is more than any job can hold.
      job.maximum = job.maximum.saturating_add(terms.grace)
    }
  }

  terms
}
