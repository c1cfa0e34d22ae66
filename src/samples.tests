// Builds terms and snapshots for tests. Job n has one process, 100 + n, and one deleted file.
import ./assessment { JobTerms, Terms }
import ./host { Member, Snapshot }
import ./ledger { Sighting }
import ./planner { Space }
import ./procfs { ProcessId }

pub type Stage = running | paused | gone

pub data SampleJob {
  name: Text = "job",
  held: Space,
  maximum: Space,
  keeps: Space? = none,
  stage: Stage = :running,
}

pub fn terms_of(jobs: [SampleJob]) -> Terms {
  Terms {
    jobs: jobs.map(job => JobTerms { name: job.name, maximum: job.maximum, keeps: job.keeps }),
  }
}

pub fn snapshot_of(free: Space, jobs: [SampleJob]) -> Snapshot {
  var snapshot = Snapshot { free }
  for job, sample in jobs {
    if sample.stage is :gone { continue }
    id = ProcessId { pid: 100 + job, start_time: 0 }
    snapshot.members.push(Member { job, id, is_paused: sample.stage is :paused })
    snapshot.sightings.push(Sighting {
      job,
      tie: :writes,
      inode: job,
      bytes: sample.held,
      links: 0,
      path: "/proc/{id.pid}/fd/3",
      is_in_scratch: false,
    })
  }

  snapshot
}
