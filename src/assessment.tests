import ./samples { SampleJob, snapshot_of, terms_of }

fn actions(free: Space, jobs: [SampleJob]) -> List<Action> {
  assess(terms_of(jobs), snapshot_of(free, jobs)).actions
}

const near = SampleJob { held: 30, maximum: 40 }
const far = SampleJob { held: 10, maximum: 40 }

test "jobs run together exactly when all that they may write fits" {
  expect actions(40, [far, near]) == [:keep_running, :keep_running]
  expect actions(39, [far, near]) == [:pause, :keep_running]
  expect actions(10, [far, near]) == [:pause, :keep_running]
  expect actions(9, [far, near]) == [:pause, :pause]
}

test "the room is the lesser of what the disk and the allowance have left" {
  snapshot = snapshot_of(50, [far, near])
  terms = Terms { ..terms_of([far, near]), reserve: 5 }
  expect assess(terms, snapshot).outlook.room == 45
  expect assess(Terms { ..terms, allowance: 1000 }, snapshot).outlook.room == 45
  expect assess(Terms { ..terms, allowance: 60 }, snapshot).outlook.room == 20
  expect assess(Terms { ..terms, allowance: 30 }, snapshot).outlook.room == -10
}

test "nobody's files come off the allowance alone, lessen no need and don't come free" {
  input = ledger.Listed { inode: 9, bytes: 7, path: "/s/mesh" }
  snapshot = Snapshot { ..snapshot_of(50, [far, near]), listed: [input] }
  terms = terms_of([far, near])
  expect assess(terms, snapshot).outlook.room == 50

  outlook = assess(Terms { ..terms, allowance: 60 }, snapshot).outlook
  expect outlook.room == 13 and outlook.room_after([0, 1]) == 53
  expect outlook.jobs.map(job => job.need) == [30, 10]
}

test "a job resumes once the space is really free, and not just because another finished" {
  jobs = [SampleJob { ..far, stage: :paused }, SampleJob { ..near, stage: :gone }]
  expect actions(29, jobs) == [:keep_paused, :finished]
  expect actions(30, jobs) == [:resume, :finished]
}

test "one job stops before another takes its room" {
  expect actions(10, [far, SampleJob { ..near, stage: :paused }]) == [:pause, :resume_soon]
}

test "a job past its maximum is paused, and no order counts on its scratch" {
  over = SampleJob { held: 41, maximum: 40 }
  expect actions(1000, [over, far]) == [:pause, :keep_running]
  expect not assess(terms_of([over, far]), snapshot_of(29, [over, far])).plan.is_workable
  expect actions(0, [SampleJob { held: 40, maximum: 40 }]) == [:keep_running]
}

test "a process that escaped its job's pause is caught" {
  jobs = [SampleJob { ..far, stage: :paused }, near]
  var snapshot = snapshot_of(10, jobs)
  snapshot.members.push(host.Member { ..snapshot.members[0], is_paused: false })
  expect assess(terms_of(jobs), snapshot).actions == [:pause, :keep_running]
}

test "a job that writes to a finished job's file is charged for it" {
  jobs = [SampleJob { ..near, stage: :gone }, far]
  var snapshot = snapshot_of(30, jobs)
  taken_over = ledger.Sighting { ..snapshot.sightings[0], links: 1, path: "/s/wave" }
  snapshot.sightings = [ledger.Sighting { ..taken_over, job: 0 }, taken_over]
  expect assess(terms_of(jobs), snapshot).actions == [:finished, :keep_running]
}

// Job 0 has one file, and 60 bytes of room without it.
fn room_after_leaving(job: SampleJob, fate: ledger.Fate) -> Int {
  var snapshot = snapshot_of(60 - job.held, [job])
  if fate is :named_elsewhere { snapshot.sightings[0].links = 1 }
  if fate is :held_by_outsider { snapshot.held_by_outsiders.add(0) }
  assess(terms_of([job]), snapshot).outlook.room_after([0])
}

test "a job leaves what it keeps, or its files outside the scratch folder if those take more" {
  school = SampleJob { held: 12, maximum: 22 }
  expect room_after_leaving(school, :freed) == 60
  expect room_after_leaving(SampleJob { ..school, keeps: 4 }, :freed) == 56
  expect room_after_leaving(SampleJob { ..school, keeps: 4 }, :named_elsewhere) == 48
  expect room_after_leaving(SampleJob { ..school, keeps: 15 }, each(:freed, :named_elsewhere)) == 45
}

test "its other files that don't come free are added, up to its maximum" {
  expect room_after_leaving(SampleJob { held: 10, maximum: 20, keeps: 4 }, :held_by_outsider) == 46
  expect room_after_leaving(SampleJob { held: 10, maximum: 12, keeps: 12 }, :held_by_outsider) == 48
}

test "a shared file is added until its last holder's turn" {
  jobs = [SampleJob { held: 10, maximum: 12, keeps: 5 }, SampleJob { held: 0, maximum: 10 }]
  var snapshot = snapshot_of(50, jobs)
  snapshot.sightings.push(ledger.Sighting { ..snapshot.sightings[0], job: 1 })
  outlook = assess(terms_of(jobs), snapshot).outlook
  expect outlook.room_after([0]) == 48 and outlook.room_after([1]) == 50
  expect outlook.room_after([0, 1]) == 55
}

test "once a job has finished, what it was to keep no longer counts" {
  expect actions(30, [SampleJob { ..near, keeps: 40, stage: :gone }, far])
    == [:finished, :keep_running]
}
