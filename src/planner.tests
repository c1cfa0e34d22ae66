fn own(bytes: Space) -> List<Scratch> { [Scratch { bytes }] }

test "the job that fits goes first, and its scratch lets the next one finish" {
  jobs: List<Job> = [
    Job { need: 50 },
    Job { need: 10, scratch: own(20) },
    Job { need: 30, scratch: own(20) },
  ]
  expect decide(Outlook { room: 10, jobs })
    == Plan { order: [1, 2, 0], is_workable: true, runners: [1] }
}

test "a running job isn't paused for one that needs less" {
  jobs: List<Job> = [Job { need: 5, is_paused: true }, Job { need: 8 }]
  expect decide(Outlook { room: 10, jobs }).runners == [1]
  expect decide(Outlook { room: 13, jobs }).runners == [1, 0]
}

test "a shared file isn't free until both of its holders have finished" {
  jobs: List<Job> = [
    Job { need: 5, scratch: [Scratch { bytes: 90, sharers: [1] }] },
    Job { need: 20 },
  ]
  expect decide(Outlook { room: 10, jobs }) == Plan { order: [0], is_workable: false, runners: [0] }
}

test "with no order, a paused job stays paused though it would fit" {
  jobs: List<Job> = [Job { need: 5, is_paused: true }, Job { need: 20 }]
  expect decide(Outlook { room: 10, jobs }).runners == []
}

test "an overdraft is paid off before the next job gets any room" {
  jobs: List<Job> = [Job { need: 0, scratch: own(10) }, Job { need: 6 }]
  expect decide(Outlook { room: -4, jobs })
    == Plan { order: [0, 1], is_workable: true, runners: [0] }
  expect not decide(Outlook { room: -5, jobs }).is_workable
}

type Small = Int where 0 <= it <= 12
data Sample { held: Small, need: Small, is_paused: Bool }
type Samples = List<Sample> where it.size <= 6

// Tries every order, letting each job grow to its maximum and then remove all that it has.
fn some_order_works(free: Int, jobs: [Sample]) -> Bool {
  for at, job in jobs {
    at_peak = free - job.need
    if at_peak >= 0
        and some_order_works(at_peak + job.held + job.need, jobs[..at] + jobs[at + 1..]) {
      return true
    }
  }

  jobs.is_empty()
}

test "agrees with trying every order" (room: Small, samples: Samples) {
  var outlook = Outlook { room, jobs: [] }
  for sample in samples {
    outlook.jobs.push(Job {
      need: sample.need,
      is_paused: sample.is_paused,
      scratch: own(sample.held),
    })
  }

  expect decide(outlook).is_workable == some_order_works(room, samples)
}

fn keeper(need: Space, keeps: Space) -> Job { Job { need, results_to_come: keeps } }

test "each place goes to the preferred job after which the rest can still finish" {
  jobs: List<Job> = [keeper(50, 10), keeper(30, 20), keeper(40, 5)]
  expect decide(Outlook { room: 55, jobs })
    == Plan { order: [2, 0, 1], is_workable: true, runners: [2] }
  expect decide(Outlook { room: each(54, 50), jobs })
    == Plan { order: [0, 2, 1], is_workable: true, runners: [0] }
  expect decide(Outlook { room: 49, jobs }) == Plan { order: [1], is_workable: false, runners: [1] }
}

// Job 2 gives back the most, but the first two have to free their file before it goes.
fn sharing_jobs(small_ones: Int) -> List<Job> {
  first = Job { ..keeper(20, 20), scratch: [Scratch { bytes: 900, sharers: [1] }] }
  var jobs: List<Job> = [first, keeper(20, 20), keeper(10, 5)]
  jobs.grow_by(small_ones, keeper(1, 1))
  jobs
}

test "an order that needs a shared file is found among ten jobs that keep results" {
  jobs = sharing_jobs(small_ones: 7) + List.filled(5, Job { need: 500 })
  plan = decide(Outlook { room: 40, jobs })
  expect plan.is_workable and plan.order[..2] == [0, 1]
  expect not decide(Outlook { room: 39, jobs }).is_workable
}
