import ./host { Snapshot }
import ./planner { Space }
import ./samples { SampleJob, snapshot_of, terms_of }

const tower = SampleJob { held: 40, maximum: 38 }

fn with_raises(terms: Terms, snapshot: Snapshot) -> Terms {
  make_raises(terms, Accounts.of(snapshot)).terms
}

// Takes a look at tower for each size that it holds, and returns its maximum after each.
fn maximums(grace: Space, sizes: [Space]) -> List<Space> {
  var terms = Terms { ..terms_of([tower]), grace }
  sizes.map(held => {
    terms = with_raises(terms, snapshot_of(Int.max_value() - held, [SampleJob { ..tower, held }]))
    terms.jobs[0].maximum
  })
}

test "a maximum is raised once it's passed, only once, and for good" {
  expect maximums(10, [0, 38, 39, 48, 49, 0, 39]) == [38, 38, 48, 48, 48, 48, 48]
}

test "a job that's first seen past the grace too is still raised" {
  expect maximums(10, [50, 50]) == [48, 48]
}

test "a grace of 0 raises nothing" { expect maximums(0, [40]) == [38] }

test "the largest grace gives the largest maximum" {
  expect maximums(Int.max_value(), [38, 40]) == [38, Int.max_value()]
}

test "only the living jobs that are over are raised, and not what they keep" {
  jobs = [SampleJob { ..tower, keeps: 4 }, SampleJob { ..tower, held: 0 }, tower, tower]
  var snapshot = snapshot_of(100, jobs)
  snapshot.members[3].is_paused = true
  snapshot.members.retain(member => member.job != 2)
  terms = with_raises(Terms { ..terms_of(jobs), grace: 10 }, snapshot)
  expect terms.jobs.map(job => job.maximum) == [48, 38, 38, 48]
  expect terms.jobs.map(job => job.raised_from) == [38, none, none, 38]
  expect terms.jobs[0].keeps == 4
}

fn maximums_in(free: Space, jobs: [SampleJob]) -> List<Space> {
  with_raises(Terms { ..terms_of(jobs), grace: 10 }, snapshot_of(free, jobs)).maximums()
}

test "a raise is withheld only if there's an order without it, and none with it" {
  expect maximums_in(7, [tower, SampleJob { held: 0, maximum: 7 }]) == [38, 7]
  expect maximums_in(8, [tower, SampleJob { held: 0, maximum: 7 }]) == [48, 7]
  expect maximums_in(7, [tower, SampleJob { held: 0, maximum: 8 }]) == [48, 8]
}

test "raises are all made if that leaves an order, though the first alone wouldn't" {
  expect maximums_in(3, [tower, SampleJob { ..tower, held: 46 }]) == [48, 48]
}

// Each job is over by its entry in `excesses`, and gives back 3 when it ends. There's room for 2.
fn which_are_raised(excesses: [Space]) -> List<Bool> {
  jobs = excesses.map(_ => SampleJob { held: 3, maximum: 3 })
  var snapshot = snapshot_of(2, jobs)
  for job, bytes in excesses {
    snapshot.sightings.push(ledger.Sighting {
      ..snapshot.sightings[job],
      inode: 10 + job,
      bytes,
      links: 1,
    })
  }

  with_raises(Terms { ..terms_of(jobs), grace: 10 }, snapshot).jobs.map(job => job.maximum == 13)
}

test "otherwise each is judged with those that were made before it" {
  expect which_are_raised([8, 5, 1]) == [true, true, false]
  expect which_are_raised([5, 8, 1]) == [false, true, false]
}
