import ./planner { Space }
import ./samples { SampleJob, snapshot_of, terms_of }

const tower = SampleJob { held: 40, maximum: 38 }

// Takes a look at tower for each size that it holds, and returns its maximum after each.
fn maximums(grace: Space, sizes: [Space]) -> List<Space> {
  var terms = Terms { ..terms_of([tower]), grace }
  sizes.map(held => {
    terms = with_raises(terms, snapshot_of(100, [SampleJob { ..tower, held }]))
    terms.jobs[0].maximum
  })
}

test "a maximum is raised once it's passed, only once, and for good" {
  expect maximums(10, [0, 38, 39, 48, 49, 0, 39]) == [38, 38, 48, 48, 48, 48, 48]
}

test "a job that's first seen past the grace too is still raised" {
  expect maximums(10, [50, 50]) == [48, 48]
}

test "a grace of 0 raises nothing" { expect maximums(0, [40]) == [38] }

test "the largest grace gives the largest maximum" {
  expect maximums(Int.max_value(), [38, 40]) == [38, Int.max_value()]
}

test "only the living jobs that are over are raised, and not what they keep" {
  jobs = [SampleJob { ..tower, keeps: 4 }, SampleJob { ..tower, held: 0 }, tower, tower]
  var snapshot = snapshot_of(100, jobs)
  snapshot.members[3].is_paused = true
  snapshot.members.retain(member => member.job != 2)
  terms = with_raises(Terms { ..terms_of(jobs), grace: 10 }, snapshot)
  expect terms.jobs.map(job => job.maximum) == [48, 38, 38, 48]
  expect terms.jobs.map(job => job.raised_from) == [38, none, none, 38]
  expect terms.jobs[0].keeps == 4
}
