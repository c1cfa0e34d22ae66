import ./samples { SampleJob, snapshot_of, terms_of }

const tower = SampleJob { name: "tower", held: 30, maximum: 40 }
const bridge = SampleJob { name: "bridge", held: 10, maximum: 45 }

fn explained(free: planner.Space, jobs: [SampleJob]) -> List<Text> {
  (terms, snapshot) = (terms_of(jobs), snapshot_of(free, jobs))
  explanation(terms, snapshot, assessment.assess(terms, snapshot)).lines().map(line => "{line}")
}

test "explains who runs and who waits" {
  expect explained(15, [bridge, tower]) == [
    "Room: 15 B. The disk has 15 B free, less a reserve of 0 B.",
    "Finishing order: tower, bridge.",
    "  bridge: pause. It holds 10 B and may write 35 B more, but only 5 B is spare. After tower there will be 45 B.",
    "  tower: keep running. It holds 30 B and may write 10 B more, which is set aside for it.",
  ]
}

test "says so when there's no order" {
  jobs = [SampleJob { ..bridge, maximum: 99 }, SampleJob { ..tower, stage: :paused }]
  expect explained(15, jobs)[1..] == [
    "NO FINISHING ORDER: no paused job resumes until there's more room or the maximums are lower.",
    "  bridge: pause. It holds 10 B and may write 89 B more, but the most room in sight is 45 B.",
    "  tower: keep paused. It holds 30 B and may write 10 B more, but there's no order in which all the jobs can finish.",
  ]
}

test "explains the jobs that have no place in the order" {
  expect explained(15, [SampleJob { ..bridge, held: 47 }, SampleJob { ..tower, stage: :gone }])[1..]
    == [
      "No job is waiting for room.",
      "  bridge: pause. It is 2 B OVER ITS MAXIMUM of 45 B, and needs a new one.",
      "  tower: finished. It left 0 B behind.",
    ]
}

test "lists the largest files first, and a name can't start a line" {
  terms = terms_of([bridge, tower])
  var snapshot = snapshot_of(15, [bridge, tower])
  snapshot.sightings[0].path = "/results/a\nb"
  snapshot.sightings[0].links = 1
  listing = largest_files(terms, assessment.assess(terms, snapshot))
  expect listing.lines().size == 3
  expect listing.lines()[1] == "        30 B  tower  /proc/101/fd/3 (deleted): freed after tower"
  expect listing.ends_with("b: stays, as it has a name outside the scratch folder\n")
}
