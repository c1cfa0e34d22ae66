import ./samples { SampleJob, snapshot_of, terms_of }

const tower = SampleJob { name: "tower", held: 30, maximum: 40 }
const bridge = SampleJob { name: "bridge", held: 10, maximum: 45 }

fn explained(free: planner.Space, jobs: [SampleJob], listed: [ledger.Listed] = []) -> List<Text> {
  (terms, snapshot) = (terms_of(jobs), host.Snapshot { ..snapshot_of(free, jobs), listed })
  explanation(assessment.assess(terms, snapshot)).lines().map(line => "{line}")
}

test "explains who runs and who waits" {
  expect explained(15, [bridge, tower]) == [
    "Room: 15 B. The disk has 15 B free, less a reserve of 0 B.",
    "Finishing order: tower, bridge.",
    "  bridge: pause. It holds 10 B and may write 35 B more, but only 5 B is spare. After tower there will be 45 B.",
    "  tower: keep running. It holds 30 B and may write 10 B more, which is set aside for it.",
  ]
}

test "says so when there's no order" {
  jobs = [SampleJob { ..bridge, maximum: 99 }, SampleJob { ..tower, stage: :paused }]
  expect explained(15, jobs)[1..] == [
    "NO FINISHING ORDER: no paused job resumes until there's more room or the maximums are lower.",
    "Short by 44 B: with that much more room there would be an order.",
    "  bridge: pause. It holds 10 B and may write 89 B more, but the most room in sight is 45 B.",
    "  tower: keep paused. It holds 30 B and may write 10 B more, but there's no order in which all the jobs can finish.",
  ]
}

test "with no order, each job that fits in the present room is told so" {
  job = SampleJob { held: 0, maximum: 40, keeps: 30, stage: :paused }
  lines = explained(60, [job, job])
  expect lines[2].starts_with("Short by 10 B:")
  expect lines[each(3, 4)]
    == "  job: keep paused. It holds 0 B and may write 40 B more, but there's no order in which all the jobs can finish. It keeps up to 30 B."
}

test "the most room in sight isn't lessened by a job that keeps more than it frees" {
  jobs = [
    SampleJob { held: 0, maximum: 10, keeps: 10 },
    SampleJob { held: 30, maximum: 45, keeps: 2 },
    SampleJob { held: 0, maximum: 99 },
  ]

  expect explained(20, jobs)[5].ends_with("but the most room in sight is 48 B.")
}

test "a shortage is rounded up in its last digit" {
  expect size_rounded_up(1023) == "1023 B" and size_rounded_up(1024) == "1.0 KiB"
  expect size_rounded_up(1025) == "1.1 KiB"
  expect size_rounded_up((1 << 20) - 103) == "1023.9 KiB"
  expect size_rounded_up((1 << 20) - each(102, 0)) == "1.0 MiB"
  expect size_rounded_up((1 << 20) + 1) == "1.1 MiB"
  expect size_rounded_up(3 << 29) == "1.5 GiB" and size_rounded_up((3 << 29) + 1) == "1.6 GiB"
}

test "a shortage can be more than any size that can be stated" {
  job = SampleJob { held: 0, maximum: Int.max_value(), keeps: Int.max_value() }
  expect explained(0, [job, job, job])[2].starts_with("Short by 24.0 EiB:")
}

test "explains the jobs that have no place in the order" {
  expect explained(15, [SampleJob { ..bridge, held: 47 }, SampleJob { ..tower, stage: :gone }])[1..]
    == [
      "No job is waiting for room.",
      "  bridge: pause. It is 2 B OVER ITS MAXIMUM of 45 B, and needs a new one.",
      "  tower: finished. It left 0 B behind.",
    ]
}

test "a living job's line ends with what it keeps" {
  jobs = [SampleJob { ..bridge, held: 47, keeps: 5 }, SampleJob { ..tower, keeps: 0 }]
  expect explained(15, jobs)[2..] == [
    "  bridge: pause. It is 2 B OVER ITS MAXIMUM of 45 B, and needs a new one. It keeps up to 5 B.",
    "  tower: keep running. It holds 30 B and may write 10 B more, which is set aside for it. It keeps up to 0 B.",
  ]
}

test "a living job's line tells of a raise, just before what it keeps" {
  jobs = [tower, SampleJob { ..bridge, held: 47, keeps: 5 }, SampleJob { ..tower, stage: :gone }]
  var terms = terms_of(jobs)
  for edit job in terms.jobs { job.raised_from = job.maximum - 12 }
  snapshot = snapshot_of(15, jobs)
  expect explanation(assessment.assess(terms, snapshot)).lines()[2..] == [
    "  tower: keep running. It holds 30 B and may write 10 B more, which is set aside for it. Its maximum was raised from 28 B to 40 B.",
    "  bridge: pause. It is 2 B OVER ITS MAXIMUM of 45 B, and needs a new one. Its maximum was raised from 33 B to 45 B. It keeps up to 5 B.",
    "  tower: finished. It left 0 B behind.",
  ]
}

test "a job that would fit in what's left spare is told that it keeps too much" {
  jobs = [
    SampleJob { name: "bridge", held: 0, maximum: 10 },
    SampleJob { name: "tower", held: 0, maximum: 52 },
    SampleJob { name: "school", held: 0, maximum: 22, keeps: 12 },
  ]

  expect explained(60, jobs)[3..] == [
    "  tower: pause. It holds 0 B and may write 52 B more, but only 50 B is spare. After bridge there will be 60 B.",
    "  school: pause. It holds 0 B and may write 22 B more, but what it keeps would leave the others no finishing order. It keeps up to 12 B.",
  ]
}

test "a finished job's line says if it left more than was stated" {
  expect explained(15, [SampleJob { ..tower, keeps: 12, stage: :gone }])[2]
    == "  tower: finished. It left 0 B behind."
  expect leavings(14, 12) == "It left 14 B behind, 2 B MORE THAN STATED."
  expect leavings(14, 0) == "It left 14 B behind, 14 B MORE THAN STATED."
  expect leavings(14, 14) == "It left 14 B behind."
  expect leavings(14, none) == "It left 14 B behind."
}

fn listed(inode: Int, bytes: planner.Space, path: Str) -> ledger.Listed {
  ledger.Listed { inode, bytes, path }
}

test "says how much is nobody's, and names the first of the largest files" {
  files = [listed(5, 4, "/s/z"), listed(6, 1, "/s/a"), listed(7, 4, "/s/n"), listed(5, 4, "/s/m")]
  expect explained(15, [tower], each(files, files.reversed()))[..3] == [
    "Room: 15 B. The disk has 15 B free, less a reserve of 0 B.",
    "Nobody's: 9 B in the scratch folder, which isn't expected to come free. The largest file is /s/m.",
    "Finishing order: tower.",
  ]
}

test "says nothing of files that take no space, or that are a job's" {
  expect explained(15, [tower], [listed(5, 0, "/s/empty"), listed(0, 30, "/s/towers")])
    == explained(15, [tower])
}

test "the name of a file that's nobody's can't start a line" {
  expect explained(15, [tower], [listed(5, 1, "/s/a\nb")])[2] == "Finishing order: tower."
}

test "names the jobs that have no folder, as they were listed" {
  var terms = terms_of([tower, SampleJob { ..tower, name: "school" }, bridge])
  terms.jobs[1].has_folder = true
  expect folder_warning(terms)
    == "No --folder for tower, bridge: a file that's closed between looks can't be charged to its job.\n"

  for edit job in terms.jobs { job.has_folder = true }
  expect folder_warning(terms) == ""
}

test "lists the largest files first, and a name can't start a line" {
  terms = terms_of([bridge, tower])
  var snapshot = snapshot_of(15, [bridge, tower])
  snapshot.sightings[0].path = "/results/a\nb"
  snapshot.sightings[0].links = 1
  listing = largest_files(assessment.assess(terms, snapshot))
  expect listing.lines().size == 3
  expect listing.lines()[1] == "        30 B  tower  /proc/101/fd/3 (deleted): freed after tower"
  expect listing.ends_with("b: stays, as it has a name outside the scratch folder\n")
}
