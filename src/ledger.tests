// These are all sightings of the same file.
fn named(job: JobId, tie: Tie, path: Str, links: Int = 1) -> Sighting {
  Sighting { job, tie, inode: 7, bytes: 100, links, path, is_in_scratch: path.starts_with("/s/") }
}

fn deleted(job: JobId, tie: Tie) -> Sighting { named(job, tie, "/proc/9/fd/3", links: 0) }

const everyone: List<JobId> = [0, 1, 2, 3]

fn accounts(sightings: [Sighting], living: [JobId] = everyone) -> (Int, Int) {
  files = attribute(sightings, Set(), living)
  (held_by(files, 0), held_by(files, 1))
}

fn to_come(sightings: [Sighting], finished: [JobId] = []) -> List<JobScratch> {
  living = everyone.filter(job => not finished.has(job))
  scratch_to_come(attribute(sightings, Set(), living), living)
}

test "a file is charged to its folder's job, or else a writer, or else the first listed" {
  expect accounts([named(0, :writes, "/s/a"), named(1, :in_folder, "/s/a")]) == (0, 100)
  expect accounts([deleted(1, :writes), deleted(0, :reads)]) == (0, 100)
  expect accounts([deleted(1, :reads), deleted(0, :reads), deleted(1, :reads)]) == (100, 0)
}

test "a finished job passes a file on to a living writer, unless it's in its folder" {
  expect accounts([named(0, :writes, "/s/a"), named(1, :writes, "/s/a")], living: [1]) == (0, 100)
  expect accounts([named(0, :writes, "/s/a"), named(1, :reads, "/s/a")], living: [1]) == (100, 0)
  expect accounts([named(0, :in_folder, "/s/a"), named(1, :writes, "/s/a")], living: [1])
    == (100, 0)
}

test "an input is nobody's" { expect accounts([named(0, :reads, "/s/mesh")]) == (0, 0) }

fn scratch_of(job: JobId, sharers: [JobId] = []) -> JobScratch {
  JobScratch { job, scratch: Scratch { bytes: 100, sharers } }
}

test "scratch waits for every job that holds it" {
  sightings = [named(1, :writes, "/s/a"), named(0, :reads, "/s/a")]
  expect to_come(sightings) == [scratch_of(1, sharers: [0])]
  expect to_come(sightings, finished: [0]) == [scratch_of(1)]
}

test "results and leftovers don't come free" {
  expect to_come([named(0, :writes, "/results/a")]) == []
  expect to_come([named(0, :in_folder, "/s/a")], finished: [0]) == []
}

test "a hard-linked file comes free only if all its names are scratch" {
  first = named(0, :in_folder, "/s/a", links: 2)
  expect to_come([first, named(0, :writes, "/s/a", links: 2)]) == []
  expect to_come([first, named(0, :in_folder, "/s/b", links: 2)]) == [scratch_of(0)]
}

test "a file that an outsider holds doesn't come free" {
  expect attribute([deleted(0, :writes)], Set.of([7]), everyone)[0].fate == :held_by_outsider
}

test "a listed file is nobody's unless it's charged to a job" {
  listed = [Listed { inode: 7, bytes: 100, path: "/s/a" }]
  expect nobodys(listed, attribute([named(0, :reads, "/s/a")], Set(), everyone)) == listed
  expect nobodys(listed, attribute([named(0, :writes, "/results/a")], Set(), everyone)) == []
}

test "a file that's nobody's counts once, under its first name" {
  mesh = Listed { inode: 7, bytes: 100, path: "/s/mesh" }
  mesh2 = Listed { ..mesh, path: "/s/mesh2" }
  expect nobodys([mesh, mesh2], []) == [mesh] and nobodys([mesh2, mesh], []) == [mesh]
}

type Few = Int where 0 <= it <= 3

test "the jobs' accounts add up to the space of the distinct files" (holds: List<(Few, Few, Tie)>) {
  sightings =
    holds.map(((job, inode, tie)) => Sighting { ..deleted(job, tie), inode, bytes: 1 << inode })
  var expected = 0
  for (_, inode, _) in holds { expected |= 1 << inode }

  files = attribute(sightings, Set(), everyone)
  expect total(files) == expected
  expect everyone.sum(job => held_by(files, job)) == expected
  expect to_come(sightings).sum(each => each.scratch.bytes) == expected
}
