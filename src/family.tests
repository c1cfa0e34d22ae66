// Process 5 is the shell that started the jobs.
fn process(pid: Int, parent: Int, group: Int = 5, session: Int = 5, start_time: Int = 0) -> Entry {
  Entry { id: ProcessId { pid, start_time }, parent, group, session }
}

fn Family.pids(self) -> List<Int> { @members.map(member => member.pid) }

test "a job has its descendants, parents first, and not its shell or its siblings" {
  living = [process(5, 1), process(7, 30), process(10, 5), process(11, 5), process(30, 10)]
  expect Family.of(10, living).pids() == [10, 30, 7]
  expect Family.of(10, living).refreshed(living).pids() == [10, 30, 7]
  expect Family.of(99, living).pids() == []
}

type Few = Int where 0 <= it <= 20
type Births = List<(Few, Few)> where it.size <= 8

// Each birth has its parent's place among the earlier ones, and its own place in the listing.
test "parents come before their children, however /proc lists them" (births: Births) {
  var placed: List<(Int, Entry)> = [(10, process(100, 5, group: 100, session: 100))]
  for at, (parent, place) in births {
    born = process(99 - at, placed[parent % placed.size].1.id.pid, 100, 100, start_time: at + 1)
    placed.push((place, born))
  }

  living = placed.sorted_by(each => each.0).map(each => each.1)
  pids = Family.of(100, living).pids()
  for entry in living {
    at = pids.find(entry.id.pid) else panic("they're all in the job")
    expect not pids[at..].has(entry.parent)
  }
}

test "an orphan stays in its job" {
  family = Family.of(10, [process(10, 5), process(11, 10)])
  expect family.refreshed([process(11, 1), process(12, 11)]).pids() == [11, 12]
}

test "an orphan that was never seen with its parent is found by its group or session" {
  family = Family.of(10, [process(10, 5, group: 10, session: 10)])
  living = [process(11, 1, group: 10), process(12, 1, group: 12, session: 10), process(13, 1)]
  expect family.refreshed(living).pids() == [11, 12]
}

test "a stranger that reuses a member's pid isn't taken for it" {
  family = Family.of(10, [process(10, 5, group: 10)])
  living = [process(10, 5, group: 10, start_time: 99), process(11, 10, group: 10, start_time: 99)]
  expect family.refreshed(living).pids() == []
  expect family.refreshed([]).refreshed(living[1..]).pids() == []
}
