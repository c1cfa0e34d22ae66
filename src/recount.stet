// Makes sure of a job that seems to be over its maximum. A look takes time, so it can add up files
// that the job held one after another. But a file that's as large again after all the others were
// first measured was there together with them.
import system
import unix { Metadata }
import ./belongings { Belonging }
import ./ledger { Inode, Sighting }
import ./planner { JobId, Space }
import ./search { Missing }
import ./survey { Reading }
import ./volume { Volume, allocated }

// Files that are emptied and filled in turn can all be found full twice, so those that are changing
// are measured this many times, in quick succession.
const most_passes = 4

fn adds_to_total(seen: Sighting) -> Bool { seen.bytes > 0 and seen.is_chargeable() }

// Returns none if neither its link nor its name leads to the file any more.
fn file_now(reading: Reading, volume: Volume) -> Metadata? {
  seen = reading.seen
  if reading.link is some(link) {
    held = volume.file_at(link) catch _ { none }  // A process that's exiting denies access.
    if held?.inode == seen.inode { return held }
    if seen.links == 0 { return none }
  }

  named = volume.file_at(system.any_path(seen.path))
  if named?.inode == seen.inode { named } else { none }
}

// Takes over the readings of a finished survey.
pub data Recount {
  volume: Volume,
  began: Moment,  // when the survey did
  readings: List<Reading>,
  maximums: Map<JobId, Space>,  // of the living jobs
}

fn Recount.jobs_over(self) -> Set<JobId> {
  var largest = Map<(JobId, Inode), Space>(), totals = Map<JobId, Space>()
  for reading in @readings {
    seen = reading.seen
    if not adds_to_total(seen) { continue }
    edit counted = largest.get_or_insert((seen.job, seen.inode), 0)
    totals.get_or_insert(seen.job, 0) += max(seen.bytes - counted, 0)
    counted = max(counted, seen.bytes)
  }

  totals.retain((job, total) => @maximums.get(job) is some(maximum) and total > maximum)
  Set.of(totals.keys())
}

// Lowers each file of the jobs that seem to be over to the least that it's measured at. Returns the
// positions of the readings whose files are no longer where they were.
fn Recount.measure_again(edit self) -> List<Int> {
  over = @jobs_over()
  if over.is_empty() { return [] }

  var changing = List<Int>(), missing = List<Int>()
  for at, reading in @readings {
    if adds_to_total(reading.seen) and over.has(reading.seen.job) { changing.push(at) }
  }

  for _ in 0..most_passes {
    for at in replace(edit changing, []) {
      edit reading = @readings[at]

      // One that can't be looked up, as when its path is too long, counts as it was measured.
      file = (file_now(reading, @volume) catch _ { continue }) else {
        missing.push(at)
        continue
      }

      reading.seen.bytes = min(reading.seen.bytes, allocated(file))
      if file.changed != reading.changed { changing.push(at) }
      reading.changed = file.changed
    }
  }

  missing
}

// Gives the readings at `positions` their files' new names. Returns whether it found any.
fn Recount.search_for(edit self, positions: [Int]) -> Bool {
  named = positions.map(at => @readings[at].seen).filter(seen => seen.links > 0)
  missing = named.map(seen => Missing { belonging: Belonging.of(seen), seen_by: @began })
  new_paths = Map.of(search.find_nearby(@volume, missing), file => (file.inode, file.path))
  for at in positions {
    edit seen = @readings[at].seen
    path = new_paths.get(seen.inode) else continue

    // A file that has gone to another job's folder is now that job's.
    seen.job = @volume.job_with_folder(path) else seen.job
    seen.is_in_scratch = @volume.is_scratch(path)
    seen.path = path
  }

  not new_paths.is_empty()
}

// `dropped` has the files that weren't found again, by the names that they were seen under.
pub data Confirmed { sightings: List<Sighting> = [], dropped: Map<Text, Inode> = Map() }

pub fn Recount.confirm(take self) -> Confirmed {
  var missing = @measure_again()

  // A file that has only been moved still takes its room.
  if @search_for(missing) { missing = @measure_again() }

  var confirmed = Confirmed {}
  for _, at in reverse missing.sorted() {
    seen = @readings.swap_remove(at).seen
    confirmed.dropped[seen.path] = seen.inode
  }

  confirmed.sightings.reserve(@readings.size)
  for reading in take @readings { confirmed.sightings.push(take reading.seen) }
  confirmed
}
