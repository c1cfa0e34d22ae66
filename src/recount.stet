// Makes sure of a job that seems to be over its maximum. A look takes time, so it can add up files
// that the job held one after another. But a file that's as large again after all the others were
// first measured was there together with them.
import ./ledger { Inode, Listed }
import ./planner { JobId, Space }
import ./search { Missing }
import ./survey { OwnedFile, Reading, Survey }
import ./volume { allocated }

// Files that are emptied and filled in turn can all be found full twice, so those that are changing
// are measured this many times, in quick succession.
const most_passes = 4

fn readings_of_jobs_over(maximums: Map<JobId, Space>, found: Survey) -> List<Reading> {
  var largest = Map<(JobId, Inode), Space>(), totals = Map<JobId, Space>()
  for reading in found.readings {
    seen = found.sightings[reading.sighting]
    edit counted = largest.get_or_insert((seen.job, seen.inode), 0)
    totals.get_or_insert(seen.job, 0) += max(seen.bytes - counted, 0)
    counted = max(counted, seen.bytes)
  }

  totals.retain((job, total) => maximums.get(job) is some(maximum) and total > maximum)
  found.readings.filter(reading => totals.has(found.sightings[reading.sighting].job))
}

// Lowers each file of the jobs that seem to be over to the least that it's measured at. Returns the
// positions of the sightings whose files are no longer where they were.
fn measure_again(edit found: Survey, maximums: Map<JobId, Space>) -> List<Int> {
  var changing = readings_of_jobs_over(maximums, found), gone = List<Int>()
  for _ in 0..most_passes {
    for reading in replace(edit changing, []) {
      // One that can't be looked up, as when its path is too long, counts as it was measured.
      file = (found.file_now(reading) catch _ { continue }) else {
        gone.push(reading.sighting)
        continue
      }

      edit bytes = found.sightings[reading.sighting].bytes
      bytes = min(bytes, allocated(file))
      if file.changed != reading.changed {
        changing.push(Reading { ..reading, changed: file.changed })
      }
    }
  }

  gone
}

// `maximums` has those of the living jobs. A file that has gone is taken out of `listed` too, where
// it would seem to be nobody's.
pub fn confirm_excess(edit found: Survey, edit listed: List<Listed>, maximums: Map<JobId, Space>) {
  var gone = measure_again(edit found, maximums)

  // A file that has only been moved still takes its room.
  named = gone.map(at => OwnedFile.of(found.sightings[at])).filter(file => file.links > 0)
  missing = named.map(file => Missing { file, seen_by: found.began })
  new_paths = Map.of(search.find_nearby(found.volume, missing), file => (file.inode, file.path))
  if not new_paths.is_empty() {
    for at in gone {
      if new_paths.get(found.sightings[at].inode) is some(path) { found.move_sighting(at, path) }
    }

    gone = measure_again(edit found, maximums)
  }

  var dropped = Map<Text, Inode>()
  for _, at in reverse gone.sorted() {
    seen = found.sightings.swap_remove(at)
    dropped[seen.path] = seen.inode
  }

  found.readings.clear()  // Their positions no longer hold.
  listed.retain(name => dropped.get(name.path) != name.inode)
}
