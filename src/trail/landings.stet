// Tells what only seems to have left a job's folder. The kernel doesn't say where a file went if
// that's a subfolder which is too new to be watched, so this goes by the times that the disk keeps.
import file_details
import system
import ../belongings { Belonging }
import ./moves { Departure }
import ../places { parent_of }
import ../planner { JobId }

// Making a file stamps its folder with the same time. So one that has changed since the last of its
// files was made wasn't just filled with new ones.
fn shows_a_move(folder: Str, files: [Belonging]) -> Bool {
  details = file_details.metadata(system.any_path(folder), false) catch _ { none }
  changed = details?.modified.to_nanos() else return false
  files.all(file => file.birth() is some(birth) and birth < changed)
}

// Leaves out each departure that one of `newcomers` accounts for. Those are the files and folders
// that were first seen just now, in the jobs' unwatched subfolders.
pub fn unaccounted(
  departures: [Departure],
  newcomers: [Belonging],
  appeared: Map<Text, Int>,
) -> List<Departure> {
  // For each job and kind, the earliest event at which each can have landed, latest first.
  var landings = Map<(JobId?, Bool), List<Int>>()
  new_names = Set.of(appeared.keys())
  for folder, files in newcomers.group_by(file => "{parent_of(file.path) else "/"}") {
    if not shows_a_move(folder, files) { continue }
    since = places.enclosing(folder, new_names).map(name => appeared[name]) else 0
    for file in files {
      landings.get_or_insert((file.job, file.is_folder()), []).push(since)
    }
  }

  for _, edit times in landings { times.sort_by(since => -since) }

  var rest = List<Departure>()
  for departure in departures {
    edit times = landings.get_or_insert((departure.traveler.job, departure.traveler.is_folder), [])
    if times.last() is some(since) and since <= departure.at {
      _ = times.pop()
    } else {
      rest.push(departure)
    }
  }

  rest
}
