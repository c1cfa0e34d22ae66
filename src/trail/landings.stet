// Tells what only seems to have left a job's folder. The kernel doesn't say where a file went if
// that's a subfolder which is too new to be watched, so this goes by the times that the disk keeps.
import file_details
import system
import ../belongings { Belonging }
import ../places { parent_of }
import ../planner { JobId }
import ../search { Missing }
import ../survey { Survey }
import ./memory { Memory }
import ./moves { Departure }
import ./renames { Renames }

// The departures of the jobs' files and folders that no look saw, and that didn't land like that.
pub fn unaccounted(
  found: Survey,
  renames: Renames,
  last_look: Memory,
  missing: [Missing],
) -> List<Departure> {
  unseen = unseen_among(renames.outcome.departures, last_look, missing)
  if unseen.is_empty() { return [] }
  newcomers = find_newcomers(found, renames, last_look, missing)
  without_landings(unseen, newcomers, renames.outcome.appeared)
}

fn unseen_among(departures: [Departure], last_look: Memory, missing: [Missing]) -> List<Departure> {
  if departures.is_empty() { return [] }

  var seen_before = Set.of(last_look.written_paths()), seen_just_now = Set<Text>()
  for each in missing {
    edit names = if each.seen_by > last_look.ended { seen_just_now } else { seen_before }
    names.add(each.belonging.path)
  }

  // Several files may have left under one name, and each sighting stands for just one of them.
  var unseen = List<Departure>()
  for departure in departures {
    traveler = departure.traveler
    edit names = if traveler.is_new { seen_just_now } else { seen_before }
    was_seen = names.swap_remove(traveler.first)
    if traveler.job is not none and not was_seen { unseen.push(departure) }
  }

  unseen
}

// What this look is the first to see, in the jobs' subfolders that weren't watched.
fn find_newcomers(
  found: Survey,
  renames: Renames,
  last_look: Memory,
  missing: [Missing],
) -> List<Belonging> {
  familiar = Set.of(last_look.named_where(each => renames.may_miss_move_from(each.path)))
  moved = Set.of(missing.map(each => each.belonging.inode))
  unwatched = Set.of(found.folders_walked.filter_map(folder => {
    was_watched = renames.covered.has(folder.path) or moved.has(folder.inode)
    if was_watched { none } else { folder.path }
  }))

  (found.named_files(:in_folder) + found.folders_walked).filter(each => {
    unwatched.has(parent_of(each.path) else "")
      and not familiar.has(each)
      and not moved.has(each.inode)
  })
}

// Making a file stamps its folder with the same time. So one that has changed since the last of its
// files was made wasn't just filled with new ones.
fn shows_a_move(folder: Str, files: [Belonging]) -> Bool {
  details = file_details.metadata(system.any_path(folder), false) catch _ { none }
  changed = details?.modified.to_nanos() else return false
  files.all(file => file.birth() is some(birth) and birth < changed)
}

// Leaves out each departure that one of `newcomers` accounts for.
fn without_landings(
  departures: [Departure],
  newcomers: [Belonging],
  appeared: Map<Text, Int>,
) -> List<Departure> {
  // For each job and kind, the earliest event at which each can have landed, latest first.
  var landings = Map<(JobId?, Bool), List<Int>>()
  new_names = Set.of(appeared.keys())
  for folder, files in newcomers.group_by(file => "{parent_of(file.path) else "/"}") {
    if not shows_a_move(folder, files) { continue }
    since = places.enclosing(folder, new_names).map(name => appeared[name]) else 0
    for file in files {
      landings.get_or_insert((file.job, file.is_folder()), []).push(since)
    }
  }

  for _, edit times in landings { times.sort_by(since => -since) }

  var rest = List<Departure>()
  for departure in departures {
    edit times = landings.get_or_insert((departure.traveler.job, departure.traveler.is_folder), [])
    if times.last() is some(since) and since <= departure.at {
      _ = times.pop()
    } else {
      rest.push(departure)
    }
  }

  rest
}
