// Works out which of the jobs' belongings are missing, and adds those that a search finds.
import ../belongings { Belonging }
import ../places
import ../search { Missing }
import ../survey { Survey }
import ../volume { Volume }
import ./memory { Memory }
import ./renames { Renames }

// A folder is only searched for if it's known to have moved, since it gives its job every file.
fn is_missing(belonging: Belonging, renames: Renames, volume: Volume) -> Bool {
  may_have_moved = match belonging.kind {
    :file(_) => renames.may_miss_move_from(belonging.path)
    :folder => renames.has_departed(belonging.path)
  }

  may_have_moved and belonging.has_lost_name(volume)
}

// Lists each once, whether it was seen earlier in this look, was seen at the last, or is `sought`
// from before that. The oldest of those says when it was known to exist.
pub fn list_missing(
  found: Survey,
  renames: Renames,
  last_look: Memory,
  sought: [Missing],
) -> List<Missing> {
  var all = List<Missing>()
  now = Clock.now()
  for reading in found.readings {
    seen = reading.seen
    if seen.is_chargeable() and seen.links > 0 and renames.may_miss_move_from(seen.path) {
      belonging = Belonging.of(seen)
      if belonging.has_lost_name(found.volume) { all.push(Missing { belonging, seen_by: now }) }
    }
  }

  for belonging in found.folders_walked {
    if is_missing(belonging, renames, found.volume) {
      all.push(Missing { belonging, seen_by: now })
    }
  }

  for belonging in last_look.named_where(each => is_missing(each, renames, found.volume)) {
    all.push(Missing { belonging, seen_by: last_look.ended })
  }

  all.append(sought.filter(each => each.belonging.has_lost_name(found.volume)))
  Map.of(all, each => (each.belonging, each)).values()
}

// Leaves out what this look has found under other names.
fn still_missing(missing: [Missing], found: Survey) -> List<Missing> {
  if missing.is_empty() { return [] }
  outdated = Set.of(missing.map(each => each.belonging))
  var placed = Set.of(found.readings.filter_map(reading => {
    seen = reading.seen
    if seen.is_chargeable() and not outdated.has(Belonging.of(seen)) { seen.inode } else { none }
  }))

  for folder in found.folders_walked {
    if not outdated.has(folder) { placed.add(folder.inode) }
  }

  missing.filter(each => not placed.has(each.belonging.inode))
}

// All that's in a folder is its job's.
fn add_recovered(edit found: Survey, recovered: [Belonging], missing: [Missing]) {
  files = recovered.filter(each => not each.is_folder())
  for file in files { memory.add_by_name(edit found, file) }

  // A job's own folder stops being its own when it's renamed, unless its files go with it.
  own = missing.filter(each => found.volume.is_a_jobs_own_folder(each.belonging.path))
  var walked = Set<Text>()
  for folder in recovered {
    if not folder.is_folder() or places.enclosing(folder.path, walked) is not none { continue }
    if own.any(each => each.belonging.inode == folder.inode)
        and not files.any(file => places.is_within(file.path, folder.path)) {
      continue
    }

    found.add_tree(folder.job, :writes, folder.path)
    walked.add(folder.path)
  }
}

// Searches for what's missing, and adds what it finds to the survey. Returns the rest.
pub fn recover(edit found: Survey, missing: [Missing]) -> List<Missing> {
  wanted = still_missing(missing, found)
  add_recovered(edit found, search.find_nearby(found.volume, wanted), wanted)
  still_missing(missing, found)
}
