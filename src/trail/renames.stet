// Applies the kernel's news to the jobs' belongings, and says where that news may fall short.
import file_details
import system
import ../belongings { Belonging }
import ../places { parent_of }
import ../planner { JobId }
import ../survey { Survey }
import ./lookout { News }
import ./memory { Memory }
import ./moves { Event, Outcome }

pub data Renames {
  outcome: Outcome,
  covered: Set<Text>,        // the folders that nothing has left, except as `outcome` says
  renamed: List<Belonging>,  // the known files under their new names
}

// The jobs' files whose names come up in a move, by name.
fn files_named_in(events: [Event], found: Survey, last_look: Memory) -> Map<Text, Belonging> {
  var names = Set<Text>()
  for event in events {
    if event is :moved(move) { names.extend([move.from, move.to else move.from]) }
  }

  if names.is_empty() { return Map() }
  remembered = last_look.named_where(each => not each.is_folder() and names.has(each.path))
  Map.of(remembered + found.named_files(:writes), file => (file.path, file))
}

// A file may have moved on before the last look could find it under its new name.
fn owners_before(
  events: [Event],
  known: Map<Text, Belonging>,
  last_look: Memory,
) -> Map<Text, JobId> {
  var owners = copy last_look.arrivals
  for event in events {
    if event is :made(name) { _ = owners.swap_remove(name) }
  }

  for path, file in known { owners[path] = file.job }
  owners
}

fn add_arrived_file(edit found: Survey, job: JobId, path: Str) {
  // The name is new, so it may be a link to somebody else's file.
  named = file_details.metadata(system.any_path(path), false) catch e {
    return found.add_blind_spot(e)
  }

  if named is some(file) and found.volume.holds(file) { found.record(job, :writes, path, file) }
}

// Adds to the survey whatever of the jobs' has a new name in the news. This needs no search, and
// even counts a file that came and went between two looks.
pub fn Renames.follow(take news: News, edit found: Survey, last_look: Memory) -> Renames {
  known = files_named_in(news.events, found, last_look)
  owners = owners_before(news.events, known, last_look)
  outcome = moves.outcome_of(news.events, owners, path => found.volume.job_with_folder(path))

  var renamed = List<Belonging>()
  for path, traveler in outcome.arrivals {
    job = traveler.job else continue

    // It's left to the recovery to say whether a job's own folder is still the job's.
    if found.volume.is_a_jobs_own_folder(traveler.first) and not traveler.is_new { continue }
    if found.volume.job_with_folder(path) is none {
      if traveler.is_folder {
        found.add_tree(job, :writes, path)
      } else {
        add_arrived_file(edit found, job, path)
      }
    }

    if known.get(traveler.first) is some(file) { renamed.push(Belonging { ..file, path }) }
  }

  Renames { outcome, covered: take news.covered, renamed }
}

// Whose file or folder has gone to each new name.
pub fn Renames.arrivals(self) -> Map<Text, JobId> {
  Map.of_pairs(@outcome.arrivals.filter_map((name, each) => (name, try each.job)))
}

// Whether the kernel saw this path go out of sight, alone or with a folder above it.
pub fn Renames.has_departed(self, path: Str) -> Bool {
  places.enclosing(path, @outcome.departed) is not none
}

// From any other path, a file that has lost its name was deleted, or has been followed.
pub fn Renames.may_miss_move_from(self, path: Str) -> Bool {
  not @covered.has(parent_of(path) else "") or @has_departed(path)
}
