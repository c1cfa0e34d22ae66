// Keeps a job's files its own from one look to the next, when they're closed, renamed or deleted.
import ./belongings { Belonging }
import ./trail/landings
import ./trail/lookout { Lookout }
import ./trail/memory { Memory }
import ./trail/moves { Departure, Event, Outcome }
import ./places { parent_of }
import ./planner { JobId }
import ./search { Missing }
import ./survey { Survey }

// A file can be moved again while it's being searched for.
const most_searches = 3

data Stray { missing: Missing, searches: Int }

data Losses { first: Text, count: Int = 0 }

fn Losses.describe(self) -> Text {
  others: Text = if @count > 1 { " and {@count - 1} more" } else { "" }
  "{@first}{others}: lost from sight in a rename"
}

pub type Trail {
  lookout: Lookout,
  last_look: Memory = Memory.new(),
  strays: List<Stray> = [],  // files that left, and that the next look searches for again
  losses: Map<JobId, Losses> = Map(),
}

pub fn Trail.new() -> Trail { Trail { lookout: Lookout.new() } }

// This comes before any other file is measured.
pub fn Trail.recall(self, edit found: Survey) { @last_look.add_written_files(edit found) }

fn Trail.watch_folders_of(edit self, files: [Belonging]) {
  for file in files {
    if parent_of(file.path) is some(folder) { @lookout.add(folder) }
  }
}

fn Trail.watch_all(edit self, found: Survey) {
  for folder in found.folders_walked { @lookout.add(folder.path) }
  @watch_folders_of(found.named_files(:writes))
}

// The jobs' files whose names come up in a move, by name.
fn Trail.files_named_in(self, events: [Event], found: Survey) -> Map<Text, Belonging> {
  var names = Set<Text>()
  for event in events {
    if event is :moved(move) { names.extend([move.from, move.to else move.from]) }
  }

  if names.is_empty() { return Map() }
  candidates = @last_look.named_where(file => not file.is_folder() and names.has(file.path))
    + found.named_files(:writes)
  Map.of(candidates, file => (file.path, file))
}

// A file may have moved on before the last look could find it under its new name.
fn Trail.owners(self, events: [Event], known: Map<Text, Belonging>) -> Map<Text, JobId> {
  var owners = copy @last_look.arrivals
  for event in events {
    if event is :made(name) { _ = owners.swap_remove(name) }
  }

  for path, file in known { owners[path] = file.job }
  owners
}

fn is_a_jobs_own_folder(path: Str, found: Survey) -> Bool {
  found.volume.job_folders.any(folder => folder.real_path == path)
}

// This needs no search, and even counts a file that came and went between two looks. Returns the
// known files under their new names, which they may have left again by now.
fn add_renamed(
  edit found: Survey,
  outcome: Outcome,
  known: Map<Text, Belonging>,
) -> List<Belonging> {
  var renamed = List<Belonging>()
  for path, traveler in outcome.arrivals {
    job = traveler.job else continue
    if is_a_jobs_own_folder(traveler.first, found) and not traveler.is_new { continue }
    if found.volume.job_with_folder(path) is none {
      if traveler.is_folder {
        found.add_tree(job, :writes, path)
      } else {
        found.add_named_file(job, path)
      }
    }

    if known.get(traveler.first) is some(file) { renamed.push(Belonging { ..file, path }) }
  }

  renamed
}

// Adds what a search has found. All that's in a folder is its job's.
fn add_recovered(edit found: Survey, recovered: [Belonging], missing: [Missing]) {
  files = recovered.filter(each => not each.is_folder())
  for file in files { memory.add_by_name(edit found, file) }

  // A job's own folder stops being its own when it's renamed, unless its files go with it.
  own = missing.filter(each => is_a_jobs_own_folder(each.belonging.path, found))
  var walked = Set<Text>()
  for folder in recovered {
    if not folder.is_folder() or places.enclosing(folder.path, walked) is not none { continue }
    if own.any(each => each.belonging.inode == folder.inode)
        and not files.any(file => places.is_within(file.path, folder.path)) {
      continue
    }

    found.add_tree(folder.job, :writes, folder.path)
    walked.add(folder.path)
  }
}

// Where a file may have gone from unseen. Anywhere else, one that's gone was deleted or followed.
data Doubts { departed: Set<Text>, covered: Set<Text> }

fn Doubts.departure_of(self, path: Str) -> Text? { places.enclosing(path, @departed) }

fn Doubts.include(self, path: Str) -> Bool {
  not @covered.has(parent_of(path) else "") or @departure_of(path) is not none
}

// A folder is only searched for if it's known to have moved, since it gives its job every file.
fn Doubts.is_gone(self, belonging: Belonging, found: Survey) -> Bool {
  may_have_moved = match belonging.kind {
    :file(_) => @include(belonging.path)
    :folder => @departure_of(belonging.path) is not none
  }

  may_have_moved and belonging.has_lost_name(found.volume)
}

// Returns the files that have lost their names, each with a time by which it was known to exist.
fn Trail.gone_files(self, found: Survey, doubts: Doubts) -> Map<Belonging, Moment> {
  var gone = Map<Belonging, Moment>()
  now = Clock.now()
  for reading in found.readings {
    seen = reading.seen
    if not seen.is_chargeable() or seen.links == 0 or not doubts.include(seen.path) { continue }
    file = Belonging.of(seen)
    if file.has_lost_name(found.volume) { gone[file] = now }
  }

  for folder in found.folders_walked {
    if doubts.is_gone(folder, found) { gone[folder] = now }
  }

  for each in @last_look.named_where(one => doubts.is_gone(one, found)) {
    gone[each] = @last_look.ended
  }

  for stray in @strays {
    if stray.missing.belonging.has_lost_name(found.volume) {
      gone[stray.missing.belonging] = stray.missing.seen_by
    }
  }

  gone
}

// Leaves out the files that this look has found under other names.
fn still_missing(gone: Map<Belonging, Moment>, found: Survey) -> List<Missing> {
  if gone.is_empty() { return [] }
  var placed = Set.of(found.readings.filter_map(reading => {
    seen = reading.seen
    if seen.is_chargeable() and not gone.has(Belonging.of(seen)) { seen.inode } else { none }
  }))

  for folder in found.folders_walked {
    if not gone.has(folder) { placed.add(folder.inode) }
  }

  gone.filter_map((file, seen_by) => if placed.has(file.inode) {
    none
  } else {
    Missing { belonging: file, seen_by }
  })
}

// Keeps each file that left, as far as the kernel said, and that the search didn't find.
fn Trail.note_strays(edit self, unfound: [Missing], doubts: Doubts) {
  earlier = Map.of(replace(edit @strays, []), stray => (stray.missing.belonging, stray.searches))
  for missing in unfound {
    if not earlier.has(missing.belonging) and doubts.departure_of(missing.belonging.path) is none {
      continue
    }

    searches = (earlier.get(missing.belonging) else 0) + 1
    if searches < most_searches {
      @strays.push(Stray { missing, searches })
    } else {
      note_loss(edit @losses, missing.belonging.job, missing.belonging.path)
    }
  }
}

// No look saw these before they left, so there's no inode to search for.
fn Trail.unseen_departures(
  self,
  outcome: Outcome,
  gone: Map<Belonging, Moment>,
) -> List<Departure> {
  if outcome.departures.is_empty() { return [] }

  // Each name that something was seen under, and whether that was only at this look.
  var seen = Set.of(gone.map((file, seen_by) => (file.path, seen_by > @last_look.ended)))
  seen.extend(@last_look.written_paths().map(path => (path, false)))

  var unseen = List<Departure>()
  for departure in outcome.departures {
    traveler = departure.traveler
    was_seen = seen.swap_remove((traveler.first, traveler.is_new))
    if traveler.job is not none and not was_seen { unseen.push(departure) }
  }

  unseen
}

// What this look is the first to see, in the jobs' subfolders that weren't watched.
fn Trail.newcomers(self, found: Survey, gone: [Belonging], doubts: Doubts) -> List<Belonging> {
  familiar = Set.of(@last_look.named_where(file => doubts.include(file.path)))
  moved = Set.of(gone.map(file => file.inode))
  unwatched = Set.of(found.folders_walked.filter_map(folder => {
    was_watched = doubts.covered.has(folder.path) or moved.has(folder.inode)
    if was_watched { none } else { folder.path }
  }))

  (found.named_files(:in_folder) + found.folders_walked).filter(file => {
    unwatched.has(parent_of(file.path) else "")
      and not familiar.has(file)
      and not moved.has(file.inode)
  })
}

fn Trail.note_unseen_losses(
  edit self,
  found: Survey,
  outcome: Outcome,
  gone: Map<Belonging, Moment>,
  doubts: Doubts,
) {
  unseen = @unseen_departures(outcome, gone)
  if unseen.is_empty() { return }
  newcomers = @newcomers(found, gone.keys(), doubts)
  for lost in landings.unaccounted(unseen, newcomers, outcome.appeared) {
    if lost.traveler.job is some(job) { note_loss(edit @losses, job, lost.traveler.first) }
  }
}

fn note_loss(edit losses: Map<JobId, Losses>, job: JobId, path: Str) {
  losses.get_or_insert(job, Losses { first: path }).count += 1
}

// The strays are included, since this look may be the last.
fn Trail.describe_losses(self) -> List<Text> {
  var losses = copy @losses
  for stray in @strays {
    note_loss(edit losses, stray.missing.belonging.job, stray.missing.belonging.path)
  }

  losses.values().map(each => each.describe())
}

// This comes last, and adds the files that have been renamed, or that an outsider has kept.
pub fn Trail.follow(edit self, edit found: Survey) {
  @last_look.add_kept_files(edit found)
  @watch_all(found)
  news = @lookout.take_news()
  known = @files_named_in(news.events, found)
  owners = @owners(news.events, known)
  outcome = moves.outcome_of(news.events, owners, path => found.volume.job_with_folder(path))
  renamed = add_renamed(edit found, outcome, known)

  doubts = Doubts { departed: outcome.departed, covered: news.covered }
  gone = @gone_files(found, doubts)
  missing = still_missing(gone, found)
  add_recovered(edit found, search.find_nearby(found.volume, missing), missing)
  @watch_all(found)  // Some folders have been found since, and the news may have outdated others.

  @note_strays(still_missing(gone, found), doubts)
  @note_unseen_losses(found, outcome, gone, doubts)
  found.blind_spots.append(@describe_losses())

  arrivals = Map.of_pairs(outcome.arrivals.filter_map((name, each) => (name, try each.job)))
  @last_look = Memory.of(found, renamed, arrivals)
}
