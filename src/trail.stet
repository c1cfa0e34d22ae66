// Keeps a job's files its own from one look to the next, when they're closed or renamed.
import ./lookout { Lookout }
import ./moves { Move, Outcome }
import ./places { parent_of }
import ./planner { JobId }
import ./search { Missing }
import ./survey { OwnedFile, Survey }

data Losses { first: Text, count: Int = 0 }

fn Losses.describe(self) -> Text {
  others: Text = if @count > 1 { " and {@count - 1} more" } else { "" }
  "{@first}{others}: lost from sight in a rename"
}

pub type Trail {
  lookout: Lookout,
  // The named files that the jobs owned at the last look. Those in their folders are found afresh
  // each time, and the rest are looked up by name.
  in_folders: List<OwnedFile> = [],
  written: List<OwnedFile> = [],
  last_look: Moment = Moment.epoch(),
  losses: Map<JobId, Losses> = Map(),
}

pub fn Trail.new() -> Trail { Trail { lookout: Lookout.new() } }

// This comes first in a look.
pub fn Trail.recall(self, edit found: Survey) {
  for file in @written { found.add_written_file(file) }
}

fn Trail.watch_folders_of(edit self, files: [OwnedFile]) {
  for file in files {
    if parent_of(file.path) is some(folder) { @lookout.add(folder) }
  }
}

// This needs no search, and even counts a file that came and went between two looks.
fn Trail.add_renamed(self, edit found: Survey, outcome: Outcome) {
  if outcome.first_names.is_empty() { return }
  writers = Map.of(@written + found.named_files(:writes), file => (file.path, file.job))
  for name, first in outcome.first_names {
    job = found.job_with_folder(first) else writers.get(first) else continue
    if found.job_with_folder(name) is none { found.add_named_file(job, name) }
  }
}

// Where a file may have gone from unseen. Anywhere else, one that's gone was deleted or followed.
data Doubts { departed: Set<Text>, covered: Set<Text> }

fn Doubts.departure_of(self, path: Str) -> Text? { places.enclosing(path, @departed) }

fn Doubts.include(self, path: Str) -> Bool {
  not @covered.has(parent_of(path) else "") or @departure_of(path) is not none
}

// Returns the files that have lost their names, each with a time by which it was known to exist.
fn Trail.gone_files(self, found: Survey, doubts: Doubts) -> Map<OwnedFile, Moment> {
  var gone = Map<OwnedFile, Moment>()
  now = Clock.now()
  for seen in found.sightings {
    if not seen.is_chargeable() or seen.links == 0 or not doubts.include(seen.path) { continue }
    file = OwnedFile.of(seen)
    if found.has_lost_name(file) { gone[file] = now }
  }

  for file in @in_folders {
    if doubts.include(file.path) and found.has_lost_name(file) { gone[file] = @last_look }
  }

  for file in @written {
    if doubts.include(file.path) and found.has_lost_name(file) { gone[file] = @last_look }
  }

  gone
}

// Leaves out the files that this look has found under other names.
fn still_missing(gone: Map<OwnedFile, Moment>, found: Survey) -> List<Missing> {
  if gone.is_empty() { return [] }
  placed = Set.of(found.sightings.filter_map(seen => {
    if seen.is_chargeable() and not gone.has(OwnedFile.of(seen)) { seen.inode } else { none }
  }))

  gone.filter_map((file, seen_by) => if placed.has(file.inode) {
    none
  } else {
    Missing { file, seen_by }
  })
}

// Notes each file that left, as far as the kernel said, and that wasn't found again.
fn Trail.note_losses(edit self, missing: [Missing], recovered: [OwnedFile], doubts: Doubts) {
  inodes = Set.of(recovered.map(file => file.inode))
  for Missing { file, .. } in missing {
    if not inodes.has(file.inode) and doubts.departure_of(file.path) is not none {
      @note_loss(file.job, file.path)
    }
  }
}

// No look saw these files before they left a job's folder, so there's no inode to search for.
fn Trail.note_unseen_losses(
  edit self,
  found: Survey,
  departures: [Move],
  gone: [OwnedFile],
  doubts: Doubts,
) {
  if departures.is_empty() { return }
  var explained = Set.of(gone.filter_map(file => doubts.departure_of(file.path)))

  // What's moved into a subfolder that's too new to be watched only seems to leave.
  new_folders = found.folders_walked.filter(folder => not doubts.covered.has(folder))
  with_new_folders = Set.of(new_folders.filter_map(folder => found.job_with_folder(folder)))
  for move in departures {
    job = found.job_with_folder(move.from) else continue
    if explained.swap_remove(move.from) { continue }
    has_left = if move.to is some(to) {
      found.job_with_folder(to) is none
    } else {
      not with_new_folders.has(job)
    }

    if has_left { @note_loss(job, move.from) }
  }
}

fn Trail.note_loss(edit self, job: JobId, path: Str) {
  @losses.get_or_insert(job, Losses { first: path }).count += 1
}

// This comes last, and adds the files that have been renamed.
pub fn Trail.follow(edit self, edit found: Survey) {
  for folder in found.folders_walked { @lookout.add(folder) }
  @watch_folders_of(found.named_files(:writes))
  news = @lookout.take_news()
  outcome = moves.outcome_of(news.moves)
  @add_renamed(edit found, outcome)

  doubts = Doubts {
    departed: Set.of(outcome.departures.map(move => move.from)),
    covered: news.covered,
  }

  gone = @gone_files(found, doubts)
  missing = still_missing(gone, found)
  recovered = search.find_nearby(found.volume, missing)
  for file in recovered { found.add_written_file(file) }
  @watch_folders_of(recovered)

  @note_losses(missing, recovered, doubts)
  @note_unseen_losses(found, outcome.departures, gone.keys(), doubts)
  for _, losses in @losses { found.blind_spots.push(losses.describe()) }

  @in_folders = found.named_files(:in_folder)
  @written = Set.of(found.named_files(:writes) + found.unreachable).keys()
  @last_look = Clock.now()
}
