// Keeps a job's files its own from one look to the next, when they're closed, renamed or deleted.
import ./lookout { Lookout }
import ./moves { Move, Outcome }
import ./places { parent_of }
import ./planner { JobId }
import ./search { Missing }
import ./survey { OwnedFile, Survey }

// A file can be moved again while it's being searched for.
const most_searches = 3

data Stray { missing: Missing, searches: Int }

data Losses { first: Text, count: Int = 0 }

fn Losses.describe(self) -> Text {
  others: Text = if @count > 1 { " and {@count - 1} more" } else { "" }
  "{@first}{others}: lost from sight in a rename"
}

pub type Trail {
  lookout: Lookout,
  owned: List<OwnedFile> = [],    // the named files that the jobs had at the last look
  written: List<OwnedFile> = [],  // those of them that have to be looked up by name
  deleted: List<OwnedFile> = [],  // the deleted files that they had written
  last_look_began: Moment = Moment.epoch(),
  last_look_ended: Moment = Moment.epoch(),
  strays: List<Stray> = [],  // files that left, and that the next look searches for again
  losses: Map<JobId, Losses> = Map(),
}

pub fn Trail.new() -> Trail { Trail { lookout: Lookout.new() } }

// This comes before any other file is measured.
pub fn Trail.recall(self, edit found: Survey) {
  for file in @written { found.add_written_file(file) }
}

fn Trail.watch_folders_of(edit self, files: [OwnedFile]) {
  for file in files {
    if parent_of(file.path) is some(folder) { @lookout.add(folder) }
  }
}

// This needs no search, and even counts a file that came and went between two looks. Returns the
// known files under their new names, which they may have left again by now.
fn Trail.add_renamed(self, edit found: Survey, outcome: Outcome) -> List<OwnedFile> {
  var renamed = List<OwnedFile>()
  if outcome.first_names.is_empty() { return renamed }
  firsts = Set.of(outcome.first_names.values())
  candidates = @owned.filter(file => firsts.has(file.path)) + found.named_files(:writes)
  known = Map.of(candidates, file => (file.path, file))
  for name, first in outcome.first_names {
    job = found.job_with_folder(first) else known.get(first)?.job else continue
    if found.job_with_folder(name) is none { found.add_named_file(job, name) }
    if known.get(first) is some(file) { renamed.push(OwnedFile { ..file, path: name }) }
  }

  renamed
}

// Where a file may have gone from unseen. Anywhere else, one that's gone was deleted or followed.
data Doubts { departed: Set<Text>, covered: Set<Text> }

fn Doubts.departure_of(self, path: Str) -> Text? { places.enclosing(path, @departed) }

fn Doubts.include(self, path: Str) -> Bool {
  not @covered.has(parent_of(path) else "") or @departure_of(path) is not none
}

// Returns the files that have lost their names, each with a time by which it was known to exist.
fn Trail.gone_files(self, found: Survey, doubts: Doubts) -> Map<OwnedFile, Moment> {
  var gone = Map<OwnedFile, Moment>()
  now = Clock.now()
  for seen in found.sightings {
    if not seen.is_chargeable() or seen.links == 0 or not doubts.include(seen.path) { continue }
    file = OwnedFile.of(seen)
    if found.has_lost_name(file) { gone[file] = now }
  }

  for file in @owned {
    if doubts.include(file.path) and found.has_lost_name(file) { gone[file] = @last_look_ended }
  }

  for stray in @strays {
    if found.has_lost_name(stray.missing.file) { gone[stray.missing.file] = stray.missing.seen_by }
  }

  gone
}

// Leaves out the files that this look has found under other names.
fn still_missing(gone: Map<OwnedFile, Moment>, found: Survey) -> List<Missing> {
  if gone.is_empty() { return [] }
  placed = Set.of(found.sightings.filter_map(seen => {
    if seen.is_chargeable() and not gone.has(OwnedFile.of(seen)) { seen.inode } else { none }
  }))

  gone.filter_map((file, seen_by) => if placed.has(file.inode) {
    none
  } else {
    Missing { file, seen_by }
  })
}

// Keeps each file that left, as far as the kernel said, and that the search didn't find.
fn Trail.note_strays(edit self, unfound: [Missing], doubts: Doubts) {
  earlier = Map.of(replace(edit @strays, []), stray => (stray.missing.file, stray.searches))
  for missing in unfound {
    if not earlier.has(missing.file) and doubts.departure_of(missing.file.path) is none { continue }
    searches = (earlier.get(missing.file) else 0) + 1
    if searches < most_searches {
      @strays.push(Stray { missing, searches })
    } else {
      note_loss(edit @losses, missing.file.job, missing.file.path)
    }
  }
}

// No look saw these files before they left a job's folder, so there's no inode to search for.
fn Trail.note_unseen_losses(
  edit self,
  found: Survey,
  departures: [Move],
  gone: [OwnedFile],
  doubts: Doubts,
) {
  if departures.is_empty() { return }
  var explained = Set.of(gone.filter_map(file => doubts.departure_of(file.path)))

  // What's moved into a subfolder that's too new to be watched only seems to leave.
  new_folders = found.folders_walked.filter(folder => not doubts.covered.has(folder))
  with_new_folders = Set.of(new_folders.filter_map(folder => found.job_with_folder(folder)))
  for move in departures {
    job = found.job_with_folder(move.from) else continue
    if explained.swap_remove(move.from) { continue }
    has_left = if move.to is some(to) {
      found.job_with_folder(to) is none
    } else {
      not with_new_folders.has(job)
    }

    if has_left { note_loss(edit @losses, job, move.from) }
  }
}

fn note_loss(edit losses: Map<JobId, Losses>, job: JobId, path: Str) {
  losses.get_or_insert(job, Losses { first: path }).count += 1
}

// The strays are included, since this look may be the last.
fn Trail.describe_losses(self) -> List<Text> {
  var losses = copy @losses
  for stray in @strays {
    note_loss(edit losses, stray.missing.file.job, stray.missing.file.path)
  }

  losses.values().map(each => each.describe())
}

// This comes last, and adds the files that have been renamed, or that an outsider has kept.
pub fn Trail.follow(edit self, edit found: Survey) {
  found.add_kept_files(@owned, @last_look_began)
  found.add_kept_files(@deleted, @last_look_began)
  for folder in found.folders_walked { @lookout.add(folder) }
  @watch_folders_of(found.named_files(:writes))
  news = @lookout.take_news()
  outcome = moves.outcome_of(news.moves)
  renamed = @add_renamed(edit found, outcome)

  doubts = Doubts {
    departed: Set.of(outcome.departures.map(move => move.from)),
    covered: news.covered,
  }

  gone = @gone_files(found, doubts)
  recovered = search.find_nearby(found.volume, still_missing(gone, found))
  for file in recovered { found.add_written_file(file) }
  @watch_folders_of(recovered)

  @note_strays(still_missing(gone, found), doubts)
  @note_unseen_losses(found, outcome.departures, gone.keys(), doubts)
  found.blind_spots.append(@describe_losses())

  @written = Set.of(found.named_files(:writes) + found.unreachable).keys()
  @owned = found.named_files(:in_folder) + renamed + @written
  @deleted = Set.of(found.deleted_files()).keys()
  @last_look_began = found.began
  @last_look_ended = Clock.now()
}
