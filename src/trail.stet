// Keeps a job's files its own from one look to the next, when they're closed or renamed.
import ./lookout { Lookout }
import ./moves { Outcome }
import ./places { parent_of }
import ./search { Missing }
import ./survey { OwnedFile, Survey }

pub type Trail {
  lookout: Lookout,
  // The named files that the jobs owned at the last look. Those in their folders are found afresh
  // each time, and the rest are looked up by name.
  in_folders: List<OwnedFile> = [],
  written: List<OwnedFile> = [],
  last_look: Moment = Moment.epoch(),
}

pub fn Trail.new() -> Trail { Trail { lookout: Lookout.new() } }

// This comes first in a look.
pub fn Trail.recall(self, edit found: Survey) {
  for file in @written { found.add_written_file(file) }
}

fn Trail.watch_folders_of(edit self, files: [OwnedFile]) {
  for file in files {
    if parent_of(file.path) is some(folder) { @lookout.add(folder) }
  }
}

// This needs no search, and even counts a file that came and went between two looks.
fn Trail.add_renamed(self, edit found: Survey, outcome: Outcome) {
  if outcome.first_names.is_empty() { return }
  writers = Map.of(@written + found.named_files(:writes), file => (file.path, file.job))
  for name, first in outcome.first_names {
    job = found.job_with_folder(first) else writers.get(first) else continue
    if found.job_with_folder(name) is none { found.add_named_file(job, name) }
  }
}

// Where a file may have gone from unseen. Anywhere else, one that's gone was deleted or followed.
data Doubts { departed: Set<Text>, covered: Set<Text> }

fn Doubts.include(self, path: Str) -> Bool {
  not @covered.has(parent_of(path) else "") or places.enclosing(path, @departed) is not none
}

fn Trail.missing_files(self, found: Survey, doubts: Doubts) -> List<Missing> {
  var gone = Map<OwnedFile, Moment>()
  now = Clock.now()
  for seen in found.sightings {
    if not seen.is_chargeable() or seen.links == 0 or not doubts.include(seen.path) { continue }
    file = OwnedFile.of(seen)
    if found.has_lost_name(file) { gone[file] = now }
  }

  for file in @in_folders {
    if doubts.include(file.path) and found.has_lost_name(file) { gone[file] = @last_look }
  }

  for file in @written {
    if doubts.include(file.path) and found.has_lost_name(file) { gone[file] = @last_look }
  }

  if gone.is_empty() { return [] }
  placed = Set.of(found.sightings.filter_map(seen => {
    if seen.is_chargeable() and not gone.has(OwnedFile.of(seen)) { seen.inode } else { none }
  }))

  gone.filter_map((file, seen_by) => if placed.has(file.inode) {
    none
  } else {
    Missing { file, seen_by }
  })
}

// This comes last, and adds the files that have been renamed.
pub fn Trail.follow(edit self, edit found: Survey) {
  for folder in found.folders_walked { @lookout.add(folder) }
  @watch_folders_of(found.named_files(:writes))
  news = @lookout.take_news()
  outcome = moves.outcome_of(news.moves)
  @add_renamed(edit found, outcome)

  doubts = Doubts {
    departed: Set.of(outcome.departures.map(move => move.from)),
    covered: news.covered,
  }

  recovered = search.find_nearby(found.volume, @missing_files(found, doubts))
  for file in recovered { found.add_written_file(file) }
  @watch_folders_of(recovered)

  @in_folders = found.named_files(:in_folder)
  @written = Set.of(found.named_files(:writes)).keys()
  @last_look = Clock.now()
}
