// What the jobs had at the last look.
import system
import ../belongings { Belonging }
import ../births
import ../planner { JobId }
import ../survey { Survey }

// How a look came to know of a belonging.
type Source =
  | walked   // It was a folder that the look walked, or a file in a job's folder.
  | renamed  // The kernel reported this new name for a file, which may have left it again since.
  | written  // It was a named file that a job had written, wherever that was.
  | deleted  // The same, with no name left.

data Trace { belonging: Belonging, source: Source }

pub type Memory {
  traces: List<Trace> = [],
  pub readonly arrivals: Map<Text, JobId> = Map(),  // the names that their files had just gone to
  began: Moment = Moment.epoch(),
  pub readonly ended: Moment = Moment.epoch(),
}

pub fn Memory.new() -> Memory { Memory {} }

// Sums up a look that's ending now.
pub fn Memory.of(
  found: Survey,
  take renamed: List<Belonging>,
  take arrivals: Map<Text, JobId>,
) -> Memory {
  deleted = found.readings.filter(each => each.seen.tie == :writes and each.seen.links == 0)

  var memory = Memory { arrivals, began: found.began }
  memory.add(:walked, found.folders_walked)
  memory.add(:walked, found.named_files(:in_folder))
  memory.add(:renamed, renamed)
  memory.add(:written, Set.of(found.named_files(:writes) + found.unreachable).keys())
  memory.add(:deleted, deleted.map(each => Belonging.of(each.seen)))
  memory.ended = Clock.now()
  memory
}

fn Memory.add(edit self, source: Source, take all: List<Belonging>) {
  @traces.reserve(all.size)
  for belonging in take all { @traces.push(Trace { belonging, source }) }
}

// Chooses among the files and folders that had names.
pub fn Memory.named_where(self, is_wanted: fn(Belonging) -> Bool) -> List<Belonging> {
  @traces.filter_map(each => {
    if each.source != :deleted and is_wanted(each.belonging) { each.belonging } else { none }
  })
}

pub fn Memory.written_paths(self) -> List<Text> {
  @traces.filter_map(each => if each.source is :written { each.belonging.path } else { none })
}

// Adds a job's file to the survey, if it still has that name.
pub fn add_by_name(edit found: Survey, file: Belonging) {
  named = found.volume.file_at(system.any_path(file.path)) catch e {
    found.unreachable.push(file)
    return found.add_blind_spot(e)
  }

  if named is some(details) and details.inode == file.inode {
    found.record(file.job, :writes, file.path, details)
  }
}

// Nothing else finds one of these, if it's closed and outside its job's folders.
pub fn Memory.add_written_files(self, edit found: Survey) {
  for each in @traces {
    if each.source is :written { add_by_name(edit found, each.belonging) }
  }
}

// Adds the files that have been deleted, and that an outsider keeps from coming free.
pub fn Memory.add_kept_files(self, edit found: Survey) {
  if found.kept_by_outsiders.is_empty() { return }
  for each in @traces {
    if each.belonging.is_folder() { continue }
    kept = found.kept_by_outsiders.get(each.belonging.inode) else continue
    if not births.is_known_to_be_after(births.of_file(kept.link), @began) {
      found.record(each.belonging.job, :writes, each.belonging.path, kept.details, kept.link)
    }
  }
}
