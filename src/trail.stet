// Keeps a job's files its own from one look to the next, when they're closed or renamed.
import ./search { Missing }
import ./survey { OwnedFile, Survey }

pub type Trail {
  // The named files that the jobs owned at the last look. Those in their folders are found afresh
  // each time, and the rest are looked up by name.
  in_folders: List<OwnedFile> = [],
  written: Set<OwnedFile> = Set(),
  last_look: Moment = Moment.epoch(),
}

pub fn Trail.new() -> Trail { Trail {} }

// This comes first in a look.
pub fn Trail.recall(self, edit found: Survey) {
  for file in @written { found.add_written_file(file) }
}

// This comes last, and adds the files that have been renamed.
pub fn Trail.follow(edit self, edit found: Survey) {
  accounted = found.owned_inodes()
  var missing = List<Missing>()
  for file in @in_folders + @written.keys() {
    if not accounted.has(file.inode) { missing.push(Missing { file, seen_by: @last_look }) }
  }

  for file in search.find_nearby(found.volume, missing) { found.add_written_file(file) }

  @in_folders = found.named_files(:in_folder)
  @written = Set.of(found.named_files(:writes))
  @last_look = Clock.now()
}
