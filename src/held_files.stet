// Finds the files that processes have open or mapped, through /proc.
import file_details
import io
import system
import ./ledger { Tie }
import ./planner { JobId }
import ./procfs
import ./survey { KeptFile, Survey }
import ./volume { Volume }

const owner_may_write = 0o200

// `link` is one of /proc's, which lead to a file even after it has been deleted.
fn add_held_file(edit found: Survey, job: JobId, link: Path) {
  first = found.volume.file_at(link) else return

  // The link's own mode says how the file was opened.
  access = file_details.metadata(link, false) else return
  tie: Tie = if (access.mode & owner_may_write) != 0 { :writes } else { :reads }

  // Its space counts even if it has no name that can be looked up.
  path = io.real_path(link) catch _ { link.display() }

  // The descriptor may have been reused for another file meanwhile.
  if found.volume.file_at(link) is some(file) and file.is_same_file(first) {
    found.record(job, tie, path, file, link)
  }
}

// `thread` is any living thread of the process. Its first shows no files once it has exited.
pub fn add_member(edit found: Survey, job: JobId, thread: Int) {
  first_new = found.readings.size
  descriptors = procfs.numbers_in("/proc/{thread}/fd") catch e {
    return add_failure(edit found, thread, e)
  }

  for descriptor in descriptors {
    link: Path = "/proc/{thread}/fd/{descriptor}"
    add_held_file(edit found, job, link.any_links()) catch e { add_failure(edit found, thread, e) }
  }

  owned = Set.of(found.readings[first_new..].filter_map(each => {
    if each.seen.is_chargeable() { each.seen.inode } else { none }
  }))

  mappings = procfs.mappings(thread) catch e { return add_failure(edit found, thread, e) }
  for mapping in mappings {
    if not may_be_data(found.volume, mapping) or owned.has(mapping.inode) { continue }
    add_mapped_file(edit found, job, thread, mapping) catch e { add_failure(edit found, thread, e) }
  }
}

// The private mappings elsewhere are libraries and the like, which an upgrade may delete at any
// time.
fn may_be_data(volume: Volume, mapping: procfs.Mapping) -> Bool {
  mapping.device == volume.device
    and (mapping.is_shared
      or volume.is_scratch(mapping.path)
      or volume.job_with_folder(mapping.path) is not none)
}

// Only root may follow the links in map_files, so the file's own name is tried first.
fn add_mapped_file(edit found: Survey, job: JobId, thread: Int, mapping: procfs.Mapping) {
  named = found.volume.file_at(system.any_path(mapping.path)) catch _ { none }
  if named is some(file) and file.inode == mapping.inode {
    found.record(job, if mapping.is_writable { :writes } else { :reads }, mapping.path, file)
  } else {
    link: Path = "/proc/{thread}/map_files/{mapping.range}"
    add_held_file(edit found, job, link.any_links())
  }
}

// A thread that's exiting denies access to its files, but is about to have none.
fn add_failure(edit found: Survey, thread: Int, failure: io.Error) {
  if procfs.is_living(thread) catch _ { true } { found.add_blind_spot(failure) }
}

// Other users' processes can't be examined, as a rule, and are passed over.
pub fn add_outsider(edit found: Survey, pid: Int) {
  descriptors = procfs.numbers_in("/proc/{pid}/fd") catch _ { return }
  for descriptor in descriptors {
    link: Path = "/proc/{pid}/fd/{descriptor}"
    file = (found.volume.file_at(link.any_links()) catch _ { none }) else continue
    found.held_by_outsiders.add(file.inode)
    if file.links == 0 {
      found.kept_by_outsiders[file.inode] = KeptFile { link: link.any_links(), details: file }
    }
  }
}
