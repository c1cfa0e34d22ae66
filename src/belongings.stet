// A job's files and folders, known by their inodes, so that they can be found under other names.
import file_details
import system
import ./births
import ./ledger { Inode, Sighting }
import ./planner { JobId }
import ./volume { Volume }

pub type Kind = file(links: Int) | folder

// A job's file or folder, as it was at some look.
pub data Belonging { job: JobId, inode: Inode, path: Text, kind: Kind }

pub fn Belonging.of(seen: Sighting) -> Belonging {
  Belonging { job: seen.job, inode: seen.inode, path: seen.path, kind: :file(seen.links) }
}

pub fn Belonging.is_folder(self) -> Bool { @kind is :folder }

// That of whatever has its name now.
pub fn Belonging.birth(self) -> Int? {
  path = system.any_path(@path)
  if @is_folder() { births.of_folder(path) } else { births.of_file(path) }
}

// A name that can't be looked up isn't known to be lost.
pub fn Belonging.has_lost_name(self, volume: Volume) -> Bool {
  path = system.any_path(@path)
  found = match @kind {
    :file(_) => volume.file_at(path)
    :folder => file_details.metadata(path, false)
  } catch _ {
    return false
  }

  found?.inode != @inode
}
