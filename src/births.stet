// When a file or a folder was made, in nanoseconds. Not every file system says.
import io
import system
import unix { FileInfo }

fn of_handle(handle: system.OpenFile) -> Int? {
  :ok(identity) = FileInfo.id_of(handle) else return none
  identity.created
}

pub fn of_file(path: Path) -> Int? {
  of_handle(io.open(path).handle) catch _ { none }
}

pub fn of_folder(path: Path) -> Int? {
  of_handle(io.Folder.open_to_read(path).handle) catch _ { none }
}

// A deleted file's inode is soon given to another, and this tells the two apart.
pub fn is_known_to_be_after(birth: Int?, time: Moment) -> Bool {
  birth is some(nanos) and nanos / 1000 > time.micros()
}
