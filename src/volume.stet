// The watched file system: its free space, its files, and which of its folders are the jobs'.
import file_details
import file_trees { WalkAction, WalkEntry }
import io
import system
import unix { FileInfo, Metadata }
import ./places
import ./planner { JobId, Space }

const block_bytes = 512  // the unit of st_blocks, whatever the file system's own block size

pub fn allocated(file: Metadata) -> Space { file.blocks * block_bytes }

pub data JobFolder { job: JobId, real_path: Text }

// `scratch` is the scratch folder's real path.
pub data Volume { scratch: Text, device: Int, job_folders: List<JobFolder> = [] }

pub fn Volume.of(scratch: Path) -> Volume {
  details = file_details.metadata(scratch, true) else fail io.error(scratch, :missing)
  if details.kind != :folder { fail io.error(scratch, :not_folder) }
  Volume { scratch: io.real_path(scratch), device: details.device }
}

// A job may remove the scratch folder as it tidies up. Any folder above it will do instead, as long
// as it's on the same file system.
pub fn Volume.free_space(self) -> Space {
  var place = @scratch[..]
  loop {
    path = system.any_path(place)
    found = file_details.metadata(path, true) catch _ { none }
    if found?.device == @device {
      match FileInfo.disk_space(path) {
        :ok(space) => return space.available
        :failed(:missing) => {}  // It went just now.
        :failed(reason) => fail io.error(path, reason)
      }
    }

    place = places.parent_of(place) else fail io.error(system.any_path(@scratch), :missing)
  }
}

// A file that has replaced the scratch folder isn't in it.
pub fn Volume.is_scratch(self, path: Str) -> Bool {
  path != @scratch and places.is_within(path, @scratch)
}

pub fn Volume.job_with_folder(self, path: Str) -> JobId? {
  @job_folders.first_where(folder => places.is_within(path, folder.real_path))?.job
}

pub fn Volume.is_a_jobs_own_folder(self, path: Str) -> Bool {
  @job_folders.any(folder => folder.real_path == path)
}

pub fn Volume.holds(self, details: Metadata) -> Bool {
  details.kind is :file and details.device == @device
}

// Returns none unless the path leads to a regular file on this volume.
pub fn Volume.file_at(self, path: Path) -> Metadata? {
  details = try file_details.metadata(path, true)
  if @holds(details) { details } else { none }
}

// Visits `top` and all that's below it on this volume, and returns what couldn't be examined. A job
// may have removed the folder, which then has no files.
pub fn Volume.walk(self, top: Str, visit: fn(Str, Metadata) -> WalkAction) -> List<Text> {
  var failures = List<io.Error>()
  file_trees.walk(system.any_path(top), entry => {
    found = details_of(entry) catch e {
      failures.push(e)
      none
    }

    details = found else return :skip
    if details.device != @device { return :skip }
    below = system.decode_file_name(entry.relative_path)
    visit(if entry.name.is_empty() { top } else { places.child_of(top, below) }, details)
  }) catch e {
    failures.push(e)
  }

  failures.filter(failure => failure.reason != :missing).map(failure => failure.unquoted())
}

// Returns none if the entry has gone, or is a folder that the walk is done with.
fn details_of(entry: WalkEntry) -> Metadata? {
  match entry.event {
    :found(_) => file_trees.metadata_of(entry)
    :leaving(..) => none
    :failed(reason) => fail file_trees.error_at(entry, reason)
  }
}
