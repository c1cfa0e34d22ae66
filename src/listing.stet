// Lists the files in the scratch folder, whoever wrote them.
import file_details
import system { FileTime }
import ./ledger { Listed }
import ./volume { Volume, allocated }

pub data Listing {
  files: List<Listed>,
  blind_spots: List<Text>,
  folders: List<(Text, FileTime)>,  // each with when it had last changed, before it was read
}

// Leaves out the jobs' folders. A file that has just appeared there would seem to be nobody's.
pub fn list_scratch(volume: Volume) -> Listing {
  var files = List<Listed>(), folders = List<(Text, FileTime)>()
  blind_spots = volume.walk(volume.scratch, (path, details) => {
    if details.kind is :file {
      files.push(Listed { inode: details.inode, bytes: allocated(details), path })
    } else if details.kind is :folder {
      if volume.job_with_folder(path) is not none { return :skip }
      folders.push((path, details.changed))
    }

    :enter
  })

  Listing { files, blind_spots, folders }
}

fn Listing.is_current(self) -> Bool {
  @folders.all(((path, changed)) => {
    details = file_details.metadata(system.any_path(path), false) catch _ { none }
    details?.changed == changed
  })
}

// A walk misses a file that moves to a folder which it has already read. So if any has changed,
// this adds a second walk. One move can't hide a file from both.
pub fn Listing.rechecked(take self, volume: Volume) -> Listing {
  if @is_current() { return self }
  var later = list_scratch(volume)
  later.files.append(take @files)
  later
}
