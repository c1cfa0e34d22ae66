// Lists the files in the scratch folder, whoever wrote them.
import ./ledger { Listed }
import ./places
import ./survey { JobFolder, Volume }

pub data Listing { files: List<Listed>, blind_spots: List<Text> }

// Leaves out the jobs' folders. A file that has just appeared there would seem to be nobody's.
pub fn list_scratch(volume: Volume, job_folders: [JobFolder]) -> Listing {
  var files = List<Listed>()
  blind_spots = volume.walk(volume.scratch, (path, details) => {
    if details.kind is :file {
      files.push(Listed { inode: details.inode, bytes: survey.allocated(details), path })
    }

    is_a_jobs = details.kind is :folder
      and job_folders.any(folder => places.is_within(path, folder.real_path))
    if is_a_jobs { :skip } else { :enter }
  })

  Listing { files, blind_spots }
}
