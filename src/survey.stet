// What one look has found of the jobs' files so far. It never keeps one of them open.
import io
import system { FileTime }
import unix { Metadata }
import ./belongings { Belonging }
import ./ledger { Inode, Sighting, Tie }
import ./planner { JobId }
import ./volume { Volume, allocated }

// A deleted file that a process outside the jobs has open.
pub data KeptFile { link: Path, details: Metadata }

// A sighting, with what it takes to measure its file again. `changed` is when the file had last
// changed, and `link` is any in /proc through which it was measured.
pub data Reading { seen: Sighting, changed: FileTime, link: Path? }

pub data Survey {
  volume: Volume,
  began: Moment,
  folders_walked: List<Belonging> = [],  // the jobs', those below them, and any that just left
  readings: List<Reading> = [],
  held_by_outsiders: Set<Inode> = Set(),
  kept_by_outsiders: Map<Inode, KeptFile> = Map(),
  blind_spots: List<Text> = [],
  unreachable: List<Belonging> = [],  // written files that couldn't be looked up this time
}

pub fn Survey.record(
  edit self,
  job: JobId,
  tie: Tie,
  path: Str,
  file: Metadata,
  link: Path? = none,
) {
  seen = Sighting {
    job,
    tie,
    inode: file.inode,
    bytes: allocated(file),
    links: file.links,
    path,
    is_in_scratch: @volume.is_scratch(path),
  }

  @readings.push(Reading { seen, changed: file.changed, link })
}

pub fn Survey.add_tree(edit self, job: JobId, tie: Tie, top: Str) {
  walked = copy @volume
  blind_spots = walked.walk(top, (path, details) => {
    if details.kind is :file { @record(job, tie, path, details) }
    if details.kind is :folder {
      @folders_walked.push(Belonging { job, inode: details.inode, path, kind: :folder })
    }

    :enter
  })

  @blind_spots.append(blind_spots)
}

pub fn Survey.add_blind_spot(edit self, failure: io.Error) {
  if failure.reason != :missing { @blind_spots.push(failure.unquoted()) }
}

pub fn Survey.named_files(self, tie: Tie) -> List<Belonging> {
  @readings.filter_map(each => if each.seen.tie == tie and each.seen.links > 0 {
    Belonging.of(each.seen)
  } else {
    none
  })
}
