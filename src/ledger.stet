// Turns sightings of files into accounts. A file may be seen under many names and descriptors, and
// is counted once, as one job's or as nobody's.
import ./planner { JobId, Scratch, Space }

// Only one file system is watched, so this identifies a file.
pub type Inode = Int

// How a job is tied to a file. The strongest tie decides who is charged.
pub table Tie | strength: Int {
  in_folder   | 3
  writes      | 2
  reads       | 1
}

pub data Sighting {
  job: JobId,
  tie: Tie,
  inode: Inode,
  bytes: Space,  // allocated, which isn't the file's length
  links: Int,    // how many names it has, so 0 once it's deleted
  path: Text,
  is_in_scratch: Bool,  // whether `path` is in the scratch folder
}

// One name of a file in the scratch folder, whoever wrote it.
pub data Listed { inode: Inode, bytes: Space, path: Text }

// A named file that a job only reads is an input, and isn't the job's own.
pub fn Sighting.is_chargeable(self) -> Bool { @tie != :reads or @links == 0 }

fn Sighting.outranks(self, other: Sighting, living: [JobId]) -> Bool {
  if @tie != other.tie { return @tie.strength > other.tie.strength }
  if living.has(@job) == living.has(other.job) { @job < other.job } else { living.has(@job) }
}

// Picks the one sighting by which each file is charged.
fn charges(sightings: [Sighting], living: [JobId]) -> Map<Inode, Sighting> {
  claim every seen in sightings { not seen.is_chargeable() or result.has(seen.inode) }
  claim every inode, seen in result {
    seen.inode == inode and seen.is_chargeable() and sightings.has(seen)
  }

  claim every seen in sightings {
    if seen.is_chargeable() and result.get(seen.inode) is some(charge) {
      not seen.outranks(charge, living)
    }
  }

  var chosen = Map<Inode, Sighting>()
  for seen in sightings {
    if not seen.is_chargeable() { continue }
    if chosen.get(seen.inode) is some(rival) and rival.outranks(seen, living) { continue }
    chosen[seen.inode] = seen
  }

  chosen
}

// What becomes of a file's space when the jobs that hold it finish.
pub type Fate = freed | named_elsewhere | held_by_outsider

pub data File { charge: Sighting, holders: List<JobId>, fate: Fate }

data Holds { jobs: List<JobId> = [], scratch_names: List<Text> = [] }

// The names in the scratch folder under which a file was seen. One may be there several times.
spec fn scratch_names_of(inode: Inode, sightings: [Sighting]) -> [Text] {
  sightings.filter(seen => seen.inode == inode and seen.is_in_scratch).map(seen => seen.path)
}

spec fn was_seen_with(job: JobId, inode: Inode, sightings: [Sighting]) -> Bool {
  any seen in sightings { seen.inode == inode and seen.job == job }
}

fn holds_by_inode(sightings: [Sighting]) -> Map<Inode, Holds> {
  claim every inode, holds in result {
    holds.scratch_names == scratch_names_of(inode, sightings)
      and every job: JobId { holds.jobs.has(job) == was_seen_with(job, inode, sightings) }
  }

  var all = Map<Inode, Holds>()
  for at, seen in sightings {
    invariant every earlier in sightings[..at] { all.has(earlier.inode) }
    invariant every inode, kept in all {
      kept.scratch_names == scratch_names_of(inode, sightings[..at])
    }

    invariant every inode, kept in all {
      every job: JobId {
        kept.jobs.has(job) == was_seen_with(job, inode, sightings[..at])
      }
    }

    edit holds = all.get_or_insert(seen.inode, Holds {})
    holds.jobs.push_unique(seen.job)
    if seen.is_in_scratch { holds.scratch_names.push(seen.path) }
  }

  all
}

fn File.of(charge: Sighting, holds: Holds, has_outsider: Bool) -> File {
  claim result.charge == charge

  fate: Fate = if Set.of(holds.scratch_names).size < charge.links {
    :named_elsewhere
  } else if has_outsider {
    :held_by_outsider
  } else {
    :freed
  }

  File { charge, holders: holds.jobs.sorted(), fate }
}

// `held_by_outsiders` has the files that processes outside the jobs have open.
pub fn attribute(
  sightings: [Sighting],
  held_by_outsiders: Set<Inode>,
  living: [JobId],
) -> List<File> {
  // No file is counted twice, none is left out, and none is made up.
  claim every i, one in result {
    every j, other in result { i == j or one.charge.inode != other.charge.inode }
  }

  claim every seen in sightings {
    if seen.tie != :reads or seen.links == 0 {
      any file in result { file.charge.inode == seen.inode }
    }
  }

  claim every file in result {
    sightings.has(file.charge) and (file.charge.tie != :reads or file.charge.links == 0)
  }

  // A file is charged to its folder's job, or else a writer. Among equals it's the first listed
  // that's living, if any is.
  claim every file in result {
    every seen in sightings {
      if seen.inode == file.charge.inode and (seen.tie != :reads or seen.links == 0) {
        (seen.tie != :in_folder or file.charge.tie == :in_folder)
          and (seen.tie != :writes or file.charge.tie != :reads)
          and (seen.tie != file.charge.tie
            or not living.has(seen.job)
            or living.has(file.charge.job))
          and (seen.tie != file.charge.tie
            or living.has(seen.job) != living.has(file.charge.job)
            or file.charge.job <= seen.job)
      }
    }
  }

  // Its holders are the jobs that it was seen with, even if they only read it.
  claim every file in result {
    every job: JobId {
      file.holders.has(job) == was_seen_with(job, file.charge.inode, sightings)
    }
  }

  // It comes free exactly if all its names were seen in the scratch folder and no outsider has it.
  claim every file in result {
    (file.fate == :freed)
      == (Set.of(scratch_names_of(file.charge.inode, sightings)).size >= file.charge.links
        and not held_by_outsiders.has(file.charge.inode))
  }

  all_holds = holds_by_inode(sightings)
  charges(sightings, living).values().map(charge => {
    holds = all_holds.get(charge.inode) else panic("every sighting has its holds")
    File.of(charge, holds, held_by_outsiders.has(charge.inode))
  })
}

// The larger comes first, and then the first by path.
fn Listed.comes_before(self, other: Listed) -> Bool {
  if @bytes == other.bytes { @path < other.path } else { @bytes > other.bytes }
}

// Picks one name of each listed file that's charged to no job.
pub fn nobodys(listed: [Listed], files: [File]) -> List<Listed> {
  // No file is counted twice, none is also a job's, and none is made up.
  claim every i, one in result {
    every j, other in result { i == j or one.inode != other.inode }
  }

  claim every one in result {
    listed.has(one) and every file in files { file.charge.inode != one.inode }
  }

  // None is left out. One that grew between two of its names counts at the larger size.
  claim every name in listed {
    files.any(file => file.charge.inode == name.inode)
      or result.any(one => one.inode == name.inode and one.bytes >= name.bytes)
  }

  var chosen = Map<Inode, Listed>()
  for name in listed {
    invariant every inode, one in chosen { one.inode == inode }

    if chosen.get(name.inode) is some(rival) and rival.comes_before(name) { continue }
    chosen[name.inode] = name
  }

  for file in files { _ = chosen.swap_remove(file.charge.inode) }
  chosen.values()
}

pub fn total_listed(listed: [Listed]) -> Space { listed.sum(name => name.bytes) }

pub spec fn charged_to(job: JobId, files: [File]) -> Int {
  files.filter(file => file.charge.job == job).sum(file => file.charge.bytes)
}

pub fn total(files: [File]) -> Space { files.sum(file => file.charge.bytes) }

pub fn held_by(files: [File], job: JobId) -> Space {
  claim result == charged_to(job, files)

  files.sum(file => if file.charge.job == job { file.charge.bytes } else { 0 })
}

// Only a file whose one name is outside the scratch folder is surely a result.
pub spec fn only_named_elsewhere_by(job: JobId, files: [File]) -> Int {
  files.sum(
    file => if file.charge.job == job and file.fate == :named_elsewhere and file.charge.links == 1 {
      file.charge.bytes
    } else {
      0
    }
  )
}

// The space of the job's files that use up its --keeps. One with several names may be an input.
pub fn results_of(files: [File], job: JobId) -> Space {
  claim result == only_named_elsewhere_by(job, files)

  var bytes: Space = 0
  for file in files {
    if file.charge.job == job and file.fate is :named_elsewhere and file.charge.links == 1 {
      bytes += file.charge.bytes
    }
  }

  bytes
}

// The space that a file of `job`'s gives back once that job has finished, along with those that
// `done` marks. What a job that's no longer `living` has left behind is there to stay.
pub spec fn given_back(file: File, job: JobId, living: [JobId], done: [Bool]) -> Int {
  comes_free = file.charge.job == job
    and file.fate == :freed
    and living.has(job)
    and every holder in file.holders {
      holder == job or not living.has(holder) or done.get(holder) == true
    }

  if comes_free { file.charge.bytes } else { 0 }
}

// The file is expected to come free, but not until a second living job has finished too.
pub spec fn is_shared_scratch(file: File, living: [JobId]) -> Bool {
  file.fate == :freed
    and living.has(file.charge.job)
    and any holder in file.holders { holder != file.charge.job and living.has(holder) }
}

pub data JobScratch { job: JobId, scratch: Scratch }

spec fn promised(entry: MapEntry<(JobId, List<JobId>), Space>, job: JobId, done: [Bool]) -> Int {
  (owner, sharers) = entry.key
  if owner == job and every sharer in sharers { done.get(sharer) == true } {
    entry.value
  } else {
    0
  }
}

// Adds up the space that's still to come free, for each job and set of others that it waits for.
pub fn scratch_to_come(files: [File], living: [JobId]) -> List<JobScratch> {
  // Whichever jobs finish, it promises just what their files give back, and each file's only once.
  claim every job: JobId {
    every done: [Bool] {
      result.sum(each => if each.job == job { planner.freed(each.scratch, done) } else { 0 })
        == files.sum(file => given_back(file, job, living, done))
    }
  }

  claim every each in result {
    each.scratch.sharers.is_empty() or files.any(file => is_shared_scratch(file, living))
  }

  var by_holders = Map<(JobId, List<JobId>), Space>()
  for at, file in files {
    invariant every job: JobId {
      every done: [Bool] {
        by_holders.entry_list().sum(entry => promised(entry, job, done))
          == files[..at].sum(each => given_back(each, job, living, done))
      }
    }

    owner = file.charge.job
    if file.fate != :freed or not living.has(owner) { continue }
    sharers = file.holders.filter(job => job != owner and living.has(job))
    by_holders.get_or_insert((owner, sharers), 0) += file.charge.bytes
  }

  by_holders.map(((job, sharers), bytes) => JobScratch { job, scratch: Scratch { bytes, sharers } })
}
