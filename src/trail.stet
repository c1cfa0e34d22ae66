// Keeps a job's files its own from one look to the next, when they're closed, renamed or deleted.
//
// There are two ways to follow a move. The cheap one is to be told: `lookout` collects the kernel's
// reports, `moves` works out where each name ended up, and `renames` adds the jobs' files there.
// But the kernel only reports on the folders that are watched. So `recovery` also checks the names
// that this look has seen, or that are in the `memory` of the last, and has `search` look for the
// inodes that have lost theirs.
//
// Three words describe something that has left:
// - A departure is the kernel's report that a name went out of sight. It has no inode. If no look
//   saw what left, `landings` judges whether it only went to a new subfolder of its job's.
// - A belonging is missing if a look saw it, and its name no longer leads to it. It has an inode,
//   so it can be searched for, but it may just have been deleted.
// - A loss is something of a job's that departed and hasn't turned up. `losses` counts those.
import ./places { parent_of }
import ./survey { Survey }
import ./trail/landings
import ./trail/lookout { Lookout }
import ./trail/losses { Losses }
import ./trail/memory { Memory }
import ./trail/recovery
import ./trail/renames { Renames }

pub type Trail { lookout: Lookout, last_look: Memory = Memory.new(), losses: Losses = Losses.new() }

pub fn Trail.new() -> Trail { Trail { lookout: Lookout.new() } }

// This comes before any other file is measured.
pub fn Trail.recall(self, edit found: Survey) { @last_look.add_written_files(edit found) }

// This comes last, and adds the files that have been renamed, or that an outsider has kept.
pub fn Trail.follow(edit self, edit found: Survey) {
  // The folders are watched before any name is checked, so that a move after the check is reported.
  @watch_folders(found)

  // Whatever these two add needn't be searched for, so they come before the search.
  @last_look.add_kept_files(edit found)
  renames = Renames.follow(@lookout.take_news(), edit found, @last_look)
  @search_for_the_rest(edit found, renames)

  // Some folders have been found since, and the news may have outdated others.
  @watch_folders(found)
  @last_look = Memory.of(found, renames.renamed, renames.arrivals())
}

fn Trail.watch_folders(edit self, found: Survey) {
  for folder in found.folders_walked { @lookout.add(folder.path) }
  for file in found.named_files(:writes) {
    if parent_of(file.path) is some(folder) { @lookout.add(folder) }
  }
}

fn Trail.search_for_the_rest(edit self, edit found: Survey, renames: Renames) {
  missing = recovery.list_missing(found, renames, @last_look, @losses.sought)
  unfound = recovery.recover(edit found, missing)

  // Only now does the survey have all that can be found, and every place where it can have landed.
  @losses.note_unfound(unfound, renames)
  @losses.note_unseen(landings.unaccounted(found, renames, @last_look, missing))
  found.blind_spots.append(@losses.describe())
}
