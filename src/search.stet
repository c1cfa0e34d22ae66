// Looks for files that have lost their names. Linux can't be asked where an inode is, and holding a
// file open to follow it would keep its blocks from coming free once it's deleted.
import file_trees { WalkAction, WalkEntry }
import system
import unix { Metadata }
import ./belongings { Belonging }
import ./births
import ./ledger { Inode }
import ./places { child_of, parent_of }
import ./volume { Volume }

// How many names a search reads besides those that it's after, which takes a fraction of a second.
const most_names = 50_000

// A belonging whose name no longer leads to it. `seen_by` is a time by which it was known to exist.
pub data Missing { belonging: Belonging, seen_by: Moment, failed_searches: Int = 0 }

// Returns it under its new name, unless what has its inode at `path` is something else.
fn Missing.recognized_at(self, path: Str, details: Metadata) -> Belonging? {
  is_alike = match @belonging.kind {
    // A file that has fewer names than before wasn't renamed. The job removed its link to it.
    :file(links) => details.kind is :file and details.links >= links
    :folder => details.kind is :folder
  }

  moved = Belonging { ..@belonging, path }
  if is_alike and not births.is_known_to_be_after(moved.birth(), @seen_by) { moved } else { none }
}

type Search {
  volume: Volume,
  missing: Map<Inode, Missing>,
  names_left: Int,
  queue: Deque<Text> = Deque(),
  queued: Set<Text> = Set(),
  found: List<Belonging> = [],
}

fn Search.enqueue(edit self, folder: Str) {
  if @queued.add(folder) { @queue.push_back(folder) }
}

// The root mostly leads to the system's own files, so it's only searched if the scratch folder is
// right there.
fn Search.climb_from(edit self, folder: Str) {
  parent = parent_of(folder) else return
  if parent != "/" or (parent_of(@volume.scratch) else "/") == "/" { @enqueue(parent) }
}

fn Search.is_over(self) -> Bool { @missing.is_empty() or @names_left <= 0 }

fn Search.visit(edit self, folder: Str, entry: WalkEntry) -> WalkAction {
  if @is_over() { return :stop }
  if entry.event is not :found(_) { return :skip }
  details = (file_trees.metadata_of(entry) catch _ { none }) else return :skip
  if details.device != @volume.device { return :skip }
  if entry.name.is_empty() {
    @climb_from(folder)
    return :enter
  }

  @names_left -= 1
  path = child_of(folder, system.decode_file_name(entry.name))
  if details.kind is :folder { @enqueue(path) }
  if details.kind is not :file | :folder { return :skip }
  missing = @missing.swap_remove(details.inode) else return :skip
  if missing.recognized_at(path, details) is some(moved) { @found.push(moved) }
  :skip
}

// Searches outward from where the files were, nearest folders first, and returns those that it
// finds under their new names. It passes over a folder that it can't read.
pub fn find_nearby(
  volume: Volume,
  missing: [Missing],
  name_limit: Int = most_names,
) -> List<Belonging> {
  var search = Search {
    volume,
    missing: Map.of(missing, each => (each.belonging.inode, each)),
    names_left: name_limit + missing.size,
  }

  for each in missing {
    if parent_of(each.belonging.path) is some(folder) { search.enqueue(folder) }
  }

  while not search.is_over() {
    folder = search.queue.pop_front() else break
    file_trees.walk(system.any_path(folder), entry => search.visit(folder, entry)) catch _ {
      search.climb_from(folder)
    }
  }

  search.found
}
