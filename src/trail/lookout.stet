// Has the kernel report renames in some folders, which is how to tell one from a deletion.
import system
import tasks
import unix { Change, Watch }
import ../places { child_of, enclosing, parent_of }
import ./moves { Event, Move }

// Watches are shared with the user's other programs, and some systems allow only 8,192.
const most_folders = 4096

// Enough to empty the kernel's queue, which a busy job may fill as fast as it's read.
const most_reads = 200

pub type Lookout {
  handle: unix.Watcher?,  // none if the system has none to give
  ids: Map<Text, Int> = Map(),
  folders: Map<Int, Text> = Map(),  // the same, by id
  covered: Set<Text> = Set(),       // those that were watched when news was last taken
}

pub fn Lookout.new() -> Lookout {
  match take Watch.open() {
    :ok(handle) => Lookout { handle }
    :failed(_) => Lookout { handle: none }
  }
}

// Watches those above the folder too, since that's where its own renaming is reported.
pub fn Lookout.add(edit self, folder: Str) {
  var next: Str? = folder
  while next is some(path) and not @ids.has(path) and @ids.size < most_folders {
    // A folder that has been renamed keeps its former name until the news of that is taken.
    if @handle is some(handle)
        and Watch.add(handle, system.any_path(path)) is :ok(id)
        and not @folders.has(id) {
      @ids[path] = id
      @folders[id] = path
    }

    next = parent_of(path)
  }
}

fn Lookout.drop_within(edit self, tops: Set<Text>) {
  if tops.is_empty() { return }
  for folder in @ids.keys() {
    if enclosing(folder, tops) is not none { @drop(folder) }
  }
}

fn Lookout.drop(edit self, folder: Str) {
  id = @ids.swap_remove(folder) else return
  _ = @folders.swap_remove(id)
  if @handle is some(handle) { _ = Watch.remove(handle, id) }
}

fn Lookout.changes(self) -> List<Change> {
  var changes = List<Change>()
  handle = @handle else return changes
  for _ in 0..most_reads {
    match tasks.limit_waits(1ms, () => Watch.read(handle)) {
      :ok(batch) => changes.extend(batch)
      :timed_out => break
      :canceled => {}  // The millisecond may have passed before the read began.
      else => changes.push(Change { id: -1, kind: :events_lost })
    }
  }

  changes
}

// `covered` has the folders that no file has left since the last news, except as `events` says.
pub data News { events: List<Event> = [], covered: Set<Text> }

pub fn Lookout.take_news(edit self) -> News {
  var news = News { covered: replace(edit @covered, Set()) }, begun = Map<Int, Int>()

  // The names that no longer lead to the folders that are watched under them. What leaves such a
  // folder is still told, under the name by which it was known.
  var outdated = Set<Text>()
  for change in @changes() {
    if change.kind is :events_lost {
      news.covered.clear()
      @drop_within(Set.of(["/"]))  // Any of them may have been renamed.
    }

    folder = @folders.get(change.id) else continue
    path = child_of(folder, system.decode_file_name(change.name))
    match change.kind {
      :created => news.events.push(:made(path))
      :moved_away => {
        begun[change.move_id] = news.events.size
        news.events.push(:moved(Move { from: path, to: none, is_folder: change.is_folder }))
      }
      :moved_here => if begun.get(change.move_id) is some(at)
          and enclosing(folder, outdated) is none {
        if edit news.events[at] is :moved(move) { move.to = path }
      } else {
        news.events.push(:brought_in(path))
      }
      :watch_ended => _ = outdated.add(folder)
      else => {}
    }

    // A removed folder's own watch doesn't end while a file that was in it is open.
    if change.is_folder and change.kind is :removed | :moved_away | :moved_here {
      outdated.add(path)
    }
  }

  @drop_within(outdated)
  @covered = Set.of(@ids.keys())
  news
}
