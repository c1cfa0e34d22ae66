// Reads processes from /proc. Any of them may exit between one read and the next.
import io
import system

const exiting_flag = 0x4  // the kernel's PF_EXITING
const stop_bit = 1 << 18  // SIGSTOP, in a set of signals

// On a busy machine, every listing of /proc may have a process that exits before it's read.
const most_listings = 20

// This much of a stat line has the longest pid and name, and the state after them.
const bytes_to_state = 40

// With its start time, a pid names one process even after the number is reused.
pub data ProcessId { pid: Int, start_time: Int }

// A `blocked` thread is waiting in the kernel, where a stop can't take effect yet. A `traced` one
// is waiting for its tracer, which is also how it shows once it has been stopped.
pub type State = active | stopped | blocked | traced | dead

pub data Entry {
  id: ProcessId,
  parent: Int,
  group: Int,
  session: Int,
  state: State = :active,  // that of its first thread
  threads: Int = 1,
}

table state_of(letter: Str) -> State {
  "T"        => :stopped
  "D"        => :blocked
  "t"        => :traced
  "Z" or "X" => :dead
  else       => :active
}

// Parses "PID (NAME) STATE PARENT GROUP SESSION …". A process can put any bytes in its name.
fn parse_stat(line: [u8]) -> Entry? {
  (front, back) = line.cut_last(')')
  fields = (try (try back).utf8()).words().list()
  if fields.size < 20 { return none }
  is_exiting = ((try fields[6].to_int()) & exiting_flag) != 0
  Entry {
    id: ProcessId { pid: try front.cut(' ').0.to_int(), start_time: try fields[19].to_int() },
    parent: try fields[1].to_int(),
    group: try fields[2].to_int(),
    session: try fields[3].to_int(),
    state: if is_exiting { :dead } else { state_of(fields[0]) },
    threads: try fields[17].to_int(),
  }
}

// Returns none if the process or thread has gone, or if the system hides it from this user.
fn read_stat(folder: Path) -> Entry? {
  path: Path = "{folder}/stat"
  line = io.read(path) catch e {
    if e.reason is :missing | :denied or has_gone(folder) { return none }
    fail e
  }

  parse_stat(line) else fail io.error(path, :invalid)
}

// A read that races with an exit may fail in other ways than `missing`.
fn has_gone(folder: Path) -> Bool { not io.exists(folder) }

// Lists the pids, thread ids or descriptors in a folder. It has none if its process has gone.
pub fn numbers_in(folder: Path) -> List<Int> {
  names = io.list_names(folder) catch e {
    if e.reason is :missing or has_gone(folder) { return [] }
    fail e
  }

  names.filter_map(name => name.to_int())
}

// Leaves out zombies, but not a process that lives on in other threads after its first has exited.
pub fn living() -> List<Entry> {
  var listed = Set<Int>(), entries = List<Entry>()
  for _ in 0..most_listings {
    pids = numbers_in("/proc").filter(pid => not listed.has(pid))
    listed.extend(pids)
    found = pids.filter_map(pid => read_stat("/proc/{pid}"))
    alive = found.filter(entry => entry.state != :dead or entry.threads > 1)
    entries.extend(alive)

    // One that has exited may have left a child that's too new to have been listed.
    if alive.size == pids.size { break }
  }

  entries
}

pub data Thread { id: Int, state: State }

pub fn living_threads(pid: Int) -> List<Thread> {
  numbers_in("/proc/{pid}/task").filter_map(id => {
    state = (try read_stat("/proc/{pid}/task/{id}")).state
    if state is :dead { none } else { Thread { id, state } }
  })
}

// Returns none if it can't be read, as when the thread has gone.
fn status_field(thread: Int, name: Str) -> Text? {
  status = io.read("/proc/{thread}/status") catch _ { return none }
  rest = try status.cut_bytes("\n{name}:").1
  rest.cut('\n').0.trim().utf8_lossy()
}

// How many times a thread has gone to sleep.
pub fn sleeps_of(thread: Int) -> Int? {
  (try status_field(thread, "voluntary_ctxt_switches")).to_int()
}

// Whether the process has yet to take a SIGSTOP. A SIGCONT discards one that's waiting.
pub fn has_stop_pending(pid: Int) -> Bool? {
  pending = try (try status_field(pid, "ShdPnd")).last_bytes(8).parse_digits(16)
  (pending & stop_bit) != 0
}

pub fn is_living(thread: Int) -> Bool {
  read_stat("/proc/{thread}") is some(entry) and entry.state != :dead
}

// Unlike read_stat, this doesn't let other tasks run. It returns none if the state can't be read.
pub fn state_now(thread: Int) -> State? {
  start = try (io.open("/proc/{thread}/stat").read_exact(0, bytes_to_state) catch _ { none })
  after_name = try (try start.cut_last(')').1).utf8()
  state_of(try after_name.words().first())
}

// A file that a process has mapped, and may since have closed.
pub data Mapping {
  range: Text,  // its name in /proc/PID/map_files
  is_shared: Bool,
  is_writable: Bool,  // A private mapping never is, since its writes don't reach the file.
  device: Int,
  inode: Int,
  path: Text,
}

// Encodes a device's numbers as stat does.
fn device_number(major: u16, minor: u32) -> Int {
  (Int(minor) & 0xff) | (Int(major) << 8) | ((Int(minor) >> 8) << 20)
}

// Parses "START-END rw-s OFFSET MAJOR:MINOR INODE PATH". Returns none if there's no file.
fn parse_mapping(line: Str) -> Mapping? {
  [addresses, access, _, device, inode, ..] = line.words().list() else return none
  is_shared = access.ends_with("s")
  (start, end) = addresses.cut('-')
  (major, minor) = device.cut(':')
  Mapping {
    range: "{(try start.parse_digits(16)).hex(1)}-{(try (try end).parse_digits(16)).hex(1)}",
    is_shared,
    is_writable: is_shared and access.has('w'),
    device: device_number(
      try u16.of(try major.parse_digits(16)),
      try u32.of(try (try minor).parse_digits(16)),
    ),
    inode: try inode.to_int(),
    path: "/{try line.cut('/').1}",
  }
}

pub fn mappings(thread: Int) -> List<Mapping> {
  maps = system.decode_file_name(io.read("/proc/{thread}/maps"))
  maps.split('\n').filter_map(parse_mapping)
}
