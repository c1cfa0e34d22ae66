// Explains an assessment in words.
import printf
import ./accounts { Accounts }
import ./assessment { Action, Assessment, JobTerms, Terms }
import ./grace
import ./host
import ./ledger
import ./lookahead
import ./planner { JobId, Space }
import ./signaling { Failure }

const files_listed = 10

fn size(bytes: Int) -> Text { printf.format_size(bytes, :binary) }

const units: List<Text> = ["KiB", "MiB", "GiB", "TiB", "PiB", "EiB"]

fn size_rounded_up(bytes: i128) -> Text {
  if bytes < 1024 { return "{bytes} B" }
  var unit = 0, tenths = (bytes * 10 + 1023) / 1024
  while tenths >= 10240 and unit < units.size - 1 {
    tenths = (tenths + 1023) / 1024
    unit += 1
  }

  "{tenths / 10}.{tenths % 10} {units[unit]}"
}

fn names(terms: Terms, jobs: [JobId]) -> Text { jobs.map(job => terms.jobs[job].name).join(", ") }

// The jobs choose their files' names, which mustn't be able to forge a line of the report.
fn joined(lines: [Text]) -> Text {
  lines.map(line => "{printf.replace_control_chars(line)}\n").join("")
}

table verb(action: Action) -> Str {
  :keep_running => "keep running"
  :pause        => "pause"
  :keep_paused  => "keep paused"
  :resume_soon  => "resume once the others have stopped"
  :resume       => "resume"
  :finished     => "finished"
}

fn room_line(terms: Terms, accounts: Accounts, room: Int) -> Text {
  var line = if room < 0 {
    "Room: none, and {size(-room)} overdrawn."
  } else {
    "Room: {size(room)}."
  }

  line += " The disk has {size(accounts.free)} free, less a reserve of {size(terms.reserve)}."
  if terms.allowance is some(allowance) {
    line += " The jobs hold {size(ledger.total(accounts.files))} of their {size(allowance)} allowance."
  }

  line
}

// Returns none unless those files take some space.
fn nobodys_line(nobodys: [ledger.Listed]) -> Text? {
  largest = try nobodys.min_by(file => (-file.bytes, file.path[..]))
  if largest.bytes == 0 { return none }
  "Nobody's: {size(ledger.total_listed(nobodys))} in the scratch folder,"
    + " which isn't expected to come free. The largest file is {largest.path}."
}

fn order_line(terms: Terms, plan: planner.Plan) -> Text {
  if not plan.is_workable {
    "NO FINISHING ORDER: no paused job resumes until there's more room or the maximums are lower."
  } else if plan.order.is_empty() {
    "No job is waiting for room."
  } else {
    "Finishing order: {names(terms, plan.order)}."
  }
}

fn shortage_line(outlook: planner.Outlook) -> Text {
  short = lookahead.shortage(outlook.jobs, outlook.room)
  "Short by {size_rounded_up(short)}: with that much more room there would be an order."
}

// Says why a job that's within its maximum may or may not write the rest of it.
fn prospects(found: Assessment, job: JobId, most_room: Space) -> Text {
  plan = found.plan
  if plan.runners.has(job) { return "which is set aside for it." }

  if not plan.is_workable {
    if found.outlook.jobs[job].need > most_room {
      return "but the most room in sight is {size(most_room)}."
    }

    return "but there's no order in which all the jobs can finish."
  }

  spare = found.outlook.room_after([]) - plan.runners.sum(id => found.outlook.jobs[id].need)
  if found.outlook.jobs[job].need <= spare {
    return "but what it keeps would leave the others no finishing order."
  }

  turn = plan.order.find(job) else panic("a workable order has every job that's within its maximum")
  ahead = plan.order[..turn]
  "but only {size(spare)} is spare."
    + " After {names(found.terms, ahead)} there will be {size(found.outlook.room_after(ahead))}."
}

fn leavings(left: Space, keeps: Space?) -> Text {
  if keeps is some(stated) and left > stated {
    "It left {size(left)} behind, {size(left - stated)} MORE THAN STATED."
  } else {
    "It left {size(left)} behind."
  }
}

fn reason(found: Assessment, job: JobId, most_room: Space) -> Text {
  held = ledger.held_by(found.accounts.files, job)
  JobTerms { maximum, keeps, raised_from, .. } = found.terms.jobs[job]
  if found.actions[job] is :finished { return leavings(held, keeps) }

  var line = if held > maximum {
    "It is {size(held - maximum)} OVER ITS MAXIMUM of {size(maximum)}, and needs a new one."
  } else {
    "It holds {size(held)} and may write {size(maximum - held)} more, "
      + prospects(found, job, most_room)
  }

  if raised_from is some(stated) {
    line += " Its maximum was raised from {size(stated)} to {size(maximum)}."
  } else if found.withheld_raises.has(job) {
    wanted = grace.raised(found.terms.jobs[job], found.terms.grace).maximum
    line += " Its raise to {size(wanted)} is withheld, as it would leave no order."
  }

  if keeps is some(stated) { line += " It keeps up to {size(stated)}." }
  line
}

pub fn explanation(found: Assessment) -> Text {
  var lines: List<Text> = [room_line(found.terms, found.accounts, found.outlook.room)]
  if nobodys_line(found.accounts.nobodys) is some(line) { lines.push(line) }
  lines.push(order_line(found.terms, found.plan))
  if not found.plan.is_workable { lines.push(shortage_line(found.outlook)) }

  most_room = found.outlook.most_room_in_sight(found.plan.order)
  for job, action in found.actions {
    why = reason(found, job, most_room)
    lines.push("  {found.terms.jobs[job].name}: {verb(action)}. {why}")
  }

  for spot in found.accounts.blind_spots { lines.push("Not counted: {spot}") }
  joined(lines)
}

// Is empty if every job has a folder.
pub fn folder_warning(terms: Terms) -> Text {
  without = terms.jobs.filter(job => not job.has_folder).map(job => job.name)
  if without.is_empty() { return "" }
  joined([
    "No --folder for {without.join(", ")}:"
      + " a file that's closed between looks can't be charged to its job.",
  ])
}

fn failure_line(failure: Failure) -> Text {
  match failure {
    :pause_refused(id, cause) => "COULDN'T PAUSE process {id.pid}: {cause}"
    :pause_undone(id) => "COULDN'T PAUSE process {id.pid}: something else keeps resuming it."
    :resume_refused(id, cause) => "COULDN'T RESUME process {id.pid}: {cause}"
  }
}

pub fn failure_lines(failures: [Failure]) -> Text { joined(failures.map(failure_line)) }

fn file_line(found: Assessment, file: ledger.File) -> Text {
  charge = file.charge
  fate: Text = match file.fate {
    :named_elsewhere => "stays, as it has a name outside the scratch folder"
    :held_by_outsider => "stays, as a process outside the jobs has it open"
    :freed if found.actions[charge.job] is :finished => "left behind"
    :freed => "freed after {names(found.terms, file.holders)}"
  }

  place = if charge.links == 0 { "{charge.path} (deleted)" } else { charge.path }
  "{size(charge.bytes).pad_start(12)}  {found.terms.jobs[charge.job].name}  {place}: {fate}"
}

pub fn largest_files(found: Assessment) -> Text {
  by_size = found.accounts.files.sorted_by(file => -file.charge.bytes)
  lines = by_size.first_items(files_listed).map(file => file_line(found, file))
  "Largest files ({lines.size} of {found.accounts.files.size}):\n{joined(lines)}"
}

// Says how to take up the jobs that a watcher leaves paused when it stops.
pub fn farewell(terms: Terms, paused: [host.Member]) -> Text {
  var lines: List<Text> = ["No longer watching."]
  for job, each in terms.jobs {
    // Parents continue last, so that a shell never sees its child stopped.
    pids = paused.reversed().filter(member => member.job == job).map(member => "{member.id.pid}")
    if pids.is_empty() { continue }
    lines.push("  {each.name} stays paused. Watch it again, or run: kill -CONT {pids.join(" ")}")
  }

  joined(lines)
}
