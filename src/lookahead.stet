// Says whether the remaining jobs could all finish, once some have.
//
// A job is harmless if it frees at least as much as it keeps, and costly otherwise. A harmless job
// that fits can always go next. Unless jobs share a file, one of the costly jobs is the best to go
// after those. If they do, each is tried in turn.
import ./planner { Job, JobId, gains }

// Trying each in turn takes twice as long for every costly job that's added.
const most_tried = 10

fn waits(jobs: [Job], done: [Bool], id: JobId) -> Bool { jobs[id].wants_turn and not done[id] }

fn is_over(jobs: [Job], done: [Bool]) -> Bool {
  for id in 0..jobs.size {
    if waits(jobs, done, id) { return false }
  }

  true
}

// This goes by what the job frees if it's the first to finish, which is the least that it can.
fn may_be_costly(job: Job) -> Bool { job.wants_turn and job.gain([]) < 0 }

// Finishes harmless jobs for as long as one fits.
pub fn after_harmless(jobs: [Job], room: i128, start: [Bool]) -> List<Bool> {
  var done = copy start
  loop {
    at_least = max(room + gains(jobs, done), 0)
    var has_moved = false
    for id, job in jobs {
      if waits(jobs, done, id) and job.need <= at_least and job.gain(done) >= 0 {
        done[id] = true
        has_moved = true
      }
    }

    if not has_moved { return done }
  }
}

// Picks the one that gives back the most of its peak. The ranking mustn't depend on the room or on
// who has finished, or more room could lose an order that was found with less.
fn best_costly_job(jobs: [Job], done: [Bool]) -> JobId? {
  var best: JobId? = none, most = -1
  for id, job in jobs {
    if done[id] or not may_be_costly(job) { continue }
    given_back = job.need + job.gain([])
    if given_back > most {
      best = id
      most = given_back
    }
  }

  best
}

pub type Lookahead {
  pub readonly jobs: List<Job>,
  pub readonly room: i128,
  tries_each: Bool,
  dead_ends: Set<List<Bool>> = Set(),
}

pub fn Lookahead.new(jobs: [Job], room: i128) -> Lookahead {
  is_any_shared = jobs.any(job => job.scratch.any(scratch => not scratch.sharers.is_empty()))
  Lookahead { jobs, room, tries_each: is_any_shared and jobs.count(may_be_costly) <= most_tried }
}

pub fn Lookahead.finds_order_after(edit self, start: [Bool]) -> Bool {
  done = after_harmless(@jobs, @room, start)
  if is_over(@jobs, done) { return true }
  if @dead_ends.has(done) { return false }

  room = @room + gains(@jobs, done)
  best = best_costly_job(@jobs, done)
  for id in 0..@jobs.size {
    if (@tries_each or best == id) and waits(@jobs, done, id) and @jobs[id].need <= room {
      var next = copy done
      next[id] = true
      if @finds_order_after(next) { return true }
    }
  }

  if @tries_each { @dead_ends.add(done) }
  false
}

// Given that there's an order after `done`, says whether there's one in which `id` comes next.
pub fn Lookahead.may_go_next(edit self, take done: List<Bool>, id: JobId) -> Bool {
  if @jobs[id].gain(done) >= 0 { return true }
  done[id] = true
  @finds_order_after(done)
}

pub fn Lookahead.first_to_leave_order(edit self, done: [Bool], fitting: [JobId]) -> JobId? {
  for id in fitting {
    if @may_go_next(done, id) { return id }
  }

  none
}

pub fn finds_order(jobs: [Job], room: i128) -> Bool {
  var ahead = Lookahead(jobs, room)
  ahead.finds_order_after(List.filled(jobs.size, false))
}

// Given that there's an order, says whether there still is once any one of the running jobs has
// finished, and once they all have.
pub fn spares_order(jobs: [Job], room: Int, running: [Bool]) -> Bool {
  nobody = List.filled(jobs.size, false)
  var ahead = Lookahead(jobs, room)
  for id, is_running in running {
    if is_running and not ahead.may_go_next(nobody, id) { return false }
  }

  ahead.finds_order_after(running)
}

// The least extra room with which an order is found.
pub fn shortage(jobs: [Job], room: Int) -> i128 {
  var too_little: i128 = -1, enough = max(-i128(room), 0)
  for job in jobs { enough += job.need }

  while enough - too_little > 1 {
    extra = (too_little + enough) / 2
    if finds_order(jobs, room + extra) { enough = extra } else { too_little = extra }
  }

  enough
}
