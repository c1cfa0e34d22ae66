// Says whether the remaining jobs could all finish, once some have.
//
// A job is harmless if it frees at least as much as it keeps, and costly otherwise. A harmless job
// that fits can always go next. Unless jobs share a file, one of the costly jobs is the best to go
// after those. If they do, each is tried in turn.
import ./planner { Job, JobId, freed, gain_if_done, gain_of, gains, gains_of }

part proofs/lookahead

// Trying each in turn takes twice as long for every costly job that's added.
const most_tried = 10

pub spec fn is_waiting(jobs: [Job], done: [Bool], id: JobId) -> Bool {
  0 <= id < jobs.size and id < done.size and jobs[id].wants_turn and not done[id]
}

pub spec fn nobody_waits(jobs: [Job], done: [Bool]) -> Bool {
  every id in 0..jobs.size { not is_waiting(jobs, done, id) }
}

pub spec fn fits(jobs: [Job], room: Int, done: [Bool], id: JobId) -> Bool {
  is_waiting(jobs, done, id) and jobs[id].need <= max(room + gains_of(jobs, done), 0)
}

// The jobs that are waiting can all finish, one after another.
pub spec fn has_order(jobs: [Job], room: Int, done: [Bool]) -> Bool {
  decreases done.count(is_done => not is_done)

  nobody_waits(jobs, done) or any id in 0..jobs.size {
    fits(jobs, room, done, id) and has_order(jobs, room, done.with_item_at(id, true))
  }
}

pub spec fn leads_on(jobs: [Job], room: Int, done: [Bool], id: JobId) -> Bool {
  fits(jobs, room, done, id) and has_order(jobs, room, done.with_item_at(id, true))
}

pub spec fn none_done(jobs: [Job]) -> [Bool] { jobs.map(_ => false) }

pub spec fn shares_nothing(job: Job) -> Bool {
  every scratch in job.scratch { scratch.sharers.is_empty() }
}

pub spec fn is_unshared(jobs: [Job]) -> Bool {
  every job in jobs { shares_nothing(job) }
}

pub spec fn is_costly_alone(job: Job) -> Bool { job.wants_turn and gain_of(job, []) < 0 }

// Otherwise the search may miss an order.
pub spec fn is_search_exact(jobs: [Job]) -> Bool {
  is_unshared(jobs) or jobs.count(job => is_costly_alone(job)) <= 10
}

spec fn no_harmless_job_fits(jobs: [Job], room: Int, done: [Bool]) -> Bool {
  every id in 0..jobs.size {
    not fits(jobs, room, done, id) or gain_of(jobs[id], done) < 0
  }
}

spec fn rank(job: Job) -> Int { job.need + gain_of(job, []) }

spec fn is_best_costly(jobs: [Job], done: [Bool], best: JobId) -> Bool {
  is_waiting(jobs, done, best) and is_costly_alone(jobs[best]) and every id, job in jobs {
    if is_waiting(jobs, done, id) and is_costly_alone(job) { rank(job) <= rank(jobs[best]) }
  }
}

fn waits(jobs: [Job], done: [Bool], id: JobId) -> Bool { jobs[id].wants_turn and not done[id] }

fn is_over(jobs: [Job], done: [Bool]) -> Bool {
  claim result == nobody_waits(jobs, done)

  for id in 0..jobs.size {
    if waits(jobs, done, id) { return false }
  }

  true
}

// This goes by what the job frees if it's the first to finish, which is the least that it can.
fn may_be_costly(job: Job) -> Bool {
  claim result == is_costly_alone(job)

  job.wants_turn and job.gain([]) < 0
}

// Finishes harmless jobs for as long as one fits.
pub fn after_harmless(jobs: [Job], room: i128, start: [Bool]) -> List<Bool> {
  claim result.size == start.size and no_harmless_job_fits(jobs, room, result)
  claim has_order(jobs, room, result) == has_order(jobs, room, start)

  var done = copy start
  loop {
    at_least = max(room + gains(jobs, done), 0)
    var has_moved = false
    for id, job in jobs {
      invariant at_least <= max(room + gains_of(jobs, done), 0)
      invariant has_moved or at_least == max(room + gains_of(jobs, done), 0)
      invariant has_moved or every earlier in 0..id {
        not fits(jobs, room, done, earlier) or gain_of(jobs[earlier], done) < 0
      }

      if waits(jobs, done, id) and job.need <= at_least and job.gain(done) >= 0 {
        proof harmless_job_changes_nothing(jobs, room, done, id)
        done[id] = true
        has_moved = true
      }
    }

    if not has_moved { return done }
  }
}

// Picks the one that gives back the most of its peak. The ranking mustn't depend on the room or on
// who has finished, or more room could lose an order that was found with less.
fn best_costly_job(jobs: [Job], done: [Bool]) -> JobId? {
  claim if result is some(id) {
    is_best_costly(jobs, done, id)
  } else {
    every id, job in jobs { not is_waiting(jobs, done, id) or not is_costly_alone(job) }
  }

  var best: JobId? = none, most = -1
  for id, job in jobs {
    invariant if best is some(leader) {
      is_waiting(jobs, done, leader)
        and is_costly_alone(jobs[leader])
        and most == rank(jobs[leader])
    } else {
      most == -1
    }

    if done[id] or not may_be_costly(job) { continue }
    given_back = job.need + job.gain([])
    if given_back > most {
      best = id
      most = given_back
    }
  }

  best
}

pub type Lookahead {
  pub readonly jobs: List<Job>,
  pub readonly room: i128,
  tries_each: Bool,
  dead_ends: Set<List<Bool>> = Set(),
}
  claim if is_search_exact(@jobs) { @tries_each or is_unshared(@jobs) }
  claim every done in @dead_ends { not has_order(@jobs, @room, done) }

pub fn Lookahead.new(jobs: [Job], room: i128) -> Lookahead {
  is_any_shared = jobs.any(job => job.scratch.any(scratch => not scratch.sharers.is_empty()))
  Lookahead { jobs, room, tries_each: is_any_shared and jobs.count(may_be_costly) <= most_tried }
}

pub fn Lookahead.finds_order_after(edit self, start: [Bool]) -> Bool {
  claim @jobs == old @jobs and @room == old @room and @tries_each == old @tries_each
  claim if result { has_order(@jobs, @room, start) }
  claim if @tries_each or is_unshared(@jobs) { result == has_order(@jobs, @room, start) }

  done = after_harmless(@jobs, @room, start)
  if is_over(@jobs, done) { return true }
  if @dead_ends.has(done) { return false }

  room = @room + gains(@jobs, done)
  best = best_costly_job(@jobs, done)
  for id in 0..@jobs.size {
    invariant every earlier in 0..id {
      if @tries_each or (is_unshared(@jobs) and best == earlier) {
        not leads_on(@jobs, @room, done, earlier)
      }
    }

    if (@tries_each or best == id) and waits(@jobs, done, id) and @jobs[id].need <= room {
      var next = copy done
      next[id] = true
      if @finds_order_after(next) { return true }
    }
  }

  prove if is_unshared(@jobs) { not has_order(@jobs, @room, done) } by {
    if has_order(@jobs, @room, done) {
      gain_is_fixed(@jobs[some_next(@jobs, @room, done)], done)
      if best is some(id) { best_job_may_go(@jobs, @room, done, id) }
    }
  }

  if @tries_each { @dead_ends.add(done) }
  false
}

// Given that there's an order after `done`, says whether there's one in which `id` comes next.
pub fn Lookahead.may_go_next(edit self, take done: List<Bool>, id: JobId) -> Bool {
  claim @jobs == old @jobs and @room == old @room
  claim if is_waiting(@jobs, old done, id) and has_order(@jobs, @room, old done) {
    leaves_order = has_order(@jobs, @room, (old done).with_item_at(id, true))
    if result { leaves_order } else { not leaves_order or not is_search_exact(@jobs) }
  }

  if @jobs[id].gain(done) >= 0 {
    prove if is_waiting(@jobs, done, id) and has_order(@jobs, @room, done) {
      has_order(@jobs, @room, done.with_item_at(id, true))
    } by {
      harmless_job_may_go(@jobs, @room, done, id)
    }

    return true
  }

  done[id] = true
  @finds_order_after(done)
}

pub fn Lookahead.first_to_leave_order(edit self, done: [Bool], fitting: [JobId]) -> JobId? {
  proved require every id in fitting { fits(@jobs, @room, done, id) }
  claim @jobs == old @jobs and @room == old @room
  claim if result is some(id) { fitting.has(id) }
  claim if has_order(@jobs, @room, done) {
    if result is some(id) {
      leads_on(@jobs, @room, done, id)
    } else {
      not is_search_exact(@jobs) or every id in fitting { not leads_on(@jobs, @room, done, id) }
    }
  }

  for id in fitting {
    if @may_go_next(done, id) { return id }
  }

  none
}

pub fn finds_order(jobs: [Job], room: i128) -> Bool {
  claim if result or is_search_exact(jobs) { result == has_order(jobs, room, none_done(jobs)) }

  var ahead = Lookahead(jobs, room)
  ahead.finds_order_after(List.filled(jobs.size, false))
}

// Given that there's an order, says whether there still is once any one of the running jobs has
// finished, and once they all have.
pub fn spares_order(jobs: [Job], room: Int, running: [Bool]) -> Bool {
  claim if result and has_order(jobs, room, none_done(jobs)) {
    every id, job in jobs {
      if job.wants_turn and running.get(id) == true {
        has_order(jobs, room, none_done(jobs).with_item_at(id, true))
      }
    }
  }

  nobody = List.filled(jobs.size, false)
  prove nobody == none_done(jobs)
  var ahead = Lookahead(jobs, room)
  for id, is_running in running {
    invariant every earlier in 0..id {
      if running[earlier] and is_waiting(jobs, nobody, earlier) and has_order(jobs, room, nobody) {
        has_order(jobs, room, nobody.with_item_at(earlier, true))
      }
    }

    if is_running and not ahead.may_go_next(nobody, id) { return false }
  }

  ahead.finds_order_after(running)
}

// The least extra room with which an order is found.
pub fn shortage(jobs: [Job], room: Int) -> i128 {
  claim result >= 0 and has_order(jobs, room + result, none_done(jobs))
  claim every less: i128 {
    if is_search_exact(jobs) and 0 <= less < result {
      not has_order(jobs, room + less, none_done(jobs))
    }
  }

  var too_little: i128 = -1, enough = max(-i128(room), 0)
  for job in jobs { enough += job.need }

  proof room_for_all_is_enough(jobs, room + enough)
  while enough - too_little > 1 {
    invariant if too_little >= 0 and is_search_exact(jobs) {
      not has_order(jobs, room + too_little, none_done(jobs))
    }

    extra = (too_little + enough) / 2
    if finds_order(jobs, room + extra) { enough = extra } else { too_little = extra }
  }

  prove every less: i128 {
    if less <= too_little and has_order(jobs, room + less, none_done(jobs)) {
      has_order(jobs, room + too_little, none_done(jobs))
    }
  } by {
    more_room_keeps_order(jobs, room + less, room + too_little, none_done(jobs))
  }

  enough
}
