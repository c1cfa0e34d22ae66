// Why the search may pass over the orders that it doesn't try.
part of lookahead

proof fn gain_grows(job: Job, done: [Bool], id: JobId) {
  require 0 <= id < done.size
  claim gain_of(job, done) <= gain_of(job, done.with_item_at(id, true))
}

proof fn gain_is_fixed(job: Job, done: [Bool]) {
  require shares_nothing(job)
  claim gain_of(job, done) == gain_of(job, [])
}

// A job that finishes adds its own gain to the room, and any file of another's that waited for it.
proof fn room_changes(jobs: [Job], done: [Bool], id: JobId) {
  require is_waiting(jobs, done, id)

  spec next = done.with_item_at(id, true)
  claim gains_of(jobs, next) >= gains_of(jobs, done) + gain_of(jobs[id], done)
  claim if is_unshared(jobs) {
    gains_of(jobs, next) == gains_of(jobs, done) + gain_of(jobs[id], done)
  }

  room_changes_up_to(jobs, done, id, jobs.size)
}

proof fn room_changes_up_to(jobs: [Job], done: [Bool], id: JobId, end: Int) {
  require is_waiting(jobs, done, id) and 0 <= end <= jobs.size

  spec next = done.with_item_at(id, true)
  spec before = range_list(0, end).sum(each => gain_if_done(jobs, each, done))
  spec after = range_list(0, end).sum(each => gain_if_done(jobs, each, next))
  spec own = if id < end { gain_of(jobs[id], done) } else { 0 }
  claim after >= before + own
  claim if is_unshared(jobs) { after == before + own }

  if end > 0 {
    room_changes_up_to(jobs, done, id, end - 1)
    gain_grows(jobs[end - 1], done, id)
  }
}

pub proof fn may_step(jobs: [Job], room: Int, done: [Bool], id: JobId) {
  require fits(jobs, room, done, id) and has_order(jobs, room, done.with_item_at(id, true))
  claim has_order(jobs, room, done)
}

// Names a job that can go next.
spec fn some_next(jobs: [Job], room: Int, done: [Bool]) -> JobId {
  claim if has_order(jobs, room, done) and not nobody_waits(jobs, done) {
    leads_on(jobs, room, done, result)
  }

  range_list(0, jobs.size).find_where(id => leads_on(jobs, room, done, id)) else 0
}

proof fn harmless_job_may_go(jobs: [Job], room: Int, done: [Bool], id: JobId) {
  require has_order(jobs, room, done) and is_waiting(jobs, done, id)
  require gain_of(jobs[id], done) >= 0
  claim has_order(jobs, room, done.with_item_at(id, true))
  decreases done.count(is_done => not is_done)

  first = some_next(jobs, room, done)
  if first != id {
    harmless_job_may_go(jobs, room, done.with_item_at(first, true), id)
    room_changes(jobs, done, id)
  }
}

// Whichever job could go first, the best one could go second, and then the two can change places.
proof fn best_job_may_go(jobs: [Job], room: Int, done: [Bool], id: JobId) {
  require is_unshared(jobs) and no_harmless_job_fits(jobs, room, done)
  require has_order(jobs, room, done) and is_best_costly(jobs, done, id)
  claim leads_on(jobs, room, done, id)
  decreases done.count(is_done => not is_done)

  first = some_next(jobs, room, done)
  if first != id {
    next = done.with_item_at(first, true)
    prove every job in jobs {
      gain_of(job, done) == gain_of(job, []) and gain_of(job, next) == gain_of(job, [])
    } by {
      gain_is_fixed(job, done)
    }

    room_changes(jobs, done, first)
    best_job_may_go(jobs, room, next, id)
    room_changes(jobs, done, id)
    may_step(jobs, room, done.with_item_at(id, true), first)
  }
}

proof fn more_room_keeps_order(jobs: [Job], room: Int, more: Int, done: [Bool]) {
  require has_order(jobs, room, done) and room <= more
  claim has_order(jobs, more, done)
  decreases done.count(is_done => not is_done)

  if not nobody_waits(jobs, done) {
    first = some_next(jobs, room, done)
    more_room_keeps_order(jobs, room, more, done.with_item_at(first, true))
  }
}

proof fn harmless_job_changes_nothing(jobs: [Job], room: Int, done: [Bool], id: JobId) {
  require fits(jobs, room, done, id) and gain_of(jobs[id], done) >= 0
  claim has_order(jobs, room, done.with_item_at(id, true)) == has_order(jobs, room, done)
  claim gains_of(jobs, done.with_item_at(id, true)) >= gains_of(jobs, done)

  if has_order(jobs, room, done) { harmless_job_may_go(jobs, room, done, id) }
}

pub spec fn need_between(jobs: [Job], done: [Bool], later: [Bool], id: JobId) -> Int {
  if is_waiting(jobs, done, id) and later.get(id) == true { jobs[id].need } else { 0 }
}

// Jobs that all fit at once can finish in any order, as none leaves more than its maximum.
pub proof fn all_may_go(jobs: [Job], room: Int, done: [Bool], later: [Bool]) {
  require done.size == jobs.size and later.size == jobs.size and has_order(jobs, room, later)
  require every id in 0..jobs.size { done[id] == later[id] or is_waiting(jobs, done, id) }
  require range_list(0, jobs.size).sum(id => need_between(jobs, done, later, id))
    <= max(room + gains_of(jobs, done), 0)
  claim has_order(jobs, room, done)
  decreases done.count(is_done => not is_done)

  ids = range_list(0, jobs.size)
  if ids.find_where(id => done.get(id) != later.get(id)) is some(first) {
    next = done.with_item_at(first, true)
    sum_differs_at(
      ids,
      first,
      id => need_between(jobs, done, later, id),
      id => need_between(jobs, next, later, id),
    )
    prove ids.sum(id => need_between(jobs, next, later, id)) >= 0
    room_changes(jobs, done, first)
    all_may_go(jobs, room, next, later)
  } else {
    prove done == later
  }
}

proof fn room_for_all_is_enough(jobs: [Job], room: Int) {
  require jobs.sum(job => job.need) <= room
  claim has_order(jobs, room, none_done(jobs))

  later = jobs.map(job => job.wants_turn)

  all_may_go(jobs, room, none_done(jobs), later)
}
