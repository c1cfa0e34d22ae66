// Finds an order in which the jobs can finish, and chooses the ones that may run now.
//
// The order is the banker's algorithm, with a look ahead for jobs that keep results. But a job
// doesn't ask before it writes, so it only runs once all that it may still write has been set aside
// for it. How fast it writes then doesn't matter.
import ./lookahead { Lookahead }

part proofs/planner

// A job's position on the command line.
pub type JobId = Int

pub type Space = Int where it >= 0

pub data Job {
  // False for a job that has finished or passed its maximum, which has no place in an order.
  wants_turn: Bool = true,
  need: Space,  // how much more it may write
  is_paused: Bool = false,
  scratch: List<Scratch> = [],
  results_to_come: Space = 0,  // what it keeps, beyond the results that it has written
}

// Space that comes free once its job has finished, and so have the others that share it.
pub data Scratch { bytes: Space, sharers: List<JobId> = [] }

// `room` is negative if the allowance is overdrawn.
pub data Outlook { room: Int, jobs: List<Job> }

pub data Plan {
  order: List<JobId>,    // the jobs that can finish, one after another
  is_workable: Bool,     // whether the order has every job that wants a turn
  runners: List<JobId>,  // the jobs that may run now
}

// Says for each job whether it's one of these.
pub spec fn marks_of(outlook: Outlook, ids: [JobId]) -> [Bool] {
  range_list(0, outlook.jobs.size).map(id => ids.has(id))
}

// Here and below, `done` says for each job whether it's supposed to have finished.
pub spec fn freed(scratch: Scratch, done: [Bool]) -> Int {
  if every sharer in scratch.sharers { done.get(sharer) == true } { scratch.bytes } else { 0 }
}

pub spec fn gain_of(job: Job, done: [Bool]) -> Int {
  max(job.scratch.sum(scratch => freed(scratch, done)) - job.results_to_come, -job.need)
}

pub spec fn gain_if_done(jobs: [Job], id: JobId, done: [Bool]) -> Int {
  if done.get(id) == true and jobs.get(id) is some(job) { gain_of(job, done) } else { 0 }
}

pub spec fn gains_of(jobs: [Job], done: [Bool]) -> Int {
  range_list(0, jobs.size).sum(id => gain_if_done(jobs, id, done))
}

pub spec fn room_once(outlook: Outlook, finished: [JobId]) -> Int {
  max(outlook.room + gains_of(outlook.jobs, marks_of(outlook, finished)), 0)
}

// Each job can reach its maximum in the room that there is once those before it have finished.
pub spec fn can_finish_in(outlook: Outlook, order: [JobId]) -> Bool {
  every turn, id in order {
    0 <= id < outlook.jobs.size
      and outlook.jobs[id].wants_turn
      and not order[..turn].has(id)
      and outlook.jobs[id].need <= room_once(outlook, order[..turn])
  }
}

pub spec fn has_everyone(outlook: Outlook, order: [JobId]) -> Bool {
  every id, job in outlook.jobs { not job.wants_turn or order.has(id) }
}

// Once these jobs have finished, all the rest can.
pub spec fn has_order_after(outlook: Outlook, finished: [JobId]) -> Bool {
  lookahead.has_order(outlook.jobs, outlook.room, marks_of(outlook, finished))
}

spec fn nobody_else_fits(outlook: Outlook, order: [JobId]) -> Bool {
  every id, job in outlook.jobs {
    not job.wants_turn or order.has(id) or job.need > room_once(outlook, order)
  }
}

// How much more room there is once the job has finished. That's negative if it keeps more than it
// frees, but it never leaves more than its maximum.
pub fn Job.gain(self, done: [Bool]) -> Int {
  claim result == gain_of(self, done)

  var total = 0
  for scratch in @scratch {
    if scratch.sharers.all(sharer => done.get(sharer) == true) { total += scratch.bytes }
  }

  max(total - @results_to_come, -@need)
}

// Stated sizes can add up to more than an Int holds.
pub fn gains(jobs: [Job], done: [Bool]) -> i128 {
  claim result == gains_of(jobs, done)

  var total: i128 = 0
  for id, job in jobs {
    if done[id] { total += job.gain(done) }
  }

  total
}

pub fn Outlook.marks(self, ids: [JobId]) -> List<Bool> {
  claim result == marks_of(self, ids)

  var marks = List.filled(@jobs.size, false)
  for id in ids { marks[id] = true }
  marks
}

// An overdrawn allowance counts as no room, so that a job with nothing left to write can finish.
pub fn Outlook.room_after(self, finished: [JobId]) -> Space {
  claim result == room_once(self, finished)

  Int(max(@room + gains(@jobs, @marks(finished)), 0))
}

// The most room that there is at any turn of `order`, or if only the harmless jobs finish.
pub fn Outlook.most_room_in_sight(self, order: [JobId]) -> Space {
  harmless = lookahead.after_harmless(@jobs, @room, @marks([]))
  var most = Int(max(@room + gains(@jobs, harmless), 0))
  for turn in 0..=order.size { most = max(most, @room_after(order[..turn])) }
  most
}

// Running jobs go first, so that a plan isn't overturned while it works. Then the one that's
// closest to its maximum does, and then the first listed.
fn by_preference(jobs: [Job]) -> List<JobId> {
  claim every id: JobId { result.has(id) == (0 <= id < jobs.size) }

  List.filled_by(jobs.size, id => id).sorted_by(id => (jobs[id].is_paused, jobs[id].need))
}

fn fitting_after(outlook: Outlook, order: [JobId], ids: [JobId]) -> List<JobId> {
  claim every id: JobId {
    result.has(id)
      == (ids.has(id) and lookahead.fits(outlook.jobs, outlook.room, marks_of(outlook, order), id))
  }

  done = outlook.marks(order)
  room = outlook.room_after(order)
  ids.filter(id => outlook.jobs[id].wants_turn and not done[id] and outlook.jobs[id].need <= room)
}

fn finishing_order(outlook: Outlook, edit ahead: Lookahead) -> List<JobId> {
  proved require ahead.jobs == outlook.jobs and ahead.room == outlook.room
  claim ahead.jobs == outlook.jobs and ahead.room == outlook.room
  claim can_finish_in(outlook, result) and nobody_else_fits(outlook, result)

  spec is_sure = lookahead.is_search_exact(outlook.jobs) and has_order_after(outlook, [])
  claim if is_sure { has_everyone(outlook, result) }

  preferred = by_preference(outlook.jobs)
  has_order = ahead.finds_order_after(outlook.marks([]))
  var order = List<JobId>()
  loop {
    invariant if is_sure { has_order_after(outlook, order) }

    fitting = fitting_after(outlook, order, preferred)
    first = fitting.first() else return order

    // With no order, the preferences alone decide which of the running jobs go on.
    safe = if has_order { ahead.first_to_leave_order(outlook.marks(order), fitting) } else { none }
    next = safe else first
    proof one_more_is_marked(outlook, order, next)
    order.push(next)
  }
}

fn includes_everyone(outlook: Outlook, order: [JobId]) -> Bool {
  claim result == has_everyone(outlook, order)

  for id, job in outlook.jobs {
    if job.wants_turn and not order.has(id) { return false }
  }

  true
}

spec fn need_of(outlook: Outlook, id: JobId) -> Int { outlook.jobs.get(id)?.need else 0 }

fn choose_runners(
  outlook: Outlook,
  order: [JobId],
  is_workable: Bool,
  edit ahead: Lookahead,
) -> List<JobId> {
  proved require ahead.jobs == outlook.jobs and ahead.room == outlook.room
  proved require can_finish_in(outlook, order) and is_workable == has_everyone(outlook, order)
  claim result.sum(id => need_of(outlook, id)) <= max(outlook.room, 0)
  claim every id in result {
    order.has(id) and (is_workable or not outlook.jobs[id].is_paused)
  }

  claim if is_workable and order.first() is some(first) { result.has(first) }
  claim if is_workable { has_order_after(outlook, result) }

  proof nobody_is_marked(outlook)
  prove every turn in 0..=order.size {
    if is_workable { has_order_after(outlook, order[..turn]) }
  } by {
    order_shows_the_way(outlook, order, turn)
  }

  var runners = List<JobId>(), spare = max(outlook.room, 0)
  for turn, id in order {
    invariant spare >= 0
      and spare + runners.sum(each => need_of(outlook, each)) == max(outlook.room, 0)
    invariant if turn == 0 { runners.is_empty() } else { not is_workable or runners.has(order[0]) }
    invariant runners.size < turn or runners == order[..turn]
    invariant if is_workable { has_order_after(outlook, runners) }

    job = outlook.jobs[id]
    if job.need > spare { continue }

    // Until a job has been passed over, the order itself shows that the rest can finish.
    may_run = if is_workable {
      runners.size == turn or ahead.may_go_next(outlook.marks(runners), id)
    } else {
      not job.is_paused
    }

    if may_run {
      proof one_more_is_marked(outlook, runners, id)
      prove order[..turn + 1] == order[..turn] + [id]
      runners.push(id)
      spare -= job.need
    }
  }

  runners
}

pub fn decide(outlook: Outlook) -> Plan {
  claim can_finish_in(outlook, result.order) and nobody_else_fits(outlook, result.order)
  claim result.is_workable == has_everyone(outlook, result.order)

  // The runners can all reach their maximums at once, even if none of them frees anything.
  claim result.runners.sum(id => need_of(outlook, id)) <= max(outlook.room, 0)

  // A paused job only runs if there's a workable order.
  claim every id in result.runners {
    0 <= id < outlook.jobs.size
      and outlook.jobs[id].wants_turn
      and (result.is_workable or not outlook.jobs[id].is_paused)
  }

  // The order is followed: its first job runs.
  claim if result.is_workable and result.order.first() is some(first) { result.runners.has(first) }

  // If the jobs can finish in any order at all, then the plan is workable.
  spec is_exact = lookahead.is_search_exact(outlook.jobs)
  claim if is_exact and has_order_after(outlook, []) { result.is_workable }
  claim every other: [JobId] {
    if is_exact and can_finish_in(outlook, other) and has_everyone(outlook, other) {
      result.is_workable
    }
  }

  // Whichever of the runners finish first, the rest still have an order.
  claim every first: [JobId] {
    if result.is_workable and first.all(id => result.runners.has(id)) {
      has_order_after(outlook, first)
    }
  }

  var ahead = Lookahead(outlook.jobs, outlook.room)
  order = finishing_order(outlook, edit ahead)
  is_workable = includes_everyone(outlook, order)
  runners = choose_runners(outlook, order, is_workable, edit ahead)
  prove every first: [JobId] {
    if is_workable and first.all(id => runners.has(id)) { has_order_after(outlook, first) }
  } by {
    any_may_end_first(outlook, runners, first)
  }

  prove every other: [JobId] {
    if can_finish_in(outlook, other) and has_everyone(outlook, other) {
      has_order_after(outlook, [])
    }
  } by {
    order_shows_the_way(outlook, other, 0)
  }

  Plan { order, is_workable, runners }
}
