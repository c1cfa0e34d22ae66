// Finds an order in which the jobs can finish, and chooses the ones that may run now.
//
// The order is the banker's algorithm. But a job doesn't ask before it writes, so it only runs once
// all that it may still write has been set aside for it. How fast it writes then doesn't matter.

// A job's position on the command line.
pub type JobId = Int

pub type Space = Int where it >= 0

pub data Job {
  // False for a job that has finished or passed its maximum, which has no place in an order.
  wants_turn: Bool = true,
  need: Space,  // how much more it may write
  is_paused: Bool = false,
}

// Scratch space that comes free once all of its holders have finished.
pub data Scratch { bytes: Space, holders: List<JobId> } where not holders.is_empty()

// `room` is negative if the allowance is overdrawn.
pub data Outlook { room: Int, jobs: List<Job>, scratch: List<Scratch> }

pub data Plan {
  order: List<JobId>,    // the jobs that can finish, one after another
  is_workable: Bool,     // whether the order has every job that wants a turn
  runners: List<JobId>,  // the jobs that may run now
}

pub spec fn freed(scratch: Scratch, finished: [JobId]) -> Int {
  if every holder in scratch.holders { finished.has(holder) } { scratch.bytes } else { 0 }
}

pub spec fn room_once(outlook: Outlook, finished: [JobId]) -> Int {
  max(outlook.room + outlook.scratch.sum(scratch => freed(scratch, finished)), 0)
}

// Each job can reach its maximum in the room that there is once those before it have finished.
pub spec fn can_finish_in(outlook: Outlook, order: [JobId]) -> Bool {
  every turn, id in order {
    0 <= id < outlook.jobs.size
      and outlook.jobs[id].wants_turn
      and not order[..turn].has(id)
      and outlook.jobs[id].need <= room_once(outlook, order[..turn])
  }
}

pub spec fn has_everyone(outlook: Outlook, order: [JobId]) -> Bool {
  every id, job in outlook.jobs { not job.wants_turn or order.has(id) }
}

spec fn nobody_else_fits(outlook: Outlook, order: [JobId]) -> Bool {
  every id, job in outlook.jobs {
    not job.wants_turn or order.has(id) or job.need > room_once(outlook, order)
  }
}

// An overdrawn allowance counts as no room, so that a job with nothing left to write can finish.
pub fn Outlook.room_after(self, finished: [JobId]) -> Space {
  claim result == room_once(self, finished)

  var room = @room
  for scratch in @scratch {
    if scratch.holders.all(holder => finished.has(holder)) { room += scratch.bytes }
  }

  max(room, 0)
}

// Running jobs go first, so that a plan isn't overturned while it works. Then the one that's
// closest to its maximum does.
fn Job.goes_before(self, other: Job) -> Bool {
  if @is_paused == other.is_paused { @need < other.need } else { other.is_paused }
}

fn next_to_finish(outlook: Outlook, order: [JobId]) -> JobId? {
  claim if result is some(id) {
    0 <= id < outlook.jobs.size
      and outlook.jobs[id].wants_turn
      and not order.has(id)
      and outlook.jobs[id].need <= room_once(outlook, order)
  } else {
    nobody_else_fits(outlook, order)
  }

  room = outlook.room_after(order)
  var best: JobId? = none
  for id, job in outlook.jobs {
    if not job.wants_turn or job.need > room or order.has(id) { continue }
    if best is some(rival) and not job.goes_before(outlook.jobs[rival]) { continue }
    best = id
  }

  best
}

// A job that finishes never takes room away, so no choice here has to be undone.
fn finishing_order(outlook: Outlook) -> List<JobId> {
  claim can_finish_in(outlook, result) and nobody_else_fits(outlook, result)

  var order = List<JobId>()
  loop {
    id = next_to_finish(outlook, order) else return order
    order.push(id)
  }
}

fn includes_everyone(outlook: Outlook, order: [JobId]) -> Bool {
  claim result == has_everyone(outlook, order)

  for id, job in outlook.jobs {
    if job.wants_turn and not order.has(id) { return false }
  }

  true
}

spec fn need_of(outlook: Outlook, id: JobId) -> Int { outlook.jobs.get(id)?.need else 0 }

pub fn decide(outlook: Outlook) -> Plan {
  claim can_finish_in(outlook, result.order) and nobody_else_fits(outlook, result.order)
  claim result.is_workable == has_everyone(outlook, result.order)

  // The runners can all reach their maximums at once, even if none of them frees anything.
  claim result.runners.sum(id => need_of(outlook, id)) <= max(outlook.room, 0)

  // A paused job only runs if there's a workable order.
  claim every id in result.runners {
    0 <= id < outlook.jobs.size
      and outlook.jobs[id].wants_turn
      and (result.is_workable or not outlook.jobs[id].is_paused)
  }

  // The order is followed: its first job runs.
  claim if result.is_workable and result.order.first() is some(first) { result.runners.has(first) }

  order = finishing_order(outlook)
  is_workable = includes_everyone(outlook, order)
  var runners = List<JobId>(), spare = max(outlook.room, 0)
  for turn, id in order {
    invariant spare >= 0
      and spare + runners.sum(each => need_of(outlook, each)) == max(outlook.room, 0)
    invariant if turn == 0 { runners.is_empty() } else { not is_workable or runners.has(order[0]) }

    job = outlook.jobs[id]
    if job.need <= spare and (is_workable or not job.is_paused) {
      runners.push(id)
      spare -= job.need
    }
  }

  Plan { order, is_workable, runners }
}

// If the jobs can finish in any order at all, then the plan is workable.
pub proof fn no_order_is_missed(outlook: Outlook, order: [JobId]) {
  require can_finish_in(outlook, order) and has_everyone(outlook, order)
  claim decide(outlook).is_workable

  reaches_as_far(outlook, decide(outlook).order, order, order.size)
}

// An order that can't be extended has every job that any other order reaches.
proof fn reaches_as_far(outlook: Outlook, found: [JobId], other: [JobId], turns: Int) {
  require nobody_else_fits(outlook, found) and can_finish_in(outlook, other)
  require 0 <= turns <= other.size
  claim every id in other[..turns] { found.has(id) }

  if turns > 0 {
    reaches_as_far(outlook, found, other, turns - 1)

    // `found` has freed at least as much, so the other order's next job would fit after it too.
    sum_le(outlook.scratch, each => freed(each, other[..turns - 1]), each => freed(each, found))
  }
}
