// Why what the planner says of an outlook is true of what was stated and measured.
part of assessment

proof fn rooms_agree(
  outlook: Outlook,
  finished: [JobId],
  terms: Terms,
  snapshot: Snapshot,
  files: [ledger.File],
  nobodys: [ledger.Listed],
) {
  require outlook.room == room_with(snapshot.free, terms, files, nobodys)
  require outlook.jobs.size == terms.jobs.size
  require every id, job in outlook.jobs { describes(job, id, terms, snapshot, files) }
  require finished.all(job => is_owed_a_turn(job, terms, snapshot, files))
  claim planner.room_once(outlook, finished)
    == room_after(finished, terms, snapshot, files, nobodys)

  ids = range_list(0, terms.jobs.size)
  done = ids.map(job => finished.has(job))
  sum_same(
    ids,
    id => planner.gain_if_done(outlook.jobs, id, done),
    job => if finished.has(job) {
      ledger.charged_to(job, files) - left_behind(job, done, terms, snapshot, files)
    } else {
      0
    },
  )
}

proof fn orders_agree(
  outlook: Outlook,
  order: [JobId],
  terms: Terms,
  snapshot: Snapshot,
  files: [ledger.File],
  nobodys: [ledger.Listed],
) {
  require outlook.jobs.size == terms.jobs.size
  require every id, job in outlook.jobs {
    job.wants_turn == is_owed_a_turn(id, terms, snapshot, files)
      and (not job.wants_turn or job.need == left_to_write(id, terms, files))
  }

  require every done: [JobId] {
    not done.all(job => is_owed_a_turn(job, terms, snapshot, files))
      or planner.room_once(outlook, done) == room_after(done, terms, snapshot, files, nobodys)
  }

  claim is_workable(order, terms, snapshot, files, nobodys)
    == (planner.can_finish_in(outlook, order) and planner.has_everyone(outlook, order))

  // Either side rules out a job that isn't owed a turn, and without one the rooms are the same.
  if order.all(job => is_owed_a_turn(job, terms, snapshot, files)) {
    prove every turn in 0..order.size {
      planner.room_once(outlook, order[..turn])
        == room_after(order[..turn], terms, snapshot, files, nobodys)
    }
  }
}

// Only a living job with --keeps can be costly.
proof fn search_is_exact(
  jobs: [planner.Job],
  terms: Terms,
  snapshot: Snapshot,
  files: [ledger.File],
) {
  require jobs.size == terms.jobs.size
  require every id, job in jobs { describes(job, id, terms, snapshot, files) }
  claim may_miss_order(terms, snapshot, files) or lookahead.is_search_exact(jobs)

  living = snapshot.members.map(member => member.job)

  costly_jobs_keep(jobs, terms, living, jobs.size)
}

proof fn costly_jobs_keep(jobs: [planner.Job], terms: Terms, living: [JobId], end: Int) {
  require 0 <= end <= jobs.size
  require every id, job in jobs {
    not lookahead.is_costly_alone(job) or (living.has(id) and terms.jobs.get(id)?.keeps is not none)
  }

  claim jobs[..end].count(job => lookahead.is_costly_alone(job))
    <= range_list(0, end).count(job => living.has(job) and terms.jobs.get(job)?.keeps is not none)

  if end > 0 { costly_jobs_keep(jobs, terms, living, end - 1) }
}

pub proof fn no_running_job_is_over(
  terms: Terms,
  snapshot: Snapshot,
  files: [ledger.File],
  nobodys: [ledger.Listed],
  coming: Int,
) {
  require do_running_jobs_fit(terms, snapshot, files, nobodys, coming)
  claim every member in snapshot.members {
    if not member.is_paused and terms.jobs.get(member.job) is some(job) {
      ledger.charged_to(member.job, files) <= job.maximum
    }
  }

  prove every id in 0..terms.jobs.size {
    range_list(0, terms.jobs.size)[id] == id and running_need(id, terms, snapshot, files) >= 0
  }
}
