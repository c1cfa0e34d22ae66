// Why what the planner says of an outlook is true of what was stated and measured.
part of assessment

proof fn rooms_agree(outlook: Outlook, finished: [JobId], terms: Terms, accounts: Accounts) {
  require outlook.room == room_with(accounts.free, terms, accounts)
  require outlook.jobs.size == terms.jobs.size
  require every id, job in outlook.jobs { describes(job, id, terms, accounts) }
  require finished.all(job => is_owed_a_turn(job, terms, accounts))
  claim planner.room_once(outlook, finished) == room_after(finished, terms, accounts)

  ids = range_list(0, terms.jobs.size)
  done = ids.map(job => finished.has(job))
  sum_same(
    ids,
    id => planner.gain_if_done(outlook.jobs, id, done),
    job => if finished.has(job) {
      ledger.charged_to(job, accounts.files) - left_behind(job, done, terms, accounts)
    } else {
      0
    },
  )
}

proof fn orders_agree(outlook: Outlook, order: [JobId], terms: Terms, accounts: Accounts) {
  require outlook.jobs.size == terms.jobs.size
  require every id, job in outlook.jobs {
    job.wants_turn == is_owed_a_turn(id, terms, accounts)
      and (not job.wants_turn or job.need == left_to_write(id, terms, accounts))
  }

  require every done: [JobId] {
    not done.all(job => is_owed_a_turn(job, terms, accounts))
      or planner.room_once(outlook, done) == room_after(done, terms, accounts)
  }

  claim is_workable(order, terms, accounts)
    == (planner.can_finish_in(outlook, order) and planner.has_everyone(outlook, order))

  // Either side rules out a job that isn't owed a turn, and without one the rooms are the same.
  if order.all(job => is_owed_a_turn(job, terms, accounts)) {
    prove every turn in 0..order.size {
      planner.room_once(outlook, order[..turn]) == room_after(order[..turn], terms, accounts)
    }
  }
}

// Only a living job with --keeps can be costly.
proof fn search_is_exact(jobs: [planner.Job], terms: Terms, accounts: Accounts) {
  require jobs.size == terms.jobs.size
  require every id, job in jobs { describes(job, id, terms, accounts) }
  claim may_miss_order(terms, accounts) or lookahead.is_search_exact(jobs)

  costly_jobs_keep(jobs, terms, accounts, jobs.size)
}

proof fn costly_jobs_keep(jobs: [planner.Job], terms: Terms, accounts: Accounts, end: Int) {
  require 0 <= end <= jobs.size
  require every id, job in jobs {
    not lookahead.is_costly_alone(job)
      or (accounts.living.has(id) and terms.jobs.get(id)?.keeps is not none)
  }

  claim jobs[..end].count(job => lookahead.is_costly_alone(job))
    <= range_list(0, end).count(job => {
      accounts.living.has(job) and terms.jobs.get(job)?.keeps is not none
    })

  if end > 0 { costly_jobs_keep(jobs, terms, accounts, end - 1) }
}

pub proof fn no_running_job_is_over(terms: Terms, accounts: Accounts, coming: Int) {
  require do_running_jobs_fit(terms, accounts, coming)
  claim every member in accounts.members {
    if not member.is_paused and terms.jobs.get(member.job) is some(job) {
      ledger.charged_to(member.job, accounts.files) <= job.maximum
    }
  }

  prove every id in 0..terms.jobs.size {
    range_list(0, terms.jobs.size)[id] == id and running_need(id, terms, accounts) >= 0
  }
}
