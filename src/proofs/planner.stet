// Ties an order, which is a list, to the lookahead's question of whether there is one.
part of planner

proof fn nobody_is_marked(outlook: Outlook) {
  claim marks_of(outlook, []) == lookahead.none_done(outlook.jobs)
  claim gains_of(outlook.jobs, marks_of(outlook, [])) == 0
}

proof fn one_more_is_marked(outlook: Outlook, ids: [JobId], id: JobId) {
  require 0 <= id < outlook.jobs.size
  claim marks_of(outlook, ids + [id]) == marks_of(outlook, ids).with_item_at(id, true)
}

pub proof fn order_shows_the_way(outlook: Outlook, order: [JobId], turn: Int) {
  require can_finish_in(outlook, order) and has_everyone(outlook, order)
  require 0 <= turn <= order.size
  claim has_order_after(outlook, order[..turn])
  decreases order.size - turn

  if turn < order.size { order_shows_the_way(outlook, order, turn + 1) }
}

spec fn need_among(outlook: Outlook, done: [JobId], ids: [JobId], id: JobId) -> Int {
  lookahead.need_between(outlook.jobs, marks_of(outlook, done), marks_of(outlook, ids), id)
}

proof fn needs_add_up(outlook: Outlook, ids: [JobId]) {
  claim range_list(0, outlook.jobs.size).sum(id => need_among(outlook, [], ids, id))
    <= ids.sum(id => need_of(outlook, id))

  all = range_list(0, outlook.jobs.size)
  if ids.last() is some(last) {
    rest = ids[..ids.size - 1]
    needs_add_up(outlook, rest)
    if 0 <= last < outlook.jobs.size {
      sum_differs_at(
        all,
        last,
        id => need_among(outlook, [], ids, id),
        id => need_among(outlook, [], rest, id),
      )
    }
  }
}

// The other runners still fit once some have finished, and can go next.
proof fn any_may_end_first(outlook: Outlook, runners: [JobId], first: [JobId]) {
  require has_order_after(outlook, runners) and every id in first { runners.has(id) }
  require every id in runners { 0 <= id < outlook.jobs.size and outlook.jobs[id].wants_turn }
  require runners.sum(id => need_of(outlook, id)) <= max(outlook.room, 0)
  claim has_order_after(outlook, first)

  all = range_list(0, outlook.jobs.size)
  done = marks_of(outlook, first)
  needs_add_up(outlook, runners)
  sum_le(
    all,
    id => need_among(outlook, first, runners, id),
    id => need_among(outlook, [], runners, id),
  )
  sum_le(
    all,
    id => need_among(outlook, first, runners, id),
    id => need_among(outlook, [], runners, id) + gain_if_done(outlook.jobs, id, done),
  )

  prove all.sum(id => need_among(outlook, first, runners, id))
    <= all.sum(id => need_among(outlook, [], runners, id)) + gains_of(outlook.jobs, done)
  lookahead.all_may_go(outlook.jobs, outlook.room, done, marks_of(outlook, runners))
}
