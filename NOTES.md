# Notes

## Open questions
- **Should paused jobs resume when the watcher is stopped?** They stay paused, since resuming them
  all could fill the disk. The watcher prints the command that resumes each, and a new watcher takes
  them up.
- **What happens to a job that passes its maximum?** Nothing says how much more it needs, so it's
  paused and left out of the order until the watcher is restarted with a larger maximum. Its files
  still take room, and the other jobs go on if they have an order without it.
- **With no order for all the jobs, may some finish?** A running job goes on if it's sure to fit. A
  paused one stays paused even if it would fit, as the spec says.
- **Is all that a job has yet to write scratch?** The order assumes so. If a job leaves large results
  behind, an order can vanish later. The watcher then says so, and the disk still doesn't fill.

## Rules that must always hold
1. The jobs that are left running can all reach their maximums at once without using up the room.
2. A paused job resumes only when the stated maximums leave a workable finishing order.
3. The watcher says that there's no order exactly when there is none.
4. While there's an order, some job is running.
5. Each file is counted once, by allocated space, however many processes hold it.
6. The watcher never deletes or changes a file, and does nothing to a process but pause and resume it.
7. No process outside the listed jobs is paused or resumed.
