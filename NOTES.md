# Notes

## Open questions
- **Should paused jobs resume when the watcher is stopped?** They stay paused, since resuming them
  all could fill the disk. The watcher prints the command that resumes each, and a new watcher takes
  them up.
- **What happens to a job that passes its maximum?** Nothing says how much more it needs, so it's
  paused and left out of the order until the watcher is restarted with a larger maximum. Its files
  still take room, and the other jobs go on if they have an order without it.
- **With no order for all the jobs, may some finish?** A running job goes on if it's sure to fit. A
  paused one stays paused even if it would fit, as the spec says.
- **Is all that a job has yet to write scratch?** The order assumes so. If a job leaves large results
  behind, an order can vanish later. The watcher then says so, and the disk still doesn't fill.
- **May rule 1 count blocks that were just deleted?** For up to 10 seconds it does, or each job would be
  paused as it cleans up. If those blocks never come free, as when a snapshot keeps them, a job that writes
  again at once can overdraw the room before the next look.
- **Should room be set aside twice for a file that something else holds too?** It isn't. If a running job
  deletes such a file and writes a new one between two looks, it overdraws the room while keeping to its
  maximum. Setting the file's size aside again would prevent that, but fewer jobs would get to run.
- **Does a shared file count towards each holder's maximum?** Only the charged job's need is lessened by it,
  which is the safe reading. So the watcher may say that there's no order, and leave the jobs paused, though
  one would work once the charge had passed to the next holder.
- **Should a file in the scratch folder that's nobody's count against the allowance?** It doesn't, since it
  may be an input. So a job with no `--folder` can pass the allowance unnoticed, with files that it closes
  between looks or moves by a link and a removal. Counting them would stop that, but they wouldn't lessen
  any job's need, so jobs that fit could be paused for good. Requiring a `--folder` would stop most of it.
- **What if a job can't be paused,** as when one of its processes has become another user's? The failure is
  reported, and no other job resumes while that process runs out of turn, even if that takes all night.
- **Should a file that's lost from sight still count?** It's reported and left out. Counting it at its last
  size would pause a job that keeps replacing one checkpoint in a distant folder.

## Rules that must always hold
1. The jobs that are left running can all reach their maximums at once without using up the room.
2. A paused job resumes only when the stated maximums leave a workable finishing order.
3. The watcher says that there's no order exactly when there is none.
4. While there's an order, some job is running.
5. Each file is counted once, by allocated space, however many processes hold it.
6. The watcher never deletes or changes a file, and does nothing to a process but pause and resume it.
7. No process outside the listed jobs is paused or resumed.

## Other rules
- A job is the named process, its descendants, and any process group or session that one of them
  started. It has finished when they have all exited. A process that leaves its parent, group and
  session between two looks is missed.
- The watcher refuses to start if a job isn't running, can't be examined or includes the watcher, or if
  two jobs share a name, a process or a folder.
- A job owns the regular files in its folders, those that it has open for writing, and the deleted ones
  that it holds. A shared mapping counts as open, and so does a private one in the scratch folder or a job's
  folder. A named file that it only reads is nobody's.
- A file that a job wrote stays its own after it's closed, until the watcher restarts. So does one that's
  renamed or moved out of the job's folder, if it goes to a folder that the watcher has the kernel report
  on (those with the jobs' files, and those above them, up to 4,096), or else turns up among the 50,000
  names nearest to where it was last seen. That search doesn't pass through `/`, unless the scratch folder
  is directly in it.
- A file outside the job's folders whose path can't be looked up, as when it's over 4,096 bytes long, counts
  only while it's open, and isn't expected to come free until it's deleted.
- A job's deleted file stays its own while a process outside the jobs is seen to have it open, even after the
  job has finished, provided that this watch saw it with the job. Another user's process can't be seen,
  unless the watcher is root, and an outsider's mappings aren't examined.
- A file that's known to have been renamed and isn't found again is reported as "Not counted". After
  three looks the watcher stops searching, and the report stays. It may be a false alarm, as when the file
  was deleted after the rename.
- A file that several jobs own is charged to its folder's job, or else a writer. Among equals it's the first
  listed that's living, if any is. The charge can pass to another of them when that job finishes or lets go,
  so each one's maximum has to cover it.
- A file is expected to come free when every job that holds it has finished, unless it has a name
  outside the scratch folder, or a process outside the jobs is seen to have it open.
- What a finished job leaves behind counts against the allowance for the rest of that watch.
- Running jobs go first in the order, then those with the least left to write, then the first listed.
- No job resumes until those that have to pause are seen to have stopped. A process that has been told to
  stop and is waiting in the kernel counts as stopped once it hasn't woken for 2 seconds. So does any that has
  waited that long for a tracer, though `plan` looks only once and takes it for running.
- Parents are paused first and resumed last. A shell with job control gets up to 200 ms to stop before its
  children are paused, so that it doesn't take their stop for a failure.
- The watch goes on if the scratch folder or a job's folder is removed.
- The watcher has charge of the listed jobs, and undoes a pause or a resume that's made by hand.
- When a job's files have just shrunk, their blocks get up to 10 seconds to come free before that job is
  paused or the order is declared lost, whatever the interval. There's no wait unless the running jobs
  would all fit with those blocks. The job is paused sooner if it grows again.
- What can't be examined is reported as "Not counted", and is missing from the allowance's total. Unless
  the watcher is root, that includes a deleted file that's held only by a mapping. It counts again once
  it can be examined.
- With no order, the watcher keeps looking, and goes on if room appears.
- If its output can't be written, it keeps watching, and exits with 2 at the end.
