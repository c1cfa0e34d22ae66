# Notes

## Open questions
- **Should a raise that doesn't fit be withheld when no other job is waiting?** It is, as having no job to place
  counts as an order. The job is paused either way, but there's then no "Short by" line.
- **Should a move into a job's own new subfolder be reported as "Not counted"?** Linux reports it just like a move
  to an unfamiliar folder outside. It isn't reported if the subfolder was made first, and changed after the last
  of its files was made. So a file that no look saw can still leave unreported, if between the same two looks the
  job makes a subfolder, fills it, and last of all renames, links or removes something there. Reporting every such
  move would close that gap, with a false alarm for each job that files its output in new subfolders.

## Rules that must always hold
Here and below, a job's maximum is the stated one, or the raised one once `--grace` has raised it.

The rules go by the processes, files and free space that a look finds, and by which files it expects to come free.
README.md's limits say where a look is wrong, and they're exceptions to every rule here.

1. The jobs that are left running can all reach their maximums at once without using up the room. There are
   three exceptions, in which a job can overdraw the room:
   - A job that can't be paused runs on, out of turn.
   - For up to 10 seconds the room may include blocks that were just deleted. They may never come free, as
     when a snapshot keeps them.
   - Room isn't set aside twice for a file that something else holds too. A job may delete that file, which
     frees nothing, and write a new one.
2. A paused job resumes only when the maximums, and what the jobs keep, leave a workable finishing order.
3. The watcher says that there's no order exactly when there is none. It never makes one up, but there are two
   exceptions in which it may miss one, and leave the jobs paused:
   - A shared file whose charge hasn't yet passed on lessens only the charged job's need, though an order might
     work once the next holder was charged.
   - Over 10 living jobs have `--keeps`, and jobs share a scratch file.
4. While there's an order, some job is running. It may be one that can't be paused, or be waiting for a lock.
5. Each regular file that's found is counted once, by allocated space, however many processes hold it. It's a job's
   or nobody's, and never both.
6. The watcher never deletes or changes a file, and does nothing to a process but pause and resume it.
7. No process outside the listed jobs is paused or resumed.
8. No paused job resumes into allowance that a file in the scratch folder has already taken, whoever wrote it.
   The exceptions are a file that can't be examined, and one that's moved during a look, which that look can miss.
   Within or between the jobs' folders one move is enough for that, and elsewhere it takes more.
9. While there's an order, no job runs if what it's expected to leave would cost the others theirs.
10. Once there's an order, every job finishes, whichever of the running ones ends first, provided that each keeps
    to what was stated, its files are its own and are seen, and nothing else takes room. Each also has to stay
    paused when it's told to, and never wait for a paused job, as for a lock. Two things can make the order vanish
    for a while. A job that fits runs on meanwhile, but if it's paused just then, rule 2 keeps it paused:
    - A job's temporary files outside the scratch folder count as results, even beyond its `--keeps`.
    - A result counts twice in the order while it's hard-linked, once as `--keeps` and once on top of that.
11. With as much more room as "Short by" asks for, there's an order.
12. Until a job has been seen over its stated maximum, the grace changes nothing that's set aside for it: when
    it runs, that's what it may write up to its stated maximum. Another job's raise can still make it wait.
13. A job that's seen over its stated maximum plus the grace is sent a pause.
14. A job whose files never pass its stated maximum at one time isn't raised or called over it for files that it
    held one after another, by `watch` or by `plan`. Nor is one called over a raised maximum that it kept to. Linux
    can't measure two files at one instant, so this could fail for files that are emptied and filled in turn, in
    step with five measurements. It doesn't cover a closed file whose path can't be looked up.
15. A job that keeps running out of turn is reported, if its pauses are refused or are undone again and again. That
    leaves out a process that's slow to stop, one whose pauses each hold for a while (see below), and a job whose
    every process has handed over to another before it's sent its pause.
16. No raise turns an order into none.
17. A file that's moved out of a job's folder, alone or in a subfolder, stays that job's, or else is reported as
    "Not counted". The exceptions are the limits that README.md gives for moves.

## Other rules
- A job is the named process, its descendants, and any process group or session that one of them
  started. It has finished when they have all exited. A process that leaves its parent, group and
  session between two looks is missed.
- The watcher refuses to start if a job isn't running, can't be examined or includes the watcher, or if
  two jobs share a name, a process or a folder.
- A job owns the regular files in its folders, those that it has open for writing, and the deleted ones
  that it holds. A shared mapping counts as open, and so does a private one in the scratch folder or a job's
  folder. A named file that it only reads isn't its own.
- Every regular file under the scratch folder, on its file system, that's charged to no job is nobody's, until
  it becomes a job's. Nobody's files count against the allowance at every look, lessen no job's need and aren't
  expected to come free. They aren't taken off the disk's free space, which already shows them.
- A deleted file that was nobody's doesn't count against the allowance, even while an outsider holds it. The
  disk's free space still shows it.
- A file that keeps moving doesn't hold the jobs back. If a look misses it, a job may resume until the next.
- While nobody's files take any space, each explanation gives their total and the largest, or of equals the first
  by path. A change in that line alone prints no new explanation. "The jobs hold" leaves them out.
- `plan` and a watch's first explanation name the jobs that have no `--folder`, as they were listed.
- A file that a job wrote stays its own after it's closed, until the watcher restarts. So does one that's
  renamed or moved out of the job's folder, if it goes to a folder that the watcher has the kernel report
  on (those with the jobs' files, and those above them, up to 4,096), or else turns up among the 50,000
  names nearest to where it was last seen. That search doesn't pass through `/`, unless the scratch folder
  is directly in it.
- A subfolder that's moved out of a job's folder is followed in the same way, and all the files that are in it when
  it's found are the job's. So is the job's folder itself, if it still has a file that a look had seen.
- Linux reports an exchange of two names just like a move there and back, so if either was a job's, both may be
  taken for that job's.
- A file outside the job's folders whose path can't be looked up, as when it's over 4,096 bytes long, counts
  only while it's open, and isn't expected to come free until it's deleted.
- A job's deleted file stays its own while a process outside the jobs is seen to have it open, even after the
  job has finished, provided that this watch saw it in the job's folder or open for writing. Another user's
  process can't be seen, unless the watcher is root. Nor can one whose first thread has exited, and an outsider's
  mappings aren't examined.
- A file or folder that's known to have been renamed and isn't found again is reported as "Not counted". After
  three looks the watcher stops searching, and the report stays. It may be a false alarm, as when the file
  was deleted after the rename. It's left out of its job's total, and counts as nobody's if it's in the scratch
  folder.
- A file that several jobs own is charged to its folder's job, or else a writer. Among equals it's the first
  listed that's living, if any is. The charge can pass to another of them when that job finishes or lets go,
  so each one's maximum has to cover it.
- A file is expected to come free when every job that holds it has finished, unless it has a name
  outside the scratch folder, or a process outside the jobs is seen to have it open.
- What a finished job leaves behind counts against the allowance for the rest of that watch. But while a living job
  has a hard link to it, it's that job's, and may be expected to come free.
- `--keeps` is refused, with exit code 2 and before any signal, for an unknown job, for a job that already has
  one, or above the job's stated maximum. It's never raised.
- An order expects a job to leave its `--keeps`, which is 0 if it has none, or its files whose only name is outside the
  scratch folder if those take more. To that it adds the job's other files that aren't expected to come free by
  that turn, up to its maximum in all. A file with a name that wasn't seen with any job is taken to have one outside.
  So in an order, a file with several names never uses up `--keeps`. It's still part of what a finished job left.
- Once a job has finished, only what it left counts. If that's more than was expected, an order can vanish, and
  the watcher then says so. If it's more than its `--keeps`, its line says by how much. Passing `--keeps` is no
  reason in itself for a pause, and doesn't change the exit code.
- A living job that seems to be over its maximum has its files measured again, and each counts at its least. One
  that has gone meanwhile, and isn't among the 50,000 nearest names, is left out of that look.
- When a look finds a living job over its stated maximum, that maximum is raised by `--grace`, unless that's 0 or
  the raise is withheld. It's raised once, even if the job is already past the raised figure, and stays raised for
  the rest of that watch. A `plan` or a new watch starts from the stated one. No raise goes beyond 8 EiB.
- A raise is withheld if there's an order without that job, and would be none with it raised. The job is then over
  its stated maximum, as with no grace, and each look that finds it so decides afresh.
- When several raises are due, they're all made if that leaves an order. Otherwise the jobs are taken as listed,
  each judged with the raises already made.
- A raised job takes its turn like any other. It may be paused or stay paused, or another may be paused for it.
- A raise prints a new explanation in the same round. So does a change in which are withheld, once any wait for
  deleted blocks is over. A raise is no reason in itself for a different exit code.
- A job that's over its maximum after any raise is paused, and left out of the order until it holds less, is raised,
  or is given a larger one in a new watch. Its files still take room, and the other jobs go on if they have an
  order without it.
- Each place in the order is filled from the jobs that fit there and after which all the rest can still finish.
  Running jobs go first, then those with the least left to write, then the first listed.
- Going down the order, a job runs if what it may still write is spare, and the rest would still have an order
  once it and those already chosen had finished. One that's held back is told that it's for what it keeps if it
  would fit in what all the chosen jobs leave spare.
- The line of a living job with `--keeps` ends with it, even if it's 0 or the job is over its maximum. A raise,
  made or withheld, is told just before that, or else last. A finished job's line tells of none.
- "Short by" is the least extra room that gives an order, including any overdraft, rounded up in its last printed
  digit. Under rule 3's exceptions it may be more. A change in that line alone prints no new explanation.
- With no order, a waiting job is told "the most room in sight" only if it needs more than that, which is never
  less than the present room. That figure allows for what the jobs keep.
- No job resumes until those that have to pause are seen to have stopped. A process that has been told to
  stop and is waiting in the kernel counts as stopped once it hasn't woken for 2 seconds. So does any that has
  waited that long for a tracer, though `plan` looks only once and takes it for running.
- If a job can't be paused, as when one of its processes has become another user's, the failure is reported. No
  other job resumes while that process runs out of turn, even if that takes all night.
- A process can't be paused once it has been found running again after three pauses, with none between that held.
  A pause has held when two looks, 50 ms or more apart, find the process stopped. After a failure they have to be
  a second apart. Until then the process counts as running, and is sent a pause whenever it isn't its turn.
- Its `COULDN'T PAUSE` line is printed at once, with no new explanation. While the failure lasts, any explanation
  that pauses its job repeats the line.
- A watch that has reported any failed pause exits with 2 once every job has finished.
- Parents are paused first and resumed last. A shell with job control gets up to 200 ms to stop before its
  children are paused, so that it doesn't take their stop for a failure.
- The watch goes on if the scratch folder or a job's folder is removed.
- The watcher has charge of the listed jobs, and undoes a pause or a resume that's made by hand.
- When a job's files have just shrunk, their blocks get up to 10 seconds to come free before that job is
  paused or the order is declared lost, whatever the interval. There's no wait unless the running jobs
  would all fit with those blocks. Nor is there one if what they keep would cost the others their order, or with
  no order, the one that the blocks would give. The job is paused sooner if it grows again, or if any job
  is newly seen over its stated maximum and raised.
- What can't be examined, of a job's files or of the scratch folder, is reported as "Not counted", and is
  missing from the allowance's total. Unless the watcher is root, that includes a deleted file that's held only
  by a mapping. It counts again once it can be examined.
- With no order for all the jobs, a running job goes on if it's sure to fit, and a paused one stays paused even
  if it would. The watcher keeps looking, and goes on if room appears.
- When the watcher is stopped, paused jobs stay paused. It prints the command that resumes each, and a new
  watcher takes up those processes that are still tied to a listed one by a parent, a group or a session.
- If its output can't be written, it keeps watching, and exits with 2 at the end.
