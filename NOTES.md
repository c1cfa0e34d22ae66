# Notes
README.md explains the words that are used here. A job's maximum is the stated one, or the raised one once `--grace`
has raised it.

## Rules that must always hold
These go by the processes, files and free space that a look finds, and by which files it expects to come free.
README.md's limits say where a look is wrong, and those are exceptions to every rule here.

1. The jobs that are left running can all reach their maximums at once without using up the room. The exceptions are
   the limits for a job that can't be paused, for blocks that were just deleted, and for a deleted file that
   something else keeps.
2. A paused job resumes only when the maximums, and what the jobs keep, leave an order.
3. The watcher says that there's no order exactly when there is none, and with as much more room as "Short by" asks
   for, there is one. It never makes one up, and only misses one under the two limits on shared files.
4. While there's an order, some job is running. It may be one that can't be paused, or be waiting for a lock.
5. Each regular file that's found is counted once, by allocated space, however many processes hold it. It's a job's
   or nobody's, and never both.
6. The watcher never deletes or changes a file. It does nothing to a process but pause and resume it, and only to
   those of the listed jobs.
7. No paused job resumes into allowance that a file in the scratch folder has already taken, whoever wrote it. The
   exceptions are the limits for a file that can't be examined, and for one that's moved during a look.
8. While there's an order, no job runs if what it's expected to leave would cost the others theirs.
9. Once there's an order, every job finishes, whichever of the running ones ends first, provided that nothing else
   takes room. Each job has to keep to what was stated, have files that are its own and are seen, stay paused when
   it's told to, and never wait for a paused job. The exceptions are the limits for temporary files outside the
   scratch folder and for hard-linked results.
10. The grace changes nothing that's set aside for a job until it has been seen over its stated maximum, though
    another's raise can make it wait. No raise turns an order into none, and a job that's seen over its stated
    maximum plus the grace is sent a pause.
11. Neither `watch` nor `plan` raises a job, or calls it over its maximum, for files that it held one after another.
    Linux can't measure two files at one instant, so this could fail for files that are emptied and filled in turn,
    in step with five measurements. It doesn't cover a closed file whose path can't be looked up.
12. A job that keeps running out of turn is reported, if its pauses are refused or are undone again and again. That
    leaves out a process that's slow to stop, one whose pauses each hold (see below), and a job whose every process
    has handed over to another before it's sent its pause.
13. A file that's moved out of a job's folder, alone or in a subfolder, stays that job's, or else is reported as
    "Not counted". The exceptions are the limits on moved files.

## Other rules

### Jobs
- A job is the named process, its descendants, and any process group or session that one of them started. It has
  finished when they have all exited.
- The watcher refuses to start, with exit code 2 and before any signal, if a job isn't running, can't be examined or
  includes the watcher, or if two jobs share a name, a process or a folder. It also refuses a `--keeps` for an
  unknown job, for a job that already has one, or above the job's stated maximum.
- The watch goes on if the scratch folder or a job's folder is removed, or if its output can't be written.

### Whose a file is
- A job owns the regular files in its folders, those that it has open for writing, and the deleted ones that it
  holds. A shared mapping counts as open, and so does a private one in the scratch folder or a job's folder. A named
  file that it only reads isn't its own.
- A file that several jobs own is charged to its folder's job, or else a writer. Among equals it's the first listed
  that's living, if any is. The charge can pass to another of them when that job finishes or lets go.
- A file that a watch saw in a job's folder or open for writing stays that job's for the rest of that watch, even
  once it's closed or the job has finished. Once it's deleted, it does so while an outsider is seen to have it open.
  Only root can see another user's process, and an outsider's mappings aren't examined.
- A file outside the job's folders whose path can't be looked up, as when it's over 4,096 bytes long, counts only
  while it's open, and isn't expected to come free until it's deleted.
- A job's file or subfolder that's moved is followed if it goes to a folder that the kernel reports on: those with
  the jobs' files and those above them, up to 4,096. Otherwise it's searched for at three looks, though not through
  `/` unless the scratch folder is directly in it. It's reported as "Not counted" unless it's found, even if it was
  deleted after the move. All the files that are in a subfolder when it's found are the job's. That goes for the
  job's folder itself too, if it still has a file that a look had seen. If two names are exchanged and either was a
  job's, both may be taken for that job's.
- A living job that seems to be over its maximum has its files measured again, and each counts at its least. One
  that has gone meanwhile, and isn't among the 50,000 nearest names, is left out of that look.

### The order
- A file is expected to come free when every job that holds it has finished, unless it has a name outside the
  scratch folder, or an outsider is seen to have it open.
- An order expects a job to leave its `--keeps`, or its files whose only name is outside the scratch folder if those
  take more. To that it adds the job's other files that aren't expected to come free by that turn, up to its maximum
  in all. Once the job has finished, only what it left counts. If that's more, the order can vanish.
- Each place in the order is filled from the jobs that fit there and after which all the rest can still finish.
  Running jobs go first, then those with the least left to write, then the first listed.
- Going down the order, a job runs if what it may still write is spare, and the rest would still have an order once
  it and those already chosen had finished.
- With no order, a running job goes on if it's sure to fit, and a paused one stays paused even if it would.
- A job that's over its maximum is left out of the order until it holds less, is raised, or is given a larger one in
  a new watch. Its files still take room, and the other jobs go on if they have an order without it.
- A living job that's seen over its stated maximum is due its one raise, even if it's already past the raised
  figure, which is at most 8 EiB. The raises that are due are all made if that leaves an order. Otherwise the jobs
  are taken as listed, and a raise is withheld if, with those already made, there's an order without that job and
  would be none with it raised. Having no job to place counts as an order, so a lone job's raise that doesn't fit
  is withheld, with no "Short by" line. Each look decides a withheld raise afresh.

### Pausing and resuming
- The watcher has charge of the listed jobs, and undoes a pause or a resume that's made by hand.
- Parents are paused first and resumed last. A shell with job control gets up to 200 ms to stop before its children
  are paused, so that it doesn't take their stop for a failure.
- No job resumes until those that have to pause are seen to have stopped, even if that takes all night. A process
  that has been told to stop and is waiting in the kernel counts as stopped once it hasn't woken for 2 seconds. So
  does any that has waited that long for a tracer, though `plan` looks only once and takes it for running.
- A pause has failed if it's refused, or once its process has been found running again after three pauses with none
  between that held. A pause has held when two looks find the process stopped, 50 ms or more apart, or after a
  failure a second apart. Until then the process counts as running, and is sent a pause whenever it isn't its turn.
  The `COULDN'T PAUSE` line for such a process is printed at once, with no new explanation, and is repeated in any
  explanation that pauses its job while the failure lasts.
- When a job's files have just shrunk, their blocks get up to 10 seconds to come free before that job is paused or
  the order is declared lost, whatever the interval. There's no wait unless the running jobs would all fit with
  those blocks. Nor is there one if what they keep would cost the others their order, or with no order, the one that
  the blocks would give. The job is paused sooner if it grows again, or if any job is raised.

### What's printed
- A raise prints a new explanation in the same round. So does a change in which raises are withheld, once any wait
  for deleted blocks is over. A change in the "Nobody's" line or the "Short by" line alone prints none.
- `plan` and a watch's first explanation name the jobs that have no `--folder`, as they were listed.
- While nobody's files take any space, each explanation gives their total and the largest, or of equals the first by
  path. "The jobs hold" leaves them out.
- "Short by" is the least extra room that gives an order, including any overdraft, rounded up in its last printed
  digit. Under rule 3's exceptions it may be more.
- A job that's held back is told that it's for what it keeps, if it would fit in what all the chosen jobs leave
  spare. With no order, it's told "the most room in sight" only if it needs more than that. That figure allows for
  what the jobs keep, and is never less than the present room.
- The line of a living job with `--keeps` ends with it, even if it's 0 or the job is over its maximum. A raise, made
  or withheld, is told just before that, or else last. A finished job's line tells of no raise. It gives all that
  the job left, linked files included, and says by how much that passes its `--keeps`.
