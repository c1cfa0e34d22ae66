# Who Gets the Last Gigabytes

`lastgig` watches running jobs that share a disk, on Linux. It measures their files, including deleted
ones that are still open, finds an order in which they can all finish, and pauses and resumes them to
follow it. A job runs only while all that it may still write is set aside for it, so it doesn't matter
how fast it writes. That assumes that what it deletes comes free: if a snapshot or another process keeps a
deleted file, a job that writes it all again before the next look can overdraw the room. And for up to 10
seconds, the room may include blocks that the jobs have just deleted. The watcher never deletes anything.

## Running it
Build it with `stet release -o out/lastgig`, and run it as the jobs' user or as root. Here two stand-in
jobs may take 40 MiB each, and have only 60 MiB between them:

```sh
mkdir -p scratch/tower scratch/bridge
job='sleep 2; head -c 38M /dev/urandom > $0/wave; sleep 2; rm $0/wave'
setsid -w sh -c "$job" scratch/tower & tower=$!
setsid -w sh -c "$job" scratch/bridge & bridge=$!
out/lastgig watch scratch --allowance 60M \
  --job tower $tower 40M --folder tower scratch/tower \
  --job bridge $bridge 40M --folder bridge scratch/bridge
```

It explains itself whenever a choice changes, or a raise is made or withheld:

```text
Finishing order: tower, bridge.
  tower: keep running. It holds 0 B and may write 40.0 MiB more, which is set aside for it.
  bridge: pause. It holds 0 B and may write 40.0 MiB more, but only 20.0 MiB is spare. After tower there will be 60.0 MiB.
```

`plan`, in place of `watch`, looks once, signals nothing, and also lists the largest files.

| Argument | Meaning |
|-|-|
| `SCRATCH` | The folder whose files the jobs remove as they finish. Its file system is the one that's watched. Files elsewhere on it count, but aren't expected to come free. |
| `--job NAME PID MAXIMUM` | A job, its top process, and the most that its files take at once, including logs, results and files that it shares with another job. Leave some slack, or give a `--grace`: otherwise a job that passes it is paused. `1G` is 1024 `M`. |
| `--folder NAME FOLDER` | Every file in it is that job's. Give one if you can. Without it, a file is only charged to the job if it has it open at some look. |
| `--keeps NAME SIZE` | The most that the job's files, anywhere on the disk, still take once it has finished. It's part of the stated maximum, and includes results that are already written. Without it, an order takes it for 0. |
| `--grace SIZE` | How much to raise a job's maximum by, once, when it's seen over it. One size serves all the jobs. The default is `0`, which raises nothing. |
| `--allowance SIZE` | The most that the jobs' files and the rest of the scratch folder's may take together, as under a quota. The disk's free space is always a limit too. |
| `--reserve SIZE` | How much of the disk to keep free. The default is `100M`. |
| `--interval TIME` | The wait between looks. The default is `1s`. |

It exits with 0 if all went well, 1 if `plan` finds that not every job can finish, and 2 for trouble. A watch that
has reported any failed pause exits with 2 once every job has finished.

**Under tmux, give each job a session of its own, and list that session's pid.** tmux resumes a pane's own process
whenever it stops, so don't list `#{pane_pid}`:

```sh
tmux new -d "setsid -w sh -c 'echo \$\$ > tower.pid; exec sh sim.sh scratch/tower'"
sleep 1
out/lastgig watch scratch --job tower $(cat tower.pid) 40M --folder tower scratch/tower
```

If a process is running again after each of three pauses, the watcher says so. It keeps trying, and no other job
resumes meanwhile:

```text
COULDN'T PAUSE process 123: something else keeps resuming it.
```

**With `--grace`, a job may run a little past its maximum.** No room is set aside for that until a look finds the
job over its stated maximum. Then its maximum is raised for the rest of that watch, and if it passes that too it's
paused. Its `--keeps` isn't raised.

```text
  tower: keep running. It holds 40.0 MiB and may write 8.0 MiB more, which is set aside for it. Its maximum was raised from 38.0 MiB to 48.0 MiB.
```

A raised job needs room for its whole raise, and takes its turn like any other. If there's an order without that
job, and would be none with it raised, the raise is withheld. The job then stays paused while the others go on, and
each look decides afresh. Below, a job's maximum includes any raise.

```text
  tower: pause. It is 2.0 MiB OVER ITS MAXIMUM of 38.0 MiB, and needs a new one. Its raise to 48.0 MiB is withheld, as it would leave no order.
```

**An order allows for what each job leaves.** That's its `--keeps`, or its files whose only name is outside the
scratch folder if those take more, plus its other files that won't have come free by then, up to its maximum in all.
A job that would fit is held back if what it keeps would leave the others no order. When there's no order, the next
line says how much to clear:

```text
Short by 10.0 MiB: with that much more room there would be an order.
```

**A file with several names, any of them outside the scratch folder, never uses up `--keeps`.** A look can't tell a
linked input from a linked result, so it's expected to stay on top of that. A result therefore counts twice in the
order while it's linked. To avoid that, move it out in place of linking it.

**Put a job's temporary files in the scratch folder.** Elsewhere they count as results, even beyond its `--keeps`,
so the order can vanish until it removes them. If the job is paused just then, it stays paused until there's more room.

**When over 10 living jobs have `--keeps` and jobs share a scratch file, an order may be missed,** but is never
made up. "Short by" may then ask for more than the least, and is still enough.

**A file in the scratch folder that's charged to no job is nobody's.** That includes inputs, and files from
before the watch. Nobody's files count against the allowance, lessen no job's need, and aren't expected to come
free:

```text
Nobody's: 30.0 MiB in the scratch folder, which isn't expected to come free. The largest file is /scratch/a.0.
```

So a job with no `--folder` may be paused though it would have fitted. What it closes between looks takes room as
nobody's, while its whole maximum is still set aside. The cure is to give it a `--folder` that has all its files.
Removing files that aren't needed also makes room, at the next look. **A file that's missed outside the scratch
folder still isn't counted** against the allowance, though the disk's free space shows it.

**If you stop the watcher, paused jobs stay paused.** It prints the commands that resume them, or you can
start it again, with new maximums if you like. The new watch knows of no earlier raise. Nor does it know whose the
closed files outside the `--folder`s are, so take those off the maximums. In the scratch folder they count as
nobody's, as does what finished jobs left. Take any that are elsewhere off the allowance.
Start the jobs with `setsid`, as above. Otherwise Linux may hang up a paused job when you log out.

**A file that's renamed or moved stays its job's, if the watcher can follow it.** It follows renames
between the folders that hold the jobs' files, and otherwise searches the 50,000 nearest names. A file that
it doesn't find is missing from its job's total. It's nobody's if it's in the scratch folder, and elsewhere only
the disk's free space shows it. When a subfolder that has left a job's folder is found again, all the files then in
it are the job's. To be sure of a job's results, give the folder that they go to as a second `--folder`. Otherwise:
- A file is listed as "Not counted" if it's moved beyond the search, or if it leaves its job's folder for
  an unfamiliar one before any look has seen it.
- A file is left out of its job's total without a word if it's outside the job's folders and no look finds it
  open, or if it's moved by a hard link and a removal. So may one be that moves while the kernel's reports are
  overflowing, or from a folder that isn't reported on yet.
- A file that leaves before any look has seen it can be taken to have gone to the job's own new subfolder, and then
  isn't listed. That takes a subfolder which was made before the move and since the last look, has a new file, and
  was last changed by a rename, a link or a removal.

## Limits
Run one watcher for each disk. It can't hold back a job's processes on other machines. It goes by the
blocks and the device that `stat` reports, which mislead with snapshots, clones and Btrfs subvolumes. REVIEWS.md has
cases of what follows.

**These can leave jobs paused, or waiting for one that is.**

| Limit | Way round |
|-|-|
| A job that's paused while it holds a lock blocks any job that waits for the lock, and nothing says so. | Share no locks between jobs, or watch those jobs as one. |
| A new watch misses a paused worker that has a session of its own, and whose parent has exited. | Run the old watch's `kill -CONT`. The worker then goes unwatched. |
| A job can be charged for another's new file, if that has a name which the first job had just used. | Give each job a `--folder`, and names of its own. |
| An input that's replaced or removed while a job has it open is charged to that job. | Leave inputs alone during a watch, or add them to the maximum. |
| A second hard link in the scratch folder, but in no job's folder, is taken to be outside it. | Keep the links in the job's `--folder`. |
| When the disk is the limit and the room is tight, a job that writes during a look can bring a false "NO FINISHING ORDER". A watch takes it back at the next look. | Run `plan` again, or leave more slack. |
| A withheld raise is made, and stays, at any look that finds no order even without that job. | Make room, or start a new watch. |

**These can let a job run into room that's taken, or resume with no order.**

| Limit | Way round |
|-|-|
| A look can miss a file that's moved while it's looking, within or between the jobs' folders. Elsewhere in the scratch folder that takes more than one move. | The next look finds it. |
| A job that detaches its solver between two looks, and ends, is taken to have finished. | List the solver's pid, or have the job wait for it. |
| Folders' own blocks aren't counted against the allowance. | Take them off the allowance. |
| A result that's moved out, with a symbolic link left in its place, is expected to come free while the link is there. | State it in `--keeps`. |
| A hard link that a finished job left is expected to come free with a living job's link to the same file. | Have each job remove its link, or use a copy. |
| A reader such as `tail -f` keeps a deleted file, so a job that writes it again can overdraw before the next look. | Don't hold the jobs' files open. |
| A deleted file that an outsider holds stops counting against the allowance if it was nobody's, if the watch only saw its job read it, or if the outsider's first thread has exited. | The same. The disk's free space still shows it. |

## What's proved
A watch goes in rounds. Each takes a look, chooses the jobs that may run, and signals them. The proofs start from
what the look reports: the processes, the files and the free space. They end at the signals that the kernel is asked
to send. What's printed, and that `plan` decides as a watch does, are only tested.

**It isn't proved that a look is right.** A look takes time, and has the limits above. That a job is only "seen over"
its maximum for what it held at one time is only tested, and so is finding the processes that keep being resumed.
It's only proved that a look reads the processes before it measures any file, and that it reports no more free space
than it read at its start or at its end.

Going by what the look reports:

**Counting.**
- Each file that a job was seen to own is counted exactly once. It's charged to its folder's job, or else a
  writer. What a living job writes is charged to a living job, unless it's in a finished job's folder.
- Each other file that was found in the scratch folder is counted exactly once, as nobody's, and no file is
  counted as both. Nobody's files come off the allowance alone, and no order counts on their space.
- An order expects a living job's file to come free, unless a process outside the jobs has it open, or it has a
  name outside the scratch folder. A hard link that wasn't seen with any job is taken to be outside. The space is
  counted on once, and only after every living job that was seen with the file has finished.
- In an order, a file with several names never uses up `--keeps`.

**Raising.**
- A maximum is only raised when there's a grace and its living job is seen over the stated one. It's raised by the
  grace, though not beyond 8 EiB, and no later round changes it. Nothing else that was stated changes.
- If an order is found before a round's raises, one is found after them.
- The raises that are due are all made if an order is found with them all, and none is withheld unless there's an
  order. Which of them are withheld otherwise is only tested.
- Until it's raised, a job that's chosen to run has just enough set aside to reach its stated maximum.
- A job that's seen over its stated maximum plus the grace isn't chosen, and each of its running processes is sent
  a pause in that round, even during a wait for deleted blocks.

**Choosing.**
- The jobs that are chosen to run can all reach their maximums at once, in what the disk and the allowance
  have left, provided that what they delete comes free.
- An order that's found works, for all the living jobs that are within their maximums, if each leaves what it's
  expected to. Its first job is chosen to run.
- An order is found whenever the maximums, and what the jobs are expected to leave, allow one. There are two
  exceptions: when over 10 living jobs have `--keeps` and jobs share a scratch file, and when the order only works
  once a shared file is charged to a different job.
- While there's an order, the rest still have one whichever of the chosen jobs finish first, if those leave what
  they're expected to. That every job then finishes, and that the watch goes on until they have, are only tested.
- With as much more room as "Short by" asks for, there's an order. Apart from those two exceptions, no less would
  do. That's proved of the exact number of bytes, before it's rounded up for printing.

**Acting.**
- Only a listed job that wasn't chosen is paused. Only a chosen one is resumed, and only when there's an order.
- Each look is acted on before the next. Unless the round waits for deleted blocks, every running process of a job
  that wasn't chosen is sent a pause, even if another's fails. Once none of those is running, every paused process
  of a chosen job is sent a resume. A signal that the kernel refuses counts as a failure, unless its process has gone.
- When a look newly finds that a process keeps being resumed, the watcher tries to print a report. It notes that, or
  a refused pause, as a failure. That every look is checked for this, and the exit code, are only tested.
- A round only waits for deleted blocks if all of these hold:
  - All the running jobs would fit once the space that the jobs have let go of is free.
  - Each job that's due a pause has shrunk, and hasn't grown again.
  - The wait began under 10 seconds ago.
  - If there's an order, no one running job would cost the others theirs by finishing first.
- The watcher tries to print an explanation when it raises a maximum. It does so too when an order is lost or found,
  once any wait is over. That it explains each pause and resume is only tested.
- From one look to the next, a job loses none of its living processes, and gains only those that are tied to it by
  a parent, a group or a session. That doesn't cover a restart: a new watch can miss a worker whose parent has
  exited, and leave it paused. The `kill -CONT` that the old watch printed does include it.

And the program never deletes or changes a file, and sends no signal but stop and continue. `plan` sends none.

## What's only tested
- **Against real processes:** reading the command line, finding a job's processes and files and their allocated
  space, listing the scratch folder, following renames, that a signal stops or resumes its process, restarts,
  and a lost log. That covers each way of opening or mapping a file, deleted files that an outsider keeps,
  folders that are removed, jobs that fork or end during a look, files that are moved during one, drawn trees of
  files and links, the default reserve, and pausing a long write, a traced job or a shell with job control. It also
  covers files that are replaced during a look, drawn moves and exchanges out of a job's folder, and jobs that a
  script resumes, or that tmux does if it's installed.
- **Against real free space:** a watch as an outside writer takes the room and gives it back. That's on
  `/dev/shm`, with a reserve that leaves 30 MiB. A disk that really fills is only simulated.
- **Without root's rights:** measuring and watching, and what can't be examined. Under root the test gives up
  its capabilities and stays the same user, so it doesn't try another user's job. A refused signal is only
  simulated.
- **Over drawn nights,** against separate books that try every order: that the running jobs fit after each
  round, that jobs which keep to their maximums don't overdraw the room, that all finish if they can, that the
  log says so when there's no order, that no running job costs the others theirs, which raises are made, that with
  room to spare no job is paused within its grace, and that the watcher wakes in time to end a wait. The nights have
  jobs that shrink and grow again, pass their maximums or the grace, share a file or leave results or unseen files,
  with or without `--keeps`, and an allowance, inputs, an outside writer, signals by hand and slow freeing. Slow
  freeing is tested only in simulation.
- **Against a model that tries every order,** for up to five jobs: which job gets each place, and that no job is
  held back without cause. For 11 to 16 jobs that share files, it's tested that an order is found with the room
  that "Short by" asks for, or more.
- The wording of the explanations.

Sums and indexes are checked as the program runs. If one failed, the watcher would exit and leave the jobs
as they were.
