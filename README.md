# Who Gets the Last Gigabytes

When several long jobs share a disk, their scratch files can fill it, and then they all fail together. `lastgig` is
a Linux program that prevents this. It measures each job's files, including deleted ones that are still open, and
pauses some jobs so that the others can finish and free their space. It explains each choice, and it never deletes
anything.

## How it works
You give each job a **maximum**, which is the most space that its files take at once. Three more words matter:

- A **look** is one measurement of the jobs' processes, their files and the disk's free space.
- The **room** is how much more may be written. It's the disk's free space less a reserve, or what's left of an
  allowance that you set, whichever is smaller.
- An **order** is a sequence in which all the jobs can finish. Each can reach its maximum in the room that there
  will be once those before it have finished and removed their scratch files.

After each look, the watcher finds an order. A job runs only while all that it may still write is set aside for it,
so it doesn't matter how fast it writes. The other jobs are paused, and so is any that passes its maximum.

## Running it
Build it with `stet release -o out/lastgig`, and run it as the jobs' user or as root. In this example, two stand-in
jobs may take 40 MiB each, but have only 60 MiB between them:

```sh
mkdir -p scratch/tower scratch/bridge
job='sleep 2; head -c 38M /dev/urandom > $0/wave; sleep 2; rm $0/wave'
setsid -w sh -c "$job" scratch/tower & tower=$!
setsid -w sh -c "$job" scratch/bridge & bridge=$!
out/lastgig watch scratch --allowance 60M \
  --job tower $tower 40M --folder tower scratch/tower \
  --job bridge $bridge 40M --folder bridge scratch/bridge
```

The watcher pauses bridge, resumes it when tower has finished, and exits when both have. It explains itself whenever
a choice changes:

```text
Finishing order: tower, bridge.
  tower: keep running. It holds 0 B and may write 40.0 MiB more, which is set aside for it.
  bridge: pause. It holds 0 B and may write 40.0 MiB more, but only 20.0 MiB is spare. After tower there will be 60.0 MiB.
```

To see what it would do, use `plan` in place of `watch`. That looks once, pauses and resumes nothing, and also lists
the largest files.

| Argument | Meaning |
|-|-|
| `SCRATCH` | This is the folder whose files the jobs remove as they finish, and its file system is the one that's watched. The jobs' files elsewhere on it count too, but aren't expected to come free. |
| `--job NAME PID MAXIMUM` | This lists a job by its top process. The maximum includes logs, results and files that it shares with another job. `1G` is 1024 `M`. |
| `--folder NAME FOLDER` | Every file in this folder is that job's. Give each job one or more, if you can. |
| `--keeps NAME SIZE` | This is the most that the job's files, anywhere on the disk, still take once it has finished. It's part of the maximum, and includes results that are already written. The default is 0. |
| `--grace SIZE` | Each job's maximum may be raised by this much, once. The default is 0. |
| `--allowance SIZE` | The jobs' files and the rest of the scratch folder's may take this much together, as under a quota. |
| `--reserve SIZE` | This much of the disk is kept free. The default is `100M`. |
| `--interval TIME` | This is the wait between looks. The default is `1s`. |

It exits with 0 if all went well, with 1 if `plan` finds that not every job can finish, and with 2 for trouble. A
watch that couldn't pause a job or write its output sees the jobs through, and then exits with 2.

**When there's no order,** the watcher says so and resumes no job. It says how much room it's "Short by", keeps
looking, and goes on once you have cleared that much.

**When jobs keep results,** the order allows for them. A job that would fit is held back if what it keeps would
leave the others no order.

**With `--grace`,** a job that's seen over its maximum has it raised for the rest of that watch, though its `--keeps`
stays the same. It then needs room for the whole raise, and takes its turn like any other. If the raise would leave
no order where there's one without that job, it's withheld, and the job stays paused while the others go on.

**A file in the scratch folder that belongs to no job,** such as an input, is reported as "Nobody's". It counts
against the allowance, is no part of any job's maximum, and isn't expected to come free. Removing it makes room.

**If you stop the watcher,** paused jobs stay paused. It prints the commands that resume them, or you can start it
again, with new maximums if you like.

**Under tmux,** give each job a session of its own, and list that session's pid:

```sh
mkdir -p scratch/tower
echo 'echo $$ > tower.pid; sleep 2; head -c 38M /dev/urandom > $1/wave; sleep 2; rm $1/wave tower.pid' > sim.sh
tmux new -d 'setsid -w sh sim.sh scratch/tower'
until [ -s tower.pid ]; do sleep 0.1; done
out/lastgig watch scratch --job tower $(cat tower.pid) 40M --folder tower scratch/tower
```

## Limits
Below, an outsider is a process that's part of no job.

### Setting up and restarting
| Limit | Way round |
|-|-|
| Two watchers on one disk would give out the same room. | Run one for each disk. |
| A job's processes on other machines can't be held back. | Run each job on the watcher's machine. |
| The blocks and the device that `stat` reports mislead with snapshots, clones and Btrfs subvolumes. | Keep the jobs' files clear of those. |
| Linux may hang up a paused job when you log out. | Start the jobs with `setsid`. |
| A process can't be paused if it has become another user's, or if something keeps resuming it, as tmux does with `#{pane_pid}`. The watcher prints `COULDN'T PAUSE`, keeps trying, and resumes no other job meanwhile. | Watch as root, or stop what resumes it. Under tmux, follow the example. |
| A new watch knows of no earlier raise, nor whose the closed files outside the `--folder`s are, including what finished jobs left. | Take those files off the maximums. Take those outside the scratch folder off the allowance too. |
| A new watch misses a paused worker that has a session of its own, and whose parent has exited. | Run the old watch's `kill -CONT`. The worker then goes unwatched. |

### Jobs may wait when they needn't
| Limit | Way round |
|-|-|
| A job that's paused while it holds a lock blocks any job that waits for the lock, and nothing says so. | Share no locks, or watch those jobs as one. |
| A scratch file that's in no `--folder`, and that no look finds open, takes room as nobody's while its job's whole maximum is still set aside. | Give the job a `--folder` that has all its files. |
| Temporary files outside the scratch folder count as results, even beyond `--keeps`, so the order can vanish. If their job is paused just then, it stays paused until there's more room. | Put them in the scratch folder. |
| A hard-linked file with a name outside the scratch folder may be an input, so it's expected to stay on top of `--keeps`. A linked result thus counts twice, which can also make the order vanish. | Move results out in place of linking them. |
| A second hard link in the scratch folder, but in no job's folder, is taken to be outside it. | Keep the links in the job's `--folder`. |
| An order may be missed if it only works once a shared file is charged to a different job. | Give each job its own copy, or make more room. |
| When over 10 living jobs have `--keeps` and jobs share a scratch file, an order may be missed, and "Short by" may ask for more than the least. | Clear what it asks for, which is still enough. |
| A job can be charged for another's new file, if that has a name which the first job had just used. | Give each job a `--folder`, and names of its own. |
| An input that's replaced or removed while a job has it open is charged to that job. | Leave inputs alone, or add them to the maximum. |
| When the disk is the limit and the room is tight, a job that writes during a look can bring a false "NO FINISHING ORDER". A watch takes it back at the next look. | Run `plan` again, or leave more slack. |
| A withheld raise is made, and stays, at any look that finds no order even without that job. | Make room, or start a new watch. |

### Jobs may run into room that's taken, or resume with no order
| Limit | Way round |
|-|-|
| If a snapshot or a reader such as `tail -f` keeps a deleted file, a job that writes it again can overdraw the room before the next look. | Don't hold the jobs' files open, or take snapshots of them. |
| For up to 10 seconds, the room may include blocks that the jobs have just deleted, which may never come free. | Set a `--reserve` that covers them. |
| A deleted file that an outsider holds stops counting against the allowance if it was nobody's, if the watch only saw its job read it, or if the outsider's first thread has exited. | Don't hold such files open. The disk's free space still shows them. |
| A file outside the scratch folder and the `--folder`s is missed without a word if no look finds it open. Only the disk's free space shows it. | Give its folder as a `--folder`. |
| A file or folder that can't be examined is listed as "Not counted", and doesn't count against the allowance until it can be. | Make it readable, or watch as root. |
| Folders' own blocks aren't counted against the allowance. | Take them off the allowance. |
| A process that leaves its parent, group and session between two looks is missed. So a job that detaches its solver and ends is taken to have finished. | List the solver's pid, or have the job wait for it. |
| A result that's moved out, with a symbolic link left in its place, is expected to come free while the link is there. | State it in `--keeps`. |
| A hard link that a finished job left is expected to come free with a living job's link to the same file. | Have each job remove its link, or use a copy. |

### A moved file may be lost from sight
A file that's moved stays its job's if the watcher can follow it. The kernel reports moves between the folders that
hold the jobs' files, and for any other move the watcher searches the 50,000 nearest names. A file that it loses is
missing from its job's total. It's nobody's if it's in the scratch folder, and elsewhere only the free space shows it.

| Limit | Way round |
|-|-|
| A file is lost, and listed as "Not counted", if it goes beyond the search, or leaves those folders before any look has seen it. | Give the folder that results go to as a second `--folder`. |
| A file is lost without a word if it's moved by a hard link and a removal. It may also be if it moves while the kernel's reports of renames are overflowing, or from a folder that's too new to be reported on. | Do the same. |
| A move into the job's own new subfolder isn't reported, so a file that leaves before any look has seen it can pass for one. That takes a subfolder which was made since the last look and before the move, has a new file, and was last changed by a rename, a link or a removal. | Do the same. |
| A look can miss a file that's moved during it, within or between the jobs' folders. Elsewhere in the scratch folder that takes more than one move. | Wait for the next look, which finds it. |

## What's proved
The proofs start from what a look reports, and end at the signals that the kernel is asked to send. Of a look itself,
it's only proved that it reads the processes before it measures any file, and that it reports no more free space than
it read at its start or at its end.

**It does no other harm.** The program never deletes or changes a file, and sends no signal but stop and continue.
`plan` sends none. From one look to the next, a job loses none of its living processes, and gains only those that are
tied to it by a parent, a group or a session.

**Each file is counted once.**
- A file that a job was seen to own is charged to its folder's job, or else a writer. What a living job writes is
  charged to a living job, unless it's in a finished job's folder.
- Each other file that was found in the scratch folder is nobody's, and comes off the allowance alone.
- An order counts on a file's space only once, after every living job that was seen with the file has finished. It
  doesn't count on one that's nobody's, that an outsider has open, or that has a name outside the scratch folder.
  A file with several names never uses up `--keeps`.

**The choices work,** provided that what the jobs delete comes free, and each leaves what it's expected to.
- The jobs that are chosen to run can all reach their maximums at once.
- An order that's found works for all the living jobs that are within their maximums, and its first job is chosen.
  Whichever of the chosen jobs finish first, the rest still have an order.
- With as much more room as "Short by" asks for, there's an order. Apart from the two limits on shared files, an
  order is found whenever there is one, and that figure is the least that would do before it's rounded up.

**Raises are safe.**
- A maximum is only raised when its living job is seen over it. It's raised once, by the grace or to 8 EiB, and until
  then nothing extra is set aside for it.
- No raise turns an order into none. The raises that are due are all made if an order is found with them all, and
  none is withheld unless there's an order.
- A job that's seen over its stated maximum plus the grace is sent a pause at once.

**The signals follow the choices.**
- Only a listed job that wasn't chosen is paused. Only a chosen one is resumed, and only when there's an order.
- After each look, unless the watcher waits for deleted blocks to come free, every running process of a job that
  wasn't chosen is sent a pause. Once none of those is running, every paused process of a chosen job is sent a resume.
- It waits for deleted blocks for under 10 seconds, and only if all the running jobs would fit with them. Each job
  that's due a pause has to have shrunk and not grown again. If there's an order, no one running job may cost the
  others theirs by finishing first.
- A pause that's refused, or that a look finds is being undone, is noted as a failure. The watcher tries to print an
  explanation when it raises a maximum, and, once any wait is over, when an order is lost or found.

## What's only tested
- **That a look is right** is tested with real processes. That covers finding a job's processes and files, measuring
  their allocated space, following moves, and changes in the middle of a look. It includes that a job is only seen
  over its maximum for what it held at one time, and finding the processes that keep being resumed.
- **That a signal stops or resumes its process** is tested in the same way, with long writes, traced jobs, shells, and
  tmux if it's installed. So are the command line, the exit codes, restarts, a lost log, and the examples above.
- **That every job finishes if it can,** and that the watch goes on until they have, are tested on randomly drawn,
  simulated nights, against separate books that try every order. Those also test which raises are withheld, and that
  the watcher wakes in time to end a wait.
- **Which job gets each place in the order,** and that none is held back without cause, are tested against a model
  for up to five jobs. For 11 to 16 jobs that share files, it's tested that the room that "Short by" asks for is
  enough for an order to be found.
- **What's printed,** and that `plan` decides as a watch does, are tested by examples.

Real free space is tested on `/dev/shm`, with a large reserve. A disk that really fills, blocks that are slow to come
free and a refused signal are only simulated. Running without root's rights is tested, but not with another user's job.

Sums and indexes are checked as the program runs. If one failed, the watcher would exit and leave the jobs as they were.
