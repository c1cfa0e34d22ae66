# Reviews
Each is of the program as it was at that commit. README.md's limits give the findings that remain.

## 2027-01-08, at 11d20e1
Five bugs were found, all with the built program and real jobs, as root on ext4. The watches had `--reserve 0`
and plenty of disk. Unless a case says otherwise, each job has its own `--folder` in the scratch folder.

These were tried and were right: the edges of `--grace` to the byte, a raise with `--keeps` and an allowance, odd
and huge sizes, `nohup`, a blocked output pipe, a scratch folder that's renamed or made again, a restart after a
job's top process has exited, names with newlines, bad UTF-8 or " (deleted)", sparse and nameless files, 3,000
nested folders, 50,000 mappings and 100,000 files. Another user's job and a disk that really fills weren't tried.

### Bugs, worst first
**1. A job that keeps to its maximum is said to be over it, and with `--grace` every job then stays paused.**
- Input: `watch --allowance 45M --grace 10M`, with tower at 38M and school at 40M. School's folder has 20,000 empty
  files. For N from 0 to 199, tower writes 30 MiB to `stepN`, waits 0.2 to 0.4 s, closes and removes it, and makes an
  empty `stepN.done`. It never holds more than 30 MiB.
- Right: tower finishes with no raise, and then school does. There's an order from the start, so rule 10 applies.
- Seen: after 15 s, `The jobs hold 60.0 MiB of their 45.0 MiB allowance`, `NO FINISHING ORDER` and `tower: pause. It
  is 12.0 MiB OVER ITS MAXIMUM of 48.0 MiB, and needs a new one. Its maximum was raised from 38.0 MiB to 48.0 MiB.`
  Both jobs stayed paused until the watch was stopped a minute later, and nothing corrected those figures.
- With `--grace 0` both finished, but tower was said to be over its maximum ten times. The jobs also stuck with only
  2,000 empty files, when tower used `fallocate`, and in three runs of three on tmpfs without the `.done` files.

**2. A new watcher leaves part of a job paused for good, and says that it has resumed the job.**
- Input: start this job, and watch it at once with a maximum of 38M. Stop the watcher after 5 s, when it has paused
  both the script and its worker and says `Watch it again`. Watch it again with `--grace 10M`.
  ```sh
  work='sleep 3; head -c 40M /dev/urandom > scratch/t/a; sleep 3; rm scratch/t/a; touch done'
  setsid sh -c "(setsid sh -c '$work' & sleep 2); until [ -e done ]; do sleep 1; done"
  ```
- Right: tower finishes, as in the ticket's case 7. NOTES.md says that a new watcher takes up the paused jobs. The
  worker didn't slip away between two looks, since the first watch paused it.
- Seen: `tower: resume.` and no warning, but the worker stays stopped, so tower waits for it and never ends. With a
  top process that doesn't wait, the watch says `Every job has finished.` and exits with 0, with the worker stopped.

**3. One job is charged for another's new file, and stays paused for it.**
- Input: watch tower at 10M and then school at 40M, with no `--folder`. A look sees tower with 1 MiB open in
  `scratch/out`. Before the next, tower closes and removes it, and school makes a new `scratch/out`, writes 30 MiB
  and keeps it open.
- Right: tower holds 0 B, school holds 30.0 MiB, and both keep running. Tower never had that file.
- Seen: `tower: pause. It is 20.0 MiB OVER ITS MAXIMUM of 10.0 MiB` and `school: keep running. It holds 0 B`. Later
  looks didn't correct it. That was in two runs of three, those in which the new file got the old one's inode number.

**4. A single move inside a job's folder resumes another job into allowance that's taken.**
- Input: `watch --allowance 60M`, with tower and school at 40M each. Tower's folder has subfolders `a` and `b`, each
  with 10,000 empty files. Tower finishes and leaves 30 MiB in `a/big`, so school stays paused, 10 MiB short. Move
  `big` to the other subfolder, and repeat that at intervals of over a second. A look takes about 50 ms.
- Right: school stays paused. Rule 8 and README.md excuse only a file that's moved more than once in a look.
- Seen: after 3 of 120 moves, `The jobs hold 0 B`, `tower: finished. It left 0 B behind.` and `school: resume.`, with
  no "Not counted". School was free to write 40 MiB into 30 MiB of room until the next look paused it.

**5. A deleted file that its job held only for reading stops counting while an outsider still holds it.**
- Input: tower writes 30 MiB and reopens the file read-only. A process outside the jobs opens it too, and it's
  removed. Start `watch --allowance 60M`, with tower and school at 40M each. It says that tower `holds 30.0 MiB`.
  Then tower ends.
- Right: `tower: finished. It left 30.0 MiB behind.`, and school stays paused, as happens if tower holds the file for
  writing. NOTES.md says that a job's deleted file stays its own while an outsider has it, if this watch saw it so.
- Seen: `It left 0 B behind.`, `Room: 60.0 MiB` and `school: resume.`

### Known gaps, for the owner to decide
README.md or NOTES.md names each of these. Each was tried, and could hurt a user.
- **A raise can stop every job.** With an allowance of 47M, tower holds 40 MiB of a stated 38M, and school, at 5M,
  is paused. With no grace, school finishes. With `--grace 10M` neither runs, though 7 MiB is free.
- **A temporary file outside the scratch folder can stop every job.** With an allowance of 60M and two jobs at 40M,
  tower is paused while it has 30 MiB open elsewhere. Neither job runs, even with `--keeps tower 0`.
- **A job can pass the allowance without a word.** Tower, at 10M, wrote and closed 30 MiB outside the scratch folder
  between looks, under an allowance of 20M. The watch said `It left 0 B behind.` and exited with 0.
- **A reader such as `tail -f` lets a job overdraw.** Tower removed a 30 MiB file that an outsider had open, and wrote
  another. It took 60 MiB of a 45M allowance before it was paused.
- **Removing nobody's file makes room even while an outsider holds it.** A 40M job resumed under an allowance of 60M
  with 30 MiB still held. A quota would count that file.
- **A second hard link inside the scratch folder can hide an order.** Tower linked its 30 MiB file to
  `scratch/latest`, outside its `--folder`. With an allowance of 60M and two jobs at 40M, `plan` found no order, and
  said that the file `has a name outside the scratch folder`, which it hasn't.

## 2027-01-08, a second review, at 9ff80a6
Eight more bugs were found, with the built program and real jobs, as root. The code is as it was for the review
above. Unless a case says otherwise, it's `watch --reserve 0 --allowance 60M` on ext4, with tower and school at 40M,
each with its own `--folder` in the scratch folder. `results` is a folder beside `scratch`. "The disk has room for"
means tmpfs with no allowance, and a `--reserve` that leaves that much.

These were tried and were right: a scratch folder and a `--folder` reached through links, `..` or bad UTF-8, file
times far in the past and future, odd intervals, and 400 jobs with `--keeps` (0.6 s). So was a minute of looks 1 ms
apart while a job kept making threads, processes and deep folders: there was no crash or wrong resume, and the
watcher stayed under 4 MiB. Another user's job and a disk that really fills still weren't tried.

### Bugs, worst first
**1. Jobs that tmux started never stay paused, and no failure is reported. They overdraw the room, or stick for good.**
- Input: start each job with `tmux new -d -P -F '#{pane_pid}' 'sh sim.sh scratch/tower'`, and watch the pid that it
  prints. tmux (3.3a) continues a pane's process whenever that stops. `sim.sh` is:
  ```sh
  sleep 2; for i in $(seq 38); do head -c 1M /dev/zero >> $1/wave; sleep 0.1; done; sleep 3; rm $1/wave
  ```
- Right: school is held back, or the watcher says that it can't be. NOTES.md says that if a job can't be paused, the
  failure is reported. README.md asks for `setsid`, but only against a hang-up.
- Seen, in three runs of three: `school: pause.`, but school wrote as fast as tower. They took 76 MiB of the 60 MiB
  allowance. The log told of no failed pause and no overdraft, and the watch exited with 0.
- With `'setsid -w sh sim.sh …'` as the pane's command, and a third job, bridge, tower finishes and nothing else does.
  The last word was `school: resume once the others have stopped`. A minute later both simulations were still
  stopped, with all 60 MiB free. That breaks rules 4 and 10. Outside tmux, all three finish in 24 s.

**2. An input that's hard-linked into a job's folder cancels its `--keeps`, and another job never gets its turn.**
- Input: the disk has room for 60 MiB. Tower is at 52M, and school at 34M with `--keeps school 12M`. Before the watch,
  a 12 MiB input is linked in by `ln mesh scratch/school/mesh`. School writes a 12 MiB result outside the scratch
  folder, removes its link and ends.
- Right: the order is tower, school, and both finish, as they do with no link and school at 22M. School's going first
  leaves 48 MiB, so rules 3, 9 and 10 rule it out.
- Seen: `Finishing order: school, tower.` and `After school there will be 60.0 MiB.` School left just its 12.0 MiB.
  Then came `NO FINISHING ORDER`, and tower stayed paused.

**3. A result that's moved out of a job's folder is lost without a word, and another job resumes into its room.**
- Input: tower does one of these with a 30 MiB file, `wave`, and ends. Its paths are in its own folder.
  - It writes `out/log`, which a look sees. Between two looks it writes `out/wave` and moves `out` into `results`.
  - Between two looks it writes `wave`, moves it into `results`, and makes a subfolder, `next`.
  - With its `log` still open, it removes its folder and makes it again. It writes `wave`, which four looks see, and
    moves it into `results`.
  - With `results/log` open, it swaps `wave`, which three looks have seen, with an empty `results/wave` by
    `RENAME_EXCHANGE`. It removes the empty one.
- Right: `It left 30.0 MiB behind.`, and school stays paused, as happens in the last two with no open log and with a
  plain rename. For the first two, README.md promises at least a "Not counted" line, which does come with no
  `out/log` and no `next`.
- Seen, in three runs of three each: `It left 0 B behind.` (4.0 KiB in the first) and `school: resume.`, with no
  "Not counted". School was free to write 40 MiB into 30 MiB of room.

**4. Two jobs use the same temporary name in turn, and both stay paused.**
- Input: tower is at 10M, and neither job has a `--folder`. A look sees tower with 1 MiB open in `scratch/tmp`. Before
  the next, tower closes it and renames it to `scratch/tower.out`. School then writes 30 MiB to a new `scratch/tmp`,
  renames it to `scratch/school.out` and keeps it open.
- Right: tower holds 1.0 MiB, school holds 30.0 MiB, and both keep running. Tower never had school's file.
- Seen, in three runs of three: `tower: pause. It is 21.0 MiB OVER ITS MAXIMUM of 10.0 MiB`. School was paused too,
  with `It holds 0 B` and `NO FINISHING ORDER`, and later looks didn't correct it. Unlike in bug 3 of the first
  review, the files have different inode numbers.

**5. When the disk is the limit, a job that's writing is paused with "NO FINISHING ORDER", though there is one.**
- Input: the disk has room for 1002 MiB, and both jobs are at 1000M. School's folder has 20,000 empty files. Tower
  writes 990 MiB to one file at about 110 MiB a second, removes it and ends. School writes nothing.
- Right: the order is tower, school throughout, tower isn't paused, and `plan` exits with 0 (rule 3).
- Seen: nine times in 12 s, `NO FINISHING ORDER` and `tower: pause.`, with a shortage such as `Short by 6.1 MiB`.
  The next look took it back, and both finished. `plan` exited with 1 in 33 runs of 34. With no empty files and room
  for 1001 MiB, the watch did it four times.

**6. A result that's moved out, with a symbolic link left in its place, is still expected to come free.**
- Input: there are also bridge and pier, at 15M each, so school and pier are paused. Tower has `results/log` open, and
  a look sees it with 30 MiB open in `scratch/tower/wave`. It moves that to `results/wave`, and leaves a symbolic link
  under the old name. Then bridge ends. Later tower removes the link and ends.
- Right: `NO FINISHING ORDER` from the move on, and pier stays paused, as happens with no link (rules 2 and 3).
- Seen: `Finishing order: tower, pier, school.`, `After tower, pier there will be 60.0 MiB.` and `pier: resume.`
  The lack of an order was told only when tower had ended.

**7. A hard link that a finished job left behind is expected to come free.**
- Input: the allowance is 90M, with tower at 45M, school at 55M and bridge at 70M. Tower writes 30 MiB to
  `scratch/tower/mesh`, links it as `scratch/school/mesh`, and ends. School removes its own link and ends.
- Right: once tower has ended there's no order, as its link stays and bridge can never have over 60 MiB. So school
  stays paused (rules 2 and 3). NOTES.md says that what a finished job leaves counts for the rest of the watch.
- Seen: `tower: finished. It left 0 B behind.`, `After school there will be 90.0 MiB.` and `school: resume.` After
  school ended, that became `It left 30.0 MiB behind.` and `NO FINISHING ORDER`.

**8. An outsider isn't seen to hold a file once its first thread has exited.**
- Input: a process outside the jobs opens tower's 30 MiB file, starts a thread, and calls `pthread_exit` in its first.
  Tower removes the file and ends.
- Right: `It left 30.0 MiB behind.`, and school stays paused, as happens while the first thread lives.
- Seen: `It left 0 B behind.` and `school: resume.`

### Gaps, for the owner to decide
Each was tried, and could hurt a user. NOTES.md gives the rule behind all but the first.
- **A job that's paused while it holds a lock can stop the others for good.** School was paused inside `flock
  mesh.lock …`, and tower then waited for that lock. Neither finished, and the last word was `tower: keep running.`
  Rule 10 makes no exception for that, and README.md doesn't warn of it.
- **Replacing an input can stop every job.** Tower had a 50 MiB input open for reading, outside the scratch folder.
  A new copy was renamed over it, as `rsync` does. Tower had written nothing, but was `10.0 MiB OVER ITS MAXIMUM`,
  and both jobs stayed paused.
- **A job that detaches its solver is taken to have finished.** Tower's script ran `setsid -f` between looks, and
  ended. School resumed, and the two took 76 MiB of the 60 MiB allowance.
- **Folders' own blocks aren't counted.** Tower made 20,000 empty subfolders, which take 79 MiB. The watch said
  `It left 0 B behind.` and resumed school. A quota would count them.
