# Reviews

## 2027-01-08, at 11d20e1
Five bugs were found, all with the built program and real jobs, as root on ext4. The watches had `--reserve 0`
and plenty of disk. Unless a case says otherwise, each job has its own `--folder` in the scratch folder.

These were tried and were right: the edges of `--grace` to the byte, a raise with `--keeps` and an allowance, odd
and huge sizes, `nohup`, a blocked output pipe, a scratch folder that's renamed or made again, a restart after a
job's top process has exited, names with newlines, bad UTF-8 or " (deleted)", sparse and nameless files, 3,000
nested folders, 50,000 mappings and 100,000 files. Another user's job and a disk that really fills weren't tried.

### Bugs, worst first
**1. A job that keeps to its maximum is said to be over it, and with `--grace` every job then stays paused.**
- Input: `watch --allowance 45M --grace 10M`, with tower at 38M and school at 40M. School's folder has 20,000 empty
  files. For N from 0 to 199, tower writes 30 MiB to `stepN`, waits 0.2 to 0.4 s, closes and removes it, and makes an
  empty `stepN.done`. It never holds more than 30 MiB.
- Right: tower finishes with no raise, and then school does. There's an order from the start, so rule 10 applies.
- Seen: after 15 s, `The jobs hold 60.0 MiB of their 45.0 MiB allowance`, `NO FINISHING ORDER` and `tower: pause. It
  is 12.0 MiB OVER ITS MAXIMUM of 48.0 MiB, and needs a new one. Its maximum was raised from 38.0 MiB to 48.0 MiB.`
  Both jobs stayed paused until the watch was stopped a minute later, and nothing corrected those figures.
- With `--grace 0` both finished, but tower was said to be over its maximum ten times. The jobs also stuck with only
  2,000 empty files, when tower used `fallocate`, and in three runs of three on tmpfs without the `.done` files.

**2. A new watcher leaves part of a job paused for good, and says that it has resumed the job.**
- Input: start this job, and watch it at once with a maximum of 38M. Stop the watcher after 5 s, when it has paused
  both the script and its worker and says `Watch it again`. Watch it again with `--grace 10M`.
  ```sh
  work='sleep 3; head -c 40M /dev/urandom > scratch/t/a; sleep 3; rm scratch/t/a; touch done'
  setsid sh -c "(setsid sh -c '$work' & sleep 2); until [ -e done ]; do sleep 1; done"
  ```
- Right: tower finishes, as in the ticket's case 7. NOTES.md says that a new watcher takes up the paused jobs. The
  worker didn't slip away between two looks, since the first watch paused it.
- Seen: `tower: resume.` and no warning, but the worker stays stopped, so tower waits for it and never ends. With a
  top process that doesn't wait, the watch says `Every job has finished.` and exits with 0, with the worker stopped.

**3. One job is charged for another's new file, and stays paused for it.**
- Input: watch tower at 10M and then school at 40M, with no `--folder`. A look sees tower with 1 MiB open in
  `scratch/out`. Before the next, tower closes and removes it, and school makes a new `scratch/out`, writes 30 MiB
  and keeps it open.
- Right: tower holds 0 B, school holds 30.0 MiB, and both keep running. Tower never had that file.
- Seen: `tower: pause. It is 20.0 MiB OVER ITS MAXIMUM of 10.0 MiB` and `school: keep running. It holds 0 B`. Later
  looks didn't correct it. That was in two runs of three, those in which the new file got the old one's inode number.

**4. A single move inside a job's folder resumes another job into allowance that's taken.**
- Input: `watch --allowance 60M`, with tower and school at 40M each. Tower's folder has subfolders `a` and `b`, each
  with 10,000 empty files. Tower finishes and leaves 30 MiB in `a/big`, so school stays paused, 10 MiB short. Move
  `big` to the other subfolder, and repeat that at intervals of over a second. A look takes about 50 ms.
- Right: school stays paused. Rule 8 and README.md excuse only a file that's moved more than once in a look.
- Seen: after 3 of 120 moves, `The jobs hold 0 B`, `tower: finished. It left 0 B behind.` and `school: resume.`, with
  no "Not counted". School was free to write 40 MiB into 30 MiB of room until the next look paused it.

**5. A deleted file that its job held only for reading stops counting while an outsider still holds it.**
- Input: tower writes 30 MiB and reopens the file read-only. A process outside the jobs opens it too, and it's
  removed. Start `watch --allowance 60M`, with tower and school at 40M each. It says that tower `holds 30.0 MiB`.
  Then tower ends.
- Right: `tower: finished. It left 30.0 MiB behind.`, and school stays paused, as happens if tower holds the file for
  writing. NOTES.md says that a job's deleted file stays its own while an outsider has it, if this watch saw it so.
- Seen: `It left 0 B behind.`, `Room: 60.0 MiB` and `school: resume.`

### Known gaps, for the owner to decide
README.md or NOTES.md names each of these. Each was tried, and could hurt a user.
- **A raise can stop every job.** With an allowance of 47M, tower holds 40 MiB of a stated 38M, and school, at 5M,
  is paused. With no grace, school finishes. With `--grace 10M` neither runs, though 7 MiB is free.
- **A temporary file outside the scratch folder can stop every job.** With an allowance of 60M and two jobs at 40M,
  tower is paused while it has 30 MiB open elsewhere. Neither job runs, even with `--keeps tower 0`.
- **A job can pass the allowance without a word.** Tower, at 10M, wrote and closed 30 MiB outside the scratch folder
  between looks, under an allowance of 20M. The watch said `It left 0 B behind.` and exited with 0.
- **A reader such as `tail -f` lets a job overdraw.** Tower removed a 30 MiB file that an outsider had open, and wrote
  another. It took 60 MiB of a 45M allowance before it was paused.
- **Removing nobody's file makes room even while an outsider holds it.** A 40M job resumed under an allowance of 60M
  with 30 MiB still held. A quota would count that file.
- **A second hard link inside the scratch folder can hide an order.** Tower linked its 30 MiB file to
  `scratch/latest`, outside its `--folder`. With an allowance of 60M and two jobs at 40M, `plan` found no order, and
  said that the file `has a name outside the scratch folder`, which it hasn't.
