# Who Gets the Last Gigabytes

`lastgig` watches running jobs that share a disk, on Linux. It measures their files, including deleted
ones that are still open, finds an order in which they can all finish, and pauses and resumes them to
follow it. A job runs only while all that it may still write is set aside for it, so it doesn't matter
how fast it writes. Nothing is ever deleted.

## Running it
Build it with `stet release -o out/lastgig`, and run it as the jobs' user or as root. Here two stand-in
jobs may take 40 MiB each, and have only 60 MiB between them:

```sh
mkdir -p scratch/tower scratch/bridge
job='sleep 2; head -c 38M /dev/urandom > $0/wave; sleep 2; rm $0/wave'
setsid -w sh -c "$job" scratch/tower & tower=$!
setsid -w sh -c "$job" scratch/bridge & bridge=$!
out/lastgig watch scratch --allowance 60M \
  --job tower $tower 40M --folder tower scratch/tower \
  --job bridge $bridge 40M --folder bridge scratch/bridge
```

It explains itself whenever a choice changes:

```text
Finishing order: tower, bridge.
  tower: keep running. It holds 0 B and may write 40.0 MiB more, which is set aside for it.
  bridge: pause. It holds 0 B and may write 40.0 MiB more, but only 20.0 MiB is spare. After tower there will be 60.0 MiB.
```

`plan`, in place of `watch`, looks once, signals nothing, and also lists the largest files.

| Argument | Meaning |
|-|-|
| `SCRATCH` | The folder whose files the jobs remove as they finish. Its file system is the one that's watched. Files elsewhere on it count, but aren't expected to come free. |
| `--job NAME PID MAXIMUM` | A job, its top process, and the most that its files take at once, logs and results included. Leave some slack: a job that passes it is paused. `1G` is 1024 `M`. |
| `--folder NAME FOLDER` | Every file in it is that job's. Give one if you can. Without it, a file is only found if the job has it open at some look. |
| `--allowance SIZE` | The most that the jobs may take together, as under a quota. The disk's free space is always a limit too. |
| `--reserve SIZE` | How much of the disk to keep free. The default is `100M`. |
| `--interval TIME` | The wait between looks. The default is `1s`. |

It exits with 0 if all went well, 1 if `plan` finds that not every job can finish, and 2 for trouble.

**If you stop the watcher, paused jobs stay paused.** It prints the commands that resume them, or you can
start it again, with new maximums if you like. Start the jobs with `setsid`, as above. Otherwise Linux
may hang up a paused job when you log out.

Run one watcher for each disk. It can't hold back a job's processes on other machines. It goes by the
blocks and the device that `stat` reports, which mislead with snapshots, clones and Btrfs subvolumes.

## What's proved
For any measurements:
- The jobs that are chosen to run can all reach their maximums at once, in what the disk and the
  allowance have left. Every other job that's running is marked to be paused.
- A paused job is resumed only when there's a workable finishing order for all the jobs that are within
  their maximums. The order assumes that what a job has yet to write is scratch.
- An order is found exactly when one exists, and its first job is chosen to run.
- Each file that a job was seen to own is counted exactly once.

And the program never deletes or changes a file, and sends no signal but stop and continue.

## What's only tested
- Finding a job's processes and files, and their allocated space, against real processes.
- Which job a file is charged to, each job's total, and when a file's space comes free.
- Sending the pauses, leaving other processes alone, restarts and a lost log, against real processes and
  over simulated nights. Waiting for deleted files' blocks is tested only in simulation.
- The wording of the explanations.
