// The command line.
import cli
import settings
import ./assessment { JobTerms, Terms }
import ./planner { Space }

// Shares out the last of a disk among running jobs, so that they can all finish.
pub type Command =
  | plan(Options)   // look once, and say what would be paused or resumed
  | watch(Options)  // pause and resume the jobs until they have all finished

pub Command is cli.Cli

pub data Options {
  scratch: cli.File,  // the folder whose files the jobs remove as they finish
  jobs: List<(Text, Pid, Amount)>,  // a job, its top process, and the most that its files will take
  folders: List<(Text, cli.File)>,  // a folder in which every file is that job's
  keeps: List<(Text, Amount)>,  // the most that a job's files still take once it has finished
  grace: Amount = Amount { bytes: 0 },  // how much to raise a job's maximum, once, if it passes it
  allowance: Amount?,  // the most that the jobs' files and the scratch folder's may take
  reserve: Amount = Amount { bytes: 100 << 20 },  // how much of the disk to keep free
  interval: Duration = 1s,  // how long a watch waits between looks
}
  where not jobs.is_empty(), "give at least one --job",
    interval > 0s, "--interval has to be more than 0s"

pub Options is cli.Cli {
  scratch as "SCRATCH",
  jobs as "--job NAME PID MAXIMUM",
  folders as "--folder NAME FOLDER",
  keeps as "--keeps NAME SIZE",
  grace as "--grace SIZE",
  allowance as "--allowance SIZE",
  reserve as "--reserve SIZE"
}

pub type Pid = Int where it > 1, "a job's pid has to be above 1"

pub data Amount { bytes: Space }

pub Amount is Shown {
  fn text(self) -> Text { "{@bytes}" }
}

pub Amount is FromText {
  misfit = "must be a size, such as 500M or 1.5G"

  fn read(text: Str) -> Amount? {
    Amount { bytes: try settings.SizeBase.binary.parse_size(text) }
  }
}

// Why the jobs can't be watched as they were described.
pub data Refusal { message: Text }

pub fn Options.terms(self) -> Terms {
  for (name, _, _) in @jobs {
    if @jobs.count(job => job.0 == name) > 1 {
      fail Refusal { message: "two jobs are named {name}" }
    }
  }

  for (name, size) in @keeps {
    (_, _, maximum) = @jobs.first_where(job => job.0 == name)
      else fail Refusal { message: "--keeps: there's no job named {name}" }

    if @keeps.count(each => each.0 == name) > 1 {
      fail Refusal { message: "{name} has more than one --keeps" }
    }

    if size.bytes > maximum.bytes {
      fail Refusal { message: "--keeps: {name} can't keep more than its maximum" }
    }
  }

  jobs = @jobs.map(((name, _, maximum)) => JobTerms {
    name,
    maximum: maximum.bytes,
    keeps: @keeps.first_where(each => each.0 == name)?.1.bytes,
    has_folder: @folders.any(folder => folder.0 == name),
  })

  Terms { jobs, allowance: @allowance?.bytes, reserve: @reserve.bytes, grace: @grace.bytes }
}
