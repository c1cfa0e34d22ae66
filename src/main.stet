// lastgig: pauses some of the jobs that share a disk, so that the others can finish and free room.
import cli
import io
import system
import ./assessment
import ./linux { Linux }
import ./options { Command, Options, Refusal }
import ./report

// No file is ever deleted or changed, by this program or by one that it starts.
claim never uses files except [files.read]

table Ending         | exit_code: u8 {
  success            | 0
  not_all_can_finish | 1
  trouble            | 2
}

fn plan(given: Options) -> Ending {
  terms = given.terms()
  var machine = Linux.attach(given)
  snapshot = machine.snapshot()
  found = assessment.assess(terms, snapshot)
  io.write_stdout(report.explanation(terms, snapshot, found) + report.largest_files(terms, found))
  unfinished = found.actions.count(action => action != :finished)
  if found.plan.order.size == unfinished { :success } else { :not_all_can_finish }
}

fn run(command: Command) -> Ending {
  match command {
    :plan(given) => plan(given)
  }
}

fn main() -> u8 {
  command = cli.read<Command>("lastgig") catch e { return cli.report(e) }
  ending = run(command) catch e {
    message = match e {
      Refusal(refusal) => refusal.message
      io.Error(failure) => failure.unquoted()
    }

    return io.report(Ending.trouble.exit_code, "lastgig: {system.unquoted_line(message)}")
  }

  ending.exit_code
}
