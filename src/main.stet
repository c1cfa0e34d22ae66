// lastgig: pauses some of the jobs that share a disk, so that the others can finish and free room.
import cli
import io
import sockets
import system
import ./assessment
import ./host { Host }
import ./linux { Linux }
import ./options { Command, Options, Refusal }
import ./report
import ./watcher { Watcher }

// No file is ever deleted or changed, by this program or by one that it starts.
claim never uses files except [files.read]

// No process is ever killed.
claim never uses programs except [ProcessControl.signal_exact]
claim before ProcessControl.signal_exact(_, _, signal) { signal is :stop | :cont }

// Only a watch sends those, and only by way of the port that the watcher's claims are about.
claim never uses ProcessControl.signal_exact except [Host.pause, Host.resume]
claim never uses Host except [Watcher.watch]

table Ending         | exit_code: u8 {
  success            | 0
  not_all_can_finish | 1
  trouble            | 2
}

fn plan(given: Options) -> Ending {
  claim never uses programs

  stated = given.terms()
  var machine = Linux.attach(given)
  found = assessment.assess(stated, machine.snapshot(stated.maximums()))
  explanation = report.explanation(found) + report.folder_warning(stated)
  io.write_stdout(explanation + report.largest_files(found))
  unfinished = found.actions.count(action => action != :finished)
  if found.plan.order.size == unfinished { :success } else { :not_all_can_finish }
}

fn watch(given: Options) -> Ending {
  var watching = Watcher(given.terms())
  with Host = Linux.attach(given) {
    (_, received) =
      sockets.until_signal([:int, :term, :hup], 5s, () => watching.watch(given.interval))
    if received is some(signal) { Signals.exit_with_signal(signal) }
  }

  if watching.has_lost_output {
    Log.line("lastgig: some of the explanations couldn't be written")
  }

  if watching.has_lost_output or watching.has_failed_to_pause { :trouble } else { :success }
}

fn run(command: Command) -> Ending {
  match command {
    :plan(given) => plan(given)
    :watch(given) => watch(given)
  }
}

fn main() -> u8 {
  command = cli.read<Command>("lastgig") catch e { return cli.report(e) }
  ending = run(command) catch e {
    message = match e {
      Refusal(refusal) => refusal.message
      io.Error(failure) => failure.unquoted()
    }

    return io.report(Ending.trouble.exit_code, "lastgig: {system.unquoted_line(message)}")
  }

  ending.exit_code
}
