// The loop that looks, decides, signals and explains. Each round decides afresh from what it sees
// and the maximums so far, so a new watcher takes up the jobs that an earlier one left paused.
import io
import tasks
import ./assessment { Action, Assessment, Terms }
import ./freeing { Freeing }
import ./grace
import ./host { Host, Member, Snapshot }
import ./ledger
import ./planner { JobId }
import ./report
import ./signaling { Failure }

// The wait after a pause, which catches a child that was forked just as its parent was stopped.
const settling_time = 50ms
const output_patience = 2s

// What a round did. It's explained if that isn't what the round before led one to expect.
data Round {
  actions: List<Action> = [],
  is_workable: Bool = false,
  withheld_raises: List<JobId> = [],
  blind_spots: Int = 0,
  refusals: List<Failure> = [],
}

fn Round.of(found: Assessment, take refusals: List<Failure>) -> Round {
  Round {
    actions: found.actions,
    is_workable: found.plan.is_workable,
    withheld_raises: found.withheld_raises,
    blind_spots: found.accounts.blind_spots.size,
    refusals,
  }
}

table settled(action: Action) -> Action {
  :pause  => :keep_paused
  :resume => :keep_running
  else    => action
}

fn Round.is_news_after(self, earlier: Round) -> Bool {
  self != earlier and self != Round { ..earlier, actions: earlier.actions.map(settled) }
}

pub type Watcher {
  terms: Terms,
  latest: Round = Round {},
  paused: List<Member> = [],
  freeing: Freeing = Freeing {},
  undone_pauses: Set<Failure> = Set(),  // at the latest look, all of which have been reported
  pub readonly has_lost_output: Bool = false,
  pub readonly has_failed_to_pause: Bool = false,
}
  claim @freeing.held.is_empty() or @freeing.held.size == @terms.jobs.size
  claim every job in @terms.jobs { job.maximum <= grace.stated_maximum(job) + @terms.grace }
  claim @has_failed_to_pause or not @latest.refusals.any(each => each.is_of_pause())
  claim @has_failed_to_pause or @undone_pauses.is_empty()

pub fn Watcher.new(take terms: Terms) -> Watcher {
  require terms.jobs.all(job => job.raised_from is none)

  Watcher { terms }
}

// The log may be on the very disk that's filling up, and the jobs matter more than it does.
fn Watcher.say(edit self, text: Str) {
  entry = "{Clock.now()}\n{text}\n"
  tasks.uncanceled(output_patience, () => io.write_stdout(entry)) catch _ {
    @has_lost_output = true
  }
}

// Every failure is reported here, below `text`.
fn Watcher.say_with_failures(edit self, text: Str, failures: [Failure]) {
  claim @has_failed_to_pause
    == (old @has_failed_to_pause or failures.any(each => each.is_of_pause()))

  if failures.any(each => each.is_of_pause()) { @has_failed_to_pause = true }
  @say(text + report.failure_lines(failures))
}

// An undone pause is repeated in each explanation that pauses its job.
fn Watcher.explain(edit self, found: Assessment, refusals: [Failure]) {
  claim @has_failed_to_pause
    == (old @has_failed_to_pause or refusals.any(each => each.is_of_pause()))

  is_first = @latest.actions.is_empty()
  warning: Text = if is_first { report.folder_warning(@terms) } else { "" }
  out_of_turn = found.accounts.members.filter(member => found.actions[member.job] is :pause)
  repeated = signaling.undone_pauses(out_of_turn).filter(each => @undone_pauses.has(each))
  @say_with_failures(report.explanation(found) + warning, refusals + repeated)
}

fn Watcher.act_on(edit self, snapshot: Snapshot, now: MonotonicTime) {
  spec chosen = assessment.assess(old @terms, snapshot)
  spec terms = chosen.terms
  spec files = chosen.accounts.files
  spec runners = chosen.plan.runners

  // Only the jobs' own processes are signaled. A runner is never paused, and only a runner is
  // resumed, in a workable order.
  claim before Host.pause(id) {
    any member in snapshot.members { member.id == id and not runners.has(member.job) }
  }

  claim before Host.resume(id) {
    chosen.plan.is_workable
      and any member in snapshot.members { member.id == id and runners.has(member.job) }
  }

  // Unless the round waits for blocks, each process that's running out of turn is sent its pause.
  claim @freeing.wait is not none or every member in snapshot.members {
    member.is_paused or runners.has(member.job) or Host.pause(member.id) called
  }

  // And once there's none of those, each paused process of a runner is sent its resume.
  claim if @freeing.wait is none
      and snapshot.members.all(each => each.is_paused or runners.has(each.job)) {
    every member in snapshot.members {
      not member.is_paused or not runners.has(member.job) or Host.resume(member.id) called
    }
  }

  // A pause that's refused is remembered.
  claim @has_failed_to_pause == (old @has_failed_to_pause or Host.pause failed _)

  // An order that has been lost or found since the last round that acted is explained.
  claim if @freeing.wait is none {
    @latest.is_workable == chosen.plan.is_workable
      and (chosen.plan.is_workable == (old @latest).is_workable or Watcher.say called)
  }

  claim if @freeing.wait is not none { @latest == old @latest }

  // No round waits once 10 seconds have passed since the first of them did.
  claim if @freeing.wait is some(wait) {
    wait.since == ((old @freeing.wait)?.since else now) and now - wait.since < 10s
  }

  // A round only waits if the running jobs would all fit, given the blocks that they've let go of.
  claim if @freeing.wait is not none {
    assessment.do_running_jobs_fit(
      terms,
      chosen.accounts,
      freeing.shrinkage(old @freeing.held, files),
    )
  }

  // While there's an order, no wait lets a job run whose results would cost the others theirs.
  claim if @freeing.wait is not none and chosen.plan.is_workable {
    assessment.do_running_jobs_spare_order(chosen.accounts, chosen.outlook)
  }

  // Each job whose pause is held back has shrunk, and hasn't grown again since the round before.
  claim if @freeing.wait is not none { freeing.have_all_shrunk(old @freeing, chosen) }

  // The next round measures shrinking from the last one that acted, and growth from this one.
  claim if @freeing.wait is not none { @freeing.held == old @freeing.held }
  claim freeing.are_holdings(@freeing.wait?.held else @freeing.held, chosen)

  // The maximums change only by the grace, and a round that raises one explains itself.
  claim @terms == terms
  claim @terms == old @terms or Watcher.say called

  // No raise turns an order into none.
  claim if assessment.finds_order(old @terms, chosen.accounts) { chosen.plan.is_workable }

  // Until a job has been seen over its stated maximum, just the rest of that is set aside for it.
  claim every job in runners {
    earlier = (old @terms).jobs[job]
    holds = ledger.charged_to(job, files)
    if earlier.raised_from is none and holds <= earlier.maximum {
      chosen.outlook.jobs[job].need == earlier.maximum - holds
    }
  }

  // A job that's over its stated maximum plus the grace is paused, even during a wait for blocks.
  claim every member in snapshot.members {
    if (old @terms).jobs.get(member.job) is some(job)
        and ledger.charged_to(member.job, files) > grace.stated_maximum(job) + terms.grace {
      not runners.has(member.job) and (member.is_paused or Host.pause(member.id) called)
    }
  }

  found = assessment.assess(@terms, snapshot)
  has_raised = found.terms != @terms
  @terms = found.terms

  // A raise can't wait, since a wait explains nothing, and the job may have finished by its end.
  if not has_raised
      and @freeing.next_wait(found, had_order: @latest.is_workable, now) is some(wait) {
    proof assessment.no_running_job_is_over(
      terms,
      found.accounts,
      freeing.shrinkage(@freeing.held, files),
    )
    @freeing.wait = wait
    return
  }

  round = Round.of(found, signaling.carry_out(snapshot.members, found.actions))
  if has_raised or round.is_news_after(@latest) { @explain(found, round.refusals) }
  @remember(round, found)
}

fn Watcher.remember(edit self, take round: Round, found: Assessment) {
  proved require found.terms == @terms
  proved require @has_failed_to_pause or not round.refusals.any(each => each.is_of_pause())

  @latest = round
  @freeing = Freeing.since(found)
  @paused = found.accounts.members.filter(
    member => found.actions[member.job] is :pause | :keep_paused | :resume_soon
  )
}

// This needs no new explanation, and doesn't wait for deleted blocks.
fn Watcher.report_undone_pauses(edit self, members: [Member]) {
  spec is_news = members.any(
    each => each.keeps_resuming and not (old @undone_pauses).has(:pause_undone(each.id))
  )
  claim is_news == (Watcher.say called)
  claim @has_failed_to_pause == (old @has_failed_to_pause or is_news)

  undone = signaling.undone_pauses(members)
  unreported = undone.filter(each => not @undone_pauses.has(each))
  if not unreported.is_empty() { @say_with_failures("", unreported) }
  @undone_pauses = Set.of(undone)
}

fn Watcher.time_to_next_look(self, interval: Duration, now: MonotonicTime) -> Duration {
  claim result <= interval
  claim if @freeing.wait is some(wait) { result <= 0s or now - wait.since + result <= 10s }

  is_settling =
    @latest.actions.has(:pause) and @latest.refusals.is_empty() and @undone_pauses.is_empty()
  usual = if is_settling { min(interval, settling_time) } else { interval }
  wait = @freeing.wait else return usual
  min(usual, wait.time_left(now))
}

fn Watcher.keep_watching(edit self, interval: Duration) -> Bool {
  // Each round acts on the look that was just taken, and none is passed over for the next.
  claim before Watcher.act_on(_, snapshot, _) {
    last Host.look returned :ok(seen) and identical(seen, snapshot)
  }

  claim before Host.look { Watcher.act_on.calls.size == Host.look.calls.size }

  loop {
    match Host.look(@terms.maximums()) {
      :ok(snapshot) if not tasks.is_canceled() => {
        @act_on(snapshot, Clock.monotonic())
        @report_undone_pauses(snapshot.members)
      }
      :failed(failure) if not tasks.is_canceled() => fail failure
      :malformed => panic("the host is part of this program")
      else => return false  // A look that was interrupted may have missed some files.
    }

    if @latest.actions.all(action => action is :finished) { return true }

    if tasks.sleep(@time_to_next_look(interval, Clock.monotonic())) != :woke { return false }
  }
}

// Returns when every job has finished, or when the task is canceled.
pub fn Watcher.watch(edit self, interval: Duration) {
  claim never uses Host.pause except [Watcher.act_on]
  claim never uses Host.resume except [Watcher.act_on]
  claim never uses Watcher.act_on except [Watcher.keep_watching]

  have_all_finished = @keep_watching(interval) catch e {
    @say(report.farewell(@terms, @paused))
    fail e
  }

  @say(
    if have_all_finished { "Every job has finished.\n" } else { report.farewell(@terms, @paused) }
  )
}
