// Works out from a series of renames what has become of each file and folder, and whose it is.
import ../places { is_within }
import ../planner { JobId }

// `to` is none if the new name is in a folder that isn't watched.
pub data Move { from: Text, to: Text?, is_folder: Bool = false }

pub type Event =
  | made(Text)
  | brought_in(Text)  // from a folder that isn't watched
  | moved(Move)

// A file or a folder that has been moved.
pub data Traveler {
  first: Text,   // the name that it began with
  is_new: Bool,  // whether it may not be what had that name before these events
  is_folder: Bool,
  job: JobId?,
  came_from: Text? = none,
  displaced_job: JobId? = none,  // the owner of whatever had its latest name before it
}

// `at` is a position among the events.
pub data Departure { traveler: Traveler, at: Int }

pub data Outcome {
  arrivals: Map<Text, Traveler> = Map(),  // by their latest names
  departures: List<Departure> = [],       // those that went out of sight
  departed: Set<Text> = Set(),            // What was at or below these can only be searched for.
  appeared: Map<Text, Int> = Map(),       // when each name was last made or brought in
}

// `owners` says whose file had each name before the events, where that's known.
pub fn outcome_of(
  events: [Event],
  owners: Map<Text, JobId>,
  job_with_folder: fn(Str) -> JobId?,
) -> Outcome {
  var outcome = Outcome {}
  for at, event in events {
    match event {
      :made(name) => {
        outcome.appeared[name] = at
        _ = outcome.arrivals.swap_remove(name)
      }
      // This may be half of an exchange, in which case what had the name is about to leave.
      :brought_in(name) => outcome.appeared[name] = at
      :moved(move) => {
        var traveler = outcome.arrivals.swap_remove(move.from) else Traveler {
          first: move.from,
          is_new: outcome.appeared.has(move.from),
          is_folder: move.is_folder,
          job: owners.get(move.from),
        }

        traveler.job = job_with_folder(move.from) else traveler.job
        outcome.add(move, at, traveler, owners)
      }
    }
  }

  outcome
}

fn Outcome.add(edit self, move: Move, at: Int, take traveler: Traveler, owners: Map<Text, JobId>) {
  if move.is_folder { @carry_off(move.from, at, traveler.job) }
  to = move.to else return @depart(traveler, at)

  // An exchange is reported just like a move there and back, so either name may now have either.
  if traveler.came_from == to {
    traveler.is_new = true
    @arrivals[move.from] = traveler
    traveler.job = traveler.displaced_job else traveler.job
  }

  displaced_job = @arrivals.get(to)?.job else owners.get(to)
  @arrivals[to] = Traveler {
    ..traveler,
    is_folder: move.is_folder,
    came_from: move.from,
    displaced_job,
  }
}

// A folder takes with it what was moved into it. If it's a job's, it answers for all of that.
fn Outcome.carry_off(edit self, folder: Str, at: Int, job: JobId?) {
  @departed.add(folder)
  inside = @arrivals.filter((name, _) => is_within(name, folder))
  for name, traveler in inside {
    _ = @arrivals.swap_remove(name)
    @depart(if job is none { traveler } else { Traveler { ..traveler, job: none } }, at)
  }
}

fn Outcome.depart(edit self, take traveler: Traveler, at: Int) {
  @departed.add(traveler.first)
  @departures.push(Departure { traveler, at })
}
