// Keeps count of what has departed and hasn't been found again, which is reported as "Not counted".
import ../planner { JobId }
import ../search { Missing }
import ./moves { Departure }
import ./renames { Renames }

// A file can be moved again while it's being searched for.
const most_searches = 3

// One job's losses, of which only the first is named.
data Tally { first: Text, count: Int = 0 }

fn Tally.describe(self) -> Text {
  others: Text = if @count > 1 { " and {@count - 1} more" } else { "" }
  "{@first}{others}: lost from sight in a rename"
}

fn add_to(edit tallies: Map<JobId, Tally>, job: JobId, path: Str) {
  tallies.get_or_insert(job, Tally { first: path }).count += 1
}

pub type Losses {
  pub readonly sought: List<Missing> = [],  // The next look searches for these again.
  given_up: Map<JobId, Tally> = Map(),
}

pub fn Losses.new() -> Losses { Losses {} }

// `unfound` is all that's missing after a look's search. What never departed is taken to be
// deleted.
pub fn Losses.note_unfound(edit self, unfound: [Missing], renames: Renames) {
  @sought.clear()
  for missing in unfound {
    if missing.failed_searches == 0 and not renames.has_departed(missing.belonging.path) {
      continue
    }

    failed_searches = missing.failed_searches + 1
    if failed_searches < most_searches {
      @sought.push(Missing { ..missing, failed_searches })
    } else {
      add_to(edit @given_up, missing.belonging.job, missing.belonging.path)
    }
  }
}

// No look saw these before they left, so there's no inode to search for.
pub fn Losses.note_unseen(edit self, departures: [Departure]) {
  for each in departures {
    if each.traveler.job is some(job) { add_to(edit @given_up, job, each.traveler.first) }
  }
}

// Those that are still sought are included, since this look may be the last.
pub fn Losses.describe(self) -> List<Text> {
  var tallies = copy @given_up
  for each in @sought {
    add_to(edit tallies, each.belonging.job, each.belonging.path)
  }

  tallies.values().map(tally => tally.describe())
}
