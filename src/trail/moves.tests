fn moved(from: Str, to: Text?) -> Event { :moved(Move { from, to }) }

fn folder_moved(from: Str, to: Text?) -> Event { :moved(Move { from, to, is_folder: true }) }

// Job 0's folder is /j, and job 1 has written /known.
fn after(events: [Event]) -> Outcome {
  owners = Map<Text, JobId>.of_pairs([("/known", 1)])
  outcome_of(events, owners, path => if is_within(path, "/j") { 0 } else { none })
}

fn Outcome.first_names(self) -> List<Text> {
  @arrivals.map((name, each) => "{each.first} {name}").sorted()
}

fn Outcome.names_of(self, job: JobId) -> List<Text> {
  @arrivals.filter((_, each) => each.job == job).keys().sorted()
}

fn Outcome.losses(self) -> List<(Text, JobId?)> {
  @departures.map(each => (each.traveler.first, each.traveler.job))
}

test "a file is followed through several names" {
  outcome = after([moved("/a", "/b"), moved("/b", "/c"), moved("/a", "/d")])
  expect outcome.first_names() == ["/a /c", "/a /d"] and outcome.departed.is_empty()
}

test "a file that leaves sight is known by the name that it began with" {
  outcome = after([moved("/j/a", "/b"), moved("/b", none)])
  expect outcome.first_names() == [] and outcome.losses() == [("/j/a", 0)]
  expect outcome.departed.keys() == ["/j/a"]
}

test "a folder takes with it what was moved into it" {
  outcome = after([moved("/j/a", "/d/a"), moved("/b", "/dd"), folder_moved("/d", "/e")])
  expect outcome.first_names() == ["/b /dd", "/d /e"] and outcome.losses() == [("/j/a", 0)]
  expect outcome.departed.keys() == ["/d", "/j/a"]
}

test "a file that passes through a job's folder is that job's" {
  expect after([moved("/a", "/j/a"), moved("/j/a", "/b")]).names_of(0) == ["/b"]
}

test "a job's file keeps its job through an exchange, whichever half is reported first" {
  (name, job) = each(("/j/a", 0), ("/known", 1))
  halves = [moved(name, "/b"), moved("/b", name)]
  expect after(each(halves.reversed(), copy halves[..])).names_of(job).has("/b")
}

test "a new file isn't taken for one that had its name" {
  expect not after([moved("/j/a", "/b"), moved("/b", "/j/a"), :made("/b")]).arrivals.has("/b")
  outcome =
    after([moved("/j/a", none), each(Event.made("/j/a"), :brought_in("/j/a")), moved("/j/a", none)])
  expect outcome.departures.map(each => each.traveler.is_new) == [false, true]
}
