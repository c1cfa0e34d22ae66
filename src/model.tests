// Compares the plans with a slow model of the rules for --keeps, which tries every order.
import ./assessment { JobTerms, Terms }
import ./host { Member, Snapshot }
import ./ledger { Sighting }
import ./lookahead
import ./procfs { ProcessId }

type Small = Int where 0 <= it <= 12

type Place =
  | scratch
  | outside
  | linked(is_seen_in_scratch: Bool)
  | with_outsider
  | shared_with(Small)

data DrawnFile { bytes: Small, place: Place }
type DrawnFiles = List<DrawnFile> where it.size <= 2

data DrawnJob { files: DrawnFiles, need: Small, keeps: (Small, Small), is_paused: Bool }
type FewJobs = List<DrawnJob> where it.size <= 5

fn DrawnJob.held(self) -> Int { @files.sum(file => Int(file.bytes)) }

fn DrawnJob.maximum(self) -> Int { @held() + @need }

fn DrawnJob.stated(self) -> Int { min(@keeps.0 + @keeps.1, @maximum()) }

data Model { room: Int, jobs: List<DrawnJob> }

fn Model.ids(self) -> List<Int> { List.filled_by(@jobs.size, id => id) }

fn Model.leaves(self, id: Int, done: [Int]) -> Int {
  job = @jobs[id]
  var outside = 0, others = 0
  for file in job.files {
    match file.place {
      :scratch => {}
      :outside => outside += file.bytes
      :linked(_) | :with_outsider => others += file.bytes
      :shared_with(other) => if not done.has(other % @jobs.size) { others += file.bytes }
    }
  }

  min(max(job.stated(), outside) + others, job.maximum())
}

fn Model.room_after(self, done: [Int]) -> Int {
  max(@room + done.sum(id => @jobs[id].held() - @leaves(id, done)), 0)
}

fn Model.may_go_next(self, done: [Int], id: Int) -> Bool {
  not done.has(id) and @jobs[id].need <= @room_after(done) and @has_order_after(done + [id])
}

fn Model.has_order_after(self, done: [Int]) -> Bool {
  done.size == @jobs.size or @ids().any(id => @may_go_next(done, id))
}

fn Model.preferred(self) -> List<Int> {
  @ids().sorted_by(id => (@jobs[id].is_paused, @jobs[id].need, id))
}

// Is empty if there's none.
fn Model.order(self) -> List<Int> {
  var order = List<Int>()
  loop {
    next = @preferred().filter(id => @may_go_next(order, id))
    order.push(next.first() else return order)
  }
}

fn Model.runners(self, order: [Int]) -> List<Int> {
  var chosen = List<Int>()
  for id in order {
    with_it = chosen + [id]
    fits = with_it.sum(each => Int(@jobs[each].need)) <= @room_after([])
    if fits and @has_order_after(with_it) { chosen.push(id) }
  }

  chosen
}

// With no order, a running job goes on if it's sure to fit, whatever it keeps.
fn Model.runners_without_order(self) -> List<Int> {
  var chosen = List<Int>()
  for id in @preferred() {
    fits = (chosen + [id]).sum(each => Int(@jobs[each].need)) <= @room_after([])
    if fits and not @jobs[id].is_paused { chosen.push(id) }
  }

  chosen
}

fn Model.assessed(self) -> assessment.Assessment {
  var snapshot = Snapshot { free: @room + 5 }
  for job, drawn in @jobs {
    id = ProcessId { pid: job, start_time: 0 }
    snapshot.members.push(Member { job, id, is_paused: drawn.is_paused })
    for file in drawn.files {
      inode = snapshot.sightings.size
      is_in_scratch = file.place is not :outside | :linked(false)
      seen = Sighting {
        job,
        tie: :writes,
        inode,
        bytes: file.bytes,
        links: if file.place is :linked(_) { 2 } else { 1 },
        path: "",
        is_in_scratch,
      }

      snapshot.sightings.push(seen)
      if file.place is :with_outsider { snapshot.held_by_outsiders.add(inode) }
      if file.place is :shared_with(other) {
        snapshot.sightings.push(Sighting { ..seen, job: other % @jobs.size, tie: :reads })
      }
    }
  }

  jobs = @jobs.map(job => JobTerms { name: "job", maximum: job.maximum(), keeps: job.stated() })
  assessment.assess(Terms { jobs, reserve: 5 }, snapshot)
}

test "the plan is the model's, whatever the room" (jobs: FewJobs) {
  for room in -5..=40 {
    model = Model { room, jobs }
    found = model.assessed()
    expect found.plan.is_workable == model.has_order_after([])
    if found.plan.is_workable {
      expect found.plan.order == model.order()
      expect found.plan.runners == model.runners(found.plan.order)
    } else {
      expect found.plan.runners == model.runners_without_order()
      enough = room + Int(lookahead.shortage(found.outlook.jobs, room))
      expect Model { room: enough, jobs }.has_order_after([])
      expect not Model { room: enough - 1, jobs }.has_order_after([])
    }

    for turn in 0..=found.plan.order.size {
      ahead = found.plan.order[..turn]
      expect found.outlook.room_after(ahead) == model.room_after(ahead)
    }
  }
}

// Each of the eleven keeps more than it frees alone, and shares a file, so an order may be missed.
test "with too many to try, no order is made up, and more room never loses one" (
  others: FewJobs,
  keepers: [(Small, Small, Small, Small); 11],
) {
  jobs = others + keepers.map(((bytes, sharer, need, keeps)) => DrawnJob {
    files: [DrawnFile { bytes, place: :shared_with(sharer) }],
    need: max(need, 1),
    keeps: (keeps, 1),
    is_paused: false,
  })

  enough = Int(lookahead.shortage(Model { room: 0, jobs }.assessed().outlook.jobs, 0))
  for room in 0..enough + 20 {
    model = Model { room, jobs }
    plan = model.assessed().plan
    expect plan.is_workable or room < enough
    if plan.is_workable { expect plan.order.sorted() == model.ids() }
    for turn, id in plan.order { expect jobs[id].need <= model.room_after(plan.order[..turn]) }
  }
}
