// What a look found, with each file counted once. Nothing here depends on what was stated.
import ./host { Member, Snapshot }
import ./ledger
import ./planner { JobId, Space }

pub type Accounts {
  pub readonly free: Space,
  pub readonly members: List<Member>,
  pub readonly living: List<JobId>,  // A job is there once for each of its processes.
  pub readonly files: List<ledger.File>,
  pub readonly nobodys: List<ledger.Listed>,
  pub readonly blind_spots: List<Text>,
}
  claim every job: JobId {
    @living.has(job) == @members.any(member => member.job == job)
  }

pub fn Accounts.of(snapshot: Snapshot) -> Accounts {
  claim result.free == snapshot.free and result.members == snapshot.members
  claim result.files
    == ledger.attribute(snapshot.sightings, snapshot.held_by_outsiders, result.living)
  claim result.nobodys == ledger.nobodys(snapshot.listed, result.files)

  living = snapshot.members.map(member => member.job)
  files = ledger.attribute(snapshot.sightings, snapshot.held_by_outsiders, living)
  nobodys = ledger.nobodys(snapshot.listed, files)
  Accounts {
    free: snapshot.free,
    members: snapshot.members,
    living,
    files,
    nobodys,
    blind_spots: snapshot.blind_spots,
  }
}

// A job may have both paused and running processes, as when one forked while it was being paused.
pub fn Accounts.has_paused_process(self, job: JobId) -> Bool {
  @members.any(member => member.job == job and member.is_paused)
}

pub fn Accounts.has_running_process(self, job: JobId) -> Bool {
  @members.any(member => member.job == job and not member.is_paused)
}
