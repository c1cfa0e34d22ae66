import system { FakeDisk }
import unix { DiskSpace }
import ./assessment { Terms }

const mib = 1 << 20
const reserve = 100 * mib

fn empty_machine() -> FakeDisk {
  var disk = FakeDisk.new()
  for folder in ["/proc", "/scratch"] { disk.folders[folder] = true }
  disk
}

with Fs, Disk, FileInfo = empty_machine()

test "the room goes by the lower reading, if the free space changes during a look" {
  var machine = Linux { volume: Volume.of("/scratch"), families: [] }
  for spare in each([50, 30], [30, 50]) {
    available = reserve + spare * mib
    space = DiskSpace { total: 1 << 30, free: available, available, files: 0, files_free: 0 }
    FileInfo.disk_space.answer_next(:ok(space))
  }

  found = assessment.assess(Terms { jobs: [], reserve }, machine.snapshot([]))
  expect found.outlook.room == 30 * mib
}
