import file_details
import system { FakeDisk }

fn disk_with(paths: [Str]) -> FakeDisk {
  var disk = FakeDisk.new()
  for path in paths { disk.files[path] = [] }
  disk
}

with Fs, Disk, FileInfo = disk_with(["/s/job/a", "/s/job/b", "/s/done/c", "/far/off/and/away/d"])

// Says where a search finds the file at `path`, if it was last seen in /s/job.
fn found_at(path: Str, name_limit: Int, links: Int = 1, scratch: Str = "/s") -> List<Text> {
  details = file_details.metadata(system.any_path(path), true) else panic("it's on the disk")
  belonging = Belonging { job: 0, inode: details.inode, path: "/s/job/tmp", kind: :file(links) }
  missing = Missing { belonging, seen_by: Clock.now() }
  find_nearby(Volume { scratch, device: details.device }, [missing], name_limit)
    .map(each => each.path)
}

test "finds a file anywhere on the volume" {
  path = each("/s/job/b", "/s/done/c", "/far/off/and/away/d")
  expect found_at(path, 100) == ["{path}"]
}

test "looks in the nearest folders first, and gives up at its limit" {
  // Eight names come first: two in /s/job, two in /s, and four of the fake disk's root.
  expect found_at("/s/done/c", 7) == []
  expect found_at("/s/done/c", 8) == ["/s/done/c"]
  expect found_at("/far/off/and/away/d", 8) == []
}

test "stays out of the root unless the scratch folder is in it" {
  expect found_at("/s/done/c", 100, scratch: "/s/job") == ["/s/done/c"]
  expect found_at("/far/off/and/away/d", 100, scratch: "/s/job") == []
}

test "a file that has only lost one of its names isn't found by another" {
  expect found_at("/s/done/c", 100, links: 2) == []
}
