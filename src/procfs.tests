const after_name =
  "T 2173 2170 1420 0 -1 4194304 2924 6604 1 0 4 0 3 1 20 0 3 0 7154 17272832 3388\n"

test "a process can't disguise itself by its name" (name: List<u8>) {
  expect parse_stat(concat(["2188 (", name, ") Z 1 1 (x) ", after_name])) == Entry {
    id: ProcessId { pid: 2188, start_time: 7154 },
    parent: 2173,
    group: 2170,
    session: 1420,
    state: :stopped,
    threads: 3,
  }
}

expect parse_stat("") is none
expect parse_stat("2188 (solver) S 1 1") is none

test "a thread that has begun to exit counts as dead" {
  expect parse_stat("7 (solver) {after_name.replace("4194304", "4194308")}")?.state == :dead
}

test "reads a mapping, and a private one can't write" {
  expect parse_mapping("00400000-7fc74a71e000 rw-s 00000000 fe:101 99    /s/a b") == Mapping {
    range: "400000-7fc74a71e000",
    is_shared: true,
    is_writable: true,
    device: 0x10fe01,
    inode: 99,
    path: "/s/a b",
  }

  expect parse_mapping("00400000-00401000 rw-p 00000000 fe:00 99    /s/a")?.is_writable == false
  expect parse_mapping("00400000-00401000 rw-p 00000000 00:00 0    [heap]") is none
}
