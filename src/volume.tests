test "a path is scratch only if it's below the scratch folder" {
  expect Volume { scratch: "/s", device: 1 }.is_scratch("/s/a")
  expect not Volume { scratch: "/s", device: 1 }.is_scratch(each("/saved/a", "/s"))
  expect Volume { scratch: "/", device: 1 }.is_scratch("/a")
}
