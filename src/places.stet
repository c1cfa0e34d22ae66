// Absolute paths as text, as io.real_path gives them.

// Returns none for the root.
pub fn parent_of(path: Str) -> Str? {
  (front, name) = path.cut_last('/')
  if (try name).is_empty() { none } else if front.is_empty() { "/" } else { front }
}

test parent_of {
  "/a/b" => "/a"
  "/a"   => "/"
  "/"    => none
}

pub fn child_of(folder: Str, name: Str) -> Text { "{folder.trim_suffix("/")}/{name}" }

expect child_of("/", "a") == "/a" and child_of("/a", "b") == "/a/b"

// A folder is within itself.
pub fn is_within(path: Str, folder: Str) -> Bool {
  path.strip_prefix(folder.trim_suffix("/")) is some(rest)
    and (rest.is_empty() or rest.starts_with("/"))
}

test is_within {
  "/a/b", "/a" => true
  "/a", "/a"   => true
  "/ab", "/a"  => false
  "/a", "/"    => true
}

// Returns the nearest of `places` that is the path or a folder above it.
pub fn enclosing(path: Str, places: Set<Text>) -> Text? {
  if places.is_empty() { return none }
  var place = path
  while not places.has(place) { place = try parent_of(place) }
  place
}

expect enclosing("/a/b/c", Set.of(["/a", "/a/b", "/a/b/cc"])) == "/a/b"
expect enclosing("/ab", Set.of(["/a"])) is none
