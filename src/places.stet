// Absolute paths as text, as io.real_path gives them.

// Returns none for the root.
pub fn parent_of(path: Str) -> Str? {
  (front, name) = path.cut_last('/')
  if (try name).is_empty() { none } else if front.is_empty() { "/" } else { front }
}

test parent_of {
  "/a/b" => "/a"
  "/a"   => "/"
  "/"    => none
}

pub fn child_of(folder: Str, name: Str) -> Text { "{folder.trim_suffix("/")}/{name}" }

expect child_of("/", "a") == "/a" and child_of("/a", "b") == "/a/b"
