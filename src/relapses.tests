import tasks

// In `story`, P is a pause and C a resume by the watcher. The rest are looks, 50 ms apart, that
// find the process running (r), stopping (.) or stopped (s). Returns it with a ! for each failed
// look.
fn verdicts(story: Str) -> Text {
  process = ProcessId { pid: 123, start_time: 0 }
  var relapses = Relapses.new(), marked = ""
  for step in story.chars {
    var has_failed = false
    match step {
      'P' => relapses.note_pause(process)
      'C' => relapses.note_resume(process)
      else => {
        _ = tasks.sleep(50ms)
        relapses.begin_look()
        motion: Motion = match step {
          'r' => :running
          's' => :stopped
          else => :stopping
        }

        has_failed = relapses.observe(process, () => motion)
      }
    }

    marked.push_char(if has_failed { '!' } else { step })
  }

  marked
}

test "the third pause in a row that's undone is a failure, until the process has its turn" {
  expect verdicts("rPrPrPrPrrr") == "rPrPrP!P!rr"
}

test "one look that finds it stopped doesn't clear a process, but two do" {
  expect verdicts("PsrPsrPsr") == "PsrPsrPs!"
  expect verdicts("PsrPsrPssrPr") == "PsrPsrPssrPr"
}

test "after a failure it has to stay stopped for a second" {
  expect verdicts("PrPrPrPsPr{"Ps".repeat(21)}rPr") == "PrPrP!P!P!{"P!".repeat(20)}PsrPr"
}

test "slow stops, resumes by hand and the watcher's own resumes aren't failures" {
  story = each("P.P.P.P.Ps", "PrPss", "Pssr", "PsCr").repeat(5)
  expect verdicts(story) == story
}
