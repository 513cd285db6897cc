import ./samples { codes, fix, ids }

fn job(id: Str, after: Str = "") -> Job { Job { campaign: fix(id), after: codes(after) } }

fn arranged(jobs: List<Job>) -> (Text, Text) {
  schedule = arrange(jobs)
  (ids(schedule.ordered), ids(schedule.held))
}

test "independent jobs keep their order" {
  expect arranged([]) == ("", "")
  expect arranged([job("C"), job("A"), job("B")]) == ("C A B", "")
}

test "a job waits for all that it requires, and no longer" {
  expect arranged([job("A", "B C"), job("B", "C"), job("C"), job("D")]) == ("C B A D", "")
}

test "a circle holds its own jobs and those behind it, and the rest go ahead" {
  expect arranged([job("A", "B"), job("B", "A"), job("C", "A"), job("D")]) == ("D", "A B C")
  expect arranged([job("A", "A"), job("B", "MISSING"), job("C")]) == ("C", "A B")
}
