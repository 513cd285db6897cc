import random
import ./campaign { Campaign }
import ./samples {
  car, code_of, codes, fix, for_other_cars, ids, issued_in_turn, replacing, requiring,
}

fn schedule(campaigns: [Campaign], completed: Str = "") -> Schedule {
  schedule_for(Catalog(campaigns), car(), codes(completed))
}

fn planned(campaigns: [Campaign], completed: Str = "") -> (Text, Text) {
  jobs = schedule(campaigns, completed)
  (ids(jobs.ordered), ids(jobs.held))
}

test "a required fix comes first, unless it's done" {
  expect planned([requiring("B", "A"), fix("A")]) == ("A B", "")
  expect planned([requiring("B", "A"), fix("A")], "A") == ("B", "")
}

test "a required fix's replacement comes first in its place" {
  campaigns = [requiring("B", "A"), fix("A"), replacing("A2", "A", true)]
  expect planned(campaigns, each("", "A")) == ("A2 B", "")
  expect planned(campaigns, "A2") == ("B", "")
}

test "a replacement doesn't inherit what the earlier fix required" {
  expect planned([requiring("A", "GONE"), replacing("B", "A", true)]) == ("B", "")
}

test "a required fix that doesn't cover the car is waived" {
  campaigns = [requiring("B", "A"), for_other_cars(fix("A"))]
  expect planned(campaigns) == ("B", "")
  expect schedule(campaigns).ordered[0].waived == codes("A")
  expect schedule(campaigns, "A").ordered[0].waived.is_empty()
}

test "a required campaign that isn't listed holds the job, unless the car has had it" {
  expect planned([requiring("B", "GONE"), fix("C")]) == ("C", "B")
  expect planned([requiring("B", "GONE")], "GONE") == ("B", "")

  campaigns = [requiring("B", "GONE"), replacing("NEW", "GONE", false)]
  expect planned(campaigns) == ("NEW B", "")
  expect planned(campaigns, "NEW") == ("B", "")
}

test "fixes that require each other are held, unless one is done" {
  campaigns = [requiring("A", "B"), requiring("B", "A")]
  expect planned(campaigns) == ("", "A B")
  expect planned(campaigns, "A") == ("B", "")
}

test "a redo can require the repair that it replaces" {
  campaigns = [fix("A"), Campaign { ..replacing("B", "A", true), requires: codes("A") }]
  expect planned(campaigns, "A") == ("B", "")
  expect planned(campaigns) == ("", "B")
}

test "a redo can require a fix that an earlier or a later repair has closed" {
  line = [fix("A"), replacing("B", "A", false)]
  requiring_first = Campaign { ..replacing("C", "B", true), requires: codes("A") }
  requiring_second = Campaign { ..requiring_first, requires: codes("B") }
  expect planned(line + [requiring_first], "B") == ("C", "")
  expect planned(line + [requiring_second], "A") == ("C", "")
  expect planned([fix("A"), replacing("B", "A", true), requiring_second], "A") == ("", "C")
}

test "two redos can both require the repair that they replace" {
  redo = Campaign { ..replacing("B", "A", true), requires: codes("A") }
  expect planned([fix("A"), redo, Campaign { ..redo, id: code_of("C") }], "A") == ("B C", "")
}

test "a fix goes ahead of a redo that requires it, if the car has had the first repair" {
  redo = Campaign { ..replacing("A2", "A", true), requires: codes("B") }
  expect planned([fix("A"), redo, requiring("B", "A")], "A") == ("B A2", "")
}

test "a fix still waits for a redo that doesn't depend on it, even one that's held" {
  others = [requiring("D", "A"), requiring("C", "B"), requiring("B", "A"), fix("A")]
  redo = Campaign { ..replacing("A2", "A", true), requires: codes("C") }
  expect planned(others + [redo], "A") == ("B C A2 D", "")
  expect planned(others + [Campaign { ..redo, requires: codes("C GONE") }], "A") == ("B C", "D A2")
}

test "a required fix that an earlier repair has closed is met, and not waived" {
  expect schedule([replacing("B", "A", false), requiring("C", "B")], "A").ordered[0].waived == []
}

test "a job names each fix that it follows once" {
  campaigns = [requiring("C", "A B X X"), replacing("B", "A", true), for_other_cars(fix("X"))]
  job = schedule(campaigns).ordered[1]
  expect job.after == codes("B") and job.waived == codes("X")
}

test "a job names the finished repairs that it redoes" {
  campaigns = [fix("A"), replacing("B", "A", true), replacing("C", "B", false)]
  expect schedule(campaigns, "A").ordered[0].redoes == codes("A")
  expect schedule(campaigns).ordered[0].redoes.is_empty()
}

// A car that missed a required fix before it was replaced is an open question in NOTES.md.
test "nothing is held if the car could follow the campaigns as they came" (seed: u64) {
  var rng = random.new(seed), completed = ""
  campaigns = issued_in_turn(edit rng)
  for campaign in campaigns {
    is_required = campaigns.any(other => other.requires.has(campaign.id))
    is_replaced = campaigns.any(other => other.replaces?.campaign == campaign.id)
    if rng.below(6) == 0 or (is_required and is_replaced) { completed.add("{campaign.id} ") }
  }

  expect planned(campaigns, completed).1 == ""
  expect planned(campaigns.reversed(), completed).1 == ""
}
