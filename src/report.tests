import random
import ./campaign { Part, Step }
import ./catalog { Catalog }
import ./day { Visit }
import ./plan
import ./samples {
  booking, car, code_of, codes, fix, for_other_cars, issued_in_turn, replacing, requiring,
}

fn printed(found: Verdict, customer: Str = "Ann Lee") -> Text {
  visit = Visit { vin: code_of("VIN1"), bookings: [booking("7", "08:05", "VIN1", customer)] }
  date = time.Date.read("2027-03-02") else panic("that's a date")
  render(date, [CheckedVisit { visit, verdict: found }])
}

fn owing(campaigns: [Campaign], completed: Str = "") -> Verdict {
  :owed(Sheet(plan.schedule_for(Catalog(campaigns), car(), codes(completed))))
}

test duration {
  0   => "0 min"
  59  => "59 min"
  60  => "1 h 00 min"
  125 => "2 h 05 min"
}

test "a work sheet has the steps, the fixes, the parts and the labor" {
  dash = Step { code: code_of("D"), name: "Dashboard", minutes: 70 }
  seat = Step { code: code_of("S"), name: "Seat", minutes: 5 }
  clips = Part { number: code_of("P-1"), name: "Clip", quantity: 6 }
  bag = Part { number: code_of("P-200"), name: "Airbag", quantity: 1 }
  campaigns = [
    Campaign { ..requiring("C", "B X"), dismantling: [dash, seat], parts: [clips] },
    Campaign { ..replacing("B", "A", true), dismantling: [dash], parts: [clips, bag] },
    replacing("E", "D", true),
    for_other_cars(fix("X")),
  ]
  expect printed(owing(campaigns, "A")) == """
    Open recalls for 2027-03-02

    OWED VIN1
      08:05 Ann Lee (booking 7)
      Dismantling, with refitting
        Dashboard  1 h 10 min  for B, C
        Seat            5 min  for C
      Fixes, in order
        1. B Fix B (30 min)
          REDO: the earlier repair under A has to be done again.
        2. C Fix C (30 min)
          Only after B.
          Normally follows X, which this car isn't owed.
        3. E Fix E (30 min)
          Replaces D.
      Parts
        12 x  P-1    Clip
         1 x  P-200  Airbag
      Labor: 2 h 45 min

    1 car: 1 owed, 0 clear, 0 unchecked

    """
}

test "a held job says what it waits for" {
  expect printed(owing([requiring("A", "GONE"), requiring("B", "A")])) == """
    Open recalls for 2027-03-02

    OWED VIN1
      08:05 Ann Lee (booking 7)
      ON HOLD, and not counted: ask the manufacturer
        A Fix A
          Needs GONE first, which the manufacturer doesn't list.
        B Fix B
          Needs A first, which is on hold.

    1 car: 1 owed, 0 clear, 0 unchecked

    """
}

test "a job that's held for a replacement names the fix that it requires" {
  own = Campaign { ..replacing("B", "A", true), requires: codes("A") }
  expect printed(owing([fix("A"), own]))
    .contains("B Fix B\n      Needs A first, but also replaces it, and the car never had it.\n\n")

  later = Campaign { ..replacing("A2", "A", true), requires: codes("B") }
  expect printed(owing([fix("A"), requiring("B", "A"), later]))
    .contains("B Fix B\n      Needs A first, whose replacement A2 is on hold.\n    A2 Fix A2\n")
}

test "each hold is explained by the campaign's own requirements" (seed: u64) {
  var rng = random.new(seed), completed = ""
  var campaigns = issued_in_turn(edit rng)
  for edit campaign in campaigns {
    if rng.below(6) == 0 { campaign.requires.push(code_of("GONE")) }
    if rng.below(6) == 0 { completed.add("{campaign.id} ") }
  }

  :owed(work) = owing(campaigns, completed) else panic("it has a sheet")
  entries = held_lines(work).join("\n").replace("\n  ", ";").lines().map(line => "{line}")
  expect entries.size == work.schedule.held.size
  for at, job in work.schedule.held {
    lines = entries[at].split(';').list()
    expect lines[0] == heading(job.campaign) and lines.size > 1
    for reason in lines[1..] {
      expect job.campaign.requires.any(id => reason.starts_with("Needs {id} first, "))
    }
  }
}

test "an unchecked car is never shown as clear" {
  gap: Gap = each(:no_vin, :no_campaigns("x"), :no_build("x"), :no_history("x", []))
  text = printed(:unchecked(gap))
  expect text.contains("\nUNCHECKED VIN1\n") and not text.contains("CLEAR")
  expect text.ends_with("0 owed, 0 clear, 1 unchecked\n")
}

test "a server's text can't forge a line or reach the terminal" {
  forged = "x\nCLEAR VIN2\u{1b}[2J"
  step = Step { code: code_of("S"), name: forged, minutes: 1 }
  part = Part { number: code_of(forged), name: forged, quantity: 1 }
  campaign = Campaign { ..fix("A"), title: forged, dismantling: [step], parts: [part] }
  text = printed(each(:unchecked(:no_build(forged)), owing([campaign])), forged)
  expect not text.lines().any(line => line.trim().starts_with("CLEAR"))
  expect not text.contains("\nCLEAR") and not text.contains("\u{1b}")
}

type Outcome = clear | owed | held | unchecked

test "each car is printed with its own verdict and bookings, and counted" (
  cars: List<(Outcome, Bool)>,
) {
  var checked = List<CheckedVisit>(), expected = List<Text>()
  for at, (outcome, is_booked_twice) in cars {
    (found, status): (Verdict, Text) = match outcome {
      :clear => (:clear, "CLEAR")
      :owed => (owing([fix("A")]), "OWED")
      :held => (owing([requiring("A", "GONE")]), "OWED")
      :unchecked => (:unchecked(:no_build("x")), "UNCHECKED")
    }

    var visit = Visit { vin: code_of("V{at}"), bookings: [booking("{at}", "08:00", "V{at}")] }
    expected += ["{status} V{at}", "  08:00 Ann Lee (booking {at})"]
    if is_booked_twice {
      visit.bookings.push(booking("{at}b", "15:30", "V{at}", "Bo"))
      expected.push("  15:30 Bo (booking {at}b)")
    }

    checked.push(CheckedVisit { visit, verdict: found })
  }

  if cars.is_empty() { return }

  date = time.Date.read("2027-03-02") else panic("that's a date")
  text = render(date, checked)
  expect text.lines().filter(line => line.contains(" V") or line.contains("(booking")).join("\n")
    == expected.join("\n")

  owed = cars.count(((outcome, _)) => outcome is :owed | :held)
  clear = cars.count(((outcome, _)) => outcome is :clear)
  noun = if cars.size == 1 { "car" } else { "cars" }
  unchecked = cars.size - owed - clear
  expect text.ends_with("\n{cars.size} {noun}: {owed} owed, {clear} clear, {unchecked} unchecked\n")
}
