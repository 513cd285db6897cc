// Writes a day's verdicts and work sheets for the service adviser to read or print.
import printf
import time
import unicode
import ./campaign { Campaign }
import ./code { Code }
import ./day { CheckedVisit }
import ./order { Job, Wait }
import ./sheet { Sheet }
import ./verdict { Gap, Verdict }

pub fn render(date: time.Date, cars: [CheckedVisit]) -> Text {
  if cars.is_empty() { return "No cars are booked for {date}.\n" }

  var lines: List<Text> = ["Open recalls for {date}", ""]
  for car in cars { lines += car_lines(car) + [""] }
  lines.push(summary(cars.map(car => car.verdict)))

  // The servers' text mustn't be able to start a line of its own, or to control the terminal.
  lines.map(line => printf.replace_control_chars(line) + "\n").join("")
}

fn summary(verdicts: [Verdict]) -> Text {
  owed = verdicts.count(each_one => each_one is :owed(_))
  clear = verdicts.count(each_one => each_one is :clear)
  unchecked = verdicts.count(each_one => each_one is :unchecked(_))
  "{verdicts.size.with_noun("car", "cars")}: {owed} owed, {clear} clear, {unchecked} unchecked"
}

fn car_lines(car: CheckedVisit) -> List<Text> {
  // A car's entry is never left out, and opens with its own verdict.
  claim if not car.visit.bookings.is_empty() {
    result.size > car.visit.bookings.size and match car.verdict {
      :clear => result[0].starts_with("CLEAR ")
      :owed(_) => result[0].starts_with("OWED ")
      :unchecked(_) => result[0].starts_with("UNCHECKED ")
    }
  }

  (status, details): (Text, List<Text>) = match car.verdict {
    :clear => ("CLEAR", [])
    :owed(work) => ("OWED", sheet_lines(work))
    :unchecked(gap) => ("UNCHECKED", gap_lines(gap))
  }

  bookings = car.visit.bookings.map(booking => {
    at = "{booking.time.hour.zero_pad(2)}:{booking.time.minute.zero_pad(2)}"
    "{at} {booking.customer} (booking {booking.id})"
  })

  name = car.visit.vin.map(vin => "{vin}") else "(no VIN)"
  section("{status} {name}", bookings + details)
}

fn gap_lines(gap: Gap) -> List<Text> {
  match gap {
    :no_vin => ["The booking has no VIN."]
    :no_campaigns(reason) => ["The campaigns couldn't be read: {reason}"]
    :no_build(reason) => ["Its build details couldn't be fetched: {reason}"]
    :no_history(reason, covering) => {
      problem: List<Text> = ["Its repair history couldn't be fetched: {reason}"]
      problem + section("These campaigns cover it, and may be open", covering.map(heading))
    }
  }
}

fn sheet_lines(work: Sheet) -> List<Text> {
  jobs = work.schedule.ordered
  steps: List<List<Text>> = work.dismantling.map((key, step) => {
    users = jobs.filter(job => job.campaign.dismantling.any(needed => needed.code == key))
    [step.name, duration(step.minutes), "for {listed(users.map(job => job.campaign.id))}"]
  })

  parts: List<List<Text>> =
    work.parts.map((number, part) => ["{part.quantity} x", "{number}", part.name])

  var fixes = List<Text>()
  for at, job in jobs {
    title = "{at + 1}. {heading(job.campaign)} ({duration(job.campaign.repair_minutes)})"
    fixes += [title] + indented(job_notes(job))
  }

  var lines = section("Dismantling, with refitting", columns(steps, [:left, :right]))
  lines += section("Fixes, in order", fixes)
  lines += section("Parts", columns(parts, [:right]))
  if not jobs.is_empty() { lines.push("Labor: {duration(work.labor_minutes)}") }
  lines + section("ON HOLD, and not counted: ask the manufacturer", held_lines(work))
}

fn job_notes(job: Job) -> List<Text> {
  var notes = List<Text>()
  if not job.redoes.is_empty() {
    notes.push("REDO: the earlier repair under {listed(job.redoes)} has to be done again.")
  } else if job.campaign.replaces is some(earlier) {
    notes.push("Replaces {earlier.campaign}.")
  }

  if not job.after.is_empty() { notes.push("Only after {listed(job.after)}.") }
  if not job.waived.is_empty() {
    notes.push("Normally follows {listed(job.waived)}, which this car isn't owed.")
  }

  notes
}

fn held_lines(work: Sheet) -> List<Text> {
  held = work.schedule.held
  held.flat_map(job => {
    unmet = job.waits.filter(wait => not has_job(work.schedule.ordered, wait.fix))
    reasons = unmet.map(wait => "Needs {wait.required} first, {obstacle(job, wait, held)}.")
    section(heading(job.campaign), reasons)
  })
}

fn obstacle(job: Job, wait: Wait, held: [Job]) -> Text {
  if not has_job(held, wait.fix) { return "which the manufacturer doesn't list" }
  if wait.fix == wait.required { return "which is on hold" }
  if wait.fix == job.campaign.id { return "but also replaces it, and the car never had it" }
  "whose replacement {wait.fix} is on hold"
}

fn has_job(jobs: [Job], id: Code) -> Bool { jobs.any(job => job.campaign.id == id) }

fn heading(fix: Campaign) -> Text { "{fix.id} {fix.title}" }

fn listed(ids: [Code]) -> Text { ids.map(id => "{id}").join(", ") }

fn duration(minutes: Int) -> Text {
  if minutes < 60 { "{minutes} min" } else { "{minutes / 60} h {(minutes % 60).zero_pad(2)} min" }
}

// A section with nothing in it is left out, along with its title.
fn section(title: Str, body: [Text]) -> List<Text> {
  if body.is_empty() { [] } else { ["{title}"] + indented(body) }
}

fn indented(lines: [Text]) -> List<Text> { lines.map(line => "  {line}") }

fn columns(rows: [List<Text>], alignments: [unicode.Align]) -> List<Text> {
  unicode.format_table(rows, alignments).lines().map(line => "{line}")
}
