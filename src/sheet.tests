import ./campaign { Campaign }
import ./samples { code_of, codes, fix }

fn step(name: Str, minutes: u32) -> Step { Step { code: code_of(name), name, minutes } }

fn part(name: Str, quantity: u32) -> Part { Part { number: code_of(name), name, quantity } }

// Its repair takes 30 minutes.
fn job(dismantling: List<Step> = [], parts: List<Part> = []) -> Job {
  Job { campaign: Campaign { ..fix("A"), dismantling, parts } }
}

fn sheet_of(ordered: List<Job>, held: List<Job> = []) -> Sheet { Sheet(Schedule { ordered, held }) }

test "a shared step is counted once, even with another job in between" {
  sheet = sheet_of([
    job([step("DASH", 40), step("SEAT", 5)]),
    job([step("WHEEL", 10)]),
    job([step("DASH", 40)]),
  ])
  expect sheet.dismantling.keys() == codes("DASH SEAT WHEEL")
  expect sheet.labor_minutes == 90 + 55
}

test "the longest time for a step counts, whichever comes first" {
  jobs: List<Job> = [job([step("DASH", 40)]), job([step("DASH", 50)])]
  expect sheet_of(each(jobs, jobs.reversed())).labor_minutes == 60 + 50
}

test "parts add up" {
  sheet = sheet_of([job(parts: [part("CLIP", 4), part("HOSE", 1)]), job(parts: [part("CLIP", 2)])])
  expect sheet.parts.map((number, total) => "{total.quantity} {number}") == ["6 CLIP", "1 HOSE"]
}

test "a held job adds nothing to the totals" {
  sheet = sheet_of([job()], held: [job([step("DASH", 40)], [part("CLIP", 4)])])
  expect sheet.labor_minutes == 30 and sheet.dismantling.is_empty() and sheet.parts.is_empty()
}

test "the largest times and quantities don't overflow" {
  large = job([step("A", 4_294_967_295), step("B", 4_294_967_295)], [part("P", 4_294_967_295)])
  sheet = sheet_of([large, large])
  expect sheet.labor_minutes == 8_589_934_650
  expect sheet.parts[code_of("P")].quantity == 8_589_934_590
}
