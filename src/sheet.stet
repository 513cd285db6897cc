// A car's work sheet: its jobs, and the dismantling, parts and labor that they add up to.
import ./campaign { Part, Step }
import ./code { Code }
import ./order { Job, Schedule }

pub data PartTotal { name: Text, quantity: Int }

// The totals leave out the jobs that are on hold.
pub type Sheet {
  pub readonly schedule: Schedule,
  pub readonly dismantling: Map<Code, Step>,
  pub readonly parts: Map<Code, PartTotal>,
  pub readonly labor_minutes: Int,
}
  // The labor is each repair's time, and each step's once, however many jobs need it.
  claim @labor_minutes
    == @schedule.ordered.sum(job => job.campaign.repair_minutes)
      + @dismantling.values().sum(step => step.minutes)
  claim is_dismantling_for(@dismantling, @schedule.ordered)
  claim is_total_of(@parts, @schedule.ordered.flat_map(job => job.campaign.parts))

pub fn Sheet.new(take schedule: Schedule) -> Sheet {
  claim result.schedule == old schedule

  dismantling = dismantling_for(schedule.ordered)
  parts = parts_for(schedule.ordered.flat_map(job => job.campaign.parts))
  labor_minutes = schedule.ordered.sum(job => Int(job.campaign.repair_minutes))
    + dismantling.values().sum(step => Int(step.minutes))
  Sheet { schedule, dismantling, parts, labor_minutes }
}

// Every step that a job needs is there, with time enough, and there's no other.
spec fn is_dismantling_for(steps: Map<Code, Step>, jobs: [Job]) -> Bool {
  (every job in jobs {
    every step in job.campaign.dismantling {
      steps.get(step.code) is some(kept) and kept.minutes >= step.minutes
    }
  })
    and every key, step in steps {
      step.code == key and any job in jobs { job.campaign.dismantling.has(step) }
    }
}

// If campaigns allow different times for the same step, the longest counts.
fn dismantling_for(jobs: [Job]) -> Map<Code, Step> {
  claim is_dismantling_for(result, jobs)

  var steps = Map<Code, Step>()
  for job in jobs { add_steps(edit steps, job.campaign.dismantling) }

  steps
}

fn add_steps(edit steps: Map<Code, Step>, needed: [Step]) {
  claim every step in needed {
    steps.get(step.code) is some(kept) and kept.minutes >= step.minutes
  }

  claim every key, step in old steps {
    steps.get(key) is some(kept) and kept.minutes >= step.minutes
  }

  claim every key, step in steps {
    (old steps).get(key) == step or (step.code == key and needed.has(step))
  }

  for step in needed {
    if steps.get(step.code) is some(kept) and kept.minutes >= step.minutes { continue }
    steps[step.code] = step
  }
}

// Every part that's needed is there, with all of its quantities added up, and there's no other.
spec fn is_total_of(totals: Map<Code, PartTotal>, needed: [Part]) -> Bool {
  (every part in needed { totals.has(part.number) }) and every number, total in totals {
    total.quantity == needed.sum(part => if part.number == number { part.quantity } else { 0 })
      and any part in needed { part.number == number and part.name == total.name }
  }
}

// Parts are used up, so unlike steps they're never shared.
fn parts_for(needed: [Part]) -> Map<Code, PartTotal> {
  claim is_total_of(result, needed)

  var totals = Map<Code, PartTotal>()
  for at, part in needed {
    invariant is_total_of(totals, needed[..at])

    edit total = totals.get_or_insert(part.number, PartTotal { name: part.name, quantity: 0 })
    total.quantity += part.quantity
  }

  totals
}
