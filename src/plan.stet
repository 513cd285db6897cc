// Turns the recalls that a car is owed into scheduled jobs, by working out what each must wait for.
import ./campaign { Build }
import ./catalog { Catalog, Recall }
import ./code { Code }
import ./order { Job, Schedule }
import ./owed { has_had, is_due, is_same_or_later, stands_for }

pub fn schedule_for(campaigns: Catalog, build: Build, completed: [Code]) -> Schedule {
  // Every open recall is on the schedule or on hold, itself or by its replacement.
  claim every id, recall in campaigns.recalls {
    if is_due(campaigns, recall, build, completed) {
      any job in result.ordered + result.held { stands_for(campaigns, job.campaign.id, id) }
    }
  }

  // No job is for a campaign that doesn't cover the car, or that it has already had.
  claim every job in result.ordered + result.held {
    job.campaign.covers(build) and not completed.has(job.campaign.id)
  }

  // Every job is for a recall that's open.
  claim every job in result.ordered + result.held {
    campaigns.recalls.get(job.campaign.id) is some(recall)
      and recall.campaign == job.campaign
      and is_due(campaigns, recall, build, completed)
  }

  // No work is planned twice: neither the same campaign, nor a fix and its replacement.
  claim (result.ordered + result.held).all_distinct(job => job.campaign.id)
  claim every job in result.ordered + result.held {
    every other in result.ordered + result.held {
      other.campaign.id == job.campaign.id
        or not is_same_or_later(campaigns, other.campaign.id, job.campaign.id)
    }
  }

  // No job starts while a fix that it requires is still open.
  claim every at, job in result.ordered {
    every id in job.campaign.requires {
      if campaigns.recalls.get(id) is some(recall) and is_due(campaigns, recall, build, completed) {
        any earlier in result.ordered[..at] { stands_for(campaigns, earlier.campaign.id, id) }
      }
    }
  }

  recalls = owed.owed_recalls(campaigns, build, completed)
  owed_ids = recalls.map(recall => recall.campaign.id)
  prove every id, recall in campaigns.recalls {
    if is_due(campaigns, recall, build, completed) {
      not has_had(campaigns, id, completed)
        and any fix in owed_ids { stands_for(campaigns, fix, id) }
    }
  }

  jobs = recalls.map(recall => job_for(campaigns, recall, owed_ids, completed))
  prove every job in jobs { waits_for_open_fixes(job, campaigns, build, completed) }

  schedule = order.arrange(jobs)
  prove every job in schedule.ordered { waits_for_open_fixes(job, campaigns, build, completed) }
  schedule
}

spec fn waits_for_open_fixes(
  job: Job,
  campaigns: Catalog,
  build: Build,
  completed: [Code],
) -> Bool {
  every id in job.campaign.requires {
    if campaigns.recalls.get(id) is some(recall) and is_due(campaigns, recall, build, completed) {
      any fix in job.after { stands_for(campaigns, fix, id) }
    }
  }
}

fn job_for(campaigns: Catalog, recall: Recall, owed_ids: [Code], completed: [Code]) -> Job {
  claim result.campaign == recall.campaign
  claim every required in recall.campaign.requires {
    every id in owed_ids {
      if stands_for(campaigns, id, required) and not has_had(campaigns, required, completed) {
        result.after.has(id)
      }
    }
  }

  var job = Job {
    campaign: recall.campaign,
    redoes: recall.lineage.map(link => link.campaign).filter(id => completed.has(id)),
  }

  for required in recall.campaign.requires {
    match need_for(campaigns, recall.campaign.id, required, owed_ids, completed) {
      :met => {}
      :after(ids) => for id in ids { job.after.push_unique(id) }
      :not_owed => job.waived.push_unique(required)
    }
  }

  job
}

type Need = met | after(List<Code>) | not_owed

// What it means for the job `job_id` that it requires another campaign.
fn need_for(
  campaigns: Catalog,
  job_id: Code,
  required: Code,
  owed_ids: [Code],
  completed: [Code],
) -> Need {
  // A redo may require the very repair that it replaces. If that's done, it doesn't wait for
  // itself.
  is_done = owed.is_closed(campaigns, required, completed)
  pending = owed_ids.filter(id => {
    stands_for(campaigns, id, required) and not (id == job_id and is_done)
  })

  if not pending.is_empty() { return :after(pending) }
  if is_done { return :met }

  // Nobody can tell whether an unlisted campaign covers the car. It's never scheduled, so waiting
  // for it puts the job on hold.
  if campaigns.recalls.has(required) { :not_owed } else { :after([required]) }
}
