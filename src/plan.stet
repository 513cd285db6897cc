// Turns the recalls that a car is owed into scheduled jobs, by working out what each must wait for.
import ./campaign { Build }
import ./catalog { Catalog, Recall }
import ./code { Code }
import ./depends { depends_on }
import ./order { Job, Schedule, Wait }
import ./owed { has_had, is_due, is_same_or_later, stands_for }

part proofs/plan

pub fn schedule_for(campaigns: Catalog, build: Build, completed: [Code]) -> Schedule {
  // Every open recall is on the schedule or on hold, itself or by its replacement.
  claim every id, recall in campaigns.recalls {
    if is_due(campaigns, recall, build, completed) {
      any job in result.ordered + result.held { stands_for(campaigns, job.campaign.id, id) }
    }
  }

  // No job is for a campaign that doesn't cover the car, or that it has already had.
  claim every job in result.ordered + result.held {
    job.campaign.covers(build) and not completed.has(job.campaign.id)
  }

  // Every job is for a recall that's open.
  claim every job in result.ordered + result.held {
    campaigns.recalls.get(job.campaign.id) is some(recall)
      and recall.campaign == job.campaign
      and is_due(campaigns, recall, build, completed)
  }

  // No work is planned twice: neither the same campaign, nor a fix and its replacement.
  claim (result.ordered + result.held).all_distinct(job => job.campaign.id)
  claim every job in result.ordered + result.held {
    every other in result.ordered + result.held {
      other.campaign.id == job.campaign.id
        or not is_same_or_later(campaigns, other.campaign.id, job.campaign.id)
    }
  }

  // No job starts while a fix that it requires is still open.
  claim every at, job in result.ordered {
    every id in job.campaign.requires {
      if campaigns.recalls.get(id) is some(recall) and is_due(campaigns, recall, build, completed) {
        any earlier in result.ordered[..at] { stands_for(campaigns, earlier.campaign.id, id) }
      }
    }
  }

  // A job is held exactly when an unlisted requirement or a circle stands in its way.
  claim every job in result.held { is_blocked(campaigns, job, result, completed) }
  claim every at in 0..result.ordered.size { is_ready(campaigns, at, result, completed) }

  recalls = owed.owed_recalls(campaigns, build, completed)
  owed_ids = recalls.map(recall => recall.campaign.id)
  jobs = recalls.map(recall => job_for(campaigns, recall, owed_ids, completed))
  spec given = jobs
  schedule = order.arrange(jobs)

  spec all = schedule.ordered + schedule.held
  prove every job in all { given.has(job) }
  prove given.all_distinct(job => job.campaign.id)
  prove all.all_distinct(job => job.campaign.id)
  prove every job in all {
    owed_ids.has(job.campaign.id) and campaigns.recalls.has(job.campaign.id)
  }

  prove every id in owed_ids {
    any job in all { job.campaign.id == id }
  }

  proof held_jobs_are_blocked(campaigns, schedule, owed_ids, completed)
  proof scheduled_jobs_are_ready(campaigns, schedule, owed_ids, completed)
  prove every id, recall in campaigns.recalls {
    if is_due(campaigns, recall, build, completed) {
      not has_had(campaigns, id, completed)
        and any job in all { is_same_or_later(campaigns, job.campaign.id, id) }
    }
  }

  schedule
}

// The job requires an unlisted campaign, or waits for a job that's held. Following such waits has
// to end at an unlisted campaign, or go round a circle.
spec fn is_blocked(campaigns: Catalog, job: Job, schedule: Schedule, completed: [Code]) -> Bool {
  any required in job.campaign.requires {
    is_unlisted(campaigns, required, schedule.ordered + schedule.held, completed)
      or any other in schedule.held {
        waits_for(
          campaigns,
          fixes_in(schedule),
          job.campaign.id,
          required,
          other.campaign.id,
          completed,
        )
      }
  }
}

// The job at `at` requires no unlisted campaign, and all that it waits for is scheduled before it.
spec fn is_ready(campaigns: Catalog, at: Int, schedule: Schedule, completed: [Code]) -> Bool {
  job = schedule.ordered.get(at) else return false
  every required in job.campaign.requires {
    not is_unlisted(campaigns, required, schedule.ordered + schedule.held, completed)
      and every i, other in schedule.ordered + schedule.held {
        i < at
          or not waits_for(
            campaigns,
            fixes_in(schedule),
            job.campaign.id,
            required,
            other.campaign.id,
            completed,
          )
      }
  }
}

// The manufacturer doesn't list `required`, and no repair or job takes its place.
spec fn is_unlisted(campaigns: Catalog, required: Code, jobs: [Job], completed: [Code]) -> Bool {
  not campaigns.recalls.has(required)
    and not has_had(campaigns, required, completed)
    and every job in jobs { not is_same_or_later(campaigns, job.campaign.id, required) }
}

// Whether requiring `required` makes the job `id` wait for the job `other`, when the car is owed
// `fixes`. If the car has had the required fix, the job doesn't wait for one that depends on it.
spec fn waits_for(
  campaigns: Catalog,
  fixes: [Code],
  id: Code,
  required: Code,
  other: Code,
  completed: [Code],
) -> Bool {
  is_same_or_later(campaigns, other, required)
    and not (has_had(campaigns, required, completed) and depends_on(campaigns, fixes, other, id))
}

spec fn fixes_in(schedule: Schedule) -> [Code] {
  (schedule.ordered + schedule.held).map(job => job.campaign.id)
}

fn job_for(campaigns: Catalog, recall: Recall, owed_ids: [Code], completed: [Code]) -> Job {
  claim result.campaign == recall.campaign
  claim knows_what_it_awaits(result, campaigns, owed_ids, completed)

  var after = List<Code>(), waits = List<Wait>(), waived = List<Code>()
  for at, required in recall.campaign.requires {
    invariant awaits_exactly(
      after,
      campaigns,
      recall.campaign.id,
      recall.campaign.requires[..at],
      owed_ids,
      completed,
    )

    match need_for(campaigns, recall.campaign.id, required, owed_ids, completed) {
      :met => {}
      :after(ids) => {
        after += ids.filter(id => not after.has(id))
        for fix in ids { waits.push_unique(Wait { required, fix }) }
      }
      :not_owed => waived.push_unique(required)
    }
  }

  redoes = recall.lineage.map(link => link.campaign).filter(id => completed.has(id))
  Job { campaign: recall.campaign, after, waits, waived, redoes }
}

type Need = met | after(List<Code>) | not_owed

// What it means for the job `job_id` that it requires another campaign.
fn need_for(
  campaigns: Catalog,
  job_id: Code,
  required: Code,
  owed_ids: [Code],
  completed: [Code],
) -> Need {
  claim every other: Code {
    (result is :after(ids) and ids.has(other))
      == is_awaited(campaigns, job_id, required, other, owed_ids, completed)
  }

  is_done = owed.is_closed(campaigns, required, completed)
  var pending = owed_ids.filter(id => stands_for(campaigns, id, required))

  // If the car has had the required fix, waiting for its redo mustn't make a circle. That redo may
  // be this very job, or depend on it.
  if is_done and not pending.is_empty() {
    dependents = depends.dependents(campaigns, owed_ids, job_id)
    pending.retain(id => not dependents.has(id))
  }

  if not pending.is_empty() { return :after(pending) }
  if is_done { return :met }

  // Nobody can tell whether an unlisted campaign covers the car. It's never scheduled, so waiting
  // for it puts the job on hold.
  if campaigns.recalls.has(required) { :not_owed } else { :after([required]) }
}
