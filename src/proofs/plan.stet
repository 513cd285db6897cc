// Why plan.stet holds exactly the jobs that can't be done.
part of plan

// Whether requiring `required` puts `other` among the fixes that the job `id` comes after.
spec fn is_awaited(
  campaigns: Catalog,
  id: Code,
  required: Code,
  other: Code,
  owed_ids: [Code],
  completed: [Code],
) -> Bool {
  (owed_ids.has(other) and waits_for(campaigns, owed_ids, id, required, other, completed))
    or (other == required
      and not campaigns.recalls.has(required)
      and not has_had(campaigns, required, completed)
      and every fix in owed_ids { not is_same_or_later(campaigns, fix, required) })
}

spec fn knows_what_it_awaits(
  job: Job,
  campaigns: Catalog,
  owed_ids: [Code],
  completed: [Code],
) -> Bool {
  awaits_exactly(job.after, campaigns, job.campaign.id, job.campaign.requires, owed_ids, completed)
}

spec fn awaits_exactly(
  after: [Code],
  campaigns: Catalog,
  id: Code,
  requires: [Code],
  owed_ids: [Code],
  completed: [Code],
) -> Bool {
  (every other in after {
    any required in requires {
      is_awaited(campaigns, id, required, other, owed_ids, completed)
    }
  })
    and every required in requires {
      every other: Code {
        if is_awaited(campaigns, id, required, other, owed_ids, completed) { after.has(other) }
      }
    }
}

// The schedule has one job for each of `owed_ids`, and each knows what it has to wait for.
spec fn has_jobs_for(
  schedule: Schedule,
  campaigns: Catalog,
  owed_ids: [Code],
  completed: [Code],
) -> Bool {
  jobs = schedule.ordered + schedule.held
  jobs.all_distinct(job => job.campaign.id)
    and (every id in owed_ids {
      any job in jobs { job.campaign.id == id }
    })
    and every job in jobs {
      owed_ids.has(job.campaign.id)
        and campaigns.recalls.has(job.campaign.id)
        and knows_what_it_awaits(job, campaigns, owed_ids, completed)
    }
}

proof fn held_jobs_are_blocked(
  campaigns: Catalog,
  schedule: Schedule,
  owed_ids: [Code],
  completed: [Code],
) {
  require has_jobs_for(schedule, campaigns, owed_ids, completed)
  require every job in schedule.held { not order.can_follow(job, schedule.ordered) }

  claim every job in schedule.held { is_blocked(campaigns, job, schedule, completed) }

  depends.order_is_ignored(campaigns, fixes_in(schedule), owed_ids)
}

proof fn scheduled_jobs_are_ready(
  campaigns: Catalog,
  schedule: Schedule,
  owed_ids: [Code],
  completed: [Code],
) {
  require has_jobs_for(schedule, campaigns, owed_ids, completed)
  require every at, job in schedule.ordered { order.can_follow(job, schedule.ordered[..at]) }

  claim every at in 0..schedule.ordered.size { is_ready(campaigns, at, schedule, completed) }

  depends.order_is_ignored(campaigns, fixes_in(schedule), owed_ids)
  prove every id: Code, required: Code, other: Code {
    waits_for(campaigns, fixes_in(schedule), id, required, other, completed)
      == waits_for(campaigns, owed_ids, id, required, other, completed)
  }

  prove every at, job in schedule.ordered {
    every i, other in schedule.ordered + schedule.held {
      i < at or not job.after.has(other.campaign.id)
    }
  }
}
