// Puts a car's jobs in an order that the workshop can follow.
import ./campaign { Campaign }
import ./code { Code }

// A job waits for `fix` because it requires `required`, which is that fix or one that it replaces.
pub data Wait { required: Code, fix: Code }

// One fix for one car.
pub data Job {
  campaign: Campaign,
  after: List<Code> = [],   // the fixes that have to be done first
  waits: List<Wait> = [],   // why each of those has to be
  waived: List<Code> = [],  // required fixes that this car isn't owed, and never had
  redoes: List<Code> = [],  // finished repairs that this has to redo
}

// A job is held if it waits for one that never comes, as when two require each other.
pub data Schedule { ordered: List<Job>, held: List<Job> }

pub spec fn can_follow(job: Job, done: [Job]) -> Bool {
  every id in job.after {
    any earlier in done { earlier.campaign.id == id }
  }
}

// Takes the first job that's ready each time, so the given order is kept where it can be.
pub fn arrange(take jobs: List<Job>) -> Schedule {
  claim is_permutation(result.ordered + result.held, old jobs)
  claim every at, job in result.ordered { can_follow(job, result.ordered[..at]) }
  claim every job in result.held { not can_follow(job, result.ordered) }

  var ordered = List<Job>(), done = Set<Code>()
  loop {
    invariant is_permutation(ordered + jobs, old jobs)
    invariant every at, job in ordered { can_follow(job, ordered[..at]) }
    invariant every id: Code { done.has(id) == ordered.any(job => job.campaign.id == id) }

    ready = jobs.find_where(job => job.after.all(id => done.has(id))) else break
    next = jobs.remove(ready)
    done.add(next.campaign.id)
    ordered.push(next)
  }

  Schedule { ordered, held: jobs }
}
