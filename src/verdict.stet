// Checks one car against both servers.
import ./campaign { Build, Campaign }
import ./catalog { Catalog }
import ./code { Code }
import ./dealer { Dealer }
import ./maker { Maker }
import ./owed { is_due, is_same_or_later }
import ./plan
import ./sheet { Sheet }

pub type Verdict = clear | owed(Sheet) | unchecked(Gap)

// What kept a car from being checked.
pub type Gap =
  | no_vin
  | no_campaigns(reason: Text)
  | no_build(reason: Text)
  | no_history(reason: Text, covering: List<Campaign>)

// Whether someone has to find out more before all of this car's work is known and planned.
pub fn Verdict.needs_attention(self) -> Bool {
  match self {
    :clear => false
    :owed(work) => not work.schedule.held.is_empty()
    :unchecked(_) => true
  }
}

pub fn check_car(
  dealership: Dealer,
  manufacturer: Maker,
  campaigns: Catalog,
  vin: Code,
) -> Verdict {
  // A car is unchecked unless its own build details and history both arrived.
  claim result is :unchecked(_)
    or (Maker.build(_, vin) returned _ and Dealer.completed_campaigns(_, vin) returned _)

  // If they did, it's clear exactly when they leave no recall open.
  claim every Maker.build(_, _) returned build {
    every Dealer.completed_campaigns(_, _) returned completed {
      if has_open_recall(campaigns, build, completed) {
        result is :owed(_)
      } else {
        result is :clear
      }
    }
  }

  claim is_verdict_for(result, campaigns, vin)

  build = manufacturer.build(vin) catch e { return :unchecked(:no_build(e.operator_message())) }
  completed = dealership.completed_campaigns(vin) catch e {
    covering = campaigns.recalls.filter_map((_, recall) => {
      if recall.campaign.covers(build) { recall.campaign } else { none }
    })

    return :unchecked(:no_history(e.operator_message(), covering))
  }

  judge(campaigns, build, completed)
}

// A car is only unchecked if a fetch for it failed. Any other verdict is the one for the build
// details and the history that were fetched for this very car.
pub spec fn is_verdict_for(verdict: Verdict, campaigns: Catalog, vin: Code) -> Bool {
  if verdict is :unchecked(_) {
    Maker.build(_, vin) failed _ or Dealer.completed_campaigns(_, vin) failed _
  } else {
    any Maker.build(_, built) returned build {
      built == vin
        and any Dealer.completed_campaigns(_, repaired) returned completed {
          repaired == vin and identical(verdict, judge(campaigns, build, completed))
        }
    }
  }
}

spec fn has_open_recall(campaigns: Catalog, build: Build, completed: [Code]) -> Bool {
  any _, recall in campaigns.recalls { is_due(campaigns, recall, build, completed) }
}

// The car has a work sheet, with this fix or its replacement scheduled or on hold.
spec fn is_owed(verdict: Verdict, campaigns: Catalog, id: Code) -> Bool {
  verdict is :owed(work) and any job in work.schedule.ordered + work.schedule.held {
    is_same_or_later(campaigns, job.campaign.id, id)
  }
}

fn judge(campaigns: Catalog, build: Build, completed: [Code]) -> Verdict {
  claim if has_open_recall(campaigns, build, completed) {
    result is :owed(_)
  } else {
    result is :clear
  }

  // So all that's proved of a schedule is true of the car's sheet.
  claim if result is :owed(work) {
    work.schedule == plan.schedule_for(campaigns, build, completed)
  }

  // A covered car is owed a campaign if none of its repairs is that one, an earlier or a later one.
  claim every id, recall in campaigns.recalls {
    if recall.campaign.covers(build) and every repair in completed {
      not is_same_or_later(campaigns, repair, id)
        and every link in recall.lineage { link.campaign != repair }
    } {
      is_owed(result, campaigns, id)
    }
  }

  // If the campaign says to redo a repair, only its own fix or a later one lets the car off.
  claim every id, recall in campaigns.recalls {
    if recall.campaign.covers(build)
        and recall.campaign.replaces is some(link)
        and link.redo
        and every repair in completed { not is_same_or_later(campaigns, repair, id) } {
      is_owed(result, campaigns, id)
    }
  }

  schedule = plan.schedule_for(campaigns, build, completed)
  if schedule.ordered.is_empty() and schedule.held.is_empty() {
    :clear
  } else {
    :owed(Sheet(schedule))
  }
}
