// Works out which fixes a car is still owed. `completed` has the campaign of each finished repair.
import ./campaign { Build }
import ./catalog { Catalog, Recall }
import ./code { Code }

// ## What it means to be owed a recall
// These share no code with what they judge, so that a slip there can't change them too. `covers`
// has an exact claim of its own.

// Whether a repair under `repair` is the fix `wanted`, or a later one that replaces it.
pub spec fn is_same_or_later(campaigns: Catalog, repair: Code, wanted: Code) -> Bool {
  repair == wanted
    or (campaigns.recalls.get(repair) is some(later)
      and any link in later.lineage { link.campaign == wanted })
}

// Whether `repair` is an earlier fix that no campaign since, up to `recall`, has said to redo.
pub spec fn still_stands(repair: Code, recall: Recall) -> Bool {
  any i, link in recall.lineage {
    link.campaign == repair and every j in 0..=i { not recall.lineage[j].redo }
  }
}

pub spec fn is_due(campaigns: Catalog, recall: Recall, build: Build, completed: [Code]) -> Bool {
  recall.campaign.covers(build) and every repair in completed {
    not is_same_or_later(campaigns, repair, recall.campaign.id) and not still_stands(repair, recall)
  }
}

// Whether a finished repair has closed the campaign `id`, which the manufacturer may not list.
pub spec fn has_had(campaigns: Catalog, id: Code, completed: [Code]) -> Bool {
  any repair in completed {
    is_same_or_later(campaigns, repair, id)
      or (campaigns.recalls.get(id) is some(recall) and still_stands(repair, recall))
  }
}

// ## Working it out

// Whether the fix of campaign `fix` is that of `wanted`, or a later one that replaces it.
pub fn stands_for(campaigns: Catalog, fix: Code, wanted: Code) -> Bool {
  claim result == is_same_or_later(campaigns, fix, wanted)

  fix == wanted or (campaigns.recalls.get(fix) is some(recall) and recall.replaces(wanted))
}

// Whether a repair that was finished under the campaign `repair` leaves nothing to do for `recall`.
fn closes(campaigns: Catalog, repair: Code, recall: Recall) -> Bool {
  // An earlier repair stands exactly if no campaign since has said to redo it.
  claim every i, link in recall.lineage {
    if link.campaign == repair {
      result == every j in 0..=i { not recall.lineage[j].redo }
    }
  }

  claim if not recall.replaces(repair) {
    result == stands_for(campaigns, repair, recall.campaign.id)
  }

  match recall.lineage.find_where(link => link.campaign == repair) {
    some(at) => not recall.lineage[..at + 1].any(link => link.redo)
    none => stands_for(campaigns, repair, recall.campaign.id)
  }
}

fn is_open(campaigns: Catalog, recall: Recall, build: Build, completed: [Code]) -> Bool {
  claim if campaigns.recalls.get(recall.campaign.id) == recall {
    result == is_due(campaigns, recall, build, completed)
  } by {
    none_is_earlier_and_later(campaigns, recall)
  }

  // A campaign that says to redo a repair stays open until its own fix, or a later one, is done.
  claim if recall.campaign.replaces is some(link) and link.redo {
    result
      or not recall.campaign.covers(build)
      or completed.any(repair => stands_for(campaigns, repair, recall.campaign.id))
  }

  recall.campaign.covers(build) and not completed.any(repair => closes(campaigns, repair, recall))
}

pub fn is_closed(campaigns: Catalog, id: Code, completed: [Code]) -> Bool {
  claim result == has_had(campaigns, id, completed)

  match campaigns.recalls.get(id) {
    some(recall) => {
      proof none_is_earlier_and_later(campaigns, recall)
      completed.any(repair => closes(campaigns, repair, recall))
    }
    none => completed.any(repair => stands_for(campaigns, repair, id))
  }
}

proof fn none_is_earlier_and_later(campaigns: Catalog, recall: Recall) {
  require campaigns.recalls.get(recall.campaign.id) == recall

  claim every link in recall.lineage {
    not is_same_or_later(campaigns, link.campaign, recall.campaign.id)
  } by {
    if campaigns.recalls.get(link.campaign) is some(earlier) {
      catalog.lineages_nest(campaigns, recall, earlier)
    }
  }
}

// Returns the open recalls in the manufacturer's order, less those that another open one replaces.
pub fn owed_recalls(campaigns: Catalog, build: Build, completed: [Code]) -> List<Recall> {
  // Nothing is owed that doesn't cover the car, or that it has already had.
  claim every recall in result {
    recall.campaign.covers(build) and not completed.has(recall.campaign.id)
  }

  claim every recall in result {
    campaigns.recalls.get(recall.campaign.id) == recall
      and is_due(campaigns, recall, build, completed)
  }

  claim result.all_distinct(recall => recall.campaign.id)

  // The car doesn't get both a fix and its replacement.
  claim every earlier in result {
    every later in result { not later.replaces(earlier.campaign.id) }
  }

  // No open recall goes missing.
  claim every id, recall in campaigns.recalls {
    if is_due(campaigns, recall, build, completed) {
      any owed in result { owed.campaign.id == id or owed.replaces(id) }
    }
  }

  open = campaigns.recalls.filter_map((_, recall) => {
    if is_open(campaigns, recall, build, completed) { recall } else { none }
  })

  latest_of(campaigns, open)
}

fn latest_of(campaigns: Catalog, open: [Recall]) -> List<Recall> {
  proved require every recall in open { campaigns.recalls.get(recall.campaign.id) == recall }

  claim every recall in result {
    open.has(recall) and every later in open { not later.replaces(recall.campaign.id) }
  }

  claim if open.all_distinct(recall => recall.campaign.id) {
    result.all_distinct(recall => recall.campaign.id)
  }

  claim every recall in open {
    any kept in result {
      kept.campaign.id == recall.campaign.id or kept.replaces(recall.campaign.id)
    }
  }

  prove every recall in open { has_latest(open, recall.campaign.id) } by {
    one_is_latest(campaigns, open, recall.campaign.id)
  }

  open.filter(recall => not open.any(later => later.replaces(recall.campaign.id)))
}

spec fn has_latest(open: [Recall], id: Code) -> Bool {
  any kept in open {
    (kept.campaign.id == id or kept.replaces(id))
      and every later in open { not later.replaces(kept.campaign.id) }
  }
}

// Of the recalls that stand for `id`, nothing can replace the one with the longest lineage.
proof fn one_is_latest(campaigns: Catalog, open: [Recall], id: Code) {
  require every recall in open { campaigns.recalls.get(recall.campaign.id) == recall }
  require any recall in open { recall.campaign.id == id }

  claim has_latest(open, id)

  heirs = open.filter(recall => recall.campaign.id == id or recall.replaces(id))
  kept = heirs.max_by(recall => recall.lineage.size) else return
  prove every later in open { not later.replaces(kept.campaign.id) } by {
    if later.replaces(kept.campaign.id) { catalog.lineages_nest(campaigns, later, kept) }
  }
}
