// All of the manufacturer's campaigns, and how they replace one another.
import ./campaign { Campaign, Replacement }
import ./code { Code }

// A campaign, with the line of fixes that led to it: what it replaces, what that replaced, and so
// on. The last of them may be one that the manufacturer no longer lists.
pub type Recall { pub readonly campaign: Campaign, pub readonly lineage: List<Replacement> }
  claim @lineage.first() == @campaign.replaces
  claim every link in @lineage { link.campaign != @campaign.id }
  claim every i in 0..@lineage.size {
    every j in 0..i { @lineage[i].campaign != @lineage[j].campaign }
  }

// The recalls are in the manufacturer's order.
pub type Catalog { pub readonly recalls: Map<Code, Recall> }
  claim every id, recall in @recalls { recall.campaign.id == id }
  // Each link of a lineage is followed by what that campaign replaces, so none stops short.
  claim every _, recall in @recalls {
    every i, link in recall.lineage {
      recall.lineage.get(i + 1) == @recalls.get(link.campaign)?.campaign.replaces
    }
  }

// A list that contradicts itself can't show that any car is clear.
pub type Contradiction = listed_twice(Code) | replacement_loop(Code)

pub Contradiction is Shown {
  fn text(self) -> Text {
    match self {
      :listed_twice(id) => "campaign {id} is listed twice, with different details"
      :replacement_loop(id) => "the fixes that campaign {id} replaces go round in a circle"
    }
  }
}

// A campaign may be repeated exactly, as happens when a list shifts between two pages.
pub fn Catalog.new(campaigns: [Campaign]) -> Catalog {
  claim if succeeds {
    every campaign in campaigns {
      result.recalls.get(campaign.id) is some(recall) and recall.campaign == campaign
    }
  }

  claim if succeeds {
    every _, recall in result.recalls { campaigns.has(recall.campaign) }
  }

  var listed = Map<Code, Campaign>()
  for at, campaign in campaigns {
    invariant every id, each in listed { each.id == id and campaigns.has(each) }
    invariant every done in campaigns[..at] { listed.get(done.id) == done }

    if listed.get(campaign.id) is some(other) and other != campaign {
      fail Contradiction.listed_twice(campaign.id)
    }

    listed[campaign.id] = campaign
  }

  var recalls = Map<Code, Recall>()
  for id, campaign in listed {
    invariant every key, _ in listed { _rest.has(key) or recalls.has(key) }
    invariant every key, recall in recalls {
      listed.get(key) == recall.campaign and is_traced(recall.lineage, listed)
    }

    recalls[id] = trace_back(campaign, listed)
  }

  prove every id: Code {
    recalls.get(id)?.campaign.replaces == listed.get(id)?.replaces
  }

  Catalog { recalls }
}

spec fn is_traced(lineage: [Replacement], listed: Map<Code, Campaign>) -> Bool {
  every i, link in lineage { lineage.get(i + 1) == listed.get(link.campaign)?.replaces }
}

fn trace_back(campaign: Campaign, listed: Map<Code, Campaign>) -> Recall {
  claim if succeeds {
    result.campaign == campaign and is_traced(result.lineage, listed)
  }

  var lineage = List<Replacement>(), next = campaign.replaces
  while next is some(link) {
    invariant (lineage.first() else next) == campaign.replaces
    invariant every i, seen in lineage {
      (lineage.get(i + 1) else next) == listed.get(seen.campaign)?.replaces
    }

    if link.campaign == campaign.id or lineage.any(seen => seen.campaign == link.campaign) {
      fail Contradiction.replacement_loop(campaign.id)
    }

    lineage.push(link)
    next = listed.get(link.campaign)?.replaces
  }

  Recall { campaign, lineage }
}

// Whether this replaces `earlier`, directly or through other campaigns.
pub fn Recall.replaces(self, earlier: Code) -> Bool {
  @lineage.any(link => link.campaign == earlier)
}

// The lineage of a replaced campaign is the rest of its replacement's.
pub proof fn lineages_nest(catalog: Catalog, later: Recall, earlier: Recall) {
  require catalog.recalls.get(later.campaign.id) == later
  require catalog.recalls.get(earlier.campaign.id) == earlier
  require later.replaces(earlier.campaign.id)

  claim earlier.lineage.size < later.lineage.size
  claim every link in earlier.lineage { later.replaces(link.campaign) }

  at = later.lineage.find_where(link => link.campaign == earlier.campaign.id) else return
  links_match(catalog, later, earlier, at, earlier.lineage.size)
}

proof fn links_match(catalog: Catalog, later: Recall, earlier: Recall, at: Int, count: Int) {
  require catalog.recalls.get(later.campaign.id) == later
  require catalog.recalls.get(earlier.campaign.id) == earlier
  require 0 <= at < later.lineage.size and later.lineage[at].campaign == earlier.campaign.id
  require 0 <= count <= earlier.lineage.size

  claim at + count < later.lineage.size
  claim every i in 0..count { earlier.lineage[i] == later.lineage[at + 1 + i] }

  if count > 0 { links_match(catalog, later, earlier, at, count - 1) }
}
