// Finds which of a car's fixes depend on one another, directly or through others.
import graph
import ./catalog { Catalog }
import ./code { Code }
import ./owed { is_same_or_later, stands_for }

part proofs/depends

// Whether `later` is `earlier`, or leads to it by a chain of requirements among `fixes`.
pub spec fn depends_on(campaigns: Catalog, fixes: [Code], later: Code, earlier: Code) -> Bool {
  any links: Int { has_chain(campaigns, fixes, later, earlier, links) }
}

spec fn has_chain(
  campaigns: Catalog,
  fixes: [Code],
  later: Code,
  earlier: Code,
  links: Int,
) -> Bool {
  if links <= 0 { return later == earlier }
  fixes.has(later) and any next: Code {
    is_link(campaigns, later, next) and has_chain(campaigns, fixes, next, earlier, links - 1)
  }
}

// Whether `later` requires `earlier`, or a fix that `earlier` replaces.
spec fn is_link(campaigns: Catalog, later: Code, earlier: Code) -> Bool {
  campaigns.recalls.get(later) is some(recall)
    and any required in recall.campaign.requires { is_same_or_later(campaigns, earlier, required) }
}

// Returns `id`, and those of `fixes` that depend on it.
pub fn dependents(campaigns: Catalog, fixes: [Code], id: Code) -> Set<Code> {
  claim every other: Code { result.has(other) == depends_on(campaigns, fixes, other, id) }

  found = graph.reachable([id], earlier => direct_dependents(campaigns, fixes, earlier))
  prove every earlier in found.keys() {
    every later in fixes {
      if is_link(campaigns, later, earlier) { found.has(later) }
    }
  } by {
    prove direct_dependents(campaigns, fixes, earlier).has(later)
  }

  proof search_is_exact(campaigns, fixes, id, found.keys())
  found
}

fn direct_dependents(campaigns: Catalog, fixes: [Code], id: Code) -> List<Code> {
  claim every other: Code {
    result.has(other) == (fixes.has(other) and is_link(campaigns, other, id))
  }

  fixes.filter(other => {
    campaigns.recalls.get(other) is some(recall)
      and recall.campaign.requires.any(required => stands_for(campaigns, id, required))
  })
}
