// Why a search finds exactly the fixes that a chain of requirements leads from.
part of depends

// Each of `found` is `id`, or one of `fixes` that links to something found before it.
spec fn is_search(campaigns: Catalog, fixes: [Code], id: Code, found: [Code]) -> Bool {
  every at, fix in found {
    fix == id or (fixes.has(fix) and any before in 0..at { is_link(campaigns, fix, found[before]) })
  }
}

spec fn is_finished(campaigns: Catalog, fixes: [Code], id: Code, found: [Code]) -> Bool {
  found.has(id) and every earlier in found {
    every later in fixes {
      if is_link(campaigns, later, earlier) { found.has(later) }
    }
  }
}

proof fn search_is_exact(campaigns: Catalog, fixes: [Code], id: Code, found: [Code]) {
  require found.size <= Int.max_value()
  require is_search(campaigns, fixes, id, found), is_finished(campaigns, fixes, id, found)

  claim every other: Code { found.has(other) == depends_on(campaigns, fixes, other, id) }

  prove every at in 0..found.size { depends_on(campaigns, fixes, found[at], id) } by {
    found_has_chain(campaigns, fixes, id, found, at)
  }

  prove every other: Code, links: Int {
    if has_chain(campaigns, fixes, other, id, links) { found.has(other) }
  } by {
    chains_are_found(campaigns, fixes, id, found, links)
  }
}

proof fn found_has_chain(campaigns: Catalog, fixes: [Code], id: Code, found: [Code], at: Int) {
  require is_search(campaigns, fixes, id, found), 0 <= at < found.size
  decreases at

  claim any links in 0..=at { has_chain(campaigns, fixes, found[at], id, links) }

  if found[at] == id { return }

  before = found[..at].find_where(fix => is_link(campaigns, found[at], fix)) else return
  found_has_chain(campaigns, fixes, id, found, before)
  prove every links in 0..=before {
    if has_chain(campaigns, fixes, found[before], id, links) {
      has_chain(campaigns, fixes, found[at], id, links + 1)
    }
  }
}

proof fn chains_are_found(campaigns: Catalog, fixes: [Code], id: Code, found: [Code], links: Int) {
  require is_finished(campaigns, fixes, id, found)

  claim every other: Code {
    if has_chain(campaigns, fixes, other, id, links) { found.has(other) }
  }

  if links > 0 { chains_are_found(campaigns, fixes, id, found, links - 1) }
}

pub proof fn order_is_ignored(campaigns: Catalog, fixes: [Code], same: [Code]) {
  require every id: Code { fixes.has(id) == same.has(id) }

  claim every later: Code, earlier: Code {
    depends_on(campaigns, fixes, later, earlier) == depends_on(campaigns, same, later, earlier)
  }

  prove every later: Code, earlier: Code, links: Int {
    has_chain(campaigns, fixes, later, earlier, links)
      == has_chain(campaigns, same, later, earlier, links)
  } by {
    chains_match(campaigns, fixes, same, earlier, links)
  }
}

proof fn chains_match(campaigns: Catalog, fixes: [Code], same: [Code], earlier: Code, links: Int) {
  require every id: Code { fixes.has(id) == same.has(id) }

  claim every later: Code {
    has_chain(campaigns, fixes, later, earlier, links)
      == has_chain(campaigns, same, later, earlier, links)
  }

  if links > 0 { chains_match(campaigns, fixes, same, earlier, links - 1) }
}
