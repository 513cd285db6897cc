import ./campaign { Campaign, Replacement }
import ./samples { car, code_of, codes, fix, for_other_cars, replacing }

fn owed(campaigns: [Campaign], completed: Str) -> Text {
  owed_recalls(Catalog(campaigns), car(), codes(completed))
    .map(recall => "{recall.campaign.id}")
    .join(" ")
}

test "a campaign is owed until its repair is done" {
  campaigns = [fix("A"), for_other_cars(fix("B")), fix("C")]
  expect owed(campaigns, "") == "A C"
  expect owed(campaigns, "A UNKNOWN") == "C"
  expect owed(campaigns, "C A A") == ""
}

test "a replacement takes the earlier fix's place, on the cars that it covers" {
  later = replacing("B", "A", each(false, true))
  expect owed([fix("A"), later], "") == "B"
  expect owed([fix("A"), later], "B") == ""
  expect owed([fix("A"), for_other_cars(later)], "") == "A"
  expect owed([fix("A"), for_other_cars(later)], each("A", "B")) == ""
}

test "an earlier repair stands unless it must be redone" {
  expect owed([fix("A"), replacing("B", "A", false)], "A") == ""
  expect owed([fix("A"), replacing("B", "A", true)], "A") == "B"
  expect owed([replacing("B", "UNLISTED", false)], "UNLISTED") == ""
  expect owed([replacing("B", "UNLISTED", true)], "UNLISTED") == "B"
}

test "a redo isn't forgotten when its own campaign is replaced" {
  campaigns = [fix("A"), replacing("B", "A", true), replacing("C", "B", false)]
  expect owed(campaigns, "A") == "C"
  expect owed(campaigns, each("A B", "B", "C")) == ""
}

test "one replacement doesn't close another of the same fix" {
  expect owed([fix("A"), replacing("B", "A", false), replacing("C", "A", true)], "A B") == "C"
}

// ## A plain model, in which campaign i can only replace one with a lower number

type Sketch { covers: Bool, is_done: Bool, replaces: u8?, redo: Bool }

fn parent(world: [Sketch], i: Int) -> Int? {
  if i == 0 { none } else { world[i].replaces.map(n => Int(n) % i) }
}

fn descends(world: [Sketch], later: Int, earlier: Int) -> Bool {
  parent(world, later) is some(p) and (p == earlier or descends(world, p, earlier))
}

fn has_good_repair(world: [Sketch], i: Int) -> Bool {
  world[i].is_done
    or (not world[i].redo and parent(world, i) is some(p) and has_good_repair(world, p))
}

test "agrees with a plain model" (world: List<Sketch>) {
  var campaigns = List<Campaign>(), completed = "", expected = List<Text>()
  for i, sketch in world {
    replaces =
      parent(world, i).map(p => Replacement { campaign: code_of("{p}"), redo: sketch.redo })
    campaign = Campaign { ..fix("{i}"), replaces }
    campaigns.push(if sketch.covers { campaign } else { for_other_cars(campaign) })
    if sketch.is_done { completed.add("{i} ") }

    var is_overtaken = false
    for j, other in world {
      if descends(world, j, i) and (other.covers or other.is_done) { is_overtaken = true }
    }

    if sketch.covers and not is_overtaken and not has_good_repair(world, i) { expected.push("{i}") }
  }

  expect owed(campaigns, completed) == expected.join(" ")
  expect owed(campaigns.reversed(), completed) == expected.reversed().join(" ")
}
