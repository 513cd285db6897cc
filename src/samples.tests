// Short ways to write test data.
import random
import time
import ./campaign { Batch, Build, Campaign, Replacement }
import ./code { Code }
import ./dealer { Booking }
import ./order { Job }

pub fn code_of(text: Str) -> Code { Code.read(text) else panic("a test's code isn't blank") }

pub fn codes(words: Str) -> List<Code> { words.words().map(word => code_of(word)) }

pub fn car(serial: Int = 150, factory: Str = "OHIO", options: Str = "") -> Build {
  Build { vin: code_of("VIN1"), factory: code_of(factory), serial, options: codes(options) }
}

pub fn batch(first: Int, last: Int, factory: Str = "OHIO", options: Str = "") -> Batch {
  Batch {
    factory: code_of(factory),
    first_serial: first,
    last_serial: last,
    options: codes(options),
  }
}

// A campaign that covers `car()`.
pub fn fix(id: Str) -> Campaign {
  Campaign { id: code_of(id), title: "Fix {id}", coverage: [batch(100, 200)], repair_minutes: 30 }
}

pub fn replacing(id: Str, earlier: Str, redo: Bool) -> Campaign {
  Campaign { ..fix(id), replaces: Replacement { campaign: code_of(earlier), redo } }
}

pub fn ids(jobs: [Job]) -> Text { jobs.map(job => "{job.campaign.id}").join(" ") }

pub fn requiring(id: Str, required: Str) -> Campaign {
  Campaign { ..fix(id), requires: codes(required) }
}

pub fn for_other_cars(campaign: Campaign) -> Campaign {
  Campaign { ..campaign, coverage: [batch(1, 2)] }
}

// Campaigns that were issued one by one, so that each can only name earlier ones.
pub fn issued_in_turn(edit rng: random.Rng) -> List<Campaign> {
  var campaigns: List<Campaign> = [fix("0")]
  for at in 1..=1 + rng.below(6) {
    var campaign = fix("{at}")
    if rng.below(2) == 0 {
      campaign = replacing("{at}", "{rng.below(at)}", rng.below(4) > 0)
    }

    for _ in 0..rng.below(3) { campaign.requires.push(code_of("{rng.below(at)}")) }
    campaigns.push(if rng.below(6) == 0 { for_other_cars(campaign) } else { campaign })
  }

  campaigns
}

pub fn booking(id: Str, at: Str, vin: Text?, customer: Str = "Ann Lee") -> Booking {
  Booking { id, time: time.TimeOfDay.parse(at) else panic("that's a time"), customer, vin }
}
