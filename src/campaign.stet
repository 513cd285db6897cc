// A repair campaign as the manufacturer publishes it, and which cars it covers.
import json { Json }
import ./code { Code }

// How one car left the factory. `options` has no default, because a reply that left it out would
// then look like a car with none.
pub data Build is Json { vin: Code, factory: Code, serial: Int, options: List<Code> }

// The cars from one factory, in one range of serial numbers, that have all of these options.
pub data Batch is Json {
  factory: Code,
  first_serial: Int,
  last_serial: Int,
  options: List<Code> = [],
} where first_serial <= last_serial, "has a first_serial above its last_serial"

pub type Coverage = List<Batch> where not it.is_empty(), "must list at least one batch"

// `redo` says that cars which had the earlier repair need this one all the same.
pub data Replacement is Json { campaign: Code, redo: Bool }

pub data Part is Json { number: Code, name: Text, quantity: u32 }

// Something that has to come off to reach a repair. Its time includes putting it back.
pub data Step is Json { code: Code, name: Text, minutes: u32 }

pub data Campaign is Json {
  id: Code,
  title: Text,
  coverage: Coverage,
  replaces: Replacement? = none,
  requires: List<Code> = [],
  repair_minutes: u32,  // without the dismantling
  dismantling: List<Step> = [],
  parts: List<Part> = [],
}

fn Batch.includes(self, build: Build) -> Bool {
  build.factory == @factory
    and @first_serial <= build.serial <= @last_serial
    and @options.all(option => build.options.has(option))
}

pub fn Campaign.covers(self, build: Build) -> Bool {
  claim result == any batch in @coverage {
    batch.factory == build.factory
      and not (build.serial < batch.first_serial or build.serial > batch.last_serial)
      and every option in batch.options { build.options.has(option) }
  }

  // The cars at the two ends of a range are never missed.
  claim every batch in @coverage {
    if batch.factory == build.factory
        and batch.options.is_empty()
        and (build.serial == batch.first_serial or build.serial == batch.last_serial) {
      result
    }
  }

  @coverage.any(batch => batch.includes(build))
}
