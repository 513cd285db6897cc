// Checks all of the cars that are booked for one day.
import tasks
import time
import ./catalog { Catalog }
import ./code { Code }
import ./dealer { Booking, Dealer }
import ./maker { Maker }
import ./verdict { Verdict }

// Enough to finish a day quickly, without crowding either server.
const cars_at_once = 8

// One car and its bookings. A car that's booked twice still gets one sheet, or its work would be
// planned twice.
pub data Visit { vin: Code?, bookings: List<Booking> }

pub data CheckedVisit { visit: Visit, verdict: Verdict }

// Fails only if the bookings can't be read. After that, any trouble leaves cars unchecked.
pub fn check_day(dealership: Dealer, manufacturer: Maker, date: time.Date) -> List<CheckedVisit> {
  claim succeeds == (Dealer.bookings returned _)

  // Each booking that the dealer sent for this day has a verdict, once.
  claim if succeeds {
    any Dealer.bookings(_, asked) returned bookings {
      asked == date and is_grouping(result.map(car => car.visit), bookings)
    }
  }

  claim if succeeds {
    every car in result { has_true_verdict(car) }
  }

  // No car is shown as clear, or given a work sheet, unless the campaigns were read.
  claim if succeeds and (Maker.campaigns failed _ or Catalog.new failed _) {
    every car in result { car.verdict is :unchecked(:no_campaigns(_)) }
  }

  visits = visits_of(dealership.bookings(date))
  if visits.is_empty() { return [] }

  listed = manufacturer.campaigns() catch e { return all_unchecked(visits, e.operator_message()) }
  campaigns = Catalog(listed) catch e { return all_unchecked(visits, "{e}") }
  cars = tasks.map(visits, max_tasks: cars_at_once, visit => {
    check_visit(dealership, manufacturer, campaigns, visit)
  })

  prove every at, car in cars { car.visit == visits[at] }
  prove cars.map(car => car.visit) == visits
  prove every car in cars { is_checked_against(car, campaigns) }
  cars
}

// Without a sound list of campaigns a car is unchecked. With one, it's checked against that list.
spec fn has_true_verdict(car: CheckedVisit) -> Bool {
  (car.verdict is :unchecked(_) and (Maker.campaigns failed _ or Catalog.new failed _))
    or any Maker.campaigns returned listed {
      any Catalog.new(given) returned campaigns {
        given == listed and is_checked_against(car, campaigns)
      }
    }
}

spec fn is_checked_against(car: CheckedVisit, campaigns: Catalog) -> Bool {
  match car.visit.vin {
    some(vin) => verdict.is_verdict_for(car.verdict, campaigns, vin)
    none => car.verdict is :unchecked(:no_vin)
  }
}

fn check_visit(
  dealership: Dealer,
  manufacturer: Maker,
  campaigns: Catalog,
  visit: Visit,
) -> CheckedVisit {
  claim result.visit == visit
  claim is_checked_against(result, campaigns)

  vin = visit.vin else return CheckedVisit { visit, verdict: :unchecked(:no_vin) }
  CheckedVisit { visit, verdict: verdict.check_car(dealership, manufacturer, campaigns, vin) }
}

fn all_unchecked(visits: [Visit], reason: Str) -> List<CheckedVisit> {
  visits.map(visit => CheckedVisit { visit, verdict: :unchecked(:no_campaigns(reason)) })
}

// Each booking is there once, under its own car, and nothing else is.
pub spec fn is_grouping(visits: [Visit], bookings: [Booking]) -> Bool {
  (every booking in bookings {
    any visit in visits { visit.bookings.has(booking) }
  })
    and (every visit in visits {
      is_one_car(visit) and every booking in visit.bookings { bookings.has(booking) }
    })
    and every i, visit in visits {
      every j in 0..i { are_different_cars(visits[j], visit) }
    }
}

// Nothing says that two bookings without a VIN are for the same car, so each is by itself.
spec fn is_one_car(visit: Visit) -> Bool {
  visit.bookings.size >= 1
    and (visit.vin is not none or visit.bookings.size == 1)
    and visit.bookings.all_distinct(booking => booking)
    and every booking in visit.bookings { booking.car() == visit.vin }
}

spec fn are_different_cars(a: Visit, b: Visit) -> Bool {
  (a.vin is none or a.vin != b.vin) and every booking in a.bookings { not b.bookings.has(booking) }
}

// Returns the cars in their order of arrival.
fn visits_of(bookings: [Booking]) -> List<Visit> {
  claim is_grouping(result, bookings)

  var visits = List<Visit>()
  by_time = bookings.sorted_by(booking => booking.time)
  for at, booking in by_time {
    invariant is_grouping(visits, by_time[..at])

    // Without a VIN, only an exact repeat is known to be the same car.
    vin = booking.car()
    same_car = visits.find_where(visit => {
      visit.vin == vin and (vin is not none or visit.bookings.has(booking))
    })

    match same_car {
      some(found) => visits[found].bookings.push_unique(booking)
      none => visits.push(Visit { vin, bookings: [booking] })
    }
  }

  visits
}
