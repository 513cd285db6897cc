// Checks all of the cars that are booked for one day.
import tasks
import time
import ./catalog { Catalog }
import ./code { Code }
import ./dealer { Booking, Dealer }
import ./maker { Maker }
import ./verdict { Verdict }

// Enough to finish a day quickly, without crowding either server.
const cars_at_once = 8

// One car and its bookings. A car that's booked twice still gets one sheet, or its work would be
// planned twice.
pub data Visit { vin: Code?, bookings: List<Booking> }

pub data CheckedVisit { visit: Visit, verdict: Verdict }

// Fails only if the bookings can't be read. After that, any trouble leaves cars unchecked.
pub fn check_day(dealership: Dealer, manufacturer: Maker, date: time.Date) -> List<CheckedVisit> {
  visits = visits_of(dealership.bookings(date))
  if visits.is_empty() { return [] }

  listed = manufacturer.campaigns() catch e { return all_unchecked(visits, e.operator_message()) }
  campaigns = Catalog(listed) catch e { return all_unchecked(visits, "{e}") }
  tasks.map(visits, max_tasks: cars_at_once, visit => {
    vin = visit.vin else return CheckedVisit { visit, verdict: :unchecked(:no_vin) }
    CheckedVisit { visit, verdict: verdict.check_car(dealership, manufacturer, campaigns, vin) }
  })
}

fn all_unchecked(visits: [Visit], reason: Str) -> List<CheckedVisit> {
  visits.map(visit => CheckedVisit { visit, verdict: :unchecked(:no_campaigns(reason)) })
}

// Returns the cars in their order of arrival.
fn visits_of(bookings: [Booking]) -> List<Visit> {
  // Every booking is kept, under its own car.
  claim every booking in bookings {
    any visit in result { visit.vin == booking.car() and visit.bookings.has(booking) }
  }

  var visits = List<Visit>()
  by_time = bookings.sorted_by(booking => booking.time)
  for at, booking in by_time {
    invariant every done in by_time[..at] {
      any visit in visits { visit.vin == done.car() and visit.bookings.has(done) }
    }

    vin = booking.car()
    if vin is not none and visits.find_where(visit => visit.vin == vin) is some(same_car) {
      _ = visits[same_car].bookings.push_unique(booking)
    } else {
      visits.push(Visit { vin, bookings: [booking] })
    }
  }

  visits
}
