// The dealer's server, which has the bookings and each car's repair history.
import json { Json }
import time
import web
import ./code { Code }
import ./service { Page }

pub type Dealer { api: web.Client }

pub fn from_env() -> Dealer {
  Dealer { api: service.with_retries(web.from_env(url: "DEALER_URL", bearer: "DEALER_TOKEN")) }
}

// `vin` isn't a Code, so that a booking with a blank one doesn't spoil the whole day's list.
pub data Booking is Json { id: Text, time: time.TimeOfDay, customer: Text, vin: Text? = none }

pub fn Booking.car(self) -> Code? { Code.read(try @vin) }

type Status = completed | open | canceled

// An ordinary repair has no campaign, or a blank one.
data Repair is Json { campaign: Text? = none, status: Status }

pub fn Dealer.bookings(self, day: time.Date) -> List<Booking> {
  claim web.Client.get_json.calls.size <= service.max_pages

  service.all_pages(cursor => match cursor {
    none => @api.get_json<Page<Booking>>("/bookings?date={day}")
    some(next) => @api.get_json<Page<Booking>>("/bookings?date={day}&cursor={next}")
  })
}

// Returns the campaigns whose repairs have been finished on this car.
pub fn Dealer.completed_campaigns(self, vin: Code) -> List<Code> {
  claim web.Client.get_json.calls.size <= service.max_pages

  repairs = service.all_pages(cursor => match cursor {
    none => @api.get_json<Page<Repair>>("/vehicles/{vin}/repairs")
    some(next) => @api.get_json<Page<Repair>>("/vehicles/{vin}/repairs?cursor={next}")
  })

  repairs
    .filter(repair => repair.status is :completed)
    .filter_map(repair => Code.read(try repair.campaign))
}
