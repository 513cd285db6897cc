// recalls [--date YYYY-MM-DD]
//
// Checks a day's booked cars against the manufacturer's campaigns, and prints a work sheet for
// each.
import cli
import io
import system
import time
import zone
import ./day
import ./dealer
import ./maker
import ./report

// Prints the recalls that tomorrow's booked cars are owed. DEALER_URL, DEALER_TOKEN, MAKER_URL and
// MAKER_TOKEN say how to reach the two servers.
data Options is cli.Cli {
  date: time.Date?,  // check this day in place of tomorrow, as in 2027-03-02
}

const needs_attention: u8 = 1
const bad_setting: u8 = 2
const no_report: u8 = 3

// It's tomorrow on the dealership's own clock, which an evening run in UTC could miss by a day.
fn tomorrow() -> time.Date {
  today = zone.local(system.time_zone()).to_local(Clock.now()).date
  today.plus_days(1) else panic("today isn't the calendar's last day")
}

spec fn is_all_planned(cars: [day.CheckedVisit]) -> Bool {
  every car in cars {
    car.verdict is :clear or (car.verdict is :owed(work) and work.schedule.held.is_empty())
  }
}

fn main() -> u8 {
  // What's printed is the report on all of the cars that were checked, under that day's date.
  claim before io.write_stdout(text) {
    any day.check_day(_, _, date) returned cars { text == report.render(date, cars).bytes }
  }

  // The exit code is 0 or 1 exactly if the report was printed, and 1 if there's more to find out.
  claim (result is 0 | 1) == (io.write_stdout returned _)
  claim every day.check_day(_, _, _) returned cars {
    result == 3 or result == if is_all_planned(cars) { 0 } else { 1 }
  }

  options = cli.read<Options>("recalls") catch e { return cli.report(e) }
  (dealership, manufacturer, date) = (
    dealer.from_env(),
    maker.from_env(),
    options.date else tomorrow(),
  ) catch e {
    return io.report(bad_setting, "recalls: {e}")
  }

  cars = day.check_day(dealership, manufacturer, date) catch e {
    return io.report(no_report, "recalls: can't read the bookings for {date}: {e}")
  }

  io.write_stdout(report.render(date, cars)) catch e {
    return io.report(no_report, "recalls: can't write the report: {e}")
  }

  if cars.any(car => car.verdict.needs_attention()) { needs_attention } else { 0 }
}
