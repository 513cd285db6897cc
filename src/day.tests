import ./samples { booking }

fn grouped(bookings: [Booking]) -> List<Text> {
  visits_of(bookings).map(visit => visit.bookings.map(each_one => each_one.id).join("+"))
}

test "cars come in their order of arrival, and a tie keeps the dealer's order" {
  expect grouped([
    booking("1", "13:00", "A"),
    booking("2", "09:00", "C"),
    booking("3", "09:00", "B"),
  ]) == ["2", "3", "1"]
}

test "a car's bookings are put together, and an exact repeat is dropped" {
  late = booking("1", "15:00", "a ")
  expect grouped([late, booking("2", "10:00", "B"), booking("3", "08:00", "A"), late])
    == ["3+1", "2"]
}

test "bookings without a VIN aren't taken for one car" {
  expect grouped([booking("1", "08:00", none), booking("2", "09:00", "")]) == ["1", "2"]
}

test "an exact repeat of a booking without a VIN is dropped too" {
  repeated = booking("1", "08:00", each(none, "", " "))
  expect grouped([repeated, booking("2", "08:00", none), repeated]) == ["1", "2"]
}

test "bookings that share an id but differ are both kept" {
  first = booking("1", "08:00", none)
  expect grouped([first, booking("1", "09:00", none)]) == ["1", "1"]
  expect grouped([first, booking("1", "08:00", none, "Bo")]) == ["1", "1"]
  expect grouped([booking("1", "08:00", "A"), booking("1", "09:00", "A")]) == ["1+1"]
}
