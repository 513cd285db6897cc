import ./samples { booking }

fn grouped(bookings: [Booking]) -> List<Text> {
  visits_of(bookings).map(visit => visit.bookings.map(each_one => each_one.id).join("+"))
}

test "cars come in their order of arrival, and a tie keeps the dealer's order" {
  expect grouped([
    booking("1", "13:00", "A"),
    booking("2", "09:00", "C"),
    booking("3", "09:00", "B"),
  ]) == ["2", "3", "1"]
}

test "a car's bookings are put together, and an exact repeat is dropped" {
  late = booking("1", "15:00", "a ")
  expect grouped([late, booking("2", "10:00", "B"), booking("3", "08:00", "A"), late])
    == ["3+1", "2"]
}

test "bookings without a VIN aren't taken for one car" {
  expect grouped([booking("1", "08:00", none), booking("2", "09:00", "")]) == ["1", "2"]
}
