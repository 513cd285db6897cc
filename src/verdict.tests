import ./samples { car, codes, fix, for_other_cars, ids, requiring }

test "a car is clear when nothing that covers it is left to do" {
  campaigns = Catalog([fix("A"), for_other_cars(fix("B"))])
  expect judge(campaigns, car(), codes("A")) is :clear
  expect judge(campaigns, car(), []) is :owed(sheet) and ids(sheet.schedule.ordered) == "A"
}

test "a car whose only job is on hold isn't clear" {
  expect judge(Catalog([requiring("A", "GONE")]), car(), []) is :owed(sheet)
    and ids(sheet.schedule.held) == "A"
}
