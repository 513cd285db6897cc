import ./samples { batch, car, fix }

test "a range includes both of its ends, and nothing past them" {
  expect fix("A").covers(car(each(100, 101, 199, 200)))
  expect not fix("A").covers(car(each(99, 201, 15, 1500)))
}

test "a range can be one car" {
  campaign = Campaign { ..fix("A"), coverage: [batch(7, 7)] }
  expect [6, 7, 8].map(serial => campaign.covers(car(serial))) == [false, true, false]
}

test "a range belongs to its own factory" {
  campaign = Campaign { ..fix("A"), coverage: [batch(1, 9, "OHIO"), batch(20, 29, "GENK")] }
  expect campaign.covers(car(5, "ohio")) and campaign.covers(car(25, "GENK"))
  expect not campaign.covers(car(5, "GENK")) and not campaign.covers(car(25, "OHIO"))
}

test "a car isn't missed for how its factory's name was typed" {
  campaign = Campaign { ..fix("A"), coverage: [batch(100, 200, "KÖLN NIEHL")] }
  factory = each("Köln Niehl", "KO\u{308}LN NIEHL", "KÖLN\u{a0}NIEHL", "\u{feff}KÖLN NIEHL")
  expect campaign.covers(car(150, factory))
}

test "a car needs all of a batch's options" {
  campaign = Campaign { ..fix("A"), coverage: [batch(100, 200, options: "TOW AWD")] }
  expect campaign.covers(car(options: "AWD ROOF TOW"))
  expect not campaign.covers(car(options: each("", "TOW", "AWD ROOF")))
}

test "data that could hide a recall is refused" {
  expect json.decode<Build>(`{"vin":"V","factory":"F","serial":1}`) fails json.Error { .. }
  expect json.decode<Batch>(`{"factory":"F","first_serial":2,"last_serial":1}`) fails json.Error {
    ..,
  }

  expect json.decode<Replacement>(`{"campaign":"A"}`) fails json.Error { .. }
  expect json.decode<Campaign>(
    `{"id":"A","title":"","coverage":[],"repair_minutes":1}`
  ) fails json.Error { path: "coverage", .. }
}
