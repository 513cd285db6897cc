// These tests run the real main against fakes of the two servers. Each begins on 2027-03-01 at
// 09:00 UTC.
import server/scenarios {
  Behavior, CommandResult, FakeResponse, PeerRequest, Peers, peer_address, run_command, set_peer,
  set_peer_behavior, start_command,
}

with scenarios

// ## The fake servers

const campaigns: List<Text> = [
  `{"id":"OLD","title":"Tape the harness","repair_minutes":10,` + coverage,
  `{"id":"NEW","title":"Replace the harness","repair_minutes":40,`
    + `"replaces":{"campaign":"OLD","redo":true},`
    + coverage,
]

const coverage: Text = `"coverage":[{"factory":"OHIO","first_serial":100,"last_serial":200}]}`

// V200 has had only the old repair, V100 has had the new one, and V201 isn't covered.
const bookings: List<Text> = [
  `{"id":"1","time":"10:00","customer":"Ann","vin":"V100"}`,
  `{"id":"2","time":"08:00","customer":"Bo","vin":"v200"}`,
  `{"id":"3","time":"11:00","customer":"Cy","vin":"V201"}`,
]

const old_repair: Text = `{"campaign":"OLD","status":"completed"}`
const new_repair: Text = `{"campaign":"NEW","status":"completed"}`

shared type Servers {}

Servers is Peers {
  fn respond(edit self, request: PeerRequest) -> FakeResponse {
    // Each server gets its own token, and nothing is ever changed.
    expect request.header("authorization") == "Bearer placeholder-{request.peer}"
    expect request.route[0] == "GET"
    match request.route[1..] {
      ["campaigns"] => page(request, campaigns)
      ["bookings"] if request.query.get("date") == "2027-03-02" => page(request, bookings)
      ["bookings"] => page(request, [])
      ["vehicles", "V100", "repairs"] => page(request, [old_repair, new_repair])
      ["vehicles", "V200", "repairs"] => page(request, [old_repair])
      ["vehicles", "V999", "repairs"] => endless_page(request)
      ["vehicles", _, "repairs"] => page(request, [])
      ["vehicles", vin] => FakeResponse {
        body: "\{\"vin\":\"{vin}\",\"factory\":\"Ohio\",\"serial\":{vin[1..]},\"options\":[]}",
      }
      else => FakeResponse { status: 404 }
    }
  }
}

with Peers = Servers {}

// A page has one item, so that every list can break off partway.
fn page(request: PeerRequest, items: [Text]) -> FakeResponse {
  at = (request.query.get("cursor") else "0").to_int() else panic("the cursor is one that was sent")
  next: Text = if at + 1 < items.size { "\"{at + 1}\"" } else { "null" }
  FakeResponse { body: "\{\"items\":[{items.get(at) else ""}],\"next\":{next}}" }
}

fn endless_page(request: PeerRequest) -> FakeResponse {
  FakeResponse { body: "\{\"items\":[],\"next\":\"{request.query.get("cursor") else ""}x\"}" }
}

fn with_servers(scene: fn()) {
  variables: [Str] = [
    "DEALER_URL={peer_address("dealer")}",
    "DEALER_TOKEN=placeholder-dealer",
    "MAKER_URL={peer_address("maker")}",
    "MAKER_TOKEN=placeholder-maker",
  ]
  scenarios.run(main, autostart: false, settings: variables, scene)
}

// Each car's first line, and then the summary.
fn verdicts(run: CommandResult) -> Text {
  run.stdout.lines()[1..]
    .filter(line => not line.is_empty() and not line.starts_with(" "))
    .join("; ")
}

// ## Tests

test "it prints tomorrow's work sheets" {
  with_servers(() => {
    stdout = """
      Open recalls for 2027-03-02

      OWED V200
        08:00 Bo (booking 2)
        Fixes, in order
          1. NEW Replace the harness (40 min)
            REDO: the earlier repair under OLD has to be done again.
        Labor: 40 min

      CLEAR V100
        10:00 Ann (booking 1)

      CLEAR V201
        11:00 Cy (booking 3)

      3 cars: 1 owed, 2 clear, 0 unchecked

      """
    expect run_command("") == CommandResult { stdout }
  })
}

test "tomorrow is by the local clock, unless a date is given" {
  with_servers(() => {
    expect run_command("TZ=HST10").stdout == "No cars are booked for 2027-03-01.\n"
    expect run_command("--date 2027-12-31")
      == CommandResult { stdout: "No cars are booked for 2027-12-31.\n" }
  })
}

test "a wrong option or setting stops it" {
  with_servers(() => {
    run = run_command(each("--date 2027-02-30", "DEALER_URL=", "MAKER_TOKEN=", "TZ=Nowhere"))
    expect run.exit_code == 2 and run.stdout == ""
  })
}

test "a car whose build details can't be fetched is unchecked, and the others go on" {
  with_servers(() => {
    path = "/vehicles/V201"
    set_peer_behavior(
      "maker",
      each(
        Behavior { path, response: :status(404) },
        Behavior { path, response: :status(503) },
        Behavior { path, response: :stall },
        Behavior { path, response: :drop },
        Behavior { path, body: "<html>" },
        Behavior { path, body: `{"vin":"V201","factory":"OHIO","serial":201}` },
        Behavior { path, body: `{"vin":"V9","factory":"OHIO","serial":9,"options":[]}` },
      ),
    )
    run = run_command("")
    expect verdicts(run)
      == "OWED V200; CLEAR V100; UNCHECKED V201; 3 cars: 1 owed, 1 clear, 1 unchecked"
    expect run.exit_code == 1 and run.stdout.contains("Its build details couldn't be fetched: ")
  })
}

test "a car without its history is unchecked, and lists the campaigns that cover it" {
  with_servers(() => {
    set_peer_behavior("dealer", Behavior { path: "/vehicles/V100", response: :status(500) })
    run = run_command("")
    expect verdicts(run)
      == "OWED V200; UNCHECKED V100; CLEAR V201; 3 cars: 1 owed, 1 clear, 1 unchecked"
    expect run.exit_code == 1
    expect run.stdout.contains("open\n    OLD Tape the harness\n    NEW Replace the harness\n")
  })
}

test "a car whose history never ends is unchecked, and the others go on" {
  with_servers(() => {
    body = "\{\"items\":[{bookings[0].replace("V100", "V999")},{bookings[1]}],\"next\":null}"
    set_peer_behavior("dealer", Behavior { path: "/bookings", body })
    run = run_command("")
    expect verdicts(run) == "OWED V200; UNCHECKED V999; 2 cars: 1 owed, 0 clear, 1 unchecked"
    expect run.exit_code == 1 and run.stdout.contains("the list hasn't ended after 1000 pages")
  })
}

test "without a sound list of campaigns, every car is unchecked" {
  with_servers(() => {
    circular = campaigns[1].replace("OLD", "NEW")
    set_peer_behavior(
      "maker",
      each(
        Behavior { response: :down },
        Behavior { response: :status(401) },
        Behavior { body: `{"items":[{"id":"A"}],"next":null}` },
        Behavior { body: "\{\"items\":[{circular}],\"next\":null}" },
      ),
    )
    run = run_command("")
    expect verdicts(run).ends_with("3 cars: 0 owed, 0 clear, 3 unchecked") and run.exit_code == 1
  })
}

test "a campaign that's listed twice counts once, unless the two differ" {
  with_servers(() => {
    same = "\{\"items\":[{campaigns[1]},{campaigns[1]}],\"next\":null}"
    set_peer_behavior("maker", Behavior { path: "/campaigns", body: same })
    run = run_command("")
    expect run.exit_code == 0 and run.stdout.count("NEW Replace") == 1
    expect run.stdout.contains("Labor: 40 min\n")

    longer = campaigns[1].replace(":40,", ":41,")
    different = "\{\"items\":[{campaigns[1]},{longer}],\"next\":null}"
    set_peer_behavior("maker", Behavior { path: "/campaigns", body: different })
    refused = run_command("")
    expect refused.exit_code == 1
    expect refused.stdout.count("campaign NEW is listed twice, with different details") == 3
  })
}

test "a job on hold needs attention" {
  with_servers(() => {
    held = campaigns[1].replace(`"title"`, `"requires":["GONE"],"title"`)
    body = "\{\"items\":[{held}],\"next\":null}"
    set_peer_behavior("maker", Behavior { path: "/campaigns", body })
    run = run_command("")
    expect run.exit_code == 1 and run.stdout.contains("Needs GONE first")
  })
}

test "a booking with an unusable VIN is unchecked" {
  with_servers(() => {
    vin = each("null", `" "`, `".."`, `"V1/../V100"`)
    body = "\{\"items\":[{bookings[0].replace(`"V100"`, vin)}],\"next\":null}"
    set_peer_behavior("dealer", Behavior { path: "/bookings", body })
    run = run_command("")
    expect verdicts(run).ends_with("1 car: 0 owed, 0 clear, 1 unchecked") and run.exit_code == 1
  })
}

test "a booking that's sent twice is printed and counted once, with or without a VIN" {
  with_servers(() => {
    repeated = bookings[0].replace(`"V100"`, each(`"V100"`, "null", `""`))
    body = "\{\"items\":[{repeated},{repeated}],\"next\":null}"
    set_peer_behavior("dealer", Behavior { path: "/bookings", body })
    run = run_command("")
    expect run.stdout.count("(booking 1)") == 1 and run.stdout.contains("\n1 car: ")
  })
}

test "without the bookings there's no report" {
  with_servers(() => {
    set_peer("dealer", each(:down, :status(404), :stall))
    run = run_command("")
    expect run.exit_code == 3 and run.stdout == ""
    expect run.stderr.contains("can't read the bookings for 2027-03-02")
  })
}

test "a malformed booking stops the report, and isn't skipped" {
  with_servers(() => {
    broken = each(
      bookings[1].replace("08:00", "8 am"),
      bookings[1].replace(`"id":"2",`, ""),
      bookings[1].replace(`"Bo"`, "null"),
      bookings[1].replace(`"v200"`, "200"),
    )
    body = "\{\"items\":[{bookings[0]},{broken}],\"next\":null}"
    set_peer_behavior("dealer", Behavior { path: "/bookings", body })
    run = run_command("")
    expect run.exit_code == 3 and run.stdout == ""
  })
}

test "a report that can't be written isn't a success" {
  with_servers(() => {
    set_peer_behavior("dealer", Behavior { delay: 1s })
    process = start_command("")
    process.close_output()
    expect process.wait_for_exit(60s) == 3
    expect process.stderr().contains("can't write the report")
  })
}

test "whatever fails, a car gets its true verdict or is unchecked" {
  with_servers(() => {
    set_peer("maker", :flaky(40), optional: true)
    set_peer("dealer", :flaky(40))
    run = simulate(only: [], () => run_command(""))
    if run.exit_code == 3 {
      expect run.stdout == ""
      return
    }

    found = verdicts(run).split(';').map(line => "{line.trim()}")
    expect found.size == 4
    expect found[0] is "OWED V200" | "UNCHECKED V200"
    expect found[1] is "CLEAR V100" | "UNCHECKED V100"
    expect found[2] is "CLEAR V201" | "UNCHECKED V201"
    expect run.exit_code == if run.stdout.contains("UNCHECKED") { 1 } else { 0 }
  })
}
