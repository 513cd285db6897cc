import error
import ./samples { code_of, codes }

fn dealer() -> Dealer {
  Dealer { api: web.Client { site: web.site("https://dealer.example") } }
}

test "a booking without a VIN is kept" {
  var http = web.FakeHttp {
    replies: [
      web.reply(
        200,
        `{"items":[{"id":"1","time":"08:30","customer":"Ann","vin":" v1"}],"next":"n"}`,
      ),
      web.reply(200, `{"items":[{"id":"2","time":"09:00","customer":"Bo","vin":""}],"next":"m"}`),
      web.reply(200, `{"items":[{"id":"3","time":"09:00","customer":"Cy"}],"next":null}`),
    ],
  }

  day = time.Date.read("2027-03-02") else panic("that's a date")
  with Http = edit http {
    expect dealer().bookings(day).map(booking => booking.car()) == [code_of("V1"), none, none]
  }

  expect http.sent[1].url == "https://dealer.example/bookings?date=2027-03-02&cursor=n"
}

test "only finished campaign repairs count" {
  first = """
    \{"next":"n","items":[\{"campaign":"a","status":"completed"},\{"campaign":"B","status":"open"},
    \{"campaign":"C","status":"canceled"},\{"status":"completed"},\{"campaign":"","status":"completed"}]}
    """
  second = `{"next":null,"items":[{"campaign":"D","status":"completed"}]}`
  var http = web.FakeHttp { replies: [web.reply(200, first), web.reply(200, second)] }
  with Http = edit http {
    expect dealer().completed_campaigns(code_of("V1")) == codes("A D")
  }
}

test "a missing or unreadable history isn't an empty one" {
  unknown_status = web.reply(200, `{"next":null,"items":[{"campaign":"A","status":"maybe"}]}`)
  var http = web.FakeHttp { replies: [each(web.reply(404), unknown_status)] }
  with Http = edit http {
    expect dealer().completed_campaigns(code_of("V1")) fails error.Error { .. }
  }
}
