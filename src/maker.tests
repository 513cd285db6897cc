import ./samples { code_of, codes }

fn maker() -> Maker {
  Maker { api: service.with_retries(web.Client { site: web.site("https://maker.example") }) }
}

fn page(id: Str, ending: Str) -> Text {
  coverage = `[{"factory":"OHIO","first_serial":1,"last_serial":9}]`
  campaign = "\{\"id\":\"{id}\",\"title\":\"\",\"coverage\":{coverage},\"repair_minutes\":5}"
  "\{\"items\":[{campaign}]{ending}}"
}

test "campaigns are read to the last page, past an empty one and a hiccup" {
  var http = web.FakeHttp {
    replies: [
      web.reply(200, page("A", `,"next":"a&b"`)),
      web.reply(200, `{"items":[],"next":"c"}`),
      web.reply(500),
      web.reply(200, page("B", `,"next":null`)),
    ],
  }

  with Http = edit http {
    expect maker().campaigns().map(campaign => campaign.id) == codes("A B")
  }

  expect http.sent[1].url == "https://maker.example/campaigns?cursor=a%26b"
}

test "part of the list is never returned" {
  first = web.reply(200, page("A", `,"next":"a"`))
  second =
    each(first, web.reply(404), web.reply(200, page("B", "")), web.reply(200, `{"next":null}`))
  var http = web.FakeHttp { replies: [first, second] }
  with Http = edit http { expect maker().campaigns() fails error.Error { .. } }
}

test "build details have to be those of the car that was asked about" {
  reply = web.reply(200, `{"vin":"v1","factory":"Ohio","serial":7,"options":["tow"]}`)
  var http = web.FakeHttp { replies: [reply, reply] }
  with Http = edit http {
    expect maker().build(code_of("V1")).options == codes("TOW")
    expect maker().build(code_of("V2")) fails error.Error { cause: :other, .. }
  }
}
