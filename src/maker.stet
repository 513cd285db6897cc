// The manufacturer's server, which has the campaigns and each car's build details.
import error
import web
import ./campaign { Build, Campaign }
import ./code { Code }
import ./service { Page }

pub type Maker { api: web.Client }

pub fn from_env() -> Maker {
  Maker { api: service.with_retries(web.from_env(url: "MAKER_URL", bearer: "MAKER_TOKEN")) }
}

pub fn Maker.campaigns(self) -> List<Campaign> {
  claim web.Client.get_json.calls.size <= service.max_pages

  service.all_pages(cursor => match cursor {
    none => @api.get_json<Page<Campaign>>("/campaigns")
    some(next) => @api.get_json<Page<Campaign>>("/campaigns?cursor={next}")
  })
}

pub fn Maker.build(self, vin: Code) -> Build {
  claim if succeeds { result.vin == vin }

  build = @api.get_json<Build>("/vehicles/{vin}")
  if build.vin != vin { fail error.other("the reply is about another car") }
  build
}
