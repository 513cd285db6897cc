// The identifiers that the two servers exchange: VINs, and the codes of campaigns, factories,
// options, parts and dismantling steps.
import unicode

// A code has one spelling, in capitals and with no space around it. Otherwise a car built at
// "ohio" would look clear of a campaign for "OHIO".
pub type Code { spelling: Text }

pub Code is Shown {
  fn text(self) -> Text { @spelling }
}

pub Code is FromText {
  misfit = "must be a code that isn't blank"

  fn read(text: Str) -> Code? {
    spelling = unicode.trim(text).upper_ascii()
    if spelling.is_empty() { none } else { Code { spelling } }
  }
}
