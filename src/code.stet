// The identifiers that the two servers exchange: VINs, and the codes of campaigns, factories,
// options, parts and dismantling steps.
import unicode

// A code has one spelling, however it was typed: in capitals, with one space between words and
// nothing invisible. Otherwise a car built at "Köln" would look clear of a campaign for "KÖLN".
pub type Code { spelling: Text }

pub Code is Shown {
  fn text(self) -> Text { @spelling }
}

pub Code is FromText {
  misfit = "must be a code that isn't blank"

  fn read(text: Str) -> Code? {
    visible = text.char_list().filter(c => not unicode.is_default_ignorable(c))
    spelling = unicode.words(capitals(Text.from_chars(visible))).join(" ")
    if spelling.is_empty() { none } else { Code { spelling } }
  }
}

const dot_above = '\u{307}'

fn capitals(text: Str) -> Text {
  var kept = ""
  for c in unicode.upper(unicode.fold_full(unicode.nfkd(text))).chars {
    // The capital of i is İ in Turkish, so a dot on an I mustn't make a difference.
    if not (c == dot_above and kept.ends_with("I")) { kept.push_char(c) }
  }

  unicode.nfc(kept)
}
