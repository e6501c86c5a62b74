// Phrases that several screens use.
import ../../src/journal { Entry }
import ../../src/streak { Outcome }

pub fn zone_label(zone_name: Str) -> Text { zone_name.replace("_", " ") }

// Follows the words for a cover.
pub fn offer_remark(entry: Entry) -> Str {
  if entry.is_from_offer { ", from a standing offer" } else { "" }
}

pub table day_verdict(outcome: Outcome, has_cover: Bool, is_today: Bool) -> Literal {
  :kept  | true  | _     => "Rescued"
  :kept  | false | _     => "Kept"
  :rest  | _     | _     => "Nobody due"
  :short | _     | true  => "Still open"
  :short | _     | false => "Missed"
}
