// Phrases that several screens use.

pub fn zone_label(zone_name: Str) -> Text { zone_name.replace("_", " ") }
