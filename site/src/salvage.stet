// Reads what's left of saved JSON that has a damaged score in it.
import json

// This only refuses text that isn't JSON, whatever is in its values.
pub fn parse(text: Str) -> json.Doc? {
  options = json.Options { allow_duplicates: true, keep_deeper_raw: true }
  json.parse_with(text, options) catch _ { none }
}

// Anything but a whole number counts as no score.
pub fn score(value: json.Node) -> Int? {
  value.decimal(Int.min_value(), Int.max_value(), 0) catch _ { none }
}
