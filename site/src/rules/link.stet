// A class's entries, packed into the end of a link.
import codec
import json
import ./thing { Entry }

pub const prefix = "things="

pub fn pack(entries: List<Entry>) -> Text { prefix + codec.base64_url(json.encode(entries)) }

// Returns none for a link that has been cut short, or holds anything that the form would refuse.
pub fn unpack(fragment: Str) -> List<Entry>? {
  packed = try fragment.strip_prefix(prefix)
  entries = try json.try_decode<List<Entry>>(try codec.from_base64(packed)?.utf8())
  if entries.is_empty() { none } else { entries }
}
