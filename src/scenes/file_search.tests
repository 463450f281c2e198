// Looks for a value in the server's files. The store compresses them, by replacing text that it has
// already seen, so a plain search misses most values that are still there. A value is therefore
// stored with a random tag, and counts as found if either of two pieces of that is.
import codec
import sha256
import server/scenarios { count_files_containing, count_writes_containing }

fn tag_of(value: Str) -> Text { codec.base64(sha256.sha256(value)).first_bytes(40) }

// Adds the value's tag wherever the event has that value.
pub fn tagged(event: Str, value: Str) -> Text { event.replace(value, "{value} {tag_of(value)}") }

pub fn has_trace(value: Str) -> Bool {
  tag = tag_of(value)
  count_files_containing(value) > 0
    or [8, 22].any(at => count_files_containing(tag[at..at + 10]) > 0)
}

// Use this for a value that's known to have been written.
pub fn is_in_files(value: Str) -> Bool {
  is_found = has_trace(value)

  // Not finding it only counts if it was stored with its tag.
  expect is_found or count_writes_containing(tag_of(value)) > 0
  is_found
}
