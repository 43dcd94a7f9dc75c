// A saved text has three lines: its version, its body, and a checksum of those two.

import crc
import unicode
import ./problem { Problem }

const version_prefix = "smooth "
const version = 1

// The body has to be a single line.
internal fn wrap(body: Str) -> Text {
  heading = "{version_prefix}{version}"
  "{heading}\n{body}\n{checksum_line(heading, body)}\n"
}

// Returns the body. The checksum comes first, since it may be the version that's damaged.
internal fn unwrap(text: Str) -> Str fails Problem {
  [heading, body, checksum] = unicode.trim(text).lines() else fail :damaged
  if checksum != checksum_line(heading, body) { fail :damaged }
  named = heading.strip_prefix(version_prefix)?.to_int() else fail :damaged
  if named != version { fail :unknown_version(named) }
  body
}

fn checksum_line(heading: Str, body: Str) -> Text {
  "crc32 {crc.crc32(0, "{heading}\n{body}\n").hex(8)}"
}
