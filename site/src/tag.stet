// The tag that both fans of a printing bear, so that two printings aren't mixed up.
import codec
import sha256
import ./code { to_code }
import ./design { Design }
import ./print_size { PrintSize }

// Two printings share one about once in 16 million times.
pub fn tag_of(design: Design, size: PrintSize) -> Text {
  codec.hex(sha256.sha256("{size.name}.{to_code(design)}")[..3]).upper_ascii()
}
