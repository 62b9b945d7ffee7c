// The maker's own design, as it's saved in the browser. It's changed only through edits.stet.
import storage
import ./code { from_code }
import ./edits
import ./masks { sample_design }

// It's empty until the sample is changed. Storage puts aside any other text, where it would
// otherwise be saved over.
type SavedCode = Text where it.is_empty() or from_code(it) is not none

// Only this area outlasts a crash. Earlier versions of the page saved in the usual one.
live saved =
  storage.slot<SavedCode>("design", "", area: :unsent, on.outside_change: edits.start_afresh())

live saved_earlier = storage.slot<SavedCode>("design", "")

pub live saved_code = @saved.found else @saved_earlier.value
pub live design = from_code(@saved_code) else sample_design()

pub live is_unreadable =
  @saved.is_unreadable or (@saved.found is none and @saved_earlier.is_unreadable)

pub fn save(code: Str) {
  // allow(slow-guard): reading a code back takes little time, and nothing unreadable gets saved.
  @saved.set(code)
}
