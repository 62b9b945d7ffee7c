// The two sizes at which a pair can be printed, and the sheets that each takes.
import ./detail { Spacing }
import ./face { cells_across, dots_per_cell }
import ./fan { Layer }
import ./geometry { microns_per_dot }

pub table PrintSize | label: Str | percent: Int {
  small             | "Small"    | 100
  large             | "Large"    | 150
}

// What is printed on one sheet.
pub table Plate | size: PrintSize | title: Str                  | file_name: Str {
  both          | :small          | "The sheet, with both fans" | "face-in-the-fans.svg"
  front         | :large          | "The front fan's sheet"     | "face-in-the-fans-front.svg"
  back          | :large          | "The back fan's sheet"      | "face-in-the-fans-back.svg"
}

pub fn PrintSize.plates(self) -> List<Plate> { Plate.all.filter(plate => plate.size == self) }

pub fn PrintSize.scale(self) -> F64 { F64(@percent) / 100.0 }

// These three are in microns, as printed.
pub fn PrintSize.face_width(self) -> Int {
  claim result == if self == :small { 68_000 } else { 102_000 }

  @microns(cells_across * dots_per_cell)
}

pub fn PrintSize.stripe_spacing(self, spacing: Spacing) -> Int {
  claim result == if self == :small { 100 * spacing } else { 150 * spacing }

  @microns(spacing)
}

// How far off the pin is when the face is lost.
pub fn PrintSize.pin_error(self, spacing: Spacing) -> Int {
  // It's a quarter of the spacing, rounded down to 0.01 mm.
  claim result % 10 == 0 and 4 * result <= @stripe_spacing(spacing) < 4 * (result + 10)

  // A target that is dark is always good enough.
  claim result > 100

  @stripe_spacing(spacing) / 40 * 10
}

fn PrintSize.microns(self, dots: Int) -> Int { dots * microns_per_dot * @percent / 100 }

pub table Plate.has(self, layer: Layer) -> Bool {
  :both  | _      => true
  :front | :front => true
  :back  | :back  => true
  _      | _      => false
}
