// The two sizes at which a pair can be printed, and the sheets that each takes.
import ./fan { Layer }

pub table PrintSize | label: Str | percent: Int {
  small             | "Small"    | 100
  large             | "Large"    | 150
}

// What is printed on one sheet.
pub table Plate | size: PrintSize | title: Str                   | file_name: Str {
  both          | :small          | "The sheet, with both fans"  | "face-in-the-fans.svg"
  front         | :large          | "The front fan's sheet"      | "face-in-the-fans-front.svg"
  back          | :large          | "The back fan's sheet"       | "face-in-the-fans-back.svg"
}

pub fn PrintSize.plates(self) -> List<Plate> { Plate.all.filter(plate => plate.size == self) }

pub fn PrintSize.scale(self) -> F64 { F64(@percent) / 100.0 }

pub table Plate.has(self, layer: Layer) -> Bool {
  :both  | _      => true
  :front | :front => true
  :back  | :back  => true
  _      | _      => false
}
