// The colors and markings that a feather can have.
import json { Json }
import ./blend { ramp }
import ./color { Color }

pub type Marking = plain | bars | eye | spots | dipped

// A dye shades from `base` through `middle` to `tip`, and its marking is in `ink`.
pub table Dye | label: Str       | base: Int | middle: Int | tip: Int | marking: Marking | ink: Int {
  flamingo    | "Flamingo"       | 0xffe3d6  | 0xff93a6    | 0xf5487f | :plain           | 0
  swan        | "Swan"           | 0xe2cdb0  | 0xf7eddc    | 0xffffff | :plain           | 0
  orchid      | "Orchid"         | 0x7a45c9  | 0xb583f0    | 0x9fe0ff | :plain           | 0
  ember       | "Ember"          | 0xb81832  | 0xff5a2b    | 0xffcf4d | :plain           | 0
  peacock     | "Peacock"        | 0x1d5f8f  | 0x12a08c    | 0x74b83c | :eye             | 0x101456
  jay         | "Blue jay"       | 0xdce8f7  | 0x58a8f2    | 0x2a62d4 | :bars            | 0x0e1738
  pheasant    | "Pheasant"       | 0xf0dcb4  | 0xdc9c48    | 0xb85a24 | :bars            | 0x38180c
  guinea      | "Guinea fowl"    | 0x9a98a8  | 0x545a74    | 0x3c4260 | :spots           | 0xf7f3ea
  gilded      | "Gilded scarlet" | 0x7d1028  | 0xd01f38    | 0xe8343c | :dipped          | 0xf5c95c
}

pub Dye is Json

// The color of the barb at this place in the vane.
pub fn Dye.color_at(self, place: F64) -> Color {
  Color(@base)
    .toward(Color(@middle), ramp(0.0, 0.55, place))
    .toward(Color(@tip), ramp(0.45, 1.0, place))
}

// The color of any marking on that barb, where `out` is 0 at its root and 1 at its tip. A marking
// belongs to its barbs, so it breaks up when they part and joins again when they're mended.
pub fn Dye.mark_at(self, place: F64, out: F64) -> Color? {
  // Barbs sweep forward, so their tips are higher up the feather than their roots.
  height = place + 0.15 * out
  is_inked = match @marking {
    :plain => false
    :bars => is_in_bar(place + 0.11 * out)
    :spots => place > 0.1 and is_in_spot(height, out)
    :dipped => height + 0.2 * out > 0.92
    :eye => return eye_ring(((height - 0.79) / 0.19).hypot(out / 0.92), Color(@ink))
  }

  if is_inked { Color(@ink) } else { none }
}

fn is_in_bar(height: F64) -> Bool { height > 0.2 and (9.0 * height).floor_mod(1) < 0.36 }

fn is_in_spot(height: F64, out: F64) -> Bool {
  row = (3.0 * out).floor()
  up = (14.0 * height + 0.5 * row).floor_mod(1) - 0.5
  up.hypot(3.0 * out - row - 0.5) < 0.22
}

fn eye_ring(distance: F64, pupil: Color) -> Color? {
  if distance < 0.32 { return pupil }
  if distance < 0.54 { return Color(0x19c8e0) }
  if distance < 0.84 { return Color(0xc07a2c) }
  if distance < 0.95 { Color(0xe6dd62) } else { none }
}
