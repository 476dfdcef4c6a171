// Red, green and blue, each from 0 to 255.
pub data Color { red: F64, green: F64, blue: F64 }
pub Color is vector

pub fn Color.new(hex: Int) -> Color {
  Color { red: F64(hex >> 16), green: F64((hex >> 8) & 255), blue: F64(hex & 255) }
}

pub fn Color.toward(self, other: Color, share: F64) -> Color { self + (other - self) * share }

pub fn Color.css(self) -> Text { "rgb({channel(@red)},{channel(@green)},{channel(@blue)})" }

fn channel(level: F64) -> Int { level.round().to_int_clamped(0, 255) }

expect (Color(0x1080f0) * 2).css() == "rgb(32,255,255)"
expect Color(0x000000).toward(Color(0x204060), 0.25).css() == "rgb(8,16,24)"
