// Reads a PNG of the kind that a canvas saves, so that tests can look at its pixels.
import gzip
import test_tabs { TestColor }

// Each row is a byte that names its filter, and then four bytes for each pixel.
pub type Png { row_size: Int, bytes: List<u8> }

pub fn Png.read(file: [u8]) -> Png {
  // Eight bits of red, green, blue and alpha, in plain rows.
  expect file[24..29] == [8, 6, 0, 0, 0]
  var packed = List<u8>(), at = 8
  while at < file.size {
    size = number_at(file, at)
    if file[at + 4..].starts_with("IDAT") { packed.extend(file[at + 8..at + 8 + size]) }
    at += size + 12
  }

  (row_size, height) = (1 + 4 * number_at(file, 16), number_at(file, 20))
  var bytes = gzip.decompress(packed, max_output: row_size * height, format: :zlib)
  for y in 0..height {
    start = y * row_size
    for i in start + 1..start + row_size {
      left = if i > start + 4 { Int(bytes[i - 4]) } else { 0 }
      above = if y > 0 { Int(bytes[i - row_size]) } else { 0 }
      corner = if i > start + 4 and y > 0 { Int(bytes[i - row_size - 4]) } else { 0 }
      bytes[i] = u8.wrap(Int(bytes[i]) + predicted(bytes[start], left, above, corner))
    }
  }

  Png { row_size, bytes }
}

pub fn Png.color_at(self, x: Int, y: Int) -> TestColor {
  pixel = @bytes[y * @row_size + 1 + 4 * x..]
  TestColor { r: pixel[0], g: pixel[1], b: pixel[2], a: pixel[3] }
}

fn number_at(file: [u8], at: Int) -> Int { file.be32(at) else panic("the picture is cut short") }

// A byte is stored as its difference from this guess.
fn predicted(filter: u8, left: Int, above: Int, corner: Int) -> Int {
  match filter {
    0 => 0
    1 => left
    2 => above
    3 => (left + above) / 2
    else => {
      guess = left + above - corner
      nearer = if (guess - left).abs() <= (guess - above).abs() { left } else { above }
      if (guess - nearer).abs() <= (guess - corner).abs() { nearer } else { corner }
    }
  }
}
