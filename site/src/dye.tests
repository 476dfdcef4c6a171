expect Dye.ember.color_at(0) == Color(0xb81832) and Dye.ember.color_at(1) == Color(0xffcf4d)
expect Dye.peacock.mark_at(0.79, 0) == Color(0x101456)
expect Dye.peacock.mark_at(0.3, 0.5) is none
expect Dye.gilded.mark_at(0.95, 0.5) == Color(0xf5c95c) and Dye.gilded.mark_at(0.4, 0.5) is none

test "a plain dye has no marks" (place: u8, out: u8) {
  expect Dye.swan.mark_at(F64(place) / 255, F64(out) / 255) is none
}
