// The plain version, which takes one channel at a time.
fn plain_blend(a: u32, b: u32, weight: Weight) -> u32 {
  var pixel: u32 = 0
  for shift in 0..32 by 8 {
    (from, to) = (F64((a >> shift) & 0xff), F64((b >> shift) & 0xff))
    mixed = (from + (to - from) * F64(weight) / 256.0).round()
    pixel |= u32(mixed.to_int() else panic("a channel isn't finite")) << shift
  }

  pixel
}

expect blend_pixel(0xff00_ff00, 0x00ff_ff00, 128) == 0x8080_ff00
expect blend_pixel(0x0000_0000, 0xff80_4001, 64) == 0x4020_1000

test "the end weights give back the two pixels" (a: u32, b: u32) {
  expect blend_pixel(a, b, 0) == a and blend_pixel(a, b, 256) == b
}

test "the parts of a picture that don't move don't flicker" (pixel: u32, weight: Weight) {
  expect blend_pixel(pixel, pixel, weight) == pixel
}

test "a row agrees with the plain version" (pairs: List<(u32, u32)>, weight: Weight) {
  var out = List.filled(pairs.size, u32(0))
  blend(pairs.map(pair => pair.0), pairs.map(pair => pair.1), weight, edit out)
  expect out == pairs.map(pair => plain_blend(pair.0, pair.1, weight))
}

test "rows of every length up to several blocks agree with the plain version" {
  (size, weight) = (each(0..=6 * block_size), each(Weight(0), 1, 77, 255, 256))
  a = List.filled_by(size, i => u32.wrap(i + 1) *% 0x9e37_79b1)
  b = List.filled_by(size, i => u32.wrap(i + 1) *% 0x85eb_ca6b)
  var out = List.filled(size, u32(0))
  blend(a, b, weight, edit out)
  expect out == List.filled_by(size, i => plain_blend(a[i], b[i], weight))
}
