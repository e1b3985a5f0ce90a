// Blends pixels of four 8-bit channels, in any order, several channels to each multiplication.

pub module

// The second pixel's share of a blend, in 256ths.
pub type Weight = u32 where it <= 256

const even_channels: u32 = 0x00ff_00ff

// Rounds each channel to the nearest value. Channels are blended as they're stored, with no gamma
// correction.
pub inline fn blend_pixel(a: u32, b: u32, weight: Weight) -> u32 {
  claim channel(result, 0) == weighted_sum(channel(a, 0), channel(b, 0), weight) / 256
  claim channel(result, 1) == weighted_sum(channel(a, 1), channel(b, 1), weight) / 256
  claim channel(result, 2) == weighted_sum(channel(a, 2), channel(b, 2), weight) / 256
  claim channel(result, 3) == weighted_sum(channel(a, 3), channel(b, 3), weight) / 256

  even = weighted_sums(a, b, weight)
  odd = weighted_sums(a >> 8, b >> 8, weight)
  high_bytes(even, odd)
}

// Blends channels 0 and 2, in the two halves of a word. A half's sum is at most 255 * 256 + 128, so
// it never carries out of its 16 bits.
inline fn weighted_sums(a: u32, b: u32, weight: Weight) -> u32 {
  claim result % 0x1_0000 == weighted_sum(channel(a, 0), channel(b, 0), weight)
  claim result / 0x1_0000 == weighted_sum(channel(a, 2), channel(b, 2), weight)

  // A masked word is the sum of its two channels, so multiplying it multiplies both.
  prove (a & even_channels) == channel(a, 0) + 0x1_0000 * channel(a, 2) by bits
  prove (b & even_channels) == channel(b, 0) + 0x1_0000 * channel(b, 2) by bits

  // The whole sum fits too. The wrapping operators only save the checks.
  (a & even_channels) *% (256 - weight) +% (b & even_channels) *% weight +% 0x0080_0080
}

// Divides the four sums by 256, and packs them into a pixel.
inline fn high_bytes(even: u32, odd: u32) -> u32 {
  claim channel(result, 0) == even % 0x1_0000 / 256 and channel(result, 2) == even / 0x1_0000 / 256
  claim channel(result, 1) == odd % 0x1_0000 / 256 and channel(result, 3) == odd / 0x1_0000 / 256

  ((even >> 8) & even_channels) | (odd & ~even_channels)
}

spec fn channel(pixel: u32, n: Int) -> Int { (pixel >> (8 * n)) & 0xff }

spec fn weighted_sum(a: Int, b: Int, weight: Int) -> Int { a * (256 - weight) + b * weight + 128 }

// The pixels in one vector of AVX-512, or two of AVX2.
const block_size = 16

// Blends two pictures, or two rows, of the same size as `out`.
pub simd fn blend(a: [u32], b: [u32], weight: Weight, edit out: [u32]) {
  require a.size == out.size, b.size == out.size
  claim every i in 0..out.size { out[i] == blend_pixel(a[i], b[i], weight) }
  claim never allocates

  var at: Size = 0
  while at + block_size <= out.size {
    invariant every i in 0..at { out[i] == blend_pixel(a[i], b[i], weight) }

    block = blend_block(block_at(a, at), block_at(b, at), weight)
    out[at..at + block_size].copy_from(block)
    at += block_size
  }

  for i in at..out.size { out[i] = blend_pixel(a[i], b[i], weight) }
}

type Block = [u32; block_size]
type Channels = [u8; 4 * block_size]

inline fn block_at(pixels: [u32], at: Size) -> Block {
  require at + block_size <= pixels.size
  claim every k in 0..block_size { result[k] == pixels[at + k] }

  var block = [u32(0); block_size]
  for k in 0..block_size { block[k] = pixels[at + k] }
  block
}

// Each channel gets a 16-bit lane of its own, so this needs none of blend_pixel's masks.
inline fn blend_block(a: Block, b: Block, weight: Weight) -> Block {
  claim every k in 0..block_size { result[k] == blend_pixel(a[k], b[k], weight) }

  (from, to) = (channels(a), channels(b))
  var mixed: Channels = [0; 4 * block_size], block = [u32(0); block_size]
  for k in 0..4 * block_size { mixed[k] = blend_channel(from[k], to[k], weight) }
  for k in 0..block_size {
    invariant every j in 0..k { block[j] == blend_pixel(a[j], b[j], weight) }

    block[k] = mixed.load_le32(4 * k)
    proof is_sum_of_channels(blend_pixel(a[k], b[k], weight))
  }

  block
}

proof fn is_sum_of_channels(pixel: u32) {
  claim pixel
    == channel(pixel, 0)
      + 0x100 * channel(pixel, 1)
      + 0x1_0000 * channel(pixel, 2)
      + 0x100_0000 * channel(pixel, 3) by bits
}

inline fn channels(block: Block) -> Channels {
  claim every k in 0..4 * block_size { result[k] == channel(block[k / 4], k % 4) }

  var bytes: Channels = [0; 4 * block_size]
  for k in 0..4 * block_size { bytes[k] = u8.wrap(block[k / 4] >> (8 * (k % 4))) }
  bytes
}

inline fn blend_channel(a: u8, b: u8, weight: Weight) -> u8 {
  claim result == weighted_sum(a, b, weight) / 256

  u8((u16(a) * u16(256 - weight) + u16(b) * u16(weight) + 128) >> 8)
}
