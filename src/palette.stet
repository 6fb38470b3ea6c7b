// The map's colors. Missed lanes are hot and cleared ones cool, which needs no telling red from
// green.
import shading { Rgb, srgb }

pub const ground = srgb(0x12161f)
pub const label = srgb(0xc8d0dc)

// Evenly spaced, from nothing cleared to everything.
const ramp = [srgb(0xff2d46), srgb(0xff7a2f), srgb(0xffd84d), srgb(0x8fd6c0), srgb(0x2f6fc0)]

pub fn color_of(share: F64) -> Rgb {
  require 0 <= share <= 1

  position = share * F64(ramp.size - 1)
  below = position.to_int_clamped(0, ramp.size - 2)
  ramp[below].mix(ramp[below + 1], F32(position - F64(below)))
}
