// The picture's colours. Those for coverage are Okabe and Ito's, which colour-blind people can
// tell apart.
import shading { Rgb, srgb }
import ./coverage { Coverage }

pub const page = srgb(0x0f1419)
pub const laminate = srgb(0x1b252d)
pub const ink = srgb(0xf2f5f7)

pub table Grade | hex: u32 | title: Str {
  both          | 0x009e73 | "Covered for shorts and opens"
  shorts_only   | 0x56b4e9 | "Shorts only"
  opens_only    | 0xf0e442 | "Opens only"
  neither       | 0xd55e00 | "Neither"
}

pub fn grade(coverage: Coverage) -> Grade {
  claim (result is :both | :shorts_only) == coverage.is_short_covered()
  claim (result is :both | :opens_only) == coverage.is_open_covered()

  match (coverage.is_short_covered(), coverage.is_open_covered()) {
    (true, true) => :both
    (true, false) => :shorts_only
    (false, true) => :opens_only
    (false, false) => :neither
  }
}

pub fn Grade.pad_colour(self) -> Rgb { srgb(@hex) }

// A trace is dimmer than a pad, as if it were under the solder mask.
pub fn Grade.trace_colour(self) -> Rgb { @pad_colour().mix(laminate, 0.45) }

const route_start = srgb(0xffffff)
const route_end = srgb(0xe060ff)

// The route's colour changes as its progress goes from 0 to 1.
pub fn route_colour(progress: F64) -> Rgb {
  // Colours blend in linear light, where white would take up most of the way.
  route_start.mix(route_end, F32(progress.sqrt()))
}

pub fn css(colour: Rgb) -> Text {
  [red, green, blue, _] = colour.opaque().to_packed().le_bytes()
  "#{red.hex(2)}{green.hex(2)}{blue.hex(2)}"
}

expect css(Grade.neither.pad_colour()) == "#d55e00"
