// Thresholds divide concentrations into bands, and each band has a color.
import shading { Rgb, srgb }

// Micrograms a cubic meter.
pub type Level = F64 where it > 0, "must be above 0"

// More bands than this couldn't be told apart by their colors.
const max_thresholds = 12

pub type Thresholds = List<Level>
  where 1 <= it.size <= max_thresholds and every i in 1..it.size { it[i - 1] < it[i] },
    "must be 1 to 12 numbers, each above the last"

// Band 0 is below the first threshold. A concentration that equals a threshold is in the band
// above.
pub fn band(thresholds: Thresholds, amount: F64) -> Int {
  claim 0 <= result <= thresholds.size
  claim if result > 0 and not amount.is_nan() { thresholds[result - 1] <= amount }
  claim if result < thresholds.size { amount < thresholds[result] }

  thresholds.find_where(threshold => amount < threshold) else thresholds.size
}

pub proof fn band_never_falls(thresholds: Thresholds, lower: F64, higher: F64) {
  require lower <= higher

  claim band(thresholds, lower) <= band(thresholds, higher)
}

const lowest_color = srgb(0xf6f9fb)

// Each of these is darker than the last, so the order survives a photocopier or color blindness.
const ramp = [
  srgb(0xffefa6),
  srgb(0xfed069),
  srgb(0xfb9f45),
  srgb(0xec6236),
  srgb(0xc22a42),
  srgb(0x7a1658),
]

pub fn color(thresholds: Thresholds, band: Int) -> Rgb {
  require 0 <= band <= thresholds.size

  if band == 0 { return lowest_color }
  if thresholds.size == 1 { return ramp[2] }

  // The other bands are spread evenly along the ramp.
  steps = thresholds.size - 1
  position = (band - 1) * (ramp.size - 1)
  between = F32(position % steps) / F32(steps)
  ramp[position / steps].mix(ramp[position.ceil_div(steps)], between)
}
