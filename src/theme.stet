// The pens and lettering that the parts of the picture share.
import shading { srgb, white }
import ./lettering { Style }
import ./pen { Pen }

const ink = srgb(0x14181f)
const soft_ink = srgb(0x3c4450)

pub const title = Style { size: 22, pen: Pen { color: ink, width: 3.1 } }
pub const heading = Style { size: 16, pen: Pen { color: ink, width: 2.4 } }
pub const body = Style { size: 11, pen: Pen { color: ink, width: 1.5 } }
pub const note = Style { size: 10, pen: Pen { color: soft_ink, width: 1.4 } }
pub const number = Style { size: 10, pen: Pen { color: ink, width: 1.5 } }

// A warning is lettered in bold white, on a red banner.
pub const warning = Style { size: 13, pen: Pen { color: white, width: 1.7 } }
pub const banner = srgb(0xb3141c)

// In the table of places, so is an amount that's over its limit.
pub const over_limit = Style { size: 11, pen: Pen { color: white, width: 1.7 } }
pub const stripe = srgb(0xe9edf2)

pub const rule = Pen { color: soft_ink, width: 1 }
pub const arrow = Pen { color: ink, width: 2 }
pub const dot = Pen { color: ink, width: 5 }
pub const threshold = Pen { color: srgb(0x3d2018), width: 1 }
pub const limit = Pen { color: srgb(0x0b57d0), width: 2.8 }
