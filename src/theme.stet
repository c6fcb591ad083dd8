// The pens and lettering that the parts of the picture share.
import shading { srgb }
import ./lettering { Style }
import ./pen { Pen }

const ink = srgb(0x14181f)
const soft_ink = srgb(0x3c4450)

pub const heading = Style { size: 16, pen: Pen { color: ink, width: 2.4 } }
pub const body = Style { size: 11, pen: Pen { color: ink, width: 1.5 } }

pub const rule = Pen { color: soft_ink, width: 1 }
pub const threshold = Pen { color: srgb(0x3d2018), width: 1 }
