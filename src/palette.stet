// The picture's colors.
pub const paper = "#ffffff"
pub const ink = "#1f2937"
pub const faint_ink = "#566173"
pub const line = "#7a8699"
pub const knot = "#27364f"

pub const cause_cloth = "#e4eefa"
pub const cause_trim = "#2f5d94"
pub const consequence_cloth = "#e3f3ee"
pub const consequence_trim = "#26705f"
