// The picture's colors.
pub const paper = "#ffffff"
pub const ink = "#1f2937"
pub const faint_ink = "#566173"
pub const line = "#7a8699"
pub const knot = "#27364f"

pub const cause_cloth = "#e4eefa"
pub const cause_trim = "#2f5d94"
pub const consequence_cloth = "#eeeaf7"
pub const consequence_trim = "#5b4a96"

// Red is kept for flags.
pub const alarm = "#c0262d"

// Each tag also has its service's name, so it's still clear in gray, or once the colors repeat.
const service_colors: List<Text> = [
  "#ffdd75", "#b4dcff", "#dcc8fb", "#c3ea9e", "#ffc9a1", "#a5ebe0", "#f9c4e6", "#d9d9d2",
]

pub fn of_service(id: Size) -> Str { service_colors[id % service_colors.size] }
