// The colors that tell a player what a spot offers. The land and the guide's legend share them.

pub const deep_soil: Literal = "#74a851"
pub const thin_soil: Literal = "#b4b27a"
pub const rock: Literal = "#9d9a94"
pub const water: Literal = "#4a9abb"

// Shade is a tint over whatever lies beneath. Deep shade has both of these.
pub const half_shade_tint: Literal = "#12383c47"
pub const deep_shade_tint: Literal = "#0b262f59"

// This is about how deep soil looks under those tints.
pub const in_half_shade: Literal = "#55854a"
pub const in_deep_shade: Literal = "#3b6441"
