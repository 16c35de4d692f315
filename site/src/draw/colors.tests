// The colors that several files' tests look for. They're worked out by hand, and not by the code
// that draws them.

pub type Rgb = (Int, Int, Int)

// These are hsl(282 70% 15%), hsl(250 70% 15%) and hsl(212 70% 15%).
pub const level_six_water: Rgb = (49, 11, 65)
pub const level_seven_water: Rgb = (20, 11, 65)
pub const level_eight_water: Rgb = (11, 36, 65)

// These are hsl(212 70% 82%) and hsl(34 70% 82%).
pub const founder_body: Rgb = (177, 207, 241)
pub const level_two_body: Rgb = (241, 213, 177)

pub const brass: Rgb = (227, 185, 100)
pub const nursery_cup: Rgb = (245, 143, 174)

// The cursor has one of these for each verdict.
pub const white: Rgb = (255, 255, 255)
pub const green: Rgb = (157, 255, 207)
pub const amber: Rgb = (255, 212, 121)
pub const red: Rgb = (255, 107, 122)
