// What C passes in has machine types, in which every value is allowed. A number that broke a
// narrower type would stop the call and lose the board, so bad ones are refused by the code
// instead.

// A time on the simulator's clock, or a length of time.
pub type Seconds = u32

pub type Bar = u16

// The number on a person's tally, which the caller chooses.
pub type Tally = u32

// A team's number, which the caller chooses.
pub type TeamId = u32

// A checkpoint's number in the building's plan.
pub type Place = u32

// A passage's position in the building's plan.
pub type PassageId = u32
