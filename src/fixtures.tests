// What the tests of several modules share.

import ./building { Building, Passage }

// outside -30s- hall(1) -40s- stairs(2) -50s- cellar(3)
//    \                          /
//     `--60s-- yard(4) --60s---'
pub const house: [Passage; 5] = [
  Passage { from: 0, to: 1, seconds: 30 },
  Passage { from: 1, to: 2, seconds: 40 },
  Passage { from: 2, to: 3, seconds: 50 },
  Passage { from: 0, to: 4, seconds: 60 },
  Passage { from: 4, to: 2, seconds: 60 },
]

pub fn open_house() -> Building { Building.new(5, house) }
