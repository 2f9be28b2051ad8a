// The scouts, as they really are.

import ./map/grid { Cell }

// The game chooses each scout's number, which only has to differ from the others on its side. If
// the library counted them out, a number would reveal how many scouts had been added unseen.
pub data ScoutId { side: u8, number: u32 }

pub data Scout { cell: Cell, sight_range: u8 }
