// What an encoder's lines show, for the tests that make their own samples.

import flywheel { Lines, lines_of }

const cycle: [Lines; 4] = [0b00, 0b10, 0b11, 0b01]

pub fn lines_for(count: Int) -> Lines { cycle[count.floor_mod(4)] }

// What the driver is given if line A is wired to B's pin, and B to A's.
pub fn swapped(lines: Lines) -> Lines { lines_of((lines & 0b01) != 0, (lines & 0b10) != 0) }
