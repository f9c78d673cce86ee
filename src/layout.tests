// Where things are in a record's files, for the tests that damage them. These are spelled out, and
// not taken from the code, so that a change of format fails those tests.

pub const sector_size = 512

// In the log
pub const tip_size = 32
pub const tips = [0, 4096]
pub const tip_pairs = [(tips[0], tips[1]), (tips[1], tips[0])]  // one copy, and then the other
pub const doubt_marks = [32, 4128]                              // one after each copy of the tip
pub const first_entry = 8192
pub const header_size = 64

// In the counts, where the checkpoint and the reach are each as large as a tip
pub const checkpoint = 0
pub const reach = 512
pub const page_size = 1024

pub fn page(number: Int) -> Int { page_size * (number + 1) }
