// How much each bit that was heard counts for.

pub type Weight = u8 where it <= 7

pub const plain_weight: Weight = 4
