// How well missing prints have to fit a gap. The page explains its predictions with these too.

// How far their steps may be from the usual one.
pub const tolerance_percent = 15

// The most prints that are predicted in one gap.
pub const max_missing = 8
