// Stores one small record for every pair of candidates, in a triangle of square tiles.

pub module
