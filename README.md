# triangle

A package that stores one small record for every pair of candidates, in a tiled triangle.
