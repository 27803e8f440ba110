# The format of a save
Every number is unsigned and little-endian.

| Bytes | What |
|-|-|
| 8 | The signature: 0x89, `PAIRS`, CR, LF |
| 4 | The version: 1 if the label is 0, and otherwise 2 |
| 4 | The id |
| 8 | The size of a record |
| 8 | The next number, at most 2^56 |
| 4 | The number of positions, gaps included |
| 4 | The number of seats, from that up to 2^24. It's the most positions that the triangle has had. |
| 4 | The CRC-32 of those 40 bytes, as in gzip |
| 4, in version 2 only | The label, which isn't 0 |
| 12 for each seat | A slot in 4 bytes, and the number of the candidate at that position in 8, or 2^64 - 1 for nobody |
| 8 and more for each tile | A mask in 8 bytes, and then a record for each bit that's set, lowest bit first |
| 4 | The CRC-32 of everything above, apart from the first CRC |

A slot is a hidden part of a `Candidate`, which lets one that you hold work after a load. The slots
are the numbers below the number of seats, each once. Candidates' numbers are all different and
below the next number, and nobody sits beyond the positions.

A pair of positions, `low` below `high`, is in the tile with row `high / 8` and column `low / 8`.
The tiles come as (0, 0), (1, 0), (1, 1), (2, 0) and so on, with a row for every eight positions,
rounded up. The index of the pair's bit has the three bits of `high % 8` as its bits 5, 3 and 1, and
those of `low % 8` as 4, 2 and 0. A bit is set only for a pair of candidates that has a result.

The checksums catch accidents, but not someone who changes a save and works them out again.
