# Speed
These times are for 10,000 candidates on one core of an Intel Xeon. Each is the median of eleven runs,
and runs often differ by a fifth or more. The record is an F32 and a u8 unless a row says otherwise,
so the triangle takes 245 MiB, of which the records are 238.

| Work | Time | Program in bench/ |
|-|-|-|
| `get` at random | 37 ns | main.stet |
| `find` | 5 ns | main.stet |
| `each_result`, for the candidates in order of position | 0.7 ns a record | main.stet |
| `each_result`, for the candidates in any other order | 3.3 ns a record | main.stet |
| `fill_missing` | 1 ns a missing pair | main.stet |
| `missing(10_000)`, and a `set` for each | 8 ns a pair | main.stet |
| `add` | 5 us | main.stet |
| `retire` | 6 us, or under 0.2 us while no result is missing | main.stet |
| `merge` | 110 us | main.stet |
| `compact` with 100 gaps, or with 5,000 | 3.5 ms, or 31 ms | main.stet |
| `merge_family` of 100, or of 5,000, with records of 4 bytes | 2 ms, or 100 ms | family.stet |
| `save` of every pair, apart from the disk | 85 ms | save_and_load.stet |
| `load` of every pair, from a file that was just written | 160 ms | save_and_load.stet |
| Ten copies of the 10 candidates who are left after a compaction, with records of 4 bytes | 1.4 ms | copies.stet |
| Ten design rounds | 2.6 s | campaign.stet |

`missing_count` only reads one number, and `skip_to` only writes one.

To repeat a row, build its program and run it, as in `stet build bench/main.stet -o tmp/bench` and
then `tmp/bench 10000`. The top of each file says what arguments it takes. No test holds the package
to these times, only to the looser limits in [README.md](../README.md#whats-only-tested).

The ten copies take 6 MiB. A save or a load takes under 2 MiB beyond the triangle. With records of 5
bytes the save has 256,350,048 bytes, or 6,375,048 with no results.

Walks are quickest while there are no gaps and no result is missing. To find a candidate's best
result, keep the other `Candidate` in your variable, as bench/campaign.stet does. Keeping only its
`number` compiles to slower code, which takes about twice as long.
