# Where the proofs stop
[README.md](../README.md#whats-proved) says what's proved. These are the limits of those proofs.

- The proofs are checked for a record of an F32 and a u8, and for the closures that proved.stet
  passes. Some are also checked for the demo's and the benchmarks'. To prove a rule for your own
  record or closure, put a claim on your function that calls the package.
- The value that either merge stores is only proved for a `combine` that edits nothing. One that
  counts its calls, for example, is only tested.
- The rules follow one triangle through its calls. An earlier save or copy has the candidates and the
  next number of its own time, so going back to it does bring back anyone who was retired since.
- They take each argument to be in range. A negative number for `find` or `skip_to`, or a `room_for`
  above 2^24, panics in your own code, so check a number that comes from outside.
- A claim can't name a closure's calls. So `each_result`, `each_missing`, `fill_missing` and `save`
  call `visit`, `compute` or `encode` through a one-line helper, and their claims are about that.
  proved.stet proves that a closure which records its calls gets just the helper's calls.
- A save and a load are only proved to agree in parts. The header's numbers and each seat read back
  from their bytes, the seats give the same candidates and no others, and a tile's mask and records
  give the same results. Packing the records, joining the parts and the checksums are only tested.
- They don't say that a candidate of another triangle with the same id is refused, and it may not be.
  The same goes for a copy that's restored without a skip.
- `stet add` still warns of about 80 unproved guards and three calls of `panic`, because it doesn't
  use the claims. Those guards stay in your program, and the proofs show that they don't fail.
  `stet prove deps` checks that again on your machine.
