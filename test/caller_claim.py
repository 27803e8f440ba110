#!/usr/bin/env python3
# An outside program relies on one of the package's claims, for its own record. It then proves the
# package's code again, and can't lean on anything that only holds inside this project.
from outside import Program

source = """\
import lab/triangle { Candidate, Triangle }

fn tidy(edit pairs: Triangle<u16>) {
  claim every a: Candidate, b: Candidate { pairs.result_of(a, b) == (old pairs).result_of(a, b) }

  pairs.compact()
}

fn main() {
  var pairs = Triangle<u16>.new(0)
  all = List.filled_by(3, _ => pairs.add())
  pairs.retire(all[0])
  tidy(edit pairs)
}
"""

Program(source).stet("prove", "--thorough")
