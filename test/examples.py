#!/usr/bin/env python3
# Builds and releases README.md's short examples as outside programs. Each has to print what its
# comments say. restart.py runs the long one.
from outside import Example, Program

outputs = {
    "A first program": "2 pairs lack a result\n0.75\n",
    "Merging a family": "132\n",
    "A triangle for each target": "candidate 0 belongs to another triangle\n",
    "Going back to a snapshot": "2\ncandidate 1 has been retired\n",
}

for heading, output in outputs.items():
    example = Example(heading)
    assert example.output == output, f"the comments under {heading} say:\n{example.output}"
    Program(example.source, example.limits).check_output(output)
