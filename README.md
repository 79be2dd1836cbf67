# Path of Narrow Hops

A UDP test relay that passes packets through imaginary hops, and judges how well the callers
discover what fits. SPEC.md has the brief.
