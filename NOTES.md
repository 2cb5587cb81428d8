# Notes

## Open questions
SPEC.md is silent on these. Each says what the service does until the owner decides.

- **Do the mill's meters show moisture content or regain?** A reading is taken as content: water as a share of the weight without packaging. Regain, which is water as a share of the dry fiber, has to be converted first: content = 100 × regain / (100 + regain).
- **Does waste use up the allowance?** No. Waste that a clerk has weighed is accounted for, and only fiber that never came back is a loss.
- **What if more dry weight comes back than went out,** as when yarn takes up dye? It's shown as a surplus, apart from the grams returned. A job is settled as a whole, so its surplus offsets its later dispatches, but never another job's.
- **Can yarn go straight from one workshop to the next?** Only if a clerk weighs it: as a return on one job, and a dispatch on the other.

## Rules that must always hold
1. Every dry gram that we sent is returned, still held, recorded as waste or lost.
2. A workshop never pays for a weight change that moisture explains.
3. A workshop pays only when a job closes, only for yarn that it held, and only for the loss beyond the allowance.
4. What comes back is set against the job's oldest dispatch first.
5. A workshop sees nothing of another's, and can't clear yarn from its account on its own word.
6. Once a month is over, its statement doesn't change.
