# Notes

## Open questions
- **Should coarsening keep far-apart groups even if that frees less room?** Here it always frees a quarter of the budget, so 13 noisy groups don't stay apart in a budget of 16. It could stop early where the next merge costs far more, but then it would rebuild more often.
- **Should wild readings be able to push ordinary clusters together?** Here each keeps a cluster, so with a budget of 8, six of them can merge a machine's three states into one for good. The BIRCH paper sets outliers aside, but SPEC.md puts every item in a cluster.
- **Does "up to rounding" cover the very smallest floats?** Here it does, so 1,000 zeros and then two million readings of 5e-322 have a centre of 0. A wider exponent in each centre would mend that, and cost memory and time for all data.
- **What is the budget counted in?** SPEC.md says "a budget on the tree's size". Here it's a number of clusters, which also limits the tree's nodes, and so its bytes.
- **Who is "the builder"** that chooses branching and threshold growth? Here it's the package's author, so callers can't set them.
- **What is a radius?** Here it's BIRCH's: the root mean square of the items' Euclidean distances from the centre. So some items lie outside it.

## Rules that must always hold
1. Every item that I add is in exactly one cluster, however often the tree coarsens, so the counts add up to the number accepted.
2. A cluster's centre and radius are those of its items, up to rounding. So the centres, weighted by count, average to the mean of my data.
3. I never get more clusters than my budget, and memory doesn't grow with the length of the stream.
4. A vector with the wrong length or a value that isn't finite is refused, and changes nothing. Every other vector is accepted.
5. No cluster's radius is above the threshold, and the threshold only rises when the tree is full and my item joins no cluster.
6. `nearest` gives me the position in `clusters()` of the nearest centre, and its distance.
7. Every call ends, and no vector makes one panic.

## Other rules
- Two groups merge only if their joint radius is within the threshold and their centres are at most twice the threshold apart. So a large cluster can't swallow a far item.
- The search for a cluster to join isn't exhaustive. So two clusters may have the same centre, and a stream with fewer distinct vectors than the budget may still be coarsened. That blurs some of them if they number more than three quarters of it.
- Each coarsening raises the threshold, but only in its last digit if the old one is ample. So it doesn't creep up on a long, steady stream.
- If a vector has both the wrong length and a value that isn't finite, the length is what's reported.
- No finite value is too large. But a distance or a radius that rounds beyond the largest float is reported as infinite. If a merge needs one, the threshold stays infinite, and every later item joins a cluster.
- An item that would move a centre by less than the smallest float, 5e-324, doesn't move it. So the mean of values below about 1e-308 loses digits as the count grows.
