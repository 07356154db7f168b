# Notes

## Open questions
- **What is the budget counted in?** SPEC.md says "a budget on the tree's size". Here it's a number of clusters, which also limits the tree's nodes, and so its bytes.
- **Who is "the builder"** that chooses branching and threshold growth? Here it's the package's author, so callers can't set them.
- **What is a radius?** Here it's BIRCH's: the root mean square of the items' Euclidean distances from the centre. So some items lie outside it.

## Rules that must always hold
1. Every item that I add is in exactly one cluster, however often the tree coarsens, so the counts add up to the number accepted.
2. A cluster's centre and radius are those of its items, up to rounding. So the centres, weighted by count, average to the mean of my data.
3. I never get more clusters than my budget, and memory doesn't grow with the length of the stream.
4. A vector with the wrong length or a value that isn't finite is refused, and changes nothing. Every other vector is accepted.
5. No cluster's radius is above the threshold, and the threshold only rises when the tree is full.
