# Notes

## Rules that must always hold
1. Every item that I add is in exactly one cluster, strays included, however often the tree pools or coarsens or I change the budget. In a grouping, it's in exactly one group or set aside. So the counts add up to the number accepted.
2. The centre and radius of a cluster, a group or what's set aside are those of its items, up to rounding. So the centres, weighted by count, average to the mean of my data.
3. I never get more clusters than the budget that's in force, counting the strays as one. Memory goes by that budget, and doesn't grow with the length of the stream.
4. A vector is refused if it has the wrong length or a value that isn't finite, and every other one is accepted. A vector or a budget that's refused changes nothing.
5. No ordinary cluster's radius is above the threshold, and the threshold never falls. It only rises when room has to be made and pooling alone can't make it within my share.
6. Room is only made when my item joins no cluster in a full budget, or the clusters don't fit my new budget. If they fit, even exactly, only the budget changes.
7. There's at most one cluster of strays, which is marked and comes last. It never holds more than my share of the items, up to rounding in that product, so with no share there are none. It grows only by pooling: no item joins it directly, and no rebuild merges it, so a budget of 1 is refused once there are strays.
8. Once I've added an item, `nearest` gives me the position in `clusters()` of the nearest ordinary centre, and its distance.
9. I never get more than `max_groups` groups, an empty one, or one that holds strays. I only get fewer if every kept cluster's centre is within the reach of its group's, up to rounding.
10. Asking for groups never changes my summary or its later answers, and later adds and budgets never change a grouping.
11. Well separated sites, the places where my data gathers, stay apart within the limits that README.md gives.
12. Every call ends, and no vector or change of budget makes one panic.
13. A program that uses the package as README.md shows can be released, with nothing edited in its copy.

## Other rules
- SPEC.md's "builder" is the package's author, so callers can't set the branching or the threshold's growth.
- Two clusters merge, or an item joins one, only if their joint radius is within the threshold and their centres are at most twice the threshold apart. So a large cluster can't swallow a far item.
- The search for a cluster to join isn't exhaustive. So two clusters may have the same centre, and a stream with fewer distinct vectors than the budget may still be coarsened. That blurs some of them if they number more than three quarters of it.
- Each coarsening raises the threshold, but only in its last digit if the old one is ample. So it doesn't creep up on a long, steady stream.
- When an item overfills the budget, it counts toward the share, and its own cluster may be pooled. In a budget of 1, nothing is ever pooled.
- A cut pools even a single cluster, which frees no place if there were no strays.
- Ties that README.md's order of pooling leaves open go by the tree's order once any new item is in it, so they're repeatable. The first of the largest clusters is measured from, and the last of the equally far is pooled first.
- If a vector has both the wrong length and a value that isn't finite, the length is what's reported.
- No finite value is too large. But a distance or a radius that rounds beyond the largest float is reported as infinite. If a merge needs one, the threshold stays infinite, and every later item joins a cluster. If the strays' radius becomes infinite it stays so, and so is that of what's set aside, but the threshold isn't affected.
- "Up to rounding" covers the smallest floats. An item that would move a centre by less than the smallest float, 5e-324, doesn't move it. So the mean of values below about 1e-308 loses digits as the count grows.
- The groups don't depend on the order of the kept clusters in `clusters()`.
- At a reach of 0, clusters with the same centre share a group, even if `max_groups` has room for both.
- Groups are ordered by their reported counts and centres, so rounding in a centre can decide between equal counts.
