# Notes

## Open questions
- Should a budget of 1 be usable once there are strays? Its one cluster would have to merge them, which rule 9 forbids. So that change is refused with a reason, and 2 is the least.

## Rules that must always hold
1. Every item that I add is in exactly one cluster, strays included, however often the tree pools or coarsens or I change the budget, so the counts add up to the number accepted.
2. A cluster's centre and radius are those of its items, up to rounding. So the centres, weighted by count, average to the mean of my data.
3. I never get more clusters than the budget that's in force, counting the strays as one. Memory goes by that budget, and doesn't grow with the length of the stream.
4. A vector with the wrong length or a value that isn't finite is refused, and changes nothing. Every other vector is accepted.
5. No ordinary cluster's radius is above the threshold, and the threshold never falls. It only rises when room has to be made and pooling alone can't make it within my share. Room is only made when my item joins no cluster in a full budget, or the clusters don't fit my new budget.
6. Once I've added an item, `nearest` gives me the position in `clusters()` of the nearest ordinary centre, and its distance.
7. Every call ends, and no vector or change of budget makes one panic.
8. The strays never hold more than my share of the items, up to rounding in that product. With no share, there are none.
9. There's at most one cluster of strays, which is marked and comes last. It grows only by pooling: no item joins it directly, and no rebuild merges it.
10. Every item that I added is in exactly one group or set aside, so the counts add up and the weighted centres give my mean.
11. I never get more than k groups, an empty one, or one that holds strays. I only get fewer than k if every kept cluster's centre is within the reach of its group's, up to rounding.
12. Asking for groups never changes my summary or its later answers, and later adds and budgets never change a grouping.
13. A change of budget that's refused changes nothing. If the clusters fit the new budget, even exactly, only the budget changes.
14. Well separated groups stay apart, within the limits that README.md gives.
15. A program that uses the package as README.md shows can be released, with nothing edited in its copy.

## Other rules
- The budget is counted in clusters, which also limits the tree's nodes, and so its bytes.
- SPEC.md's "builder" is the package's author, so callers can't set the branching or the threshold's growth.
- A radius is the root mean square of the items' Euclidean distances from the centre. So some items lie outside it.
- Coarsening always frees a quarter of the budget, even if that merges far-apart groups. So 13 noisy groups don't stay apart in a budget of 16.
- For an item, pooling is tried first, and frees just as much, counting the strays as one cluster. If that would exceed the share of the items accepted, the new one included, nothing is pooled. So a budget of 1 never has strays.
- A budget that the clusters don't fit makes room at once, and leaves three quarters of the new budget in use, rounded up. It pools all that the share can take, even a single cluster, which frees no place if there were no strays.
- The smallest clusters are pooled first, and among equal counts the farthest from the largest ordinary cluster's centre. Other ties go by the tree's order once any new item is in it, so they're repeatable: the first of the largest is measured from, and the last of the equally far is pooled first.
- Two groups merge only if their joint radius is within the threshold and their centres are at most twice the threshold apart. So a large cluster can't swallow a far item.
- The search for a cluster to join isn't exhaustive. So two clusters may have the same centre, and a stream with fewer distinct vectors than the budget may still be coarsened. That blurs some of them if they number more than three quarters of it.
- Each coarsening raises the threshold, but only in its last digit if the old one is ample. So it doesn't creep up on a long, steady stream.
- If a vector has both the wrong length and a value that isn't finite, the length is what's reported.
- No finite value is too large. But a distance or a radius that rounds beyond the largest float is reported as infinite. If a merge needs one, the threshold stays infinite, and every later item joins a cluster. If the strays' radius becomes infinite it stays so, but the threshold isn't affected.
- "Up to rounding" covers the smallest floats. An item that would move a centre by less than the smallest float, 5e-324, doesn't move it. So the mean of values below about 1e-308 loses digits as the count grows.
- A grouping sets aside the strays and every cluster below the least count. The groups depend only on the other clusters, and not even on their order in `clusters()`.
- If the kept centres fall into at most k sets, each no wider than the reach and more than twice the reach from the others, those sets are the groups. So at a reach of 0, clusters with the same centre share a group even if k has room for both.
- Meeting the reach with few groups comes before being settled. So a cluster stays in a farther group if refining would break the reach, and the grouping says that it isn't settled.
- If the strays' radius is infinite, so is that of what's set aside.
- Groups are ordered by their reported counts and centres, so rounding in a centre can decide between equal counts.
