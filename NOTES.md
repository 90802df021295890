# Notes

## Open questions
SPEC.md leaves these open. Each has the answer that the program gives today.

- **Whose area does a reserve carry?** That of the sampled village it stands for. If it carried its
  own, missing a large village would shrink the planted area, and could make a district final
  without one more return.
- **What is "planted area"?** That of a group's sampled villages: the acres in each one's sowing
  report, or until there is one, the acres that the statistician listed. So silence never shrinks it.
- **When is a harvest missed?** When field staff or a supervisor say so. A return that's only late
  calls up no reserve, since the measurement may be on its way.
- **What if a replaced village sends a result after all?** It's kept, and never counts. Otherwise
  someone could choose between two results after seeing both.
- **Does a group where nothing was sown meet its threshold?** Yes, as it has nothing to measure. But
  a district is never final unless some of its area has a return.
- **How is the estimate worked out?** A group's yield is the mean of its counted returns, weighted
  by acres. The district's is the mean of those yields, weighted by each group's planted acres. A
  group with no return is left out, so a provisional estimate may speak for only part of a district.

## Rules that must always hold
1. A reserve replaces one village from its own sampling group, and the two never both count.
2. A district is final only when every group meets its coverage threshold.
3. An edition never changes once it's issued.
4. A return that counts, and comes after the round has closed, creates a revision.
5. The chase list has every return that's still owed, with those that close most of the gap first.
6. A return is marked late only once its reporting window has run out.
7. Only statisticians set windows and thresholds, and only a district's own staff report for it.

## Other rules
