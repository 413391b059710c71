# Notes

## Open questions about the spec
The spec is a brief, so these were decided here. The owner may want them otherwise.

- **What is "balanced"?** For every background measure, the paired groups' averages are at most 0.1
  standard deviations apart, and neither group's variance in a number is over twice the other's.
  The standard deviation is the paired children's own, so that a stray value in an unpaired child
  can't hide a gap.
- **How few pairs are "too few"?** Fewer than 30, unless the user chooses another number. No share
  of the participants has to be paired, so the report says how many the estimate speaks for.
- **What if an outcome is blank?** Leaving that child out beforehand would let outcomes choose the
  pairs. So the child is paired as usual, the pair is left out of the estimate, and the pairs that
  are left have to be enough, and balanced, too.

## Rules that must always hold
1. No child appears in two pairs.
2. A pair is one participant and one close nonparticipant from the same school.
3. Every participant is either paired or counted as unmatched, and never both.
4. Outcomes never influence who is paired with whom, even through the order of the rows.
5. If any background measure is out of balance, or too few pairs remain, nothing about the
   outcomes' values is shown.
6. The matching is tightened until it's balanced or too few pairs remain, and no further.
7. A difference is never shown without how much hidden bias could explain it away.
