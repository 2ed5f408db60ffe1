# Notes

## Open questions

- **Is a vendor's line allowance a ceiling or an entitlement?** `allowance` is a ceiling on its lines
  of names. An entitlement is written as a `min_lines` promise. Headings and cards count toward
  neither.
- **Which promise gives way when two can't both be kept?** The one that's listed later.
- **May a promise of order move a whole role or department?** It does, since a contract outranks the
  running order. It never splits one, and never gives someone a card.
- **Does a promise that compares two people guarantee the other one a credit?** It does, since
  otherwise it could be kept by leaving them out.
- **What is the reading limit measured in?** Pixels a second.
- **Which policy awards the remaining lines?** The spec names none, so the coordinator chooses one of
  two.

## Rules that must always hold

1. The credits never run past their allotted whole frames.
2. The roll never scrolls faster than the reading limit.
3. Every contractual promise is kept, or else reported as a conflict.
4. Everyone who was submitted is in the credits or on the omissions list, and never on both.
5. No vendor gets more lines than its allowance, and no department gets a column layout that it
   doesn't permit. A promised line alone is allowed in any layout.
6. Nobody is left out while there's room for them.

## Other rules

- Someone whose promise is in conflict is still offered a plain credit, ahead of the policy.
- A promise never stretches an allowance. It's a conflict instead.
- A promise that had to give way is tried again when a later one clears the way for it.
- Promised lines are filled by weeks. If the role headings for that don't fit, they're filled from as
  few roles as possible. Names are never spread over fewer columns just to reach the number.
- Someone who doesn't fit is passed over, and someone with fewer weeks in another role may then take
  a space in an open line.
- A tie in weeks goes to the person who's listed first, and a tie between sections to the section
  that's listed first.
- Cards are in the order of their promises. Someone with a card isn't repeated in the roll, and two
  card promises to one person give one card of the longer length.
- Roles are in order of first appearance and names are as listed, but lines alone head their role.
- A role or a section that has nobody in the roll gets no heading.
- The roll moves at the slowest whole number of pixels a frame that ends in time. Spare frames aren't
  filled, so the credits can end early.
- Ids, sections and roles are compared exactly, after spaces around a CSV cell are trimmed.
- Timecodes are non-drop-frame, so 23.976 frames a second is counted as 24.
