# Notes

## Open questions

- Should more cells of several lines be refused? The one rule in README.md stops any two stray
  quotes in the people's rows, but more can pair up within a line. With three unused columns at the
  end, and `",","` for three dittos on both Bob's row and Cy's, Cy's row is read as a note with too
  few commas to be refused. That's against rule 17, but the ticket says that such notes are
  accepted, so they are.

## Rules that must always hold

1. The credits never run past their allotted whole frames, with their notices counted.
2. The roll never scrolls faster than the reading limit.
3. Every contractual promise is kept, or else reported as a conflict.
4. Everyone who was submitted is in the credits or on the omissions list, and never on both.
5. No vendor gets more lines than its allowance, and no department gets a column layout that it
   doesn't permit. A promised line alone is allowed in any layout.
6. Nobody is left out while there's room for them beside the notices. That includes an empty space
   in their role that they could take without breaking a kept promise.
7. No promise is reported as a conflict for want of a line that filling empty spaces would save.
8. Filling a space never breaks a kept promise, an allowance or the running time.
9. Only people who were submitted are shown, once each, and under their own section and role.
10. Meeting part of a promise never breaks a kept promise, an allowance or the running time.
11. The policy gives nobody room that a section needed, and could have used, toward its promised
    lines.
12. Nobody is passed over for a promised line in favor of someone with fewer weeks, if the accepted
    promises could still all be kept with them.
13. Every opening card, closing card and block is shown once, whole and in its place, or else the
    plan is refused.
14. A logo is shown once if its section has a line of names in the roll, and is otherwise reported.
15. The roll never shows the same heading twice running.
16. A heading that isn't shown takes no room.
17. Every person's row is credited or listed as left out, or else the file is refused.
18. Everyone named in a conflicting promise is offered a credit ahead of the policy.

## Other rules

- A vendor's `allowance` is a ceiling on its lines of names. An entitlement is written as a
  `min_lines` promise. Headings, cards and notices count toward neither.
- When two promises can't both be kept, the one that's listed later gives way.
- A promise of order may move a whole role or department. It never splits one, and never gives
  someone a card. Those that move ahead of the same one keep their own order as far as they can.
- A promise that compares two people guarantees both of them a credit.
- The reading limit is in pixels a second.
- The coordinator chooses which of the two policies awards the remaining lines.
- Empty spaces in a shared line that's ahead of a line alone go to the role's later credited names,
  in the order that they'd otherwise be read, in every layout and however much room there is. Anyone
  who has a line alone, or who couldn't stand there without breaking a kept promise, is passed over.
- Such a space counts as room for promises and for seats, and the policy still decides who's
  credited. Filling it never reorders lines alone, and roles never share a line.
- Someone whose promise is in conflict is still offered a plain credit, ahead of the policy. After
  all of those, so is the `other` of each comparison that's in conflict. Both kinds of offer go in
  the order of their promises, and anyone who doesn't fit is passed over.
- When a promise of lines is in conflict, its section's people are offered credits, longest-serving
  first, until it has those lines or all have had their turn. That comes after kept promises and
  those plain credits, and ahead of the policy. Several such sections go in the order of their
  promises.
- A promise never stretches an allowance. It's a conflict instead.
- A promise that can only be kept with the help of later cards is kept with them, ahead of the
  promises that are listed in between. One that had to give way is tried again at the end.
- Promised lines go by weeks as far as the time allows, and the earliest promise chooses first.
  Until the section has its lines, each of its people in turn gets a credit, unless the accepted
  promises could then no longer all be kept, with their remaining lines filled under as few headings as
  possible.
- Promised lines that filling spaces saves go to more of the section's people. Only if their role
  headings don't fit is a name passed over for a space, so that its line keeps the promise.
- Someone who doesn't fit is passed over, and someone with fewer weeks in another role may then take
  a space in an open line.
- A tie in weeks goes to the person who's listed first, and a tie between sections to the section
  that's listed first.
- Cards are in the order of their promises. Someone with a card isn't repeated in the roll, and two
  card promises to one person give one card of the longer length.
- Roles are in order of first appearance and names are as listed, but lines alone head their role
  unless a promise puts someone ahead of them.
- A role or a section that has nobody in the roll gets no heading.
- A role that has exactly its own section's name gets no heading if its names are the section's
  first in the roll. Roles ahead of it don't count if their people all have cards or are left out.
  Below another role's names its heading stays and takes its room, and the role doesn't move.
- So the first line ahead of such a role's names needs room for two role headings: its own, and the
  one that it brings back.
- Opening cards, closing cards and blocks take their time ahead of every promise. A promise that
  doesn't fit beside them is a conflict for want of time.
- A section's first line, promised or not, needs room for all of its logos as well as its headings.
  A solo card brings no logo, and a logo that isn't shown takes no room.
- Notices count toward no share of the policy and no number credited, and a promise of order ignores
  them.
- Notices of one kind in one place keep their listed order. A section's logos come ahead of its
  blocks, and both move with it.
- A block whose section has nobody in the roll stands where that section would have been. No promise
  moves such a section, so it stays behind every section that's listed ahead of it.
- The roll moves at the slowest whole number of pixels a frame that lets the closing cards end in
  time, even if it has only blocks. They follow it with no pause, or the earlier cards if there's no
  roll. Spare frames aren't filled, so the credits can end early.
- Ids, sections, roles and titles are compared exactly, after every kind of Unicode white space
  around a CSV cell is trimmed, and sections and roles are composed. Nothing in the plan is trimmed.
  No two notices share a title, whatever their kinds.
- A row of the people whose cells are all blank is skipped, quoted or not and however many they are,
  even above the header.
- The control characters that are refused include U+0080 to U+009F. The marks that README.md lists
  get the same message. Trimming comes first, a byte-order mark may begin the people's file, and an
  unused column may hold any of them.
- Timecodes are non-drop-frame, so 23.976 frames a second is counted as 24.
