# Notes

## Rules that must always hold

1. The credits never run past their allotted whole frames, with their notices counted.
2. The roll never scrolls faster than the reading limit.
3. Every contractual promise is kept, or else reported as a conflict.
4. Everyone who was submitted is in the credits or on the omissions list, and never on both.
5. No vendor gets more lines than its allowance, even to keep a promise, and no department gets a
   column layout that it doesn't permit. A promised line alone is allowed in any layout.
6. Nobody is left out while there's room for them beside the notices. That includes an empty space
   in their role that they could take without breaking a kept promise.
7. No promise is reported as a conflict for want of a line that filling empty spaces would save.
8. Neither filling a space nor meeting part of a promise ever breaks a kept promise, an allowance or
   the running time.
9. Only people who were submitted are shown, once each, and under their own section and role.
10. Everyone named in a conflicting promise is offered a credit ahead of the policy.
11. The policy gives nobody room that a section needed, and could have used, toward its promised
    lines.
12. Nobody is passed over for a promised line in favor of someone with fewer weeks, if the accepted
    promises could still all be kept with them.
13. Every opening card, closing card and block is shown once, whole and in its place, or else the
    plan is refused.
14. A logo is shown once if its section has a line of names in the roll, and is otherwise reported.
15. The roll never shows the same heading twice running.
16. A heading or a logo that isn't shown takes no room.
17. Every person's row is credited or listed as left out, or else the file is refused. The one limit
    is that four or more stray quotes can hide a row, if some of them pair up within a line.

## Other rules

### Promises

- A promise that can only be kept with the help of later cards is kept with them, ahead of the
  promises that are listed in between. One that had to give way is tried again at the end.
- A promise that doesn't fit beside the compulsory notices is a conflict for want of time.
- After the kept promises, room goes to the plain credits for conflicts, and then to the promises of
  lines that are in conflict. Each kind of offer goes in the order of its promises. Such a section's
  people are offered credits until it has its lines or all have had their turn.
- Among kept promises of lines, the earliest chooses first. Until its section has the lines, each of
  its people in turn gets a credit, unless the accepted promises could then no longer all be kept,
  with their remaining lines filled under as few headings as possible.
- Promised lines that filling spaces saves go to more of the section's people. Only if their role
  headings don't fit is a name passed over for a space, so that its line keeps the promise.

### Who gets a seat

- Someone who doesn't fit is passed over, and someone with fewer weeks in another role may then take
  a space in an open line.
- A tie in weeks goes to the person who's listed first, and a tie between sections to the section
  that's listed first.
- Headings, cards and notices count toward no allowance or promise of lines. Notices also count
  toward no share of the policy and no number credited.
- A section's first line, promised or not, needs room for all of its logos as well as its headings.

### Order

- Cards are in the order of their promises. Someone with a card isn't repeated in the roll, and two
  card promises to one person give one card of the longer length.
- Roles are in order of first appearance, and never share a line. Names are as listed, but lines
  alone head their role unless a promise puts someone ahead of them.
- A promise of order may move a whole role or department. It never splits one, never gives someone a
  card, and ignores notices. Those that move ahead of the same one keep their own order as far as
  they can.
- Names move up into the spaces ahead of a line alone in the order that they'd otherwise be read, in
  every layout and however much room there is. Anyone who has a line alone is passed over.
- A section's logos and blocks move with it. A block whose section has nobody in the roll stands
  where that section would have been. No promise moves such a section, so it stays behind every
  section that's listed ahead of it.

### Headings

- A role or a section that has nobody in the roll gets no heading.
- A role with its section's name goes without a heading even behind other roles, if their people all
  have cards or are left out. So the first line ahead of its names needs room for two role headings:
  its own, and the one that it brings back.

### Timing

- The roll moves at the slowest whole number of pixels a frame that lets the closing cards end in
  time, even if it has only blocks. They follow it with no pause, or the earlier cards if there's no
  roll. Spare frames aren't filled, so the credits can end early.
- Timecodes are non-drop-frame, so 23.976 frames a second is counted as 24.

### The files

- Ids, sections, roles and titles are compared exactly, once they've been read as README.md says.
  White space in the plan counts, and no two notices share a title, whatever their kinds.
- A row of the people whose cells are all blank is skipped, quoted or not and however many they are,
  even above the header.
- The control characters that are refused include U+0080 to U+009F. The marks that README.md lists
  get the same message. Trimming comes first, a byte-order mark may begin the people's file, and an
  unused column may hold any of them.
