# Reviews

## 2027-01-07, at 68d0df0

One small bug, in reading the people. None was found in how the credits are shared or timed.

Tried, through the built command:

- 260,000 small random productions, with every kind of promise and notice, and roles named after
  their sections. None panicked. 180,000 were checked for wrong gaps, people left out beside a space
  or with time to spare, and conflicts that another run could keep. Some conflicts could be kept,
  and those that I read come under README.md's Limits. The other 80,000 were checked for a conflict
  that a choice of later cards would keep.
- 80,000 plans that promise lines, against an exhaustive search for the least frames that keep them.
- About 70 odd files (encodings, line ends, quotes, numbers, unknown fields, cut short, doubled),
  a pipe and a full disk.
- Size. 100,000 names with no promises take 0.7 s. Many conflicts are slow (question 7).

Cases have a reading limit of 96 pixels a second and the defaults, unless they say otherwise. Numbers
after names are weeks.

### Bug

**White space around a quoted cell isn't trimmed, and the file is refused.** The plan is
`{"timing": {"frames": 400, "max_pixels_per_second": 96}, "sections": [{"name": "Story"}]}`, and the
people are:

    id,name,section,role,weeks
    a, "Ann Lee, ACE", Story, Editor, 9

"Ann Lee, ACE" should be credited, since README.md and NOTES.md say that white space of any kind
around a cell is trimmed. The row `a, Ann Lee, Story, Editor, 9` is accepted, and a name with a comma
has to be quoted. The command exits with 2, and asks for quotes that are there already: "an unquoted
cell contains a quote, on line 2 (put the whole cell in quotes, and double any quote inside it)". A
space after the closing quote is refused too, as is U+00A0 before the opening one.

### For the owner to decide

Each of these follows the written rules, but could hurt someone.

1. **Two stray quotes can hide a person.** Add a `note` column, and type a bare `"` for "ditto" as
   the note of Bob and of Cy on the next row. That's valid CSV for one note of two lines, so Cy is
   neither credited nor listed as left out, and the command exits with 0. A spreadsheet's export
   doesn't do this. Should a line break in an unused column get a warning?
2. **The reading limit is rounded down to whole pixels a frame.** With 1,400 names in 10,080 frames
   (25 sections of six roles, up to three columns), a limit of 72 credits everyone. A limit of 71
   leaves out 512, as many as 48 does. The report shows the top speed only in pixels a frame. Should
   it say how much of the limit went unused?
3. **A promise of lines to a section with no people counts as kept.** Promise Lantern eight lines,
   and leave its crew out of the file. There's no conflict, and the command exits with 0. Should a
   missing crew list be flagged?
4. **The order of two rows can cost a promise.** In 322 frames, Thanks has the Consultant Xi and
   then Vi, whose role is Thanks, and each is promised a credit. Vi is left out, with a conflict for
   want of time. With Vi's row first, both are credited. This bears on NOTES.md's open question.
5. **When a comparison is in conflict, its `other` isn't offered a plain credit.** In 342 frames,
   Story has the Leads Ann 9 and Bob 1, and the Artists Cy 8 and Di 7. Ann is promised first place,
   and then Cy a place before Bob. Bob is left out and the policy seats Di, though the promise was
   also that both appear. Should both come ahead of the policy?
6. **A zero-width space, U+200B, is neither trimmed nor refused.** After "Artist" it gives a second
   heading that looks the same. After the role "Thanks" it brings back "Thanks / Thanks". Alone, it's
   accepted as a name. U+2028 and U+202E are accepted inside a name too.
7. **Conflicts ahead of cards are slow.** With the sections of question 2 and a limit of 60, promise
   everyone a credit, and then twelve of them a card. 1,400 names take 2 s, 3,000 take 14 s, and
   5,000 take 40 s. With the cards listed first, each takes under a second.

Two limits that the owner has settled were also seen to cost a promise:

- **Permitting more columns.** In 366 frames, Story has the Artists Di 9 and Ed 8, and FX has the
  Artists Ann 9 and Bob 8 and the Lead Cy 7. Di is promised a credit, and FX two lines. If FX permits
  one column, both are kept. If it permits one or two, the policy gives Ed a line, FX gets only
  "Ann | Bob", and its promise is a conflict for want of time.
- **Counting only on later cards.** To question 4's promises, add type of 30 pixels for Xi, and then
  first place for Vi. Promises 1, 2 and 4 fit together, but 3 is kept, and 2 and 4 are conflicts.

## 2027-01-07, second review, at ad3f8cc

One more small bug, in which promise gives way. The code hasn't changed since the review above, so
its bug is still there. This one looked where that one didn't:

- 55,000 random productions of up to 40 people, with odd styles, frame rates and numbers up to
  1,000,000. They were checked for type and cards larger than need be, needless columns, order, each
  line's frames, the totals, the promises that a conflict is said to contradict, and the report's
  timecodes against the JSON. They were run again with a promise repeated, with the conflicts struck
  out, and with a credit promised to all who were shown. None panicked, and none of that was wrong.
- 30,000 without promises, against a separate model of both policies. None differed.
- 11,000 plans that fit only with their cards, with a rival promise put ahead of the cards. In 19 an
  earlier promise lost, and the 16 that I checked come under README.md's Limits. I built the bug's
  case by hand.
- 144,000 Unicode characters in names, about 50 more odd files, and a caller in another project.
- 22 features of 1,400 names, with up to 700 roles or 1,430 promises. The slowest took 3.5 s.

### Bug

**A promise that one later card would keep loses to a less binding one.** The plan is:

    {
      "timing": {"frames": 451, "max_pixels_per_second": 96},
      "style": {"name_size": 138, "card_size": 138},
      "sections": [{"name": "Cast", "columns": [2]}],
      "promises": [
        {"kind": "own_line", "person": "bob"},
        {"kind": "own_line", "person": "cy"},
        {"kind": "before", "person": "ann", "other": "bob"},
        {"kind": "before", "person": "cy", "other": "di"},
        {"kind": "before", "person": "ann", "other": "cy"},
        {"kind": "solo_card", "person": "cy"}
      ]
    }

and the people are:

    id,name,section,role,weeks
    ann,Ann,Cast,Voice,9
    bob,Bob,Cast,Voice,9
    cy,Cy,Cast,Voice,9
    di,Di,Cast,Voice,9

Only promise 5 should be a conflict. Cy's card and then "Ann | Di / Bob" keep all the others in 451
frames, as the program itself finds when 5 is deleted. NOTES.md says that a promise that needs later
cards "is kept with them, ahead of the promises that are listed in between", and README.md that every
choice among up to six cards is tried. Here there's one.

The program keeps 5, reports 4 and 6 as conflicts, and shows "Ann | Di / Bob / Cy" with no card. With
a card of 71 frames, its answer is right. It's rare: I saw it in the default style too, but that took
31 people and 38 promises.

### For the owner to decide

8. **Another project can't add the library.** `stet add DIR film/credits` refuses the project's top
   ("The source has no `credits.stet`") and its src/ ("None of the source's modules is marked `pub
   module`"), and an import by path is refused too. README.md's example works only inside this
   project, or beside a copy of its source files. SPEC.md asks for a library. Should it be a
   package?
9. **One frame less can halve a vendor's promised lines.** FX is promised six lines, and has the
   Supervisor Ann 90, the Producer Bob 80, the Lead Cy 70 and six Artists of under ten weeks. With
   356 frames, the six Artists are credited. With 355 it's a conflict, and only Ann, Bob and Cy are,
   though five lines would fit. That follows NOTES.md, but README.md says that such a promise is
   "met as far as the time and the allowance permit". Should it get the most lines, or the
   longest-serving?
10. **A conflict's reason can send the producer the wrong way.** Give that FX an allowance of four
    lines. With 330 frames the conflict is for want of time, though no amount of time would keep it.
    The opposite happens too: a conflict says "the section's line allowance is used up" of a section
    that got no lines, when the allowance is too small for the promise and others took the time.
    Should it say that the promise needs more lines than the allowance?
11. **Sections with no weeks don't share.** Special Thanks and Production Babies will often have 0
    weeks. They get lines only after everyone else's turn, and then the one that's listed first
    takes all that it can. In 388 frames, after Story's two Artists, Thanks gets four of its five
    names and Babies doesn't get its one. Each role there has its section's name. Should such
    sections take turns?
12. **Text that looks the same can differ, as in question 6.** "Décor" with U+00E9, and with "e" and
    U+0301, are two roles with two headings. And the marks of direction that can come with a pasted
    name, U+202A to U+202E and U+2066 to U+2069, print as U+FFFD in the report, while the JSON keeps
    them. Should text be normalized, and those marks refused?
