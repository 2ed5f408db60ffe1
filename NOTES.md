# Notes

## Open questions

- **Is a vendor's line allowance a ceiling or an entitlement?** It's taken as a ceiling on the
  vendor's lines of names. Headings and cards don't count against it.
- **Which promise gives way when two can't both be kept?** The one that's listed later.
- **What is the reading limit measured in?** Pixels a second.
- **Which policy awards the remaining lines?** The spec names none, so the coordinator chooses.

## Rules that must always hold

1. The credits never run past their allotted whole frames.
2. The roll never scrolls faster than the reading limit.
3. Every contractual promise is kept, or else reported as a conflict.
4. Everyone who was submitted is in the credits or on the omissions list, and never on both.
5. No vendor gets more lines than its allowance, and no department gets a column layout that it
   doesn't permit.
6. Nobody is left out while there's room for them.
