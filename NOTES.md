# Notes

## Open questions
- **May the widths of Arabic letters grow, in any name?** They're estimated. The real words that
  were tried fit with room to spare, but a long run of ش can reach past its box's edge, against rule
  10. A wider estimate would also change pictures whose names start in Latin, which had to stay.

## Rules that must always hold
1. A path is flagged if it has no safeguards, or if one lost service would disable them all, however
   long the chain. No other path is.
2. Every cause and consequence that I listed is drawn once, on its own side.
3. Along each path I meet all of its safeguards, in the order that I gave.
4. A box never lies across a path that it doesn't protect.
5. A safeguard has the same number wherever it's drawn, and no other has that number.
6. Neighboring paths share as many boxes as their orders allow, and moving the paths never takes
   more boxes than leaving them as I listed them.
7. A misspelled name never hides a flag.
8. The key counts a path under every service whose loss would disable all its safeguards.
9. Every path's line reaches the event.
10. I can read every word: none spills out of its box, is cut off by the page, or is hidden. For
    characters that Arial lacks, estimated widths are enough.
11. A backup never hides a flag when the same loss takes it down too.
12. The report and the picture always agree.
13. An ordinary word of up to 20 letters is never cut in two.
14. With `--flagged-first`, no flagged path is below an unflagged one on its side, unless lifting
    them would break rule 6. Then that side looks just as it does without the option, and I'm told.
15. `--flagged-first` never changes which paths are flagged, the safeguards along a path, their
    numbers, or what the header and the key say.
16. Without `--flagged-first`, the flags have no say in the order. With it, a side where every path
    is flagged, or none is, looks just the same.
17. Saving never destroys a plan.
18. Neither a commented-out heading nor a pasted hyphen or quote hides a flag.

## Other rules
- Fewer boxes count for more than a narrow picture, so paths that share safeguards in a long chain
  make a wide one.
- The paths stay in the given order, with any that `--flagged-first` lifts on top, unless another
  order is found to take fewer boxes.
- The lines about sides that were held back come once the picture is written, with the causes first.
  A side gets none if its flagged paths are on top all the same, which can happen past 16 paths.
- Of equally good orders of up to 16 paths, it takes the one whose top row comes earliest in the
  plan, then whose second row does, and so on.
- A repeated safeguard slides into the column of its rightmost box on that side, if nothing is in
  the way.
- A safeguard may be on both sides, or twice on one path. A box never spans the two sides.
- A safeguard that's on no path keeps its number, and the key lists it under "On no path".
- A side with no paths is drawn with the words "None listed".
- The key says which other services each loss would take down, if any, which safeguards it would
  disable, and how many paths that leaves unprotected. It doesn't count paths that had no safeguards
  to begin with.
- A lone safeguard that relies on nothing doesn't flag its path.
- A box shows its `relies on:` tags, then a framed group for each `any of` line, then dashed tags
  for the other losses that would disable it. Each lists its services in the order of their
  declarations. A service in a group also gets a dashed tag if losing it alone disables the box.
- The key explains dashed tags only if a box has one, so a safeguard on no path doesn't count.
- An ordinary word has letters and perhaps apostrophes, but no digits, and isn't Chinese, Japanese
  or Korean. Up to three signs after it, such as a hyphen or a comma, stay with it, as do up to
  three opening quotes or brackets. Anything else that's too wide is cut where the line is full.
- If an ordinary word wouldn't fit, the event grows wider, or all that side's boxes or labels do.
- A Hebrew or Arabic name's lines are aligned like any other's, and tags still run from the left.
  Digits, signs and modifier letters don't count as a name's first letter. Such a name is drawn
  without any embedding, override or isolate codes that were pasted with it.
- A `relies on` line of either kind can't go below `services:`. An `any of` line may repeat a name,
  so long as it has two different ones.
- A loop is a mistake even if no safeguard relies on it. Its message starts from the loop's first
  declared service, at the line where that one names the next.
- A plan is UTF-8. Keywords and names ignore case and extra spaces, and a name may be used above its
  declaration. A comment takes a whole line. A service's name can't have a comma.
- Names ignore invisible characters, such as a soft hyphen. A name that has only those is refused.
- Any of Unicode's line breaks ends a line, even a lone CR or one pasted from a word processor.
- Two paths may have the same name, but two safeguards or two services may not.
- The report's counts have commas from 1,000 up, as the picture's do. Safeguards' numbers have none.
- The report shows a control character in a name as �, so that it can't act on a terminal.
- Flags don't change the exit code.
- `--out` replaces its file all at once, and may not name the same file as PLAN, even one with no
  `event:` line. A file that can't be read isn't replaced, since it might be a plan.
- `--out` also takes a file for a plan if its `event:` has a space before the colon.
- If `--out` names a plan, that's reported before any mistake in the plan that's being drawn.
