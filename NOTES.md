# Notes

## Rules that must always hold
1. A path is flagged if it has no safeguards, or if one lost service would disable them all, however
   long the chain, and even where that takes down a backup too. No other path is.
2. Every cause and consequence that I listed is drawn once, on its own side, and its line reaches
   the event.
3. Along each path I meet all of its safeguards, in the order that I gave. A box never lies across a
   path that it doesn't protect.
4. A safeguard has the same number wherever it's drawn, and no other has that number.
5. Neighboring paths share as many boxes as their orders allow, and moving the paths never takes
   more boxes than leaving them as I listed them.
6. No flag is hidden by a misspelled name, a pasted hyphen or quote, or a commented-out heading.
7. The report and the picture always agree. Both count a path under every service whose loss would
   disable all its safeguards, unless it had none to begin with.
8. I can read every word: none spills out of its box, is cut off by the page, or is hidden. For
   characters that Arial lacks, Arabic letters among them, estimated widths are enough.
9. An ordinary word is never cut in two. That's a run of up to 20 letters and perhaps apostrophes,
   with no digits, that isn't Chinese, Japanese or Korean. So a long number isn't one, and nor is
   `dell'approvvigionamento` or a long stretch of Thai.
10. With `--flagged-first`, no flagged path is below an unflagged one on its side, unless lifting
    them would break rule 5. Then that side looks just as it does without the option, and I'm told.
11. The flags only have a say in the order with `--flagged-first`, and that option changes nothing
    but the order. So a side where every path is flagged, or none is, looks just the same.
12. Saving never destroys a plan. `--out` refuses the file that PLAN names, any file with an
    `event:` line, even one with a space before its colon, and any file that it can't read. That's
    reported before any mistake in the plan that's being drawn. Any other file is replaced all at
    once.

## Other rules

### The plan
- A plan is UTF-8, and any of Unicode's line breaks ends a line, even a lone CR. A `#` after other
  text doesn't start a comment.
- Keywords and names ignore case and extra spaces, but a space before a keyword's colon is refused,
  and `İnternet` isn't `internet`.
- Names ignore invisible characters, such as a soft hyphen. A name that has only those is refused.
- A name may be used above its declaration. Two paths may have the same name, but two safeguards or
  two services may not. A service's name can't have a comma.
- A `relies on` line of either kind can't go below `services:`. An `any of` line may repeat a name,
  so long as it has two different ones.
- A loop is a mistake even if no safeguard relies on it. Its message starts from the loop's first
  declared service, at the line where that one names the next.

### The order and the boxes
- Fewer boxes count for more than a narrow picture, so paths that share safeguards in a long chain
  make a wide one.
- The paths stay in the given order, with any that `--flagged-first` lifts on top, unless another
  order is found to take fewer boxes. Of equally good orders of up to 16 paths, it takes the one
  whose top row comes earliest in the plan, then whose second row does, and so on.
- The lines about sides that were held back come once the picture is written, with the causes first.
  A side gets none if its flagged paths are on top all the same, which can happen past 16 paths.
- A repeated safeguard slides into the column of its rightmost box on that side, if nothing is in
  the way.
- A safeguard may be on both sides, or twice on one path. A box never spans the two sides.
- A side with no paths is drawn with the words "None listed".

### Tags and the key
- A box shows its `relies on:` tags, then its framed groups, then its dashed tags. Each lists its
  services in the order of their declarations. A service in a group also gets a dashed tag if losing
  it alone disables the box.
- The key says which other services each loss would take down, if any, which safeguards it would
  disable, and how many paths that leaves unprotected.
- The key explains dashed tags only if a box has one, so a safeguard on no path doesn't count.
- A safeguard that's on no path keeps its number, and the key lists it under "On no path".

### Text
- Up to three signs after an ordinary word, such as a hyphen or a comma, stay with it. So do up to
  three opening brackets or quotes before it, except that a quote after a slash or a hyphen may be
  left behind, as in `Fire/“Contamination”`. Anything else that's too wide is cut where the line is
  full.
- If an ordinary word wouldn't fit, the event grows wider, or all that side's boxes or labels do.
- A Hebrew or Arabic name's lines are aligned like any other's, and tags still run from the left.
  Digits, signs and modifier letters don't count as a name's first letter. Such a name is drawn
  without any embedding, override or isolate codes that were pasted with it.
- The report's counts have commas from 1,000 up, as the picture's do. Safeguards' numbers have none.
- The report shows a control character in a name as �, so that it can't act on a terminal.
