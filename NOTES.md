# Notes

## Open questions
- **Can a service rely on another,** as a router relies on power? The spec only has safeguards rely
  on things, so the plan has to list all that a safeguard needs, directly or not.
- **Is a lone safeguard that relies on nothing "one thing"?** It's taken not to be, since no lost
  service would disable it. Its path isn't flagged.
- **Is a good order enough when more than 16 paths share safeguards,** directly or through others?
  The exact search doubles in cost with each path, so they get a quick one, which may repeat a box
  that the best order wouldn't.
- **Must rule 10 hold for characters that Arial lacks?** The viewer picks their font, so their
  widths are guessed, and a long run of very wide ones, such as ⟶, still spills. SVG's `textLength`
  could force a fit, but would stretch ordinary Arabic and Hebrew.

## Rules that must always hold
1. A path is flagged if it has no safeguards, or if one lost service would disable them all. No
   other path is.
2. Every cause and consequence that I listed is drawn once, on its own side.
3. Along each path I meet all of its safeguards, in the order that I gave.
4. A box never lies across a path that it doesn't protect.
5. A safeguard has the same number wherever it's drawn, and no other has that number.
6. Neighboring paths share as many boxes as their orders allow, and moving the paths never takes
   more boxes than leaving them as I listed them.
7. A misspelled name never hides a flag.
8. The key counts a path under every service whose loss would disable all its safeguards.
9. Every path's line reaches the event.
10. I can read every word: none spills out of its box, is cut off by the page, or is hidden.

## Other rules
- Fewer boxes count for more than a narrow picture, so paths that share safeguards in a long chain
  make a wide one.
- The paths stay in the given order unless another order is found to take fewer boxes.
- A repeated safeguard slides into the column of its rightmost box on that side, if nothing is in
  the way.
- A safeguard may be on both sides, or twice on one path. A box never spans the two sides.
- A safeguard that's on no path keeps its number, and the key lists it under "On no path".
- A side with no paths is drawn with the words "None listed".
- The key says which safeguards each service would disable, and how many paths that leaves
  unprotected. It doesn't count paths that had no safeguards to begin with.
- A plan is UTF-8. Keywords and names ignore case and extra spaces, and a name may be used above its
  declaration. A comment takes a whole line. A service's name can't have a comma.
- Names ignore invisible characters, such as a soft hyphen. A name that has only those is refused.
- Any of Unicode's line breaks ends a line, even a lone CR or one pasted from a word processor.
- Two paths may have the same name, but two safeguards or two services may not.
- Flags don't change the exit code.
- `--out` replaces its file all at once, and may not name the same file as PLAN. If the plan comes
  from standard input, it may not name a file that holds just that plan.
