# Notes

## Open questions
- **Can a service rely on another,** as a router relies on power? The spec only has safeguards rely
  on things, so the plan has to list all that a safeguard needs, directly or not.
- **Is a lone safeguard that relies on nothing "one thing"?** It's taken not to be, since no lost
  service would disable it. Its path isn't flagged.

## Rules that must always hold
1. A path is flagged if it has no safeguards, or if one lost service would disable them all. No
   other path is.
2. Every cause and consequence that I listed is drawn once, on its own side.
3. Along each path I meet all of its safeguards, in the order that I gave.
4. A box never lies across a path that it doesn't protect.
5. A safeguard has the same number wherever it's drawn, and no other has that number.
6. Neighboring paths share as many boxes as their orders allow, and moving the paths never takes
   more boxes than leaving them as I listed them.
7. A misspelled name never hides a flag.
