# Bow tie risk diagrams

Draws the causes and consequences of one unwanted event as a bow tie, in SVG. It orders the paths so
that a shared safeguard can be one box across neighboring rows, and repeats it under the same number
where it can't. Colored tags show what each safeguard relies on. A path is flagged in red if it has
no safeguards, or if one lost service would disable them all.

    stet build
    tmp/main examples/library.txt --out tmp/library.svg
    tmp/main < examples/library.txt > tmp/library.svg

It exits with 1 for a mistake in the plan, and with 2 for a wrong option or a file that it can't use.

## Writing a plan

    title: Unstaffed evenings
    event: A visitor can't get out
    services: power, phone line

    safeguard: Push-to-exit button
      relies on: power
    safeguard: Crash bar
    safeguard: Help phone
      relies on: power, phone line

    cause: The door lock jams
      - Push-to-exit button
      - Crash bar

    # This path is flagged.
    consequence: Shut in overnight
      - Help phone

Only `event:` is required. List a path's safeguards in the order in which they come into play, which
is left to right on both sides. Every safeguard and service has to be declared, so that a misspelled
name is refused and can't hide a flag. Safeguards are numbered in the order of their declarations.

List all that a safeguard relies on, even indirectly. If your internet fails with the power, write
`relies on: internet, power`.

## What's proved, and what's only tested

The proofs cover one stage at a time, in every run that finishes. Below each is where it stops.
- **Reading.** An accepted plan has just the causes, consequences and safeguards that its lines
  list, in that order. Each path has all the safeguards listed below it, in order, and each
  safeguard relies on just the services listed below it. Every name that's used matches a declared
  one, and no two services or two safeguards have names that match.
  - Splitting the text into lines, and a line into its keyword and the rest, is only tested. So are
    the title, the event, the list of services, which spellings count as a match, and that a
    correct plan is accepted.
- **Flags.** The rule picks out the paths with no safeguards, and those whose safeguards all rely on
  one service, and names exactly those services. Any other path keeps a safeguard, whichever service
  is lost. The count of flags is right, and so is each service's count of the paths that it would
  leave unprotected.
  - Showing the flags and the counts is only tested.
- **Layout.** A side has one row for each path, which holds its safeguards in the given order. Each
  of those is in exactly one box, and a box only spans rows that have its safeguard. For any two
  paths, it finds as many safeguards to share as their orders allow.
  - That neighbors then do share those boxes is only tested, and so is the order of the paths.
- **Placing.** A box lies across the middle of its own rows, and of no others. Boxes don't overlap,
  and stand in the order of their columns, between the labels and where the lines bend. A row is
  tall enough for the measured height of its label and of each box.
  - Measuring the words, and drawing them and the lines in those places, is only tested.

Only tested:
- That each stage's answer reaches the next, and all of the SVG. The tests read the pictures of
  generated plans back as a viewer would, and check that:
  - each line meets just its own boxes, in order, and then bends in to the event
  - the flags, the numbers, the tags, the header and the key agree with a plain model
  - no word spills out of its box, is cut off by the page, is hidden or is too faint. They measure
    common Latin, Greek and Cyrillic letters and signs by Arial's real widths. For other
    characters and fonts the widths are only estimated.
- The order of the paths. For up to 16 on a side, the search is for the fewest boxes possible. It's
  compared with trying every order of up to 6, and with a second exact search on plans of 7 to 10
  and one of 16. On a larger side, each family of up to 16 paths that share safeguards, directly or
  through others, gets that search. A larger family only has to match or beat the order that you
  gave.
- Saving the picture, keeping it from overwriting the plan, and that a run finishes promptly and
  without a panic.

Indexes and arithmetic that aren't proved safe are checked at run time, and so is that a path's
safeguards exist, that the search's order has each path once, that columns rise along a row, and
that no row has a negative height.
