# Bow tie risk diagrams

Draws the causes and consequences of one unwanted event as a bow tie, in SVG. It orders the paths so
that a shared safeguard can be one box across neighboring rows, and repeats it under the same number
where it can't. Colored tags show what each safeguard relies on. A path is flagged in red if it has
no safeguards, or if one lost service would disable them all.

    stet build
    tmp/main examples/library.txt --out tmp/library.svg
    tmp/main < examples/library.txt > tmp/library.svg

It exits with 1 for a mistake in the plan, and with 2 for a wrong option or a file that it can't use.

## Writing a plan

    title: Unstaffed evenings
    event: A visitor can't get out
    services: power, phone line

    safeguard: Push-to-exit button
      relies on: power
    safeguard: Crash bar
    safeguard: Help phone
      relies on: power, phone line

    cause: The door lock jams
      - Push-to-exit button
      - Crash bar

    # This path is flagged.
    consequence: Shut in overnight
      - Help phone

Only `event:` is required. List a path's safeguards in the order in which they come into play, which
is left to right on both sides. Every safeguard and service has to be declared, so that a misspelled
name is refused and can't hide a flag. Safeguards are numbered in the order of their declarations.

List all that a safeguard relies on, even indirectly. If your internet fails with the power, write
`relies on: internet, power`.

## What's proved, and what's only tested

Proved for every plan, once it has been read:
- The rule for flags picks out the paths with no safeguards, and those whose safeguards all rely on
  one service, and names exactly those services. Any other path keeps a safeguard, whichever service
  is lost.
- The layout of a side has one row for each path, which holds its safeguards in the given order.
- In that layout, each safeguard on each row is in a box, and a box only spans rows that have its
  safeguard.

Only tested:
- Reading the plan, saving the picture, and that a run finishes without a panic.
- Turning the flags and the layout into SVG, and the numbers on the boxes. The tests read the SVG of
  generated plans back, and follow each path's line through the boxes.
- That boxes don't overlap, and neighbors share all the boxes that they can.
- The order of the paths. For up to 16 on a side, the search is for the fewest boxes possible, and
  is compared with trying every order of up to 6. For more, it only has to match or beat the order
  that you gave.
