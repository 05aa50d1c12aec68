# Bow tie risk diagrams

Draws the causes and consequences of one unwanted event as a bow tie, in SVG. It orders the paths so
that a shared safeguard can be one box across neighboring rows, and repeats it under the same number
where it can't. Colored tags show what each safeguard relies on. A path is flagged in red if it has
no safeguards, or if one lost service would disable them all, through any chain of services and
despite any backups.

    stet build
    tmp/main examples/library.txt --out tmp/library.svg
    tmp/main < examples/library.txt > tmp/library.svg
    tmp/main examples/library.txt --flagged-first --out tmp/meeting.svg
    tmp/main examples/plant.txt --report

It exits with 1 for a mistake in the plan, and with 2 for a wrong option or a file that it can't
use.

`--out` never overwrites a plan, and exits with 2 instead. A plan is recognized by its contents:
it's any ordinary file with a line that starts with `event:`, in any case and however it's indented.
That holds even if the file has mistakes, or was saved as Latin-1 or UTF-16. Other files are
replaced, such as saved pictures and reports, and pipes and devices are just written to.

## Writing a plan

    title: Unstaffed evenings
    event: A visitor can't get out
    services: power, phone line

    safeguard: Push-to-exit button
      relies on: power
    safeguard: Crash bar
    safeguard: Help phone
      relies on: power, phone line

    cause: The door lock jams
      - Push-to-exit button
      - Crash bar

    # This path is flagged.
    consequence: Shut in overnight
      - Help phone

Only `event:` is required. List a path's safeguards in the order in which they come into play, which
is left to right on both sides. Every safeguard and service has to be declared, so that a misspelled
name is refused and can't hide a flag. Safeguards are numbered in the order of their declarations.

In the names of services and safeguards, a pasted hyphen or quote matches the typed one. U+2010 to
U+2015 and U+2212 count as `-`, U+2018, U+2019 and U+02BC as `'`, and U+201C and U+201D as `"`. So
either spelling finds the declared name, which is shown as declared, and declaring both is refused.
Other look-alikes, such as a Cyrillic а and a Latin a, remain different names.

A comment is a commented-out heading if, after its `#` signs and spaces, it starts with `cause:`,
`consequence:`, `safeguard:` or `service:`, in any case. If the next line that's neither blank nor a
comment is a `-` line, or a `relies on` line of either kind, that line is refused, since it would
join the heading above. So comment out the whole block.

### Chains and backups

    services: switchboard, battery
    service: mains
      relies on: switchboard
    service: generator
      relies on: switchboard
    safeguard: Ventilation
      relies on any of: mains, generator

`service:` declares one service. Below it or a `safeguard:` go any number of `relies on:` and
`relies on any of:` lines. It fails when any service on a `relies on:` line is down, or when all
those on one `any of` line are. So losing the mains leaves this ventilation running, but losing the
switchboard doesn't. An `any of` line needs two different services, and no service may rely on
itself, even through others or as a backup.

A box shows each `any of` line as a framed group of tags. A dashed tag is a service whose loss would
disable the box, though it isn't on its `relies on:` lines. examples/plant.txt has both.

### Hebrew and Arabic

A name's first letter decides its direction. If that's Hebrew or Arabic, the name is drawn from
right to left on every line, even with Latin words in it. Any other name runs from left to right,
and so do the key's English sentences around the names. The report is plain text, with no direction
marked.

## Flagged paths first

`--flagged-first` puts the flagged causes above the other causes, and the flagged consequences above
the other consequences. Within that, the paths are ordered for the fewest boxes, counting those that
the last flagged path shares with the first unflagged one. Of equally good orders of up to 16 paths,
it takes the one whose top row comes earliest in the plan, then whose second row does, and so on.

There's one exception. If the best order found with the flagged paths on top takes more boxes than
the order that you listed, that side is drawn just as without the option. Each side is decided
separately. The exit code is still 0, and each side that's held back gets a line on standard error:

    bowtie: the flagged causes aren't on top, since that would take more boxes

Only the order changes, so a side where every path is flagged, or none is, looks the same. So does
the report.

## The report

`--report` gives text in place of the picture: the count, the flagged causes, the flagged
consequences, and what losing each service would do.

    2 of 3 paths flagged
    cause: Vandalism: no safeguards
    consequence: Shut in: fails with power, internet
    losing power: takes down internet; disables 1, 2; leaves 1 unprotected
    losing internet: takes down nothing; disables 2; leaves 1 unprotected

## Limits

- The widths of characters that Arial lacks are estimated, so a long run of very wide ones, such as
  ⟶, may spill out of its box. Those of Hebrew and Arabic letters are estimated too, which suits
  real words, but not a long run of ش.
- A word of more than 20 letters may be cut in two.
- More than 16 related paths get a good order, which may not be the best.
- Each loss lists all that it takes down, so the output and the memory grow with the square of a
  chain's length. A chain of 5,000 services takes about 2 s and 900 MB.

## What's proved, and what's only tested

The proofs cover one stage at a time, in every run that finishes. Below each is where it stops.
- **Reading.** An accepted plan has just the causes, consequences and safeguards that its lines
  list, in that order. Each path has all the safeguards listed below it, in order. Each safeguard
  and each `service:` relies on just the services listed below it, with a group for each `any of`
  line. Every name that's used matches a declared one, no two services or two safeguards have names
  that match, and the services have no loop. No line reaches past a commented-out heading to join
  the one above.
  - Splitting the text into lines, skipping comments, telling which of those are headings and
    finding each line's keyword are only tested. So are the title, the event, the names on
    `services:` lines, the services' order, which spellings count as a match, that a group's
    services differ, the messages, and that a correct plan is accepted.
- **Losses.** Each loss takes down exactly the services, and disables exactly the safeguards, that
  would fail if it spread one step at a time, for however long. Whatever is said to keep working
  still has all that it relies on, and one service of each group.
  - The order of those lists, and which tags are dashed, are only tested.
- **Flags.** The rule picks out the paths with no safeguards, and those whose safeguards one loss
  would all disable, and names exactly those services. Any other path keeps a safeguard, whichever
  service is lost. The count of flags is right, and so is each service's count of the paths that it
  would leave unprotected.
  - Showing the flags and the counts is only tested.
- **Layout.** A side has one row for each path, which holds its safeguards in the given order. Each
  of those is in exactly one box, and a box only spans rows that have its safeguard. For any two
  paths, it finds as many safeguards to share as their orders allow. The layout for
  `--flagged-first` has the same paths. It either takes no more boxes than the listed order, or is
  the layout without the option. It has no flagged path below an unflagged one, unless the order
  found for that takes more boxes than the listed one. That order is checked for having the flagged
  paths on top on every run, and a wrong one would stop the program.
  - That neighbors then do share those boxes is only tested. So are finding the order with the
    fewest boxes, breaking ties, that the layout without the option takes no more boxes than the
    listed order, that `--flagged-first` switches to its layout, and the line about a side that's
    held back.
- **Placing.** On each side, a box lies across the middle of its own rows, and of no others. That
  side's boxes don't overlap, and stand in the order of their columns, between the labels and where
  the lines bend. A row is tall enough for the measured height of its label and of each box.
  - Keeping the two sides clear of each other and of the event is only tested. So are measuring the
    words, and drawing the boxes, words and lines in their places.
- **Saving.** Nothing is saved to `--out` until a look at it has found no plan there.
  - Recognizing a plan is only tested. One that another program puts there after that look, while
    the picture is being drawn, isn't seen.

Only tested:
- That each stage's answer reaches the next, and all of the SVG. The tests read the pictures of
  generated plans back as a viewer would, and check that:
  - each line meets just its own boxes, in order, and then bends in to the event
  - the flags, the numbers, the tags, the header and the key agree with a plain model
  - no word spills out of its box, is cut off by the page, is hidden or is too faint. They measure
    common Latin, Greek and Cyrillic letters and signs by Arial's real widths. For other
    characters and fonts the widths are only estimated.
  - an ordinary word is whole wherever it's drawn, on a set of long ones
  - Hebrew and Arabic names read from right to left, by a model of how a browser orders a line
- The report. On generated plans, it's compared with a plain model, and with what the picture says.
- The order of the paths, with and without `--flagged-first`. Paths are related if they share
  safeguards, directly or through others.
  - A side takes the fewest boxes possible if no group of related paths has more than 16. The tests
    compare that with trying every order of up to 6 paths, and with a second exact search on 7 to 10
    paths and on one plan of 16.
  - With a larger group, the side as a whole takes no more boxes than the order that you gave,
    though that group may. That holds with the option too.
- That `--flagged-first` leaves the flags, the boxes along each path, the header and the key as
  they were.
- Saving the picture or the report, and that a run finishes promptly and without a panic.

Checked on every run, where a failure would stop the program:
- Indexes and arithmetic that aren't proved safe.
- That a path's safeguards and a safeguard's services exist.
- That the chosen order has each path once, with the flagged ones on top where they're lifted.
- That a row's columns run from left to right, and that no row has a negative height.
