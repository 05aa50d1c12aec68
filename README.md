# Bow tie risk diagrams

This program helps you plan for one unwanted event, such as a visitor being shut in a library. It
shows where your precautions look separate, but would all fail together.

It draws a **bow tie**, which is a diagram with the event in the middle, its causes fanning out to
the left, and its consequences fanning out to the right. A **path** is the line between the event
and one cause or consequence. A **safeguard** is a precaution along a path, such as an exit button,
and is drawn as a numbered box. A **service** is something that safeguards rely on, such as power,
and is drawn as a colored tag on their boxes.

A path is **flagged** in red if it has no safeguards, or if losing one service would disable them
all. The program orders the paths so that a shared safeguard can be one box across neighboring rows,
and repeats the box under the same number where it can't.

## Drawing a plan

You describe the event in a text file, which is called a **plan**. This one is examples/evening.txt:

    event: A visitor can't get out
    services: power, phone line

    safeguard: Push-to-exit button
      relies on: power
    safeguard: Crash bar
    safeguard: Help phone
      relies on: power, phone line

    cause: The door lock jams
      - Push-to-exit button
      - Crash bar
    cause: Vandalism

    consequence: Shut in overnight
      - Help phone

These commands build the program and save the picture as an SVG file, which any browser can open:

    stet build
    tmp/main examples/evening.txt --out tmp/evening.svg

To get the same findings as text, ask for the report:

    tmp/main examples/evening.txt --report

It lists the flagged paths, and then says what losing each service would do:

    2 of 3 paths flagged
    cause: Vandalism: no safeguards
    consequence: Shut in overnight: fails with power, phone line
    losing power: takes down nothing; disables 1, 3; leaves 1 unprotected
    losing phone line: takes down nothing; disables 3; leaves 1 unprotected

So losing power takes down no other service, disables safeguards 1 and 3, and leaves one path with
none of its safeguards. The jammed lock isn't flagged, because the crash bar relies on nothing. The
picture gives the same findings in its flags, and in a key below the bow tie.

If you name no plan, the program reads standard input. Without `--out`, it prints its result, and
`--out` never overwrites a plan. The exit code is 0 even if paths are flagged. It's 1 for a mistake
in the plan, and 2 for a wrong option or a file that can't be used.

## Writing a plan

Only the `event:` line is required. You can add a `title:` line, and comments on lines that start
with `#`. List a path's safeguards in the order in which they come into play, which is drawn from
left to right on both sides. Every safeguard and service has to be declared, so that a misspelled
name is refused and can't hide a flag. Safeguards are numbered in the order of their declarations.
There's a fuller plan in examples/library.txt.

A service can rely on other services, and a service or a safeguard can have backups:

    services: switchboard
    service: mains
      relies on: switchboard
    service: generator
      relies on: switchboard
    safeguard: Ventilation
      relies on any of: mains, generator

A `service:` line declares one service. Below it or a `safeguard:` go any number of `relies on:` and
`relies on any of:` lines. It fails when any service on a `relies on:` line is down, or when all
those on one `any of` line are. So losing the mains leaves this ventilation running, but losing the
switchboard doesn't. An `any of` line needs two different services, and no service may rely on
itself, even through others or as a backup.

A box shows each `any of` line as a framed group of tags. A dashed tag is a service whose loss would
disable the box, though it isn't on its `relies on:` lines. The plan in examples/plant.txt has both.

## Putting the flagged paths first

With `--flagged-first`, the flagged paths go above the others on their side. Within that, the paths
are still ordered for the fewest boxes, counting those that the two parts share. Only the order
changes, and the report stays the same.

If the best order found that way takes more boxes than the order that you listed, that side is
**held back**: it's drawn just as without the option. The exit code is still 0, and each such side
gets a line on standard error:

    bowtie: the flagged causes aren't on top, since that would take more boxes

## What's proved, and what's only tested

The proofs cover one stage at a time, in every run that finishes.
- **Reading.** Once a plan's lines are recognized, an accepted plan has just the paths and
  safeguards that they list, in order. Each path, safeguard and `service:` has just what's listed
  below it. Every name that's used matches a declared one, no two services or two safeguards match,
  and the services have no loop. No line reaches past a commented-out heading.
- **Losses and flags.** Each loss takes down and disables exactly what it should, through any chain
  and despite any backups. Exactly the right paths are flagged, for the right services, and the
  counts of flagged and unprotected paths are right.
- **Layout.** Each path has one row, with its safeguards in order and each in exactly one box. A box
  only spans rows that have its safeguard. For any two paths, as many safeguards are found to share
  as their orders allow.
- **Flagged paths first.** That layout has the same paths. It takes no more boxes than the listed
  order, or else it's the usual layout. Its flagged paths are on top, unless the order found for
  that takes more boxes than the listed one.
- **Placing.** A side's boxes don't overlap, and stand in order along the level part of just their
  own paths. Each row is tall enough for the measured height of its label and its boxes.
- **Saving.** Nothing is saved to `--out` until a look at that file has found no plan there.

The layout's proofs rest on checks that are made on every run, such as that the chosen order has
each path once, with the flagged ones on top where they're lifted. Some indexes, ids and sums are
checked that way too. If a check failed, the program would stop.

Everything else is only tested, by examples, generated plans and plain models. That includes:
- Recognizing lines, comments and matching spellings, reading the title, the event and `services:`
  lines, accepting every correct plan, and the messages.
- Passing each stage's answer to the next, and all that the picture and the report show. The tests
  read the SVG back as a viewer would, and measure its words by Arial's real widths where they can.
- Finding the order with the fewest boxes, that neighbors do share those boxes, and that the usual
  layout takes no more than the listed order.
- Recognizing a plan at `--out`, saving the result, and finishing promptly without a panic.

## Finer points

**Names.** In the names of services and safeguards, a pasted hyphen or quote matches the typed one.
U+2010 to U+2015 and U+2212 count as `-`, U+2018, U+2019 and U+02BC as `'`, and U+201C and U+201D as
`"`. So either spelling finds the declared name, which is shown as declared, and declaring both is
refused. Other look-alikes are different names, such as a Cyrillic а and a Latin a, or `İnternet`
and `internet`.

**Keywords.** A keyword's colon has to follow it directly, so `cause : Fire` is refused.

**Commenting out.** A comment is a commented-out heading if, after its `#` signs and spaces, it
starts with `cause:`, `consequence:`, `safeguard:` or `service:`, in any case. If the next line
that's neither blank nor a comment is a `-` line, or a `relies on` line of either kind, it's
refused, since it would join the heading above. So comment out the whole block.

**Saving.** `--out` exits with 2 if it names a plan. It takes any ordinary file for one if a line
starts with `event:`, in any case and however it's indented. That holds even if the file has
mistakes, or was saved as Latin-1 or UTF-16. Other files are replaced, such as saved pictures and
reports, and pipes and devices are just written to. If another program puts a plan there while the
picture is being drawn, it isn't seen.

**Hebrew and Arabic.** If a name's first letter is Hebrew or Arabic, the name is drawn from right to
left on every line, even with Latin words in it. Any other name runs from left to right, and so do
the key's English sentences around the names. The report is plain text, with no direction marked.

## Limits

- The widths of characters that Arial lacks are estimated, so a long run of very wide ones, such as
  ⟶, may spill out of its box. Those of Hebrew and Arabic letters are estimated too, which suits
  real words, but not a long run of ش.
- A word of more than 20 letters may be cut in two, and `dell'approvvigionamento` counts as one
  word. A long number or Thai text may be cut too, and `Fire/“Contamination”` may break after its
  opening quote.
- The tags' colors repeat from the ninth service, but each tag has its service's name.
- Paths are related if they share safeguards, directly or through others. A side takes the fewest
  boxes possible if no group of related paths has more than 16. A larger group gets a good order,
  which may not be the best, but the side as a whole takes no more boxes than your own order.
- Each loss lists all that it takes down, so the output and the memory grow with the square of a
  chain's length. A chain of 5,000 services takes about 2 s and 900 MB.
