# Reviews

## 2027-01-07, at 266b4d5

### What I tried
- 3,000 random plans with chains, backups and repeated safeguards, against a separate model, with
  and without `--flagged-first`. The report, flags, tags, key and boxes all agreed. So did the fewest
  boxes and the ties on sides of up to 10 paths, and the fewest boxes on sides of 17 to 32 paths in
  small families.
- 48 odd names in every place, measured in a browser: long words, many scripts, markup and controls.
- Names that look like keywords, loops, a plan given twice, other encodings and a full disk. Also
  `--out` through links, and onto the plan by several routes.
- 4,000 paths on a side, a chain of 5,000 services and names of 500 KB. None took over about 2 s.

### Bugs
1. **A piped plan is overwritten if standard input is given by name.**

       printf 'event: x\ncause: a\n' > plan.txt
       cat plan.txt | tmp/main /dev/stdin --out plan.txt

   It should exit with 2 and keep the plan, as it does with `-` in place of `/dev/stdin`. NOTES.md
   says that if the plan comes from standard input, `--out` "may not name a file that holds just that
   plan". It exits with 0 and no warning, and plan.txt now holds the SVG. The plan is also lost with
   `tmp/main <(cat plan.txt) --out plan.txt`.
2. **A Hebrew or Arabic name with a Latin word in it is drawn with its words out of order.**

       title: תקלה במערכת UPS בזמן הפסקת חשמל
       event: x

   That says "Fault in the UPS system during a power cut", and its first word, תקלה, should be at the
   right, where the reader starts. In Chromium, the words before "UPS" and those after it have changed
   places, so it reads "during a power cut UPS fault in the system". An Arabic title does the same.
   README.md's limits don't rule out such text.

### For the owner to decide
- **Should a commented-out heading be able to hide a flag?** Here Alarm relies on power, and Bar on
  nothing. Bar joins the path above it, so Fire loses its flag with no warning.

      cause: Fire
        - Alarm

      # cause: Jam
        - Bar

- **Should `--out` refuse any file that holds a plan?** It only knows an exact copy of its input, as
  NOTES.md says. So `(cat plan.txt; echo 'cause: b') | tmp/main --out plan.txt` destroys the plan.
- **May unrelated paths spoil a large family's order?** With a letter for each safeguard, the 17
  causes `E E E BEG ABE ABG AB BF F DFG DG DG D D D BCD C` take 10 boxes. Add the causes
  `H I J H I J`, and those 17 take 12. The whole side still beats the listed order, by 15 boxes to
  16, so rule 6 holds. README.md promised that for each family, and is corrected to say the side.
- **Should a word be kept whole when no space sets it apart?** The event `dell'approvvigionamento`
  is drawn as "dell'approvvi / gionamento", though the noun has only 18 letters. Thai sentences, and
  words joined by zero-width spaces, are cut mid-word too.

A long run of ⟶ does spill out of its box, as README.md says, and so does one of Ǆ. No ordinary name
did.
