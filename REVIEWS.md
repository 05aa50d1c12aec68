# Reviews

## 2027-01-07, at 266b4d5

### What I tried
- 3,000 random plans with chains, backups and repeated safeguards, against a separate model, with
  and without `--flagged-first`. The report, flags, tags, key and boxes all agreed. So did the fewest
  boxes and the ties on sides of up to 10 paths, and the fewest boxes on sides of 17 to 32 paths in
  small families.
- 48 odd names in every place, measured in a browser: long words, many scripts, markup and controls.
- Names that look like keywords, loops, a plan given twice, other encodings and a full disk. Also
  `--out` through links, and onto the plan by several routes.
- 4,000 paths on a side, a chain of 5,000 services and names of 500 KB. None took over about 2 s.

### Bugs
1. **A piped plan is overwritten if standard input is given by name.**

       printf 'event: x\ncause: a\n' > plan.txt
       cat plan.txt | tmp/main /dev/stdin --out plan.txt

   It should exit with 2 and keep the plan, as it does with `-` in place of `/dev/stdin`. NOTES.md
   says that if the plan comes from standard input, `--out` "may not name a file that holds just that
   plan". It exits with 0 and no warning, and plan.txt now holds the SVG. The plan is also lost with
   `tmp/main <(cat plan.txt) --out plan.txt`.
2. **A Hebrew or Arabic name with a Latin word in it is drawn with its words out of order.**

       title: תקלה במערכת UPS בזמן הפסקת חשמל
       event: x

   That says "Fault in the UPS system during a power cut", and its first word, תקלה, should be at the
   right, where the reader starts. In Chromium, the words before "UPS" and those after it have changed
   places, so it reads "during a power cut UPS fault in the system". An Arabic title does the same.
   README.md's limits don't rule out such text.

### For the owner to decide
- **Should a commented-out heading be able to hide a flag?** Here Alarm relies on power, and Bar on
  nothing. Bar joins the path above it, so Fire loses its flag with no warning.

      cause: Fire
        - Alarm

      # cause: Jam
        - Bar

- **Should `--out` refuse any file that holds a plan?** It only knows an exact copy of its input, as
  NOTES.md says. So `(cat plan.txt; echo 'cause: b') | tmp/main --out plan.txt` destroys the plan.
- **May unrelated paths spoil a large family's order?** With a letter for each safeguard, the 17
  causes `E E E BEG ABE ABG AB BF F DFG DG DG D D D BCD C` take 10 boxes. Add the causes
  `H I J H I J`, and those 17 take 12. The whole side still beats the listed order, by 15 boxes to
  16, so rule 6 holds. README.md promised that for each family, and is corrected to say the side.
- **Should a word be kept whole when no space sets it apart?** The event `dell'approvvigionamento`
  is drawn as "dell'approvvi / gionamento", though the noun has only 18 letters. Thai sentences, and
  words joined by zero-width spaces, are cut mid-word too.

A long run of ⟶ does spill out of its box, as README.md says, and so does one of Ǆ. No ordinary name
did.

## 2027-01-07, second review, at 9d8e629

The code hasn't changed since the review above, so its bugs and questions are still open.

### What I tried
- Old plans against old builds. 400 random pictures were the same, byte for byte, as before
  `--flagged-first`, and 400 the same as before chains. In 400 more, long compounds now break between
  their words, as was asked.
- 1,500 random sets of services, with three kinds of line ending. Just the 1,043 with a loop were
  refused, and each message named a real loop and the right line.
- The columns of 3,000 sides: none was empty, and every repeat that had room slid into line.
- 1,500 sides of 17 to 60 paths, with and without the option, and again in the order that they were
  drawn. None took more boxes than its listed order, or left that order without saving one.
- 1,500 names of long words joined by signs, in every place. No ordinary word was cut. Of the 200
  that I measured in Chromium, none spilled or overlapped.
- Odd and repeated options, closed streams, and the program piped into itself. Also `--out` to pipes,
  folders, a private file, a dangling link and odd names, and 30 runs saving to one file at once.
- Plans that are large in several ways at once, up to 1,000 paths of 10 safeguards over a chain of
  300 services, and a loop of 50,000. None took over about 2 s.

### Bugs
Both are small, and neither changes a flag or loses data.
1. **A space before a keyword's colon is refused.**

       event: x
       cause : Fire

   It should be drawn, since NOTES.md says that keywords "ignore case and extra spaces", and French
   is written that way. It exits with 1, and says that line 2 "has to start with one of" the
   keywords. `relies   on:` is accepted.
2. **An opening quote after a slash or a hyphen is parted from its word.**

       event: Fire/“Contamination”

   The lines should be `Fire/` and `“Contamination”`, since NOTES.md says that opening quotes stay
   with their word. They are `Fire/“` and `Contamination”`. `Non-“contamination”` does the same, but
   `Fire/(Contamination)` is right.

### For the owner to decide
- **Should two services whose names look the same be refused?** Here Camera's Wi‑Fi has a
  non-breaking hyphen (U+2011), as pasted text may. Without line 3, the plan is refused because
  "Wi‑Fi" isn't declared, which invites adding that line. With it, the answer is "0 of 1 path
  flagged", though both boxes are tagged Wi-Fi, in different colors. `staff's key` and `staff’s key`
  do the same. Rule 7 says that a misspelled name never hides a flag, but both are declared.

      event: x
      services: Wi-Fi
      services: Wi‑Fi
      safeguard: Phone
        relies on: Wi-Fi
      safeguard: Camera
        relies on: Wi‑Fi
      cause: Jam
        - Phone
        - Camera

- **Should a number be kept whole, as a word is?** The event `Loss of £250,000,000` is drawn as
  "Loss of / £250,000,00 / 0", which could be read as £250,000. NOTES.md allows the cut.
- **Should names ignore case in Turkish too?** With `services: İnternet`, `relies on: internet` is
  refused, and `services: İnternet, internet` declares two services.
- **Is the order good enough just past 16 paths?** With a letter for each safeguard, the 17 causes
  `A F A F CG GC FG CA C FD G GFE DE F D FE EFB` take 12 boxes. If A, C, F and G rely on power,
  `--flagged-first` draws them in 11, though it has fewer orders to choose from. It beat the plain
  order on 148 of the 1,500 large sides. README.md allows that.
