# Reviews

## 2027-01-09, at 855dc44

Below, " / " is a new line in a paste, and each case starts from the example. These are the rows of the ticket's first case:

    30 412.3 416.4 / 40 398.6 410.4 / 60 371.9 402.1 / 80 355.2 377.7 / 100 349.8 359.7 / pan 286.7 308.2

### What was tried

All of it was on the served page, in Chromium.
- About 80 pastes, with odd headings, separators, units and rows, 32 sieves, and a stray megabyte.
- 4,800 pairs in 100 generated mills, against a separate model that sifts a micrometer at a time. Every screen was listed once, and every verdict and advised pair agreed. The figures agreed within the README's margins. Where under 0.1% passes, dust was understated by up to 2.4 points.
- Double clicks, typing and then clicking elsewhere, canceled drags, a curve of one point, no screens, and numbers in English and German.
- Undoing a removal and "Back to the example", two tabs, an old save, a broken save and a killed browser.

### Bugs

**1. A heading's unit is ignored if the line starts with "Total", and the wrong screen is advised.**
- Input: "Total weights by mesh / Sieve Empty Full", and the rows above.
- Right: 4.1 g on 600 µm, down to 9.9 g on 150 µm, and "No screen does this job", with 50 mesh at 85.0 kg/h. That's what "Weights by mesh" gives. The dialog says that openings are in µm unless the heading says "mesh", and the README that a heading can give the units. "Tare", "gross" and "Tyler" do count in such a line.
- Seen: the sieves are read as 30 to 100 µm, with no warning. The banner says "Use 30 mesh", and that it bags 100.0% under 300 µm. That screen is really too coarse.
- One column does the same: "Total weight caught on each mesh / 30 4.1 / 40 11.8 / 60 30.2 / 80 22.5 / 100 9.9 / pan 21.5".
- Kilograms are lost too. Under "Total weights in kg / Mesh Empty Full", "30 0.4123 0.4164" gives 0.004 g, and not 4.1 g.

**2. A heading's unit is ignored if a curly quote, a dash or a wide bracket touches it, with the same wrong advice.**
- Input: the rows above, under `“Mesh” Empty Full`, `Sieve–mesh Empty Full` (an en dash) or `Size（mesh） Empty Full`. A narrow no-break space (U+202F) or an em space after "Mesh" does it too. Word processors and PDFs supply such marks.
- Right: the same as in bug 1, since the heading says "mesh". Straight quotes and a hyphen give that, and "Empty" and "Full" are found between em spaces.
- Seen: 30 to 100 µm, and "Use 30 mesh", with no warning.
- It goes the other way too. "Mesh opening（µm） Weight / 500 10 / 200 40 / 100 30 / pan 20" is read as 25, 75 and 150 µm, and not as 500, 200 and 100 µm.

**3. Undo forgets all but the last 1,000 changes.** This one is small.
- Input: add a setting and remove it. Move a screen's point up and down by the arrow keys 1,010 times, and then press Undo for as long as it's enabled.
- Right: the setting comes back on the way. The README says that changes can be undone until the page is reloaded.
- Seen: Undo stops after 1,000 steps, and the setting can't be got back.

### For the owner to decide

1. **Should a verdict on dust warn when no test sieve is that fine?** Set "Dust at most" to 20%, and paste "600 10 / 425 18 / 300 26 / 212 34 / 150 34 / pan 78". The banner says "Use 40 mesh", and the table gives it 17.4% dust. Put the same sample through two more sieves, "90 24 / 45 20 / pan 34", and it's too dusty, at 22.6%. Only the page's footer says that the curve there is a guess. The ticket's own sheet stops at 150 µm, and the example's dust is under 45 µm.
2. **Should bare openings that are all US mesh numbers be questioned?** Under "US Sieve", "ASTM", "U.S. Std. No." or "Sieve N°", each with "Empty Full", the rows above are read as 30 to 100 µm, as in bug 1. "U.S. Standard No." is read as mesh. Only the preview shows the difference.
3. **Should a unit of weight that isn't known be refused?** "kgs" and "lb" are taken as grams, so 0.4123 and 0.4164 give 0.004 g, and the shares are rounded coarsely. Under "Mesh Empty (kg) Full (gms)", "30 0.4123 416.4" gives 415,987.7 g, where "(g)" would have it refused.
4. **Should an empty cell between tabs be refused?** Under "Mesh Gross Tare", a row of 30, 416.4, an empty cell and 4.1 is read as having caught 412.3 g.
5. **Are the README's lists of words enough?** Running totals under "Opening % through" are taken as weights caught, if the paste has a pan.
6. **Is it enough that the mill is only in the browser?** Killing Chromium two seconds after a change lost that change. There's no export, and Escape discards a typed sheet without asking. The README says all three.
