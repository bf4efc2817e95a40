# Reviews

## 2027-01-09, at 855dc44

Below, " / " is a new line in a paste, and each case starts from the example. These are the rows of the ticket's first case:

    30 412.3 416.4 / 40 398.6 410.4 / 60 371.9 402.1 / 80 355.2 377.7 / 100 349.8 359.7 / pan 286.7 308.2

### What was tried

All of it was on the served page, in Chromium.
- About 80 pastes, with odd headings, separators, units and rows, 32 sieves, and a stray megabyte.
- 4,800 pairs in 100 generated mills, against a separate model that sifts a micrometer at a time. Every screen was listed once, and every verdict and advised pair agreed. The figures agreed within the README's margins. Where under 0.1% passes, dust was understated by up to 2.4 points.
- Double clicks, typing and then clicking elsewhere, canceled drags, a curve of one point, no screens, and numbers in English and German.
- Undoing a removal and "Back to the example", two tabs, an old save, a broken save and a killed browser.

### Bugs

**1. A heading's unit is ignored if the line starts with "Total", and the wrong screen is advised.**
- Input: "Total weights by mesh / Sieve Empty Full", and the rows above.
- Right: 4.1 g on 600 µm, down to 9.9 g on 150 µm, and "No screen does this job", with 50 mesh at 85.0 kg/h. That's what "Weights by mesh" gives. The dialog says that openings are in µm unless the heading says "mesh", and the README that a heading can give the units. "Tare", "gross" and "Tyler" do count in such a line.
- Seen: the sieves are read as 30 to 100 µm, with no warning. The banner says "Use 30 mesh", and that it bags 100.0% under 300 µm. That screen is really too coarse.
- One column does the same: "Total weight caught on each mesh / 30 4.1 / 40 11.8 / 60 30.2 / 80 22.5 / 100 9.9 / pan 21.5".
- Kilograms are lost too. Under "Total weights in kg / Mesh Empty Full", "30 0.4123 0.4164" gives 0.004 g, and not 4.1 g.

**2. A heading's unit is ignored if a curly quote, a dash or a wide bracket touches it, with the same wrong advice.**
- Input: the rows above, under `“Mesh” Empty Full`, `Sieve–mesh Empty Full` (an en dash) or `Size（mesh） Empty Full`. A narrow no-break space (U+202F) or an em space after "Mesh" does it too. Word processors and PDFs supply such marks.
- Right: the same as in bug 1, since the heading says "mesh". Straight quotes and a hyphen give that, and "Empty" and "Full" are found between em spaces.
- Seen: 30 to 100 µm, and "Use 30 mesh", with no warning.
- It goes the other way too. "Mesh opening（µm） Weight / 500 10 / 200 40 / 100 30 / pan 20" is read as 25, 75 and 150 µm, and not as 500, 200 and 100 µm.

**3. Undo forgets all but the last 1,000 changes.** This one is small.
- Input: add a setting and remove it. Move a screen's point up and down by the arrow keys 1,010 times, and then press Undo for as long as it's enabled.
- Right: the setting comes back on the way. The README says that changes can be undone until the page is reloaded.
- Seen: Undo stops after 1,000 steps, and the setting can't be got back.

### For the owner to decide

1. **Should a verdict on dust warn when no test sieve is that fine?** Set "Dust at most" to 20%, and paste "600 10 / 425 18 / 300 26 / 212 34 / 150 34 / pan 78". The banner says "Use 40 mesh", and the table gives it 17.4% dust. Put the same sample through two more sieves, "90 24 / 45 20 / pan 34", and it's too dusty, at 22.6%. Only the page's footer says that the curve there is a guess. The ticket's own sheet stops at 150 µm, and the example's dust is under 45 µm.
2. **Should bare openings that are all US mesh numbers be questioned?** Under "US Sieve", "ASTM", "U.S. Std. No." or "Sieve N°", each with "Empty Full", the rows above are read as 30 to 100 µm, as in bug 1. "U.S. Standard No." is read as mesh. Only the preview shows the difference.
3. **Should a unit of weight that isn't known be refused?** "kgs" and "lb" are taken as grams, so 0.4123 and 0.4164 give 0.004 g, and the shares are rounded coarsely. Under "Mesh Empty (kg) Full (gms)", "30 0.4123 416.4" gives 415,987.7 g, where "(g)" would have it refused.
4. **Should an empty cell between tabs be refused?** Under "Mesh Gross Tare", a row of 30, 416.4, an empty cell and 4.1 is read as having caught 412.3 g.
5. **Are the README's lists of words enough?** Running totals under "Opening % through" are taken as weights caught, if the paste has a pan.
6. **Is it enough that the mill is only in the browser?** Killing Chromium two seconds after a change lost that change. There's no export, and Escape discards a typed sheet without asking. The README says all three.

## 2027-01-09, at 79546be

This second review looked where the first didn't. The code hasn't changed since, so the bugs above still stand. " / " and the ticket's rows are as above, and each case starts from the example.

### What was tried

All of it was on the site that `stet release` builds, in Chromium.
- Double clicks on the buttons of four dialogs, at seven window sizes, and double taps on a phone.
- Taps and scrolling by touch, very quick clicks, keys and the right button during a drag, and Ctrl+Z in a dialog and in a field.
- Sorting by every column, the grid while settings are removed, added and undone, and odd names across a reload.
- Numbers in seven more locales, and storage that's full or forbidden. No number was misread, and a failed save is announced.
- 112 pairs at the ends of the ranges, down to one part in ten billion passing, against exact fractions. The load, top output, passes, aroma and recommendation agreed in each.
- Six settings of 33 points with eight screens of 20. A step of a drag took about 65 ms.
- 35 more pastes, and what adding a point or leaving out a coarse sieve does to the advice.

### Bugs

**4. A double click on a dialog's button, even Cancel, changes the grinder's curve behind it, and can reverse the advice.**
- Input: in a window of 1366 × 768, set "Feed" to 80 and "Dust at most" to 12, and use the ticket's rows under "Mesh Empty Full". The banner says "No screen does this job", since 50 mesh has 12.4% dust. With the page scrolled to its top, press the grinder's "Rename", and double-click "Cancel".
- Right: the dialog closes and nothing changes, as after a single click. He canceled, and never pointed at the chart.
- Seen: the grinder's curve gains a point at 14 µm, with no message. The banner says "Use 50 mesh", and the table recommends it, with 11.2% dust. The point is saved, so it's there after a reload. Undo takes it away, if he notices in time.
- It goes the other way too. At 1366 × 650, with a feed of 80 and a dust limit of 13, paste the same sheet and double-click "Use these weights". One click gives "Use 50 mesh". Two add a point at 93 µm, and give "No screen does this job", with 15.1% dust.
- It happens wherever the button lies over the chart. "Add" in "Add a screen" and the Cancel of "Back to the example" each did it at four of the seven sizes. A double tap on the Cancel of "Rename" did it on a phone of 390 × 800.

**5. Escape doesn't cancel a drag once an arrow key has been pressed in it.** This one is small.
- Input: drag the grinder's point at 212 µm down from 56% to about 35%. With the button still held, press the up arrow and then Escape, and let go.
- Right: the point is back at 56%, or at 57% with the arrow's step. The README says that Escape cancels the drag.
- Seen: it stays at 36.2%. Undo takes it back.

### For the owner to decide

7. **Should a verdict on fineness warn when the top sieve caught a lot?** This is question 1 at the coarse end. "300 30 / 150 30 / 45 30 / pan 10" gives "Use 40 mesh", at 91.0% under 300 µm. Put the same sample through one more sieve, "425 2 / 300 28" and the rest as before, and 40 mesh is too coarse, at 85.3%. The page and the README say that the curve there is a guess, but only ask for a sieve as fine as the dust.
8. **Should adding a point leave the figures as they were?** The new point is on the line, but the line bends around it. With the ticket's rows, 50 mesh has 12.4% dust. A point added at 19 µm makes that 10.6%, and one at 88 µm makes it 14.9%, though nothing was dragged. That's why bug 4 changes the advice.
9. **Should a sheet in decimal commas be able to give milligrams?** "Mesh;Tare;Gross / 30;412,300;416,401 / pan;286,700;308,200" is refused at line 2, and told to use no thousands separators. Any weight of 1 or more with three decimals after a comma is refused so, and the message doesn't say that a point would do.
10. **Should other rows' decimal commas count in reading a row?** In "Opening (mm) / 1,18 / 0,6 4,1 / 0,3 30,2 / pan 21,5", the 1.18 mm sieve has no weight. It's read as a 1 mm sieve that caught 18 g, a quarter of the sample. With decimal points, a row with no weight is refused.
11. **Should a point between thousands be questioned, as a comma is?** "Mesh;Weight / 30;410 / 60;1.250 / pan;980" gives 1.25 g on 60 mesh. "30;1.412;1.436" under "Mesh;Tare;Gross" gives 0.024 g.
12. **Should "net" in a heading of two weights be refused?** Under "Mesh Gross Net (less tare)", "30 416.4 4.1" is read as having caught 412.3 g, which is the sieve's own weight. That follows the ticket's four words, and only the preview shows it.
