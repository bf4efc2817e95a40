# Grind and Sieve Loop

A page for a spice miller. Turmeric that's too coarse for the screen goes back through the grinder, and loses aroma each time. The page balances that loop, and finds the grinder setting and the screen that do the job and keep the most aroma. It runs in the browser, with no server.

It's written in Stet, whose pages are experimental. It has only been tried in Chromium.

## Using it

1. **Paste sieve weights**: a line for each test sieve, in µm, mm or US mesh, and one for the pan. They become the grinder's curve at the setting that's shown. A heading can give the units, and a row whose commas could be read in two ways is refused. Escape discards the typed weights, as Cancel does.
   - Running totals are refused: that's a paste whose heading has the whole word "cumulative", "cum", "passing", "finer" or "undersize", in any case.
   - If a heading has the whole word "Tyler", "BSS" or "BS", in any case and with or without dots, each opening has to be given in µm or mm, by its row or by a heading. Only US mesh is known.
   - If one heading line has the whole word "empty" or "tare", and also "full" or "gross", in any case, each row has an opening and two weights, as [below](#empty-and-full-weights). Those four words are the whole rule. Without them a row has one weight, and a third column is refused.
   - Those lists are the whole rule. A paste without those words is taken as weights caught, and any mesh in it as a US one.
   - The words count in any line above the first row. If headings give different units, the last one counts, so "BSS No." under a title in µm is a mesh.
   - A heading's unit, of size or of weight, counts whatever marks or spaces touch it, and even if its line starts with "Total". A figure's own unit in such a line doesn't count. That's the one just after it, as in "Total 0.1 kg" or "Total under 45 µm", or else a unit of weight just before it, as in "Total (kg): 0.1". No other heading may have a digit, and a soft hyphen or an accent is part of its word.
   - If two or more openings get no unit from their row or a heading, and each of those is a US mesh number, the paste is refused until a heading says "mesh" or "µm". Other bare openings are in µm. So a single mesh, or a stack with one mistyped mesh, is taken as µm, and only the preview shows it.
   - If the last line that isn't blank is "Total" and a weight, it's checked against what was caught, as [below](#a-total).
2. **Shape the curves** of the grinder and of up to eight screens. Drag a point, or slide the whole line, and Escape cancels the drag, unless an arrow key was pressed during it. A point can also be moved by the arrow keys, and Shift makes those slide the line. Its figures can be typed, and Enter goes from the point to its fields. A double click adds a point, and Delete removes one.
3. **Add settings** of the grinder, up to six. Each has its own name, sieve test, curve, capacity and aroma loss, and the grinder's panel acts on the one that's shown. "Add setting" copies that one, as "Setting N" with the lowest N that's free. The only setting can't be removed.
4. **Set the job**: the feed, the target and, if there is one, the most dust. The job and the screens are shared by the settings. A field that's given anything but a number says what it takes, and goes back to what it had.
5. **Compare the screens** at the shown setting by fineness, dust, top hourly output, grinder load, average passes and aroma. With two or more settings, a grid has every *pair* of a setting and a screen. Choose a row or a cell to see its loop. Tab and the arrow keys move among the cells.

A double click or double tap on a dialog's button, or outside the dialog, does what one does, and nothing to the page behind it. A press is taken as the second half if it comes within half a second and 24 pixels. If the browser counts a slower one as a double click, it adds no point and presses no button, but can still pick up a point or a line that's under it.

The mill is saved in the browser and shared by its tabs. A browser that's killed can lose its last minute of changes, and there's no file to export. The last 1,000 changes can be undone until the page is reloaded, or another tab changes the mill. If a tab's save fails and another tab then saves, the first has to be reloaded before it can save again. Names that differ only in case, spacing or invisible marks count as the same. A mill that was saved before there were settings opens with one, "Setting 1", and no dust limit. Once it's been saved again, a page from before then can't read it. If another tab removes or renames a setting while its dialog is open here, the dialog says so, and can't be saved.

If the saved mill can't be read, the page opens with the example, and says so above the advice. That notice stays until any tab saves a readable mill, which takes a change to the example: "Back to the example" alone saves nothing. A tab that holds a change that it couldn't save keeps both that change and the notice. A tab that already has the miller's own mill keeps it, with no notice, and saves it at the next change.

    stet run --watch    # serves the page
    stet prove          # proves the claims
    stet test           # runs the tests
    stet release        # writes the site to site/dist

## Empty and full weights

What a sieve or the pan caught is its full weight less its empty weight, to the milligram. The preview shows that, and only that is kept, so "Start from the last test" gives two columns.

- The weights are in the order in which the words first come in their heading line. If several lines have both words, the last one counts, as for units.
- A row with more or fewer weights is refused. So is one whose full weight is less than its empty weight, by however little, or that has a weight over 1000 kg.
- The subtraction comes before the rounding, so finer weights give just what pasting their difference in grams would.
- A heading's unit of weight is for both columns, and either weight may give its own. If the heading has both grams and kilograms, each weight has to give its own.
- Cells are parted by tabs or semicolons, or in a row that has neither, by spaces or commas. A row that could be read in two ways is refused. So the commas that come just before a digit are either all decimal marks or all between cells. A lone one is between cells only if both weights have a decimal point, so "40 398,6" is a row that lacks a weight.

## A total

What was caught may differ from a last "Total" by up to 2% of that total, to the milligram. Beyond that, the paste is refused at that line, with both figures. A total never changes the shares.

- Its weight is in the heading's unit, unless it gives its own. On a sheet of empty and full weights, two weights stand for the full one less the empty one, and one weight for what was caught.
- A total such as "1,250" is accepted if the rows agree with either reading of its comma.
- No other "Total" line is checked: one that isn't last, or that has more words or columns, such as "Total weight 100" or "Total 100 g 100%".
- Any other mistake in the paste, such as a missing pan, is named first.
- A missing row that caught 2% of the total or less isn't noticed, and nor is any in a paste without a total.

## Limits

- Adding a point bends the line around it, and can move guessed dust by 2 points or so.
- "kgs", "gms" and "lb" aren't known units, so under them the weights are taken as grams.
- An empty cell is skipped, and "net" means nothing in a heading.
- "1.250" is never thousands, and a line of just "1,18" is an opening and a weight.
- A weight such as "412,300" is refused, where a decimal point would do.
- A row of more than 80 bytes is refused.

## The advice

A pair is recommended if it's fine enough, isn't too dusty and doesn't overload its setting. The banner gives the first of these that applies:

1. The recommended pair that keeps the most aroma.
2. Of the pairs that only overload the grinder, the one with the highest top output, and that feed, if it's at least 0.1 kg/h.
3. If some pairs are fine enough but all of those are too dusty, the least dusty of them.
4. "Grind finer".

If there's a dust limit, and the named pair's setting was tested with no sieve at or under the dust size, the banner adds that its dust is a guess. It gives the finest sieve, and the size to add. That changes no figure, verdict or advice.
- It goes by the setting's test, even if its curve has been reshaped, and a sieve counts even if it caught nothing.
- No sieve under 20 µm can be pasted, so dust that's finer than that is always a guess, and the banner says so.
- The table and the grid don't mark guessed dust, and nothing warns of a guess above the coarsest sieve.

Ties go to more aroma, then to fewer passes, then to the setting and then the screen that was added first. Aroma is compared exactly, top output to the gram, and dust to 0.001%.

The loop shows the pair that the banner names, or else the first setting and the first screen in its table, until the miller chooses:
- Choosing a cell, a row or a screen's tab, or shaping a screen, keeps that pair shown. Adding a screen keeps that screen shown.
- Choosing a setting, or working on one, keeps that setting shown. Unless a screen was chosen, it has the one that the banner names at that setting, or else the first in its table.
- A choice lasts until what was chosen is removed, the page is reloaded, or he goes back to the example. Each tab has its own.

## The model, and what was decided

If a share *p* of the grinder's output passes the screen, the loop settles with the grinder carrying feed / *p*. Powder is ground 1 / *p* times on average, and the top output is capacity × *p*.

- At each setting, the grinder makes the same curve on every pass, whatever its load and whichever screen is fitted. A real one doesn't quite, so the figures are best for screens near the one that was in use for the sample.
- Capacity counts the returned powder. A screen that overloads the grinder is shown with the balance that it would need.
- Dust stays in the bag. A pair is too dusty if it's over the limit, and with no limit, dust doesn't affect what's recommended.
- Each pass takes the same share of the aroma that's left, and that share is the miller's estimate.
- A larger particle is never more likely to pass a screen than a smaller one.
- Sizes run from 10 to 5000 µm. Anything finer or coarser has the screen's chance at that end. Beyond the test's finest and coarsest sieves, the curve is a guess.
- The fineness of a screen that passes under 1% can be understated by a few points, and by much more under 0.1%. Such a screen takes over 100 passes.
- Fineness and output are rounded down, and dust and load are rounded up, so that a near miss never looks like a pass.

## The rules

No proof shows that a paste was read as it was meant, or that the guess beyond a test's finest and coarsest sieves is right. So check the preview, and include a sieve as fine as the dust.

| Rule | What's proved | Where |
|-|-|-|
| The share finer than a size never falls as the size grows. | It holds for every curve, whether pasted, dragged, smoothed or worked out for the bag. A saved curve is checked as it's loaded. | curve.stet |
| At balance, the weight leaving equals the weight fed. | The weight bagged is the feed, to the gram, and the grinder's load is the feed plus the return. That load is feed / *p*, rounded up to a gram. At each size, the bag and the return add up to what was ground, to within 0.02% of all that's ground. | balance.stet, sifting.stet, comparison.stet |
| Every pair is listed once, with the figures that it would have if its setting were the only one. | Each setting is compared with each screen once, and its figures don't depend on the other settings. No two screens have exactly the same name. Adding, removing, renaming or reshaping one keeps the others. | comparison.stet, mill.stet |
| Only pairs that meet every limit are recommended. | A pair is recommended exactly when its fineness, dust and load, as the page works them out, meet the target, any dust limit and its setting's capacity. | comparison.stet |
| The advised pair meets every limit, and no other that does keeps more aroma. | If any pair is recommended, one of those is advised. No other recommended pair keeps more aroma, or as much in fewer passes. The best of a setting's screens is first in its table, until the table is sorted. | advice.stet, proofs/advice.stet, passes.stet |
| Changing or removing one setting leaves the others as they were. | Using a test, reshaping, renaming, or setting a capacity or a loss changes only that part of that setting. Removing one keeps the rest in order, and a copy goes after them. There are always one to six, and no two have exactly the same name. | setting.stet, mill.stet |
| With a dust limit, a pair whose dust wasn't sieved is never named without a warning. | The advice has a warning exactly when there's a limit, it names a pair, and that setting's test has no sieve at or under the dust size. The warning has that test's finest sieve. That the banner shows it is only tested. | advice.stet |

What those rules rest on is proved too:
- **The figures come from the smooth lines,** which go through every point that the miller set.
- **The share that passes** is within 0.004% of all that's ground, compared with sifting a micrometer at a time. A screen's verdict is "Nothing passes" exactly when it's sure to hold back every size that the grinder makes.
- **Fineness and dust** are read from the bag's curve at the job's sizes. The top output is capacity × *p*, rounded down to a gram.
- **Passes and aroma.** The average number of passes is 1 / *p*, to twelve digits. The aroma kept follows from *p* and the loss per pass, to within 0.001 of a percentage point.
- **A verdict** names each limit that the pair misses, and no other.
- **If no pair is recommended,** the advice is the one that's listed above, and names the pair with the highest top output or the least dust. Ties go to more aroma, and then to fewer passes.
- **The slower feed** that's offered makes its pair recommended. If no pair does the job, but one would at some feed, then at least that feed is offered.
- **What a sieve caught** is its full weight less its empty weight, to within half a milligram. The subtraction is refused exactly when the full weight is the smaller.
- **A total,** once it's been read, is accepted exactly when what was caught is within 2% of it. Finding and reading it are only tested.
- **Each sieve's point** is the share of the sample that landed below it, rounded down to 0.001%, and the grinder's curve from that test has those points.
- **Reshaping a curve** changes nothing else in the mill.
- **No mill** can make the comparison crash or run forever.

**Where the proofs stop.** The margins of 0.02% and 0.004% are shares of what's ground, so they loosen as less of it reaches the bag. If half passes, fineness and dust are proved right to within 0.05 of a percentage point, and if a twentieth passes, to within 0.5. A pair that misses a limit by less than its margin may still be recommended, and two pairs that are that close may be ranked either way. The proofs of passes, aroma and what a sieve caught take the browser's arithmetic to be standard floating point.

**The rest is only tested:**
- All that the page draws and does, since no claim can say what a view shows. Tests read the lines back off the charts and sift them afresh to check the table. Others try generated jobs, to see that the verdicts and the advice follow from the figures that are shown, and that a near miss never looks like a pass.
- That a full tie goes to the setting and then the screen that was added first. A plain model of the advice checks that on generated mills.
- That a double click or tap in a dialog does what one does, with a chart, a point and a field behind its button. The tests' browser never counts two taps as a double click, so that case was tried by hand.
- Which pair is shown, that the controls act on that setting, and the name that a new setting gets.
- The shape of the smooth line between its points, and how far a drag moves a curve.
- Reading or refusing pasted text, including its units, when it has to name one, its total, the table of mesh sizes, and which weight is the empty one.
- That names which differ only in case, spacing or invisible marks count as the same.
- Saving, opening a mill from before there were settings, the notice of an unreadable save, and undo.
- That empty and full weights give the same test as pasting what each sieve caught, which is tried on generated sheets, and that a paste without their heading has just one weight in a row.
- The split of the bag by how often it was ground, and that the table and the loop show each pair's own passes and aroma.

## The code

It's all in site/src. The files named above have no vars or views, and nor do smoothing, sieve_test, weighing, pasting, dragging or plot. The lemmas for sifting and for the advice are in site/src/proofs. bench.stet has the state, app.stet lays out the views, and double_press.stet keeps a dialog's double clicks off the page behind it.

The page uses Stet's look, icons, dialogs, toasts, tabs, shortcuts, list keys, undo and data table. It leaves out these parts:
- The data table, for the preview of a pasted test. That's a picture of the stack, whose order is fixed.
- The data table's spreadsheet grid, for "Settings and screens". Its cells aren't edited or copied, so they're buttons in a plain data table, whose rows become cards on a phone.
- Tooltips, since each button has its words, and a selected point's figures are under its chart.
- Toasts, for the notice of an unreadable save. It has to stay above the advice, and can't be dismissed.
- Uploads, since the weights are pasted.
