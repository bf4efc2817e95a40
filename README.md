# Grind and Sieve Loop

This is a page for a spice miller. Turmeric that's too coarse for the screen goes back through the grinder, and loses aroma each time. The page balances that loop, and finds the grinder setting and the screen that do the job and keep the most aroma. It runs in the browser, with no server.

## Starting it

Run this in the project's folder, and open the address that it prints.

    stet run --watch

The page opens with a made-up example, and saves your changes in the browser. It's written in Stet, whose pages are experimental, and it has only been tried in Chromium.

## Finding a screen

The example's job is to grind 100 kg/h, with at least 90% of the bag finer than 300 µm. Its grinder can take 180 kg/h. Say that you've shaken 100 g of that grinder's output through five test sieves.

1. Press **Paste sieve weights**, and paste what each sieve and the pan caught.

   ```
   Mesh g
   30 4.1
   40 11.8
   60 30.2
   80 22.5
   100 9.9
   pan 21.5
   ```

2. Check the preview, which runs from 4.1 g on 600 µm down to 21.5 g in the pan. Then press **Use these weights**.
3. The banner at the top says "No screen does this job". The 50 mesh screen is fine enough, but it sends back more than the grinder can take. Press **Slow the feed to 85.0 kg/h**.
4. The banner now says "Use 50 mesh", and this is the first row of the table at the foot of the page.

   | Screen | Verdict | Fineness | Dust | Top output | Grinder load | Average passes | Aroma kept |
   |-|-|-|-|-|-|-|-|
   | 50 mesh | Recommended | 100.0% | 12.4% | 85.0 kg/h | 179.9 kg/h | 2.12 | 88.1% |

For your own mill, enter your feed, your target and any limit on dust under "The job". Enter your grinder's capacity and the aroma that it loses in a pass, and drag each screen's curve to match your screen. To compare another setting of the grinder, press **Add setting** and paste its test. The page then tries every *pair* of a setting and a screen.

## What's proved, and what's only tested

The loop's balance, each pair's figures and the advice are proved for every mill, within the margins below. Reading a paste, and all that the page draws and does, are only tested. No proof shows that a paste was read as you meant it, or that the curve is right beyond your test's finest and coarsest sieves. So check the preview, and include a sieve as fine as your dust.

### Proved

Here *p* is the share of the grinder's output that passes the screen.

- **The share finer than a size never falls as the size grows.** That holds for every curve, whether it was pasted, dragged, smoothed or worked out for the bag. A saved curve is checked as it's loaded.
- **At balance, the weight leaving equals the weight fed,** to the gram. The grinder's load is the feed plus the return, and is feed / *p*, rounded up to a gram. At each size, the bag and the return add up to what was ground, to within 0.02% of all that's ground.
- **Every pair is listed once,** with the figures that it would have if its setting were the only one.
- **Only pairs that meet every limit are recommended.** A pair is recommended exactly when its fineness, dust and load, as the page works them out, meet the target, any dust limit and its setting's capacity. A verdict names each limit that the pair misses, and no other.
- **The advised pair meets every limit, and no other that does keeps more aroma,** or as much in fewer passes. If any pair is recommended, one of those is advised. The best of a setting's screens is first in its table, until the table is sorted.
- **If no pair is recommended, the advice is the one that's [listed below](#the-advice).** It names the pair with the highest top output or the least dust, and ties go to more aroma and then to fewer passes. A slower feed that's offered makes its pair recommended. If some pair would do the job at some feed, at least that feed is offered.
- **With a dust limit, a pair whose dust wasn't sieved is never named without a warning.** The advice has a warning exactly when there's a limit, it names a pair, and that setting's test has no sieve at or under the dust size. The warning has that test's finest sieve.
- **Changing one setting or screen leaves the others as they were.** Using a test, reshaping, renaming, or setting a capacity or a loss changes only that part of that setting. Removing a setting keeps the rest in order, and a copy goes after them. Adding, removing, renaming or reshaping a screen keeps the other screens, and reshaping a curve changes nothing else in the mill.
- **There are always one to six settings.** No two settings have exactly the same name, and nor do two screens.
- **No mill can make the comparison crash or run forever.**

The figures that those rules rest on are proved too.

- What a sieve caught is its full weight less its empty weight, to within half a milligram. The subtraction is refused exactly when the full weight is the smaller.
- A total, once it's been read, is accepted exactly when what was caught is within 2% of it.
- Each sieve's point is the share of the sample that landed below it, rounded down to 0.001%, and the grinder's curve from that test has those points.
- The figures come from the smooth lines, which go through every point that you set.
- The share that passes is within 0.004% of all that's ground, compared with sifting a micrometer at a time. A screen's verdict is "Nothing passes" exactly when it's sure to hold back every size that the grinder makes.
- Fineness and dust are read from the bag's curve at the job's sizes. The top output is capacity × *p*, rounded down to a gram.
- The average number of passes is 1 / *p*, to twelve digits. The aroma kept follows from *p* and the loss per pass, to within 0.001 of a percentage point.

The margins of 0.02% and 0.004% are shares of what's ground, so they loosen as less of it reaches the bag. If half passes, fineness and dust are proved right to within 0.05 of a percentage point, and if a twentieth passes, to within 0.5. A pair that misses a limit by less than its margin may still be recommended, and two pairs that are that close may be ranked either way. The proofs of passes, aroma and what a sieve caught take the browser's arithmetic to be standard floating point.

### Only tested

- Tests check how a paste is read or refused. That includes its units, when it has to name one, finding and reading its total, the table of mesh sizes, which weight is the empty one, and that a row has one weight unless a heading names two. Generated sheets show that empty and full weights give the same test as pasting what each sieve caught.
- Tests check what the page shows, including the dust warning, each pair's own passes and aroma, and the split of the bag by how often it was ground. Some read the lines back off the charts and sift them afresh to check the table. Others try generated jobs, to see that the verdicts and the advice follow from the figures that are shown, and that a near miss never looks like a pass.
- A plain model of the advice checks, on generated mills, that a full tie goes to the setting and then the screen that was added first.
- Tests check which pair is shown, that the controls act on that setting, the name that a new setting gets, and which names count as the same.
- Tests check the shape of the smooth line between its points, and how far a drag moves a curve.
- Tests check saving, opening a mill from before there were settings, the notice of an unreadable save, and undo.
- Tests check a double click or tap in a dialog, with a chart, a point and a field behind its button. Their browser never counts two taps as a double click, so that case was tried by hand.

## The rules in detail

### The model

The loop settles with the grinder carrying feed / *p*, since only the share *p* leaves on each pass.

- At each setting, the grinder makes the same curve on every pass, whatever its load and whichever screen is fitted. A real one doesn't quite, so the figures are best for screens near the one that was in use for the sample.
- Capacity counts the returned powder. A screen that overloads the grinder is shown with the balance that it would need.
- Dust stays in the bag. A pair is too dusty if it's over the limit, and with no limit, dust doesn't affect what's recommended.
- Each pass takes the same share of the aroma that's left, and that share is your own estimate.
- A larger particle is never more likely to pass a screen than a smaller one.
- Sizes run from 10 to 5000 µm. Anything finer or coarser has the screen's chance at that end. Beyond the test's finest and coarsest sieves, the curve is a guess.
- The fineness of a screen that passes under 1% can be understated by a few points, and by much more under 0.1%. Such a screen takes over 100 passes.
- Fineness and output are rounded down, and dust and load are rounded up, so that a near miss never looks like a pass.

### The advice

A pair is recommended if it's fine enough, isn't too dusty and doesn't overload its setting. If there are no screens, the banner asks for one. Otherwise it does the first of these that applies.

1. It names the recommended pair that keeps the most aroma.
2. Of the pairs that only overload the grinder, it names the one with the highest top output, and offers that feed, if it's at least 0.1 kg/h.
3. If some pairs are fine enough but all of those are too dusty, it names the least dusty of them.
4. It says "Grind finer".

Ties go to more aroma, then to fewer passes, then to the setting and then the screen that was added first. Aroma is compared exactly, top output to the gram, and dust to 0.001%.

If there's a dust limit, and the named pair's setting was tested with no sieve at or under the dust size, the banner adds that its dust is a guess. It gives the finest sieve, and the size to add. That changes no figure, verdict or advice.

- The warning goes by the setting's test, even if its curve has been reshaped, and a sieve counts even if it caught nothing.
- No sieve under 20 µm can be pasted, so dust that's finer than that is always a guess, and the banner says so.
- The table and the grid don't mark guessed dust, and nothing warns of a guess above the coarsest sieve.

### Settings and the job

- Each of up to six settings has its own name, sieve test, curve, capacity and aroma loss. The job and the screens are shared by all of them.
- The grinder's panel acts on the setting that's shown. "Add setting" copies that one, as "Setting N" with the lowest N that's free. The only setting can't be removed.
- Names of settings or of screens that differ only in case, spacing or invisible marks count as the same.
- A field that's given anything but a number says what it takes, and goes back to what it had.

### Shaping curves

You can shape the curves of the grinder and of up to eight screens.

- You can drag a point, or slide the whole line. Escape cancels the drag, unless an arrow key was pressed during it.
- The arrow keys move a point, and with Shift they slide the line. A point's figures can be typed, and Enter goes from the point to its fields.
- A double click adds a point, and Delete removes one. Adding a point bends the line around it, and can move guessed dust by 2 points or so.

### Which pair is shown

The table compares the screens at the shown setting. With two or more settings, a grid has every pair, and Tab and the arrow keys move among its cells. Choose a row or a cell to see its loop.

- Until you choose, the loop shows the pair that the banner names, or else the first setting and the first screen in its table.
- Choosing a cell, a row or a screen's tab, or shaping a screen, keeps that pair shown. Adding a screen keeps that screen shown.
- Choosing a setting, or working on one, keeps that setting shown. Unless a screen was chosen, it has the one that the banner names at that setting, or else the first in its table.
- A choice lasts until what was chosen is removed, the page is reloaded, or you go back to the example. Each browser tab has its own.

### Pasting

A paste has a row for each test sieve, in µm, mm or US mesh, and one for the pan. It becomes the grinder's curve at the setting that's shown. Escape discards the typed weights, as Cancel does.

#### Rows

- A row has one weight, and a third column is refused, unless a heading names [empty and full weights](#empty-and-full-weights).
- Cells are parted by tabs or semicolons, or in a row that has neither, by spaces or commas. An empty cell is skipped, though one beside a semicolon or a comma may get its row refused.
- A row that could be read in two ways is refused. So the commas that come just before a digit are either all decimal marks or all between cells.
- "1.250" is never thousands, and a line of just "1,18" is an opening and a weight.
- A weight such as "412,300" is refused, where a decimal point would do.
- A row of more than 80 bytes is refused.

#### Headings

A heading is a line above the first row. It may have a digit only if it starts with "Total". The words below count in any heading, as whole words and in any case. These lists are the whole rule, so a paste without them is taken as weights caught, and any mesh in it as a US one.

- "Cumulative", "cum", "passing", "finer" or "undersize" means running totals, and the paste is refused.
- "Tyler", "BSS" or "BS", with or without dots, means a mesh that the page doesn't know. Each opening then has to be given in µm or mm, by its row or by a heading.
- "Empty" or "tare", on the same line as "full" or "gross", means that each row has an opening and two weights. "Net" means nothing in a heading.

#### Units

- A heading can give the units of size and of weight. If headings give different units, the last one counts, so "BSS No." under a title in µm is a mesh.
- A heading's unit counts whatever marks or spaces touch it, though a soft hyphen or an accent is part of its word.
- A unit counts even if its line starts with "Total", but a figure's own unit in such a line doesn't. That's the one just after it, as in "Total 0.1 kg" or "Total under 45 µm", or else a unit of weight just before it, as in "Total (kg): 0.1". Figures that have only their own units between them count as one.
- "kgs", "gms" and "lb" aren't known units, so under them the weights are taken as grams. In a row they're refused.
- If two or more openings get no unit from their row or a heading, and each of those is a US mesh number, the paste is refused until a heading says "mesh" or "µm". Other bare openings are in µm. So a single mesh, or a stack with one mistyped mesh, is taken as µm, and only the preview shows it.

#### Empty and full weights

What a sieve or the pan caught is its full weight less its empty weight, to the milligram. The preview shows that, and only that is kept, so "Start from the last test" gives two columns.

- The weights are in the order in which their words first come in the heading. If several lines have both words, the last one counts.
- A row with more or fewer weights is refused. So is one whose full weight is less than its empty weight, by however little, or that has a weight over 1000 kg.
- The subtraction comes before the rounding, so finer weights give just what pasting their difference in grams would.
- A heading's unit of weight is for both columns, and either weight may give its own. If the heading has both grams and kilograms, each weight has to give its own.
- A lone comma just before a digit is between cells only if both weights have a decimal point, so "40 398,6" is a row that lacks a weight.

#### A total

If the last line that isn't blank is "Total" and a weight, what was caught may differ from it by up to 2% of that total, to the milligram. Beyond that, the paste is refused at that line, with both figures. A total never changes the shares.

- Its weight is in the heading's unit, unless it gives its own. On a sheet of empty and full weights, two weights stand for the full one less the empty one, and one weight for what was caught.
- A total such as "1,250" is accepted if the rows agree with either reading of its comma.
- A "Total" line isn't checked if it isn't last, or if it has more words or columns, as "Total weight 100" and "Total 100 g 100%" do.
- Any other mistake in the paste, such as a missing pan, is named first.
- A missing row that caught 2% of the total or less isn't noticed, and nor is any in a paste without a total.

### Double clicks in dialogs

A double click or double tap on a dialog's button, or outside the dialog, does what one does, and nothing to the page behind it. A press is taken as the second half if it comes within half a second and 24 pixels. If the browser counts a slower one as a double click, it adds no point and presses no button, but can still pick up a point or a line that's under it.

### Saving and undo

- The mill is saved in the browser and shared by its tabs. A browser that's killed can lose its last minute of changes, and there's no file to export.
- The last 1,000 changes can be undone until the page is reloaded, or another tab changes the mill.
- If a tab's save fails and another tab then saves, the first has to be reloaded before it can save again.
- If another tab removes or renames a setting while its dialog is open here, the dialog says so, and can't be saved.
- A mill that was saved before there were settings opens with one, "Setting 1", and no dust limit. Once it's been saved again, a page from before then can't read it.

If the saved mill can't be read, the page opens with the example, and says so above the advice. That notice stays until any tab saves a readable mill, which takes a change to the example. "Back to the example" alone saves nothing. A tab that holds a change that it couldn't save keeps both that change and the notice. A tab that already has your own mill keeps it, with no notice, and saves it at the next change.

## The code

    stet test           # runs the tests
    stet prove          # proves the claims
    stet release        # writes the site to site/dist

The code is all in site/src. The rules are in files that have no vars or views, and each claim is beside the code that it's about.

- **What's saved** is in mill.stet. It holds the settings (setting.stet), the rack of screens (screen.stet) and the job (job.stet). roster.stet has the rules for ids and names that settings and screens share, and names.stet says how a name reads.
- **A paste** is read by pasting.stet. The folder pasting/ has its headings, their words and units, its rows, its total and its mistakes. weighing.stet does the arithmetic on weights, and sieve_test.stet turns a stack into a curve.
- **Curves** are in curve.stet, smoothing.stet, dragging.stet and plot.stet.
- **The loop** is worked out by sifting.stet, balance.stet and passes.stet. comparison.stet judges each pair, and advice.stet chooses one. The lemmas for sifting and for the advice are in proofs/.

bench.stet has the page's state, app.stet lays out the views, and double_press.stet keeps a dialog's double clicks off the page behind it.

Most tests are beside the file that they test. drawn_lines.tests checks the table against the charts' lines. The tests share their mills and their ways to read the page in helpers.tests, their pastes in sheets.tests, and their presses in pointing.tests. A spec function or a test's slow model may look like a copy of the code that it checks. Keep the two apart, or one slip would change both.

The page uses Stet's look, icons, dialogs, toasts, tabs, shortcuts, list keys, undo and data table. It leaves out these parts.

- The preview of a pasted test isn't a data table, since it's a picture of the stack, whose order is fixed.
- "Settings and screens" doesn't use the data table's spreadsheet grid. Its cells aren't edited or copied, so they're buttons in a plain data table, whose rows become cards on a phone.
- There are no tooltips, since each button has its words, and a selected point's figures are under its chart.
- The notice of an unreadable save isn't a toast, since it has to stay above the advice, and can't be dismissed.
- There are no uploads, since the weights are pasted.
