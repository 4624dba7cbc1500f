# Printhead Test Page Builder

This web page makes test charts for an inkjet head, so that an engineer can find the nozzles that don't fire. You describe the head, export its chart as dot coordinates and print it. The page then names the nozzle behind each gap in the print.

A **head** travels across the paper, and has **rows** of **nozzles** that run down it, so a nozzle that keeps firing draws a level line. Each row has one ink and is named for it, so K2-20 is the 20th nozzle down the second black row. Distances are in **dots**, and the **pitch** is the distance from one nozzle to the next in its row. The Kestrel, the Wren, the Heron and the Macaw are invented sample heads.

A **chart** is a page of three kinds of **block**:

- A **staircase** has each nozzle print one **dash**, a **step** to the right of the one above. A **flight** is one run down the steps, and **labels** name the rows, flights and steps.
- A **solid patch** has a stripe for each row, where a dead nozzle leaves a streak.
- A **ruler** has two rows print ticks, to show how far one is out of line with the other.

A **mark** is a dash, or one level run of dots in a label, a patch or a ruler. Two things **touch** unless there's a bare dot between them, even at a corner, and a mark that touches no other is **separate**.

## Find a dead nozzle

The page is written in Stet, and needs Node 22.15 or later to run. It has no server of its own, and has been tried only in Chromium. Run this in the project's folder, and open http://127.0.0.1:8080.

    stet run --watch

1. In **Head**, press **Samples** and pick the **Kestrel**. Its chart appears, and under that it says "240 of 240 nozzles tested".
2. Press **Export** and pick **Dot coordinates**. That downloads Kestrel-dots.csv, with 55,964 dots for your printer to fire. One of its lines is `268,134,black,K2,20,252,56`.
3. Suppose that your print lacks a dash in the staircase's part named K2, beside the 17 and under the 3. Open **Trace**, type `K2 17+3` in **Gaps**, and press Enter. The answer is **K2-20**, "Black, row 2, nozzle 20 of 48". Clicking that dash on the screen names it too.

K2-20 is now marked as **missing**, so the chart on the screen has the gap and the streak that your print should have. To make a chart of your own, describe the rows in Head, and add, drag and resize blocks in **Layout**. Help lists the keys.

## Rules and limits

### Heads and blocks

- A head has 1 to 8 rows of up to 512 nozzles, and a page has up to 40 blocks and 7,200 dots each way. No chart within those limits is refused for its size, but with 30 patches or rulers that each fill the largest page, or 40 labeled staircases of the largest head, a change takes several seconds.
- Blocks sit on whole dots, and their marks are made afresh as they move or resize. A dragged edge stops at the page's edge or leaves one dot, pushes nothing, and goes back if you press Escape.
- A new block, or a duplicate with all its settings, goes in the first free place, and the page grows to hold it. If there's no room, it goes in the corner, on top of the others.
- The **standard layout** has a staircase, a patch and, if the head has several rows, rulers. It's made afresh for each change of the head. Once you change its blocks or its page, it's a **layout of your own**.
- Removing a row removes the blocks that name it, and the others stay with their rows. Missing nozzles that the head no longer has are dropped. A message counts each loss.
- A block has a verdict in Layout, which is a **warning** if it can't do its job, and may have a **note** under that. They show only while it's selected, so a change of the head can thin dashes or leave a patch too short with no message.

### Which nozzles are tested

A nozzle is **tested** just when it has a dash that no other block's rectangle touches, even a blank part of it. So patches, rulers and labels test nothing, though each of their dots counts as a firing. The map under the page shows how often each nozzle fires, and the summary names the first six runs of untested ones.

### Staircases

- A staircase uses one row or all of them, and gives each a **panel**. A dash's top line is at its nozzle's true height, and a dash that doesn't fit is left out whole. The warning counts the dashes that are left out and those that another block touches.
- A staircase is **full** if it uses every row, is as tall as the head, and has 2 dots of width for each step. With labels, it also needs 32 dots of width for each panel and 38 of height. Without them, it needs a dot of height for each extra line of its dashes. A full staircase gives every nozzle exactly one separate dash, unless another block spoils it.
- A standard or new staircase has labels and a Thickness of 1, and a new one is 160 dots wide for each row.
- **Thickness** makes dashes 1 to 4 dots thick, so that a pale ink can be seen. A dash thickens downward, as its own nozzle prints it again one dot lower, and it's still one mark. Nothing else thickens, moves or resizes, so a staircase without labels may stop being full.
- Dashes never get so thick that they touch. Two on the same step are steps × pitch dots apart. If that's no more than the Thickness, and one of the staircase's rows has more nozzles than there are steps, all its dashes print one dot thinner than that distance, and a note says so. The Thickness is kept, for when there's room.

### Labels

- Each panel is a gutter of 32 dots and then its steps, which share the width that the gutters leave. Dashes sit 28 dots lower than they do without labels.
- The row's name is at its panel's top left corner. Steps are numbered from 0, at their left edges and 14 dots down. A flight has its first nozzle's number in the gutter, with its top level with that dash, and 4 bare dots before the first step.
- Only every second, third or so is numbered where that's needed to keep flights' numbers 12 dots apart and steps' 16, or 20 with 12 steps or more. A label that would pass the edge of its panel or block is left out whole, and so is the number of a flight or step with no dash.
- The first black row prints the labels, or else the first row, as it would a patch. So one dead nozzle can wipe out every step number, as K1-3 does on the Wren. Another block can also cover labels with no warning.

### When a staircase grows

"Fit to head" makes a staircase just tall enough for the head, and wide enough. Switching its labels on fits it too, and so does a change of the head that would stop it being full, but those never shrink it. Switching labels off keeps its size. A staircase **runs into** a block if it newly touches or newly overlaps it, so it prints through one that it already overlapped, with no message.

- If it would run into a block, every block that was wholly below it moves down by as much as it grew in height, and every block wholly to its right moves right by as much as it grew in width. Otherwise nothing else moves, and nothing ever moves back.
- A page that's then too small grows that way, to 28 dots past its furthest block, or to its limit.
- If the largest page can't hold the result, the staircase grows and moves no other block, and a message says that it runs under them. It moves up or left only to stay on the largest page.
- Several staircases take their turns in the order of the Blocks list.

### Patches and rulers

- Each nozzle prints as many lines of its row's stripe as the pitch. A patch that's too narrow for its rows is still filled, and its warning names those with no stripe. One that's too short for some nozzles has a note that names them.
- The standard patch is as tall as the longest row's nozzles times the pitch, and no shorter than 148 dots or the rulers beside it. It stops 28 dots from the bottom of the largest page.
- On a ruler, the number where two ticks line up is the error between their rows, in dots. The ticks at 0 are long. The others keep the two thirds nearest to where the rows meet, rounded down, and at least one dot.
- A reading counts only if the compared row's long tick is nearer to the reference row's long tick than to any of that row's others. Otherwise, or if no pair lines up, the error is beyond the ruler's reach, on the side where the compared long tick lies. A dead nozzle can make a long tick look short.
- A ruler warns if its two rows are the same, it's under 56 dots long or 4 deep, or another block touches its marks.

### Tracing

- Clicking or typing a place traces the nearest mark, or the top one where marks overlap. A nozzle that you choose by name, as from the map or in Gaps, is shown by its first separate dash, or else by a spoiled one, and by a label only if it prints nothing else.
- A labeled staircase's dash shows its flight and step, and a ruler's tick shows what it means if that pair lines up. A trace warns of a spoiled dash, a label, a patch, or a dot that several nozzles print. If a ruler has a warning, a trace gives that in place of a reading.
- A change of the head ends any trace. A trace of a place also ends when the blocks change, even by Undo, a file, another tab, or a drag that's then canceled. Clicking a block without moving it ends nothing.
- **Gaps** takes entries such as "K2 17+3", "K2-20" or the rising run "C-5 to 7", with commas between them. A space or a hyphen follows the row's name, and a run's ends are plain numbers. Capitals, extra spaces, spare commas and repeats don't matter. Enter marks them all as missing, and traces the first.
- A sum needs one staircase that uses its row, and whose Steps give both its flight and its step. They needn't be numbered or fit in the block, and its labels may be off.
- If an entry can't be read, is any other sum, or names a row or a nozzle that the head lacks, nothing changes, the text stays, and a message names the first such entry.

### Exporting and saving

- Export gives CSV files of the dots, their runs and the nozzles, and a chart file to open again. Each begins with the head's name, without the spaces round it, or with "head" if that's blank. A chart of over 4 million dots can't be exported dot by dot.
- A dot is `x,y,ink,row,nozzle,head_x,head_y`, counted from 0 at the page's top left. The last two say where the top of the head's first row is when it fires. A run adds a length, and is one line of a mark. A ruler's numerals are cut into runs of 2 dots, and labels aren't.
- Where blocks overlap, each fires its own dots. Missing nozzles' dots are exported too, so that the next print tests them again.
- The browser keeps one chart, and may lose the last minute if it's killed. A sample or a file replaces the chart and its missing nozzles, and only a sample says so. A tab that has missed another's save turns down its next edit, and shows the newer chart.
- An older chart keeps its blocks and its dots. If it's from before there were labels or a Thickness, it opens with labels off or at Thickness 1. Without labels, or with a patch that's shorter than today's standard one, it's a layout of your own.
- A saved chart or a file is turned down if it breaks a limit, has a block off the page, or names a row or a nozzle that its head lacks. For a file, the message gives one reason, or says that it isn't a chart. An unknown key is passed over, so a file whose "blocks" is misspelled opens as a blank page.
- Each change is one step for Undo, with all that it pushes or marks, and so is each repeat of a held arrow key. Undo keeps 1,000 steps, until a reload or another tab's change.

### On the screen

- Shift and the arrows move the view. A press on the chart loses nothing that was typed, and while a field has the focus, a finger there picks up no block. A message that's already showing isn't shown twice.
- A reload loses a field that's still being typed in, and leaving Trace loses gaps that weren't entered. If a typed place's Left or Top is refused, the trace uses the number that was there before.
- All of a missing nozzle's marks drop out, and each of its dashes leaves one outline. Its streak shows even where it's thinner than a pixel. But until you zoom in, thick dashes can look solid, and the outlines of missing dashes can hide a working one between them.
- In a dark high-contrast theme the paper turns black, so black dashes all but vanish, and the map is blank.

## What's proved, and what's only tested

`stet prove` proves the following for every head and layout, on a print where every nozzle fires. A proof covers calls that finish. Making a chart's marks, making the standard layout, fitting a staircase, and placing a block on a page with fewer than 40 are also proved never to crash.

| Subject | What's proved | What's only tested |
|-|-|-|
| Staircases | Each nozzle of its rows gets one dash if that fits, at the right height and thickness, and no other gets any. In a full staircase, they all fit. No dash touches another, or a label, of its staircase. | How long a dash is, and which step it's on without labels. |
| Labels | A flight's number plus a step's is the nozzle of the dash there, in the row that's named. Each label has the right text and place. Two step numbers of one staircase have 6 bare dots or more between them. | Which labels print, and that their dots spell their text. |
| Tested nozzles | Firings are counted rightly, and nozzles are tested just as the rule says, so a tested nozzle has a mark that no other ink touches. The standard layout tests every nozzle. | The summary's list of untested nozzles. |
| Patches | Each dot is printed once, by the right nozzle. Every nozzle of its rows prints, or it has a note or a warning. Every nozzle prints in the standard patch, unless the largest page cuts that short. | The standard patch's exact height. |
| Rulers | With no warning, and for an error of whole dots, a reading that counts is the true error, and every error within reach gives one. Any dot of a tick reads as that tick's number. | The numerals, the reach, how short a short tick is, and words such as "left" and "above". |
| Blocks | Blocks stay on the page, and their marks stay inside them. Dragging, removing a row and marking nozzles as missing do what the rules say, and nothing else. A new block touches no other if there's room, with a margin, to the right of them all or below them all. | Which free place a new block takes. |
| Growing | One staircase pushes blocks exactly as the rules say. When the head changes, full staircases stay full, and other blocks keep their sizes and move only right or down. Blocks newly touch or overlap only if one of them is reported, and each that's reported has run into a block. | Just where blocks end up after several turns, and that a change of the head leads to this or to a new standard layout. |
| Verdicts | A block has a warning just when the rules say. A staircase has a note just when its dashes are thinned, and a patch's is only for nozzles that don't print. | Their words, names and figures. |
| Tracing | The nearest mark within reach is found, so any dot of a separate mark gives its nozzle. A chosen nozzle is shown by the best kind of mark that it has. A dash has no warning just when it tests its nozzle, and a label or a patch always has one. A ruler with a warning gives that, and no reading. | Which of two equal marks is shown, and when a trace ends. |
| Gaps | A row's name and a sum that adds up to a nozzle, typed as in "K2 17+3", are accepted just when a staircase names it that way, and give only that nozzle. A list is accepted just when each entry is, and gives all their nozzles. | The other forms of entry, and the messages. |
| Exports | The file of runs has each line of each mark, and each mark gives an entry for each of its dots, with the head over that dot. A nozzle has as many dots as firings. | The names of inks, rows and nozzles, joining the dots into a file, and the nozzle report. |

The rules for turning down a chart are checked on every load. So is every block that's added or changed, and a handler that broke those rules or removed the last row would be stopped with the chart unchanged.

All that the page does with clicks, keys, drawing, downloads, saving, Undo and other tabs is only tested. `stet test`, which needs Chromium, uses the page as a person would, and runs the example above. It also compares generated charts with plain models, reads their exports back, and checks old charts against digests from earlier builds.

## The code

It's all in site/src, and `stet release` builds it into site/dist.

| Job | Modules |
|-|-|
| The head and the chart | head, presets, area, row_choice, block, chart |
| Turning blocks into marks | mark, staircase, labeling, solid, ruler, lettering, stroke, layer |
| Moving and arranging blocks | grip, placing, fitting, standard_layout |
| Counting and tracing | coverage, report, tracing, gaps |
| What the page says | naming, advice, trace_advice, refusal |
| The CSV files | formats |
| What the proofs demand | thickening and truthful for staircase, vernier for ruler, growth for fitting, typed_sums for gaps, exported for formats |
| The state, and what changes it | editor, tracer, viewport, mode, pointing, block_actions, commands, messages |
| The canvas | painter, brush |
| The views | app and the rest |

A rule's claims are in its module. Spec functions and the tests' plain models look like copies of the code on purpose, so keep them apart from it.

A module's tests are in the .tests file of its name. Those that span the page are in growing, patches, thickness and typing_gaps, and old_charts has the digests. The tests share helpers, page_helpers and small_charts.

The page uses Stet's look, tabs, menus, dialog, toasts, tooltips, shortcuts, icons, uploads, data_table, undo and gestures. It leaves two parts that might have fitted:

- extra/zoomable enlarges a finished picture and takes every drag, but here the dots are repainted for each zoom, and a drag may move a block. Only its buttons are used.
- extra/panes isn't needed, since the panels take their size from their contents, and become one scrolling column on a phone.
