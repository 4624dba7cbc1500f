# Printhead Test Page Builder

A web page that fits nozzle checks and alignment patterns to an inkjet head that you describe, and traces any mark on the chart back to its nozzle. It has no server. It's written in Stet, whose pages are experimental, and has been tried only in Chromium.

    stet run --watch    # serves it at http://127.0.0.1:8080
    stet test           # runs the tests, which need Node 22.15 or later, and Chromium
    stet prove          # proves the claims
    stet release        # writes the site to site/dist

## Using it

1. **Head.** Describe the rows, their inks and their spacing, or pick a sample. Until you change the layout, it's made afresh for each change of the head. After that, full staircases grow so as to stay full.
2. **Layout.** Add staircases, solid patches and alignment rulers, and drag or resize them. The map under the page shows how often each nozzle fires, and which are left untested.
3. **Trace.** Click the mark that's missing from your print, to see whose it is. Mark that nozzle as missing, and the chart on the screen gets the gaps and streaks that your print should have. Click a ruler's tick to learn what it means if that pair lines up. Without a pointer, type the mark's place, or type the gaps as the print's labels name them. A change of the head ends a trace. A trace of a clicked or typed place also ends when the blocks change, even by Undo, a file or another tab, but a nozzle that you chose by name stays traced.

**Labels.** A staircase with Labels on prints the names of its own nozzles. A flight is one run down the steps, and a gap beside flight 17 and under step 3 is nozzle 20. They're on in the standard layout and in a new staircase, which is 160 dots wide for each row. A chart from before there were labels opens with them off, as a layout of your own.

- Each row's panel is a gutter of 32 dots and then its steps, which share the width that the gutters leave. Dashes sit 28 dots lower, and a full staircase has 10 more beneath the head.
- The row's name is at its panel's top left corner. Steps are numbered from 0, at their left edges and 14 dots down. A flight has its first nozzle's number in the gutter, with its top level with that dash, and 4 bare dots before the first step.
- Where flights are under 12 dots apart, or steps under 16, only every second, third or so is numbered. In a staircase of 12 steps or more, numbered steps are at least 20 dots apart. A label that would pass the edge of its panel or block is left out whole, and so is the number of a flight or step with no dash.
- The first black row prints the labels, or else the first row, as it would a patch. Their dots count as firings, are exported, and drop out with a missing nozzle. They test nothing, and a staircase's warnings count only dashes.
- Switching labels on fits the block to the head without shrinking it, and opens room, in one Undo. Switching them off keeps its size.
- A traced dash shows its flight and step, as "17 + 3". A nozzle that you choose is shown by a dash if it has one, and by a label only if it prints nothing else.

**Thickness.** A staircase's dashes are 1 to 4 dots thick, so that a pale ink can be seen. That's 1 in the standard layout, in a new staircase, and in a chart from before there was a Thickness. It's saved and duplicated with the block, and changing it is one Undo.

- A dash keeps its left edge, its length and its top line, and thickens downward. Its own nozzle prints the extra lines, in further passes that are each one dot lower, and all its dots count as firings and are exported.
- It's still one mark. Any of its dots traces to its nozzle, it drops out whole, with one outline, and a warning counts it once. Another block that touches any of its lines spoils it.
- Changing Thickness moves and resizes nothing. A dash that would pass the bottom of its block is left out whole. The 10 dots beneath the head hold any thickness, but without labels, a full staircase needs one more dot of height for each extra line, which "Fit to head" gives it.
- **Dashes never get so thick that they touch.** Two on the same step are steps × pitch dots apart. If that's no more than the Thickness, and one of the staircase's rows has more nozzles than there are steps, all its dashes print one dot thinner than that distance, and a note says so. The Thickness is kept, and prints in full once there are more steps or a larger pitch. So the Macaw at 2 steps prints a Thickness of 4 as 3.
- Labels, patches and rulers don't thicken.

**Solid patches.** Each nozzle prints as many lines of its row's stripe as the pitch, so the standard patch is as tall as the longest row's nozzles times the pitch. It's never shorter than the rulers beside it, or than 148 dots, and it stops 28 dots from the bottom of the largest page. A saved chart keeps its blocks, so one whose patch is shorter than that is a layout of your own. Any patch that's too short for some nozzles of its rows has a note that names them, which isn't a warning.

**Typing gaps.** Separate them by commas: "K2 17+3", "K2-20", or a rising run such as "C-5 to 7". A space or a hyphen follows the row's name. Capitals, extra spaces, spare commas and repeats don't matter. Enter adds them all to the missing nozzles, in one Undo, and traces the first. A sum needs a staircase that uses its row, and whose Steps give both its flight and its step. They needn't be numbered or fit in the block, and Labels may be off. If an entry can't be read, is any other sum, or names a row or a nozzle that the head lacks, nothing changes, the text stays, and a message names the first such entry. A run's ends are plain numbers, since "1+3 to 5" could end at a step or at a nozzle.

**A growing staircase.** When a change of the head, "Fit to head" or switching labels on would make a staircase run into a block, room is opened for it. It runs into one that it touches and didn't touch before, or that it overlaps and only met before, at an edge or a corner. Blocks touch unless there's bare paper between them. One that it already overlaps isn't a reason to open room.

- Every block that was wholly below it moves down by as much as it grew in height, and every block that was wholly to its right moves right by as much as it grew in width. A page that's then too short or too narrow grows that way, to 28 dots past its furthest block, or to its limit.
- If the largest page can't hold the result, the staircase grows, moves no other block, and a message says that it runs under them. It moves up or left only to stay on the largest page.
- Several staircases take their turns in the order of the Blocks list, and one Undo takes it all back.
- Nothing moves if nothing is in the way, or moves back when the head shrinks. Dragging or resizing a block by hand pushes nothing.

**Reading a ruler.** The number where two ticks line up is the error between their rows, in dots. The ticks at 0 are long, and the others keep the two thirds nearest to where the rows meet, rounded down, and at least one dot. A reading counts only if the compared row's long tick is nearer to the reference row's long tick than to any of that row's others. Otherwise, or if no pair lines up, the error is beyond the ruler's reach, on the side where the compared long tick lies. A ruler under 4 dots deep can't show long ticks, and warns. On a ruler that has any warning in Layout, a trace names the nozzle and gives that reason, but no reading.

**Export** gives CSV files of the dots, of their runs and of the nozzles, and a chart file to open again. The chart is also kept in the browser, and the last 1,000 changes can be undone. A tab that has missed another's save turns down its next edit, and shows the newer chart.

Shift and the arrows move the view, and Help lists the other keys. While a field has the focus, a finger on the chart ends the typing, and picks up no block. A message that's already showing isn't shown twice.

The head travels across the page, and its rows run down it. An exported dot is `x,y,ink,row,nozzle,head_x,head_y`. Coordinates count from 0 at the top left, and nozzles from 1 at the top of their row. The last two columns say where the top of the head is, at its first row, when the dot fires. Where blocks overlap, each fires its own dots. Missing nozzles' dots are exported too, so that the next print tests them again.

### Limits

- A head has up to 8 rows of 512 nozzles, and a page up to 40 blocks and 7,200 dots each way.
- No chart within those limits is refused for its size. With 30 patches or rulers that each fill the largest page, or 40 labeled staircases of the largest head, a change takes several seconds. A chart of over 4 million dots can be exported as runs, but not dot by dot.
- Only full staircases grow by themselves. The others warn when they leave marks out, and have "Fit to head". Raising the Thickness of one that has no labels can leave it less than full, and then it stops growing.
- A growing staircase prints through a block that it already overlapped, with no message.
- A block's warnings and notes show in Layout, while it's selected. So a change of the head can thin dashes, or leave a patch too short, with no message.
- A mark in the blank part of another block doesn't count as a test, though no ink touches it.
- Thick dashes that have only a bare line or two between them can look solid on the screen until you zoom in. The outlines of missing dashes can hide a working one between them, too.
- In a dark high-contrast theme the paper turns black, so black dashes all but vanish, and the map of nozzles is blank.
- A dead nozzle of the row that prints the labels takes lines out of them, and can wipe out every step number, as K1-3 does on the Wren. A dead nozzle can also make a ruler's long tick look short. Marking it as missing shows the same damage on the screen.
- Another block can cover a staircase's labels with no warning.
- A patch that's too narrow for its rows leaves some out, and its warning names them.
- There's one saved chart. A sample or a file replaces it, with its list of missing nozzles, and only a sample says so. A browser that's killed may lose the last minute.
- Undo keeps 1,000 steps, and each repeat of a held arrow key is one. It lasts only until a reload or another tab's change.
- A reload loses a field that's still being typed in, and leaving Trace loses gaps that weren't entered. If a typed place's Left or Top is refused, the trace uses the number that was there before.
- An unknown key in a chart file is passed over, so one whose "blocks" is misspelled opens as a blank page.

## The rules that it keeps

### Proved, for every head and layout

The proofs cover what the rules work out, for a print on which every nozzle fires. How the page reads your clicks and keys, and how it shows or downloads the answers, is only tested.

A mark is a dash, or one run of dots in a patch, a ruler or a label. Two marks are separate if there's even one bare dot between them.

**Staircases** (staircase.stet, thickening.stet)

- **A full staircase gives every nozzle exactly one separate dash,** though another block can still spoil it. Full means that it uses every row, is as tall as the head, and has two dots of width for each step. With labels, it also has its gutters, and 38 more dots of height. Without them, it has one more dot of height for each extra line of its dashes.
- In any staircase, a nozzle of its rows has one dash if that fits whole, and no other nozzle has any. No two of its dashes touch, even at a corner, at any Thickness, and each one's top line is at its nozzle's true height.
- A thick dash has the nozzle, left edge, length and top line that it has at Thickness 1. Every other mark is one dot thick.
- A staircase's dashes print at its Thickness, unless two on one step would touch. Then they all print as thick as they can without touching, and there's a note. That's so even if the block is too short to hold both.

**Labels and typed gaps** (labeling.stet, truthful.stet, gaps.stet, typed_sums.stet)

- **Labels never lie.** In a panel, a flight's number plus a step's is the nozzle of the dash whose top line is on that flight and under that step, in the row that's named. Each label's text and place are proved. Which labels are printed, and that their dots spell that text, are only tested.
- **Typing that name and those numbers, as in "K2 17+3", is always accepted, and names just that nozzle.** A sum that adds up to a nozzle is refused unless one staircase of that row gives it that flight and that step. A list is accepted just when each of its entries is, and gives the nozzles of them all, which the head has. The other forms of entry are only tested.
- **Two step numbers of a staircase have at least 6 bare dots between them.** Another block can still print there.
- **No label touches a dash of its staircase, or makes a nozzle count as tested.** A staircase with labels off prints none.

**Coverage** (coverage.stet, report.stet)

- **A nozzle that fires only within solid patches is never counted as individually tested.** A nozzle counts just when it has a staircase's dash that no other block's rectangle touches, so rulers and labels don't count either. A tested nozzle therefore has a mark that no other ink on the page touches.
- On a chart with a full staircase that no other block touches, every nozzle is reported as tested. The standard layout always has one. (arranging.stet)
- A nozzle's count of firings is the number of dots in its marks, on all their lines, and it "never fires" just when that's 0.

**Solid patches and rulers** (solid.stet, ruler.stet, vernier.stet)

- A patch prints each of its dots once, with the right nozzle of its stripe's row. One that has fewer dots of width than rows is still filled, so some rows get no stripe, and it warns of that.
- **Every nozzle of a patch's rows prints in it, or the patch has a note or a warning.** The note is for nozzles that don't print, and takes in all of them, apart from rows that have no stripe. How it writes their names is only tested.
- **Every nozzle prints in the standard patch,** unless that ends 28 dots from the bottom of the largest page.
- **On a ruler with no warning, whatever the size of the error, a reading that counts is the true error, and every error within its reach gives one.** This is for an error of whole dots along the ruler. It's proved that the right pair of ticks lines up, and that any dot of that pair traces to that error. The numerals beside the ticks, the words "left", "right", "above" and "below", and how far a ruler reaches are only tested.

**Blocks** (chart.stet, block.stet, grip.stet, arranging.stet, growth.stet)

- **Blocks are on whole dots, and their marks are generated from where they are now.** Positions are whole numbers by their type, and a chart stores no marks. Every block is on the page, and its marks are inside it and belong to nozzles that the head has.
- In a drag, the edges that are held move by the distance dragged, until they meet the page's edge or leave one dot. Nothing else in the chart changes.
- When a row is removed, just its own missing nozzles and the blocks that name it go, and the rest stay with their rows. A standard layout is then made afresh.
- When a layout of your own is fitted to a changed head, each full staircase stays full and never shrinks. Other blocks keep their sizes and their order, and move only right or down. If no staircase has to grow, nothing changes.
- When one staircase is fitted, room is opened just if a block is in its way and the largest page can hold the result. The blocks and the page then change exactly as "A growing staircase" says. Otherwise no other block moves.
- **When room is opened for a staircase, no two blocks touch that didn't touch before, or overlap that didn't overlap before.** A block that it already overlapped can come to spoil more of its dashes.
- After several staircases have grown, two blocks newly touch or overlap only if one of them is reported as running under others. Each staircase that's reported has run into a block.
- Switching labels on never shrinks a staircase, and leaves it full if it uses every row. It's reported as running under others just when blocks newly touch or overlap. Switching them off moves and resizes nothing.
- A new block touches no other if the largest page has room for it, with a margin, to the right of them all or below them all. Otherwise it may go in the corner, on top of them.
- Marking a nozzle as missing or working, or several as missing, changes nothing else.
- No chart can crash the generating of its marks, the standard layout, the fitting of a staircase, or the placing of a block on a page that has fewer than 40.

**Tracing** (tracing.stet)

- Tracing a dot finds the nearest mark within reach, if there is one. Any dot of a separate mark traces to that mark's nozzle.
- If a trace calls a mark separate, no other ink touches it, and its nozzle counts as tested.
- A nozzle that you choose is shown by one of its own marks, unless it never fires. That's a separate dash just when the nozzle is tested. Otherwise it's a spoiled dash if it has one, and a label only if it prints nothing else.

**Warnings** (wording.stet)

- A staircase has no warning just when each nozzle of its rows has one dash, and no other block touches any dash. A ruler has none just when it has two different rows, is large enough to measure, and no other block touches its marks. A patch has none just when each of its rows prints in it.
- A traced dash has no warning just when it's separate, and a traced label or line of a patch always has one.
- **A trace gives a ruler's reading only if that ruler has no warning,** and otherwise gives the warning's reason. On any other ruler, it warns just where several nozzles print on the dot.

**Exports** (formats.stet, exported.stet)

- **A thick dash is one nozzle's work, and every dot of it is counted and exported as that nozzle's.** The counts and the numbers that place each dot are proved. How a nozzle's ink, row and number are written, and that the file of dots gathers every mark's lines, are only tested.
- The file of runs has one entry for each line of each mark, and each mark gives one entry for each of its dots. In every entry, the head's position puts the nozzle over its dot. A nozzle has as many of those dots as it has firings.

### Checked as it runs

- A chart from a file or from the browser's storage is turned down if it breaks a limit, has a block off the page, or names a row or a nozzle that its head lacks. For a file, the message gives one of those reasons, or says that it isn't a chart.
- A handler that offered such a block, or removed the last row, would be stopped with the chart unchanged.

### Only tested

On generated charts:

- The three CSV files are read back, and agree with each other and with the chart. This covers what the proofs leave out: the names of inks, rows and nozzles, the joining of the dots' lines into a file, and the text of the nozzle report.
- The words and figures of a staircase's advice, the nozzles that a patch's note names, and the list of untested nozzles.
- A change of the head leads to the fitting that's proved above, or to a new standard layout.
- A trace keeps its nozzle or ends, through shuffled edits, Undo, Redo, files and other tabs' saves.
- Where blocks end up after several staircases have taken their turns, against a plain model.
- **At Thickness 1, a chart has the dots, counts and warnings that it had before there was a Thickness.** The samples and 300 small charts are compared with what that build gave.
- Every dot of a labeled staircase and its nozzle, at any Thickness, against a plain model. Each nozzle can be typed by its name.
- A chart file reads back as the same chart, and one with a damaged number is turned down with a reason, or works.

On examples:

- The pointer is turned into the right dot, a drag rounds to the nearest dot, and the screen is redrawn as a block moves or resizes. Where marks overlap, the top one is traced.
- The figures, lists and drawings on the screen, and the downloads, show what the rules worked out.
- How long an unlabeled staircase's dashes are, and which step each is on.
- The shapes of the labels' digits and letters, their dropping out with a missing nozzle, and a traced dash's flight and step.
- Typed runs, capitals and spaces, which entry a message names, and Undo of typed gaps or of the Labels switch.
- A chart from before there were labels or a Thickness exports the same runs as it did.
- The Thickness field's limits, its Undo and its copying, the words of its note, and how a thick dash is drawn and outlined.
- Each missing nozzle that a patch uses leaves a streak in it, even where that's thinner than a pixel.
- The keyboard traces what a click does. A press on the chart loses nothing that was typed, and a change of the head says how many missing nozzles it dropped.
- A ruler's numerals, the reach that its length gives it, how much shorter its short ticks are, and the words of its advice and its readings.
- The message about a staircase that found no room, and Undo of the room that was opened.
- A message shows once at a time, the Blocks list's rows keep their height, and a row's name is clear of the box for its ink.
- Which reason a refused file is given.
- Saving, opening, Undo, two tabs at once, a tab that missed a save, and drags that are interrupted.

## The code

It's all in site/src.

| | |
|-|-|
| The rules, with no state | head, area, mark, row_choice, staircase, labeling, solid, ruler, stroke, lettering, block, layer, chart, coverage, tracing, gaps, grip, arranging, standard_layout, presets, report, wording, formats, refusal |
| What rulers, labels, thick dashes, typed gaps, growing staircases and exports have to do, for their proofs | vernier, truthful, thickening, typed_sums, growth, exported |
| The state, and what changes it | editor, tracer, viewport, mode, pointing, block_actions, commands, messages |
| The views | app and the rest. painter and brush draw on the canvas |

It uses Stet's look, tabs, menus, dialog, toasts, tooltips, shortcuts, icons, uploads, data_table, undo and gestures. It leaves two parts that might have fitted:

- extra/zoomable, apart from its buttons. That enlarges a finished picture and takes every drag, but here the dots are repainted for each zoom, and a drag may move a block. The stage uses extra/gestures instead.
- extra/panes, since the panels take their size from their contents, and become one scrolling column on a phone.
