# Printhead Test Page Builder

A web page that fits nozzle checks and alignment patterns to an inkjet head that you describe, and traces any mark on the chart back to its nozzle. It has no server. It's written in Stet, whose pages are experimental, and has been tried only in Chromium.

    stet run --watch    # serves it at http://127.0.0.1:8080
    stet test           # runs the tests, which need Node 22.15 or later, and Chromium
    stet prove          # proves the claims
    stet release        # writes the site to site/dist

## Using it

1. **Head.** Describe the rows, their inks and their spacing, or pick a sample. Until you change the layout, it's made afresh for each change of the head. After that, full staircases grow so as to stay full.
2. **Layout.** Add staircases, solid patches and alignment rulers, and drag or resize them. The map under the page shows how often each nozzle fires, and which are left untested.
3. **Trace.** Click the mark that's missing from your print, to see whose it is. Mark that nozzle as missing, and the chart on the screen gets the gaps and streaks that your print should have. Click a ruler's tick to learn what it means if that pair lines up.

**Export** gives CSV files of the dots, of their runs and of the nozzles, and a chart file to open again. The chart is also kept in the browser, and each change can be undone.

The head travels across the page, and its rows run down it. An exported dot is `x,y,ink,row,nozzle,head_x,head_y`. Coordinates count from 0 at the top left, and nozzles from 1 at the top of their row. The last two columns say where the top of the head is, at its first row, when the dot fires. Where blocks overlap, each fires its own dots. Missing nozzles' dots are exported too, so that the next print tests them again.

A head has up to 8 rows of 512 nozzles, and a page up to 40 blocks and 7,200 dots each way. A chart of over 4 million dots can be exported as runs, but not dot by dot.

## The rules that it keeps

These are proved, for every head and layout:

- **A full staircase gives every nozzle exactly one separate mark.** Full means that it uses every row, is as tall as the head, and has two dots of width for each step. In any staircase, no two marks touch, even at a corner, and each is at its nozzle's true height. (staircase.stet)
- **A nozzle that fires only within solid patches is never counted as individually tested.** A nozzle counts just when it has a staircase mark that no other block's rectangle touches, so rulers don't count either. A tested nozzle therefore has a mark that no other ink on the page touches. (coverage.stet)
- A nozzle's count of firings is the number of dots in its marks. (coverage.stet)
- **Blocks are on whole dots, and their marks are generated from where they are now.** Positions are whole numbers by their type, and a chart stores no marks. Every block is on the page, and its marks are inside it and belong to nozzles that the head has. (chart.stet, block.stet)
- Tracing a dot finds the nearest mark within reach, if there is one. Any dot of a separate mark traces to that mark's nozzle. (tracing.stet)

These are only tested:

- The pointer is turned into the right dot, its distance from a mark is measured rightly, a drag rounds to the nearest dot, and the screen is redrawn as a block moves or resizes.
- The figures, lists and drawings on the screen, and the exported files, show what the rules worked out.
- A solid patch prints each of its dots once, with the right nozzle. On a ruler, just the right pair of ticks lines up for each error that it can measure.
- The standard layout tests every nozzle, and a full staircase stays full when the head changes. One that grows may run under another block, and the map then shows those nozzles as untested.
- Saving, opening, Undo, two tabs at once, and drags that are interrupted.

## The code

It's all in site/src.

| | |
|-|-|
| The rules, with no state | head, area, mark, row_choice, staircase, solid, ruler, lettering, block, layer, chart, coverage, tracing, grip, arranging, standard_layout, presets, report, wording, formats |
| The state, and what changes it | editor, tracer, viewport, mode, pointing, block_actions, commands |
| The views | app and the rest. painter and brush draw on the canvas |

It uses Stet's look, tabs, menus, dialog, toasts, tooltips, shortcuts, icons, uploads, data_table, undo and gestures. It leaves two parts that might have fitted:

- extra/zoomable, apart from its buttons. That enlarges a finished picture and takes every drag, but here the dots are repainted for each zoom, and a drag may move a block. The stage uses extra/gestures instead.
- extra/panes, since the panels take their size from their contents, and become one scrolling column on a phone.
