# Reviews

Cases 1, 3, 12, 14 and 15 have since been fixed. The others stand, and README.md gives their limits.

## 2027-01-08, of b2d3851 (thick dashes)

**No bug was found.** Some cases that could hurt a user are listed below, for the owner to decide.

### What was tried

All of it was on the built page, in Chromium, with the browser's own key, mouse and touch events.

- Most of the Thickness ticket's cases, and odd text in the Thickness and Gaps fields.
- The proved rules, read back from the exports. Dashes, firings, head positions and tested nozzles agreed with a separate model on 80 random charts. So did 32 rulers at every error, 5 patches and 218 flight numbers. In 60 changes of the head, blocks newly touched just when a message said so, and one Undo took each back.
- Shortcuts inside dialogs, menus and fields, a half-typed number followed by a click elsewhere, two tabs, full storage, and a phone's screen.
- Chart files that were empty, cut short, doubled, older or opened twice, and getting a replaced chart back.
- The largest head, also with all 4,096 nozzles missing, and with 40 blocks that each fill the largest page. No step took over 7 seconds.

### For the owner to decide

Each was seen, and each follows a ticket, is a stated limit, or could fairly be wanted. The likeliest to mislead come first.

1. **Two-digit step numbers run together on the print.** Set a fresh Kestrel's Steps to 16, and they end in "101214". At 32 they end in "1216202428". The space between two numbers is 2 dots, the same as between two digits, as the labels ticket's spacing gives.
2. **One dead nozzle can wipe out every step number.** On the Wren, mark K1-3 as missing. Both panels' step numbers shrink to specks, and K1's long tick on Ruler 1 looks short. README.md's limit says only that a digit can be hard to read.
3. **A change of the layout can turn a trace into another nozzle's.** On a fresh Kestrel, click K2-20's dash in Trace. In Layout, delete the patch and set the staircase's Top to 60. Trace now shows K2-12, with no message. A change of the head would have ended the trace.
4. **A growing staircase prints through a block that it overlapped harmlessly.** On a fresh Kestrel, set the patch's Top to 256, and 240 of 240 are still tested. Set the pitch to 8. The rulers move down, the patch stays, and 213 are tested, with no message.
5. **Thickness stops a tightly fitted staircase without labels from growing.** Older charts have such staircases. On a fresh Kestrel, switch Labels off, press "Fit to head" and set Thickness to 4, and 235 of 240 are tested. Set the pitch to 8, and 120 are.
6. **A change of the head can thin the dashes with no message.** On a fresh Kestrel, set Thickness to 4, Steps to 2 and the pitch to 1. Dashes print 1 dot thick, and the note shows only in Layout, while that staircase is selected.
7. **Labels can be covered with no warning.** On a fresh Kestrel, make the patch 800 by 27 and set its Top to 28. It covers every row's name and step number, and the staircase says only that it's full.
8. **Outlines hide working dashes until you zoom in.** On a phone, mark the Macaw's K-90 and K-92 as missing. K-91's dash vanishes under their outlines, so it looks much like a run of three gaps.
9. **Undo keeps only 1,000 steps, and each repeat of a held arrow key is one.** Mark some nozzles as missing, pick the Wren, lengthen the page and move the patch down 1,000 dots by the key. Undo can't get the Kestrel and its missing nozzles back. README.md says that each change can be undone.
10. **Opening a file drops the list of missing nozzles without saying so.** Picking a sample does say so. Undo restores the list, but not after a reload.
11. **A block that finds no room lands on top of the others.** In the standard layout of the largest head, the fifth duplicate of the staircase goes to 0, 0, over the first. Only the block's own warning tells of it.

## 2027-01-08, of b261bca (a second look at the same code)

**No bug was found.** Seven more cases are listed for the owner to decide.

### What was tried

All of it was on the built page, in Chromium, and chiefly where the review above didn't look.

- The screen against the exported runs, for all four samples, at five window sizes and four pixel ratios, from the whole page to the largest zoom. All 1,035 clicks traced to the right nozzle, and all 3,601 pixels that were read had the right ink.
- Eight random sessions of 45 steps, with drags that zoomed midway or left the chart. Undo and Redo went through every saved chart in turn, and a reload drew the same picture.
- The build from before Thickness in one tab, with today's in another. Its chart opened with the same runs. The old tab then said that it couldn't save, and erased nothing.
- Blocked storage, a saved chart cut short, the Back button, and a row removed in one tab while another had a number half typed.
- Head names with slashes, emoji and control characters. Chart files with a byte order mark, other encodings, repeated or unknown keys, and deep nesting. Gaps with huge numbers and odd dashes.
- Exactly 4 million dots, which exported in under 3 seconds, and that 126 MB file opened as a chart, which was refused.
- Searching and sorting the table of nozzles, scrolling it at 4,096, and the dark and high-contrast themes.

### For the owner to decide

Each was seen, and could fairly be wanted or lies outside the spec. The numbers go on from the list above, and the likeliest to mislead come first.

12. **The standard patch leaves out the last nozzles of a long row, and doesn't say so.** On a fresh Kestrel, type the gaps "C-38 to 48". The patch stays flawless, since it uses only 37 of each row's 48 nozzles. It uses 50 of the Heron's 90 black ones, and 162 of each of the Macaw's 180. The staircase still shows these gaps. But Help says of a patch that a dead nozzle leaves a streak, and README.md that each missing nozzle does.
13. **In a dark high-contrast theme, the chart reads backward.** With Chromium's forced colors on and dark, type the gap "K2-20" on a fresh Kestrel. The paper turns black, so working black dashes and the labels all but vanish, while the missing dash is a bright white bar. The map of nozzles and its legend's symbols go blank.
14. **Trace reads a spoiled ruler with no warning.** On a fresh Kestrel, set Ruler 4's Top to 285 and its Left to 527, which puts a second set of K1's ticks 3 dots beside Ruler 2's. Trace the place 688, 330, and it gives the usual "C lands 3 dots (254 µm) right of K1". Only Layout warns, whereas Trace does warn of a spoiled dash.
15. **A flight or a step that isn't on the chart is taken as a sum.** On a fresh Kestrel, "K2 18+3" marks K2-21 and "K2 17+30" marks K2-47, though it has no flight 18 and no step 30. So a slip in typing marks a working nozzle as missing.
16. **A refused coordinate doesn't stop a trace.** On a fresh Kestrel, in "Trace a place", type 9999 as Left, press Tab, type 134 as Top and press Enter. A message gives Left's limits, but Left goes back to 0, and K1-26 is traced.
17. **A change of tab wipes the Gaps field.** Type a list of gaps without pressing Enter, look at Head or Layout, and come back. The text is gone, and none of it was marked.
18. **A misspelled key in a chart file is passed over.** Export a Kestrel's chart file, and change `"blocks"` to `"Blocks"`. It opens as a blank page, in place of the saved chart, and the message says only "Opened". Undo is the only way back.
