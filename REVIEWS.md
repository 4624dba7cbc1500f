# Reviews

## 2027-01-08, of b2d3851 (thick dashes)

**No bug was found.** Some cases that could hurt a user are listed below, for the owner to decide.

### What was tried

All of it was on the built page, in Chromium, with the browser's own key, mouse and touch events.

- Most of the Thickness ticket's cases, and odd text in the Thickness and Gaps fields.
- The proved rules, read back from the exports. Dashes, firings, head positions and tested nozzles agreed with a separate model on 80 random charts. So did 32 rulers at every error, 5 patches and 218 flight numbers. In 60 changes of the head, blocks newly touched just when a message said so, and one Undo took each back.
- Shortcuts inside dialogs, menus and fields, a half-typed number followed by a click elsewhere, two tabs, full storage, and a phone's screen.
- Chart files that were empty, cut short, doubled, older or opened twice, and getting a replaced chart back.
- The largest head, also with all 4,096 nozzles missing, and with 40 blocks that each fill the largest page. No step took over 7 seconds.

### For the owner to decide

Each was seen, and each follows a ticket, is a stated limit, or could fairly be wanted. The likeliest to mislead come first.

1. **Two-digit step numbers run together on the print.** Set a fresh Kestrel's Steps to 16, and they end in "101214". At 32 they end in "1216202428". The space between two numbers is 2 dots, the same as between two digits, as the labels ticket's spacing gives.
2. **One dead nozzle can wipe out every step number.** On the Wren, mark K1-3 as missing. Both panels' step numbers shrink to specks, and K1's long tick on Ruler 1 looks short. README.md's limit says only that a digit can be hard to read.
3. **A change of the layout can turn a trace into another nozzle's.** On a fresh Kestrel, click K2-20's dash in Trace. In Layout, delete the patch and set the staircase's Top to 60. Trace now shows K2-12, with no message. A change of the head would have ended the trace.
4. **A growing staircase prints through a block that it overlapped harmlessly.** On a fresh Kestrel, set the patch's Top to 256, and 240 of 240 are still tested. Set the pitch to 8. The rulers move down, the patch stays, and 213 are tested, with no message.
5. **Thickness stops a tightly fitted staircase without labels from growing.** Older charts have such staircases. On a fresh Kestrel, switch Labels off, press "Fit to head" and set Thickness to 4, and 235 of 240 are tested. Set the pitch to 8, and 120 are.
6. **A change of the head can thin the dashes with no message.** On a fresh Kestrel, set Thickness to 4, Steps to 2 and the pitch to 1. Dashes print 1 dot thick, and the note shows only in Layout, while that staircase is selected.
7. **Labels can be covered with no warning.** On a fresh Kestrel, make the patch 800 by 27 and set its Top to 28. It covers every row's name and step number, and the staircase says only that it's full.
8. **Outlines hide working dashes until you zoom in.** On a phone, mark the Macaw's K-90 and K-92 as missing. K-91's dash vanishes under their outlines, so it looks much like a run of three gaps.
9. **Undo keeps only 1,000 steps, and each repeat of a held arrow key is one.** Mark some nozzles as missing, pick the Wren, lengthen the page and move the patch down 1,000 dots by the key. Undo can't get the Kestrel and its missing nozzles back. README.md says that each change can be undone.
10. **Opening a file drops the list of missing nozzles without saying so.** Picking a sample does say so. Undo restores the list, but not after a reload.
11. **A block that finds no room lands on top of the others.** In the standard layout of the largest head, the fifth duplicate of the staircase goes to 0, 0, over the first. Only the block's own warning tells of it.
