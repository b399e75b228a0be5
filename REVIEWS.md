# Reviews

## 2027-01-07, at 93a652a
One small bug. On boards with ordinary names, no wrong report or picture was found.

### What was tried
- 3,000 random boards, against a separate model in exact fractions. They had up to six layers, nets with their own clearance, gaps of exactly the clearance, sizes from a nanometre to 200 m, and names such as `on`, `clearance` and `<x>`. The whole report, the heading, the colours, and the place of all copper, ticks and stops agreed.
- Odd numbers, names and comments, empty files, and misplaced or repeated `clearance` lines.
- Inputs from pipes, `--out` as a link or a hard link to an input, and a full or closed output.
- Four-layer boards of 20,000 nets, with a ground net of 20,000 pads, pours given as up to 300,000 traces, wide clearances up to 50 mm, and a log of 400,000 lines. Each took 1 to 6 s.
- Pictures with one plane and with layers, in a browser.

### Bugs
**1. Some invisible characters are accepted in a name, and silently split a net in two.** They're U+FFFC (which pasting from a document can leave behind), U+2800, and U+FFF9 to U+FFFB.

    printf 'clearance LIVE 2\npad J1.1 LIVE round 0 0 1\npad F1.1 LIVE\357\277\274 round 10 0 1\npad U1.1 SDA round 12 0 1\n' > tmp/board.txt
    tmp/main tmp/board.txt /dev/null /dev/null --clearance 0.5 --out tmp/board.svg

- Right answer: exit 1 for line 3, as with U+200B. NOTES.md says "A name is refused if it has a character that can't be seen". Without the character, the report asks for a short from LIVE to SDA and an open from J1.1 to F1.1.
- What it did: it printed "Every net is covered for shorts and opens." and exited with 0, though the log is empty. All three pads get a tick. Chromium draws such a name as plain `LIVE`, so the picture doesn't give it away.

### For the owner to decide
These all follow NOTES.md, but could hurt a user.
1. **A smaller clearance usually does nothing.** With `clearance DP 0.1` and `--clearance 0.5`, a GND pad 0.3 mm away is still listed under DP. The ticket says that DP's neighbours are those within 0.1 mm, and SPEC.md that neighbours are symmetric. This is the open question in NOTES.md. Today's choice never gives a tick too early.
2. **Nets that overlap get no warning.** With `pad a A round 0 0 1`, `pad b B round 0.5 0 1` and the log `a b`, both are green and ticked, though the file shows them shorted.
3. **A mistyped net on one line of copper can turn a board green.** Write `Live` on line 3 of the board above, and every net is covered with an empty log. That pad loses the 2 mm clearance, and a net with one pad and no neighbours looks just like one that was measured.
4. **The picture doesn't warn of measurements that are off the route.** With an empty route and a full log, every net is ticked. Only the report says that the log may belong to another program.
5. **One piece of copper with no pad keeps a mains net unticked for good.** With `clearance LIVE 2`, `pad a LIVE round 0 0 1` and `via STITCH 2 0 0.6`, no log can cover LIVE. The report says why, but a wide clearance makes this more likely.
6. **The slow layouts are as NOTES.md says.** 4,500 long parallel diagonals took 17 s, and a net of 5,000 vias whose clearance reaches all 20,000 nets took 18 s.

Also seen: a long net name on a large pad at the board's left or right edge runs off the page.
