# Reviews

## 2027-01-07, at 93a652a
One small bug. On boards with ordinary names, no wrong report or picture was found.

### What was tried
- 3,000 random boards, against a separate model in exact fractions. They had up to six layers, nets with their own clearance, gaps of exactly the clearance, sizes from a nanometre to 200 m, and names such as `on`, `clearance` and `<x>`. The whole report, the heading, the colours, and the place of all copper, ticks and stops agreed.
- Odd numbers, names and comments, empty files, and misplaced or repeated `clearance` lines.
- Inputs from pipes, `--out` as a link or a hard link to an input, and a full or closed output.
- Four-layer boards of 20,000 nets, with a ground net of 20,000 pads, pours given as up to 300,000 traces, wide clearances up to 50 mm, and a log of 400,000 lines. Each took 1 to 6 s.
- Pictures with one plane and with layers, in a browser.

### Bugs
**1. Some invisible characters are accepted in a name, and silently split a net in two.** They're U+FFFC (which pasting from a document can leave behind), U+2800, and U+FFF9 to U+FFFB.

    printf 'clearance LIVE 2\npad J1.1 LIVE round 0 0 1\npad F1.1 LIVE\357\277\274 round 10 0 1\npad U1.1 SDA round 12 0 1\n' > tmp/board.txt
    tmp/main tmp/board.txt /dev/null /dev/null --clearance 0.5 --out tmp/board.svg

- Right answer: exit 1 for line 3, as with U+200B. NOTES.md says "A name is refused if it has a character that can't be seen". Without the character, the report asks for a short from LIVE to SDA and an open from J1.1 to F1.1.
- What it did: it printed "Every net is covered for shorts and opens." and exited with 0, though the log is empty. All three pads get a tick. Chromium draws such a name as plain `LIVE`, so the picture doesn't give it away.

### For the owner to decide
These all follow NOTES.md, but could hurt a user.
1. **A smaller clearance usually does nothing.** With `clearance DP 0.1` and `--clearance 0.5`, a GND pad 0.3 mm away is still listed under DP. The ticket says that DP's neighbours are those within 0.1 mm, and SPEC.md that neighbours are symmetric. This is the open question in NOTES.md. Today's choice never gives a tick too early.
2. **Nets that overlap get no warning.** With `pad a A round 0 0 1`, `pad b B round 0.5 0 1` and the log `a b`, both are green and ticked, though the file shows them shorted.
3. **A mistyped net on one line of copper can turn a board green.** Write `Live` on line 3 of the board above, and every net is covered with an empty log. That pad loses the 2 mm clearance, and a net with one pad and no neighbours looks just like one that was measured.
4. **The picture doesn't warn of measurements that are off the route.** With an empty route and a full log, every net is ticked. Only the report says that the log may belong to another program.
5. **One piece of copper with no pad keeps a mains net unticked for good.** With `clearance LIVE 2`, `pad a LIVE round 0 0 1` and `via STITCH 2 0 0.6`, no log can cover LIVE. The report says why, but a wide clearance makes this more likely.
6. **The slow layouts are as NOTES.md says.** 4,500 long parallel diagonals took 17 s, and a net of 5,000 vias whose clearance reaches all 20,000 nets took 18 s.

Also seen: a long net name on a large pad at the board's left or right edge runs off the page.

## 2027-01-07, at 8e7b513
Two small bugs, both in what the picture shows. No wrong report was found. The bug above, with U+FFFC, is still there.

### What was tried
- What Chromium really shows, and what pointing at each pad and dot gives: pads of mixed sizes, fine pitches, nets that overlap, and a route of 1,800 stops made from the report's own advice.
- Every Unicode character in a pad's and a net's name. Every picture was well-formed XML. Each accepted net name came out unchanged in the report and the picture, except that the picture alters the non-characters U+FFFE and U+FFFF.
- Files cut short, ending in NULs, with a byte-order mark in the middle, or with terminal escapes. The route and the log swapped, and options given twice.
- `--out` as standard output, a named pipe, a folder, a dangling link or a redirected input, and six runs saving to one file at once.
- A net of 100,000 pads joined in chains and a star, a route of a million stops on one line, a trace of 300,000 points, 40,000 `clearance` lines, 1,500 nets that are all neighbours, and a hatched pour among 20,000 vias. Each took 6 s or less.

### Bugs
**1. The route's dots can wholly hide small pads, and so their nets' coverage.** Here a board 100 mm wide has three header pins and one 0402 part.

    printf 'pad J1 VCC round 0 0 1.7\npad J2 GND round 0 2.54 1.7\npad J3 OUT round 100 0 1.7\npad R1.1 SDA rect 50 1 0.5 0.5\npad R1.2 SCL rect 51 1 0.5 0.5\n' > tmp/board.txt
    echo J1 J2 R1.1 R1.2 J3 > tmp/route.txt
    tmp/main tmp/board.txt tmp/route.txt /dev/null --clearance 0.5 --out tmp/board.svg

- Right answer: SDA and SCL, the two nets that still need a measurement, can be seen to be yellow, as they can with an empty route. The route is meant to be drawn over the copper, but SPEC.md colours the copper so that the engineer can see what's tested. README.md also says "point at copper to see its net".
- What it did: each of the two pads is under a larger violet dot, at any zoom. All the copper that can be seen is green and ticked, and pointing at either pad never gives its net. The heading and the report are right.

**2. Where two nets overlap, a tick can show on the one that isn't short-covered.** NOTES.md allows such copper, which a net tie has.

    printf 'pad a AGND rect 0 0 1 1\npad b DGND rect 0.7 0 1 1\npad c VCC rect 2 0 1 1\n' > tmp/board.txt
    echo a b > tmp/log.txt
    tmp/main tmp/board.txt tmp/log.txt tmp/log.txt --clearance 0.5 --out tmp/board.svg

- Right answer: AGND is seen to have a tick, and DGND isn't, since it hasn't been measured against VCC. Rule 7 in NOTES.md says "The picture marks the short-covered nets, and no others."
- What it did: the board's only tick is wholly on DGND's yellow pad, beside the label DGND, and the green pad shows none. The tick is within AGND's outline, but on a part that DGND is drawn over. The colours and the report are right.

### For the owner to decide
These break no rule, but could hurt a user.
1. **A log that's cut short can give a false tick.** Take `pad U1.1 A round 0 0 1`, `pad U1.12 B round 20 0 1` and `pad J1 C round 1.2 0 1`, at 0.5 mm. The log `J1 U1.12` leaves A and C uncovered. Cut to `J1 U1.1`, as it might be while the tester is still writing, it covers every net. A last line with no line break gets no warning.
2. **One name in two Unicode spellings makes two nets.** `RÉSEAU` with U+00C9 and with E and U+0301 is the same text to a reader. With `clearance RÉSEAU 2`, a pad in the other spelling loses the 2 mm, and the board can turn green with an empty log. NOTES.md only speaks of letters that look alike.
3. **A long route buries the copper.** On a board of 576 pads with 1,800 stops, the lines grey out the colours in the middle. For 157 pads, pointing gave the net's coverage on less than a fifth of the pad. An empty route clears the picture, but then the report warns of every measured pad.
4. **If `--clearance` is given twice, the last one wins with no warning,** even in `-c 2 -c 0`. The picture's heading gives the one that was used, but the report doesn't.

Also seen: joining two board files, of which the second has a byte-order mark, is refused with "expected layers, pad, trace, via or clearance, but found pad", where the mark can't be seen.
