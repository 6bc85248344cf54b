# Reviews

The two reviews of 2027-01-08 are closed. Their bugs 1 to 4 are fixed, and time together no longer
counts the future. The owner kept all else as it was built, and README.md gives those rules.

## 2027-01-08, of f2f9495

I tried the built site in Chromium, and found three bugs. None loses a stint or puts anyone in a
bundle that they weren't entered for.

### Bugs, worst first

**1. A correction that's left open is saved into another town, without a word.**
- Input: with Bo in Gulls from 1980 to 1990, press Correct on that stint and change Left to 1984.
  Before saving, open Oban.csv in a second tab, and agree to Replace. Its only row is Zed, Rooks,
  2000, 2001. Go back to the first tab, and press Save.
- Right: Oban has only Zed, or else the keeper is told that the stint has gone and is asked. Bo was
  never entered in Oban, and README.md rules out the same thing for Put back.
- Seen: the dialog closes as usual, and the saved Oban has Bo in Gulls from 1980 to 1984 as well.
- Likewise, start from Ann in Gulls, 1980 to 1990. If the second tab corrects her Joined to 1981
  while the first is correcting her Left to 1984, both are kept with no warning: 1981 to 1990, and
  1980 to 1984. So she's still in Gulls from 1980 to 1990, and both corrections seem to have failed.

**2. On a narrowed chart, a chosen career can be straight along the wrong branch.** README.md says
"A straight career keeps to a shown band wherever the player has one", and that a forked one is
straight "along the band that the player was in first, until they leave it".
- Input: in the example, narrow to Sam Achebe's bands with 1986 as the first year, and choose
  Ines Roca.
  - Right: she's straight along Glass Harbor, which is shown, and which she joined first.
  - Seen: the straight line is her hollow branch for the hidden Two Sugars, from 1986 to 1988. Her
    solid cable lies below it, and bends up with all of Glass Harbor in 1989.
- Input, with no years given: Ann and Bo are in Auks from 1980 to 1984, and in Gulls from 1982 to
  1990. Ann is also in Terns from 1985 to 1990. Narrow to Bo's bands, and choose Ann.
  - Right: she's straight along Auks, and then along Gulls.
  - Seen: from 1985 to 1990 the straight line is hollow, and her cable in Gulls lies off it.
- Input, with nothing hidden: Ann is in Terns from 1980 to 1987, and in Auks from 1983 to 1990.
  Choose her, and give 1985 as the first year.
  - Right: she's straight along Terns until 1987, as on the whole chart.
  - Seen: she's straight along Auks throughout, and Terns is the branch.

**3. About half of the clicks on a dotted cable do nothing.**
- Input: in the example, click exactly on the line of Mara Quinn's dotted cable, in her gap from
  1990 to 1994, at each of 22 pixels in a row.
- Right: each chooses her. README.md says "Click a cable" and "Clicking any piece of a cable".
- Seen: 10 chose her, and 12 did nothing. Along Cal Moreno's, 52 of 114 pixels belong to the cable.

### For the owner to decide

Each of these is as README.md says, or isn't ruled out, but could mislead a keeper.
- **Should time together count months that haven't come yet?** Ann and Bo, in Gulls since 2020, have
  "7 years 1 month" today. Add a stranger to another band until `2027`, and they have "8 years".
  With a slip such as `2099` they have "80 years".
- **Should the page warn when a bare year decides a reunion?** Three leave in `Jun 1984` and Ann in
  `1984`. Ann's return with two strangers is a reunion, "1 of the last 1", and the return of the
  other three is a revival, "0 of the last 1". Only README.md explains it.
- **Should a column that isn't read be mentioned?** A file headed `Instruments`, with an s, opens
  with every instrument as Other and no notice.
- **Should two bandmates ever have one name on a stage?** Dave Smith Jr and Dave Jones Jr are both
  "Jr", and Christopher Ek and Christophe Roy are both "Christo…". Only pointing tells them apart.
- **Should a career that starts in two bands be dotted before it starts?** On the whole chart, Bo,
  in Gulls and Terns from 1985, is dotted through 1984, which the page calls "between bands". After
  a long gap, or on a narrowed chart, he would fork from a point.
- **Should `İpek` and `ipek` be one person?** They're two, though they differ only in capitals.

### What held

- **The chart:** about 100 random scenes of up to 60 stints, with ten random steps each of Long gaps,
  Untangle, narrowing and choosing, at a laptop's size and a phone's. After each step I read the
  SVG's shapes back, and compared them with a model of my own: bundles, dotted and hollow cables,
  long gaps, one straight line for the chosen player, and a band in view after a switch or a
  narrowing. Nothing panicked.
- **The story:** a split, a merger, a breakaway at twelve months and none at thirteen, exactly half
  coming back, a silence of one month, and the years 1800 and 2099.
- **Files:** 28 odd names, such as `'68 Comeback`, `+44`, `=x` and `007`, came back from a download
  unchanged. Short rows, a cut-off year and doubled columns were refused with a reason.
- **Saving:** replacing a scene and undoing that, a reload, a save cut short, and full storage, which
  gives a warning and leaves the download complete.
- **Size:** two towns of 500 stints, a band of 300 players over a century, and two choirs of about
  200. No step took over four seconds. I didn't try 2,000 stints, or any browser but Chromium.

## 2027-01-08, a second review, of 851cfc9

I tried the released site in Chromium, where the review above didn't: touch, the ledger, the keyboard,
labels and 2,000 stints. I found two more bugs, and the first removes a stint. The code hasn't
changed since that review, so its three bugs are still open.

### Bugs, worst first

**4. On a phone or in a narrow window, pressing the pencil can remove the stint.**
- Input: in the example, at 390 by 844 with touch, tap the right side of the ledger's pencil for Cal
  Moreno in Night Ferry from 1978. Or, with a mouse in a window 700 wide, click its very middle.
- Right: "Correct a stint" opens, and the scene keeps its 40 stints. The pencil is Correct, and the
  bin beside it is Remove.
- Seen: no dialog opens, the stint is removed, and the scene is saved with 39. A toast offers Put
  back for about ten seconds, and Undo is gone after a reload.
- Pressing each pixel across the pencil, 7 of 18 taps removed the stint, at widths of 320, 390, 600
  and 700. With a mouse, 12 of 16 clicks did, at 390 and 600. It also happens at 760, and not at 800.

**5. When the year on stage is off the new chart, the nearest year goes on stage, not the busiest.**
This one is slight. README.md says that whenever a scene opens or the narrowing is changed, "If no
shown band played in that year, the busiest year goes on stage."
- Input: in the example, point at 1980, and then narrow with 1989 as the first year.
  - Right: 1991, which has three lineups. That's what comes up if no year was pointed at.
  - Seen: 1989, which has two.
- Input: with the slider at 1991, open a file with Ann in Gulls from 1950 to 1970, and Bo in Terns
  from 1955 to 1956.
  - Right: 1955, with both bands.
  - Seen: 1970, with Gulls alone.
- The owner may prefer the nearest year, and then it's README.md that's wrong.

### For the owner to decide

- **Is nearly a minute too long for each change to a large town?** README.md gives about twelve
  seconds for 2,000 stints, and I measured 13 for 400 bands of five, dated by month from 1970. With a
  tenth of those stints left with no end, adding one stint froze the page for 21 seconds. With three
  tenths it took 50, and opening or reloading took 52 to 64.
- **Should a second click on Remove count while the page is still busy with the first?** In a town of
  500 stints, a removal takes over a second to show. Two separate clicks on one bin, 0.7 seconds
  apart, removed that stint and the next row's too. Each had its own toast.
- **Should `2001-02` and `2005/06` be read as months without a word?** Someone who means a season, or
  2001 to 2002, gets Feb 2001 and Jun 2005. The form says only "Added Ann to G", with no dates.
- **Should a stage show a change of instrument?** Ann plays guitar in Gulls until `Jan 1984`, and
  drums from `Feb 1984`. The one stage for all of 1984 has her on guitar.
- **Should two bandmates ever have one color?** The 1st and the 22nd players entered have nearly the
  same, and the 1st and the 145th have exactly the same.
- **Should `J.J. Cale` and `J. J. Cale` be one person?** They're two, though README.md says that
  names which "differ only in capitals, spacing or unseen marks are the same".
- **Should the CSV keep the scene's name?** Only the file's name carries it, so "AC/DC: St. Ives"
  comes back from its backup as "AC_DC_ St. Ives".

For whoever fixes bug 1: if the second tab starts a new scene, the first tab's open correction
vanishes. It then pops up again, for the old town's stint, when a stint is added there.

### What held

- **Editing:** 464 random steps of adding, correcting, respelling, renaming everywhere, removing, Undo,
  Redo and reloading, with the saved scene checked against a model of my own after each.
- **Labels and time together:** about 100 random scenes with long, Greek and Cyrillic names, in five
  poses each. No name or tag overlapped another or left the chart, though another cable sometimes
  swings behind a name. Each chosen player's months with each bandmate matched my own count.
- **Touch and small screens:** tapping a year, a figure, a band's name, a suggestion and Put back. At
  five sizes from 320 by 568 up, no button or field but the pencil was covered, in the page, its
  menus or the correction dialog, and the page didn't scroll sideways.
- **The keyboard and Fit:** Ctrl+Z and Escape from five kinds of control, and neither reaches the
  scene through the correction dialog. Suggestions never replaced a typed name unasked. Pointing gave
  the right year in Fit, zoomed or not.
- **Files and saving:** semicolons and a name that starts with `#` were read. UTF-16, Windows-1252,
  CR line ends, extra cells, a repeated header and `Jun-84` were refused. With storage blocked, the
  page warns, keeps the edits and still downloads.
- **Size:** an orchestra of 1,500, one player in 100 bands at once, and a stint from 1800 to 2099 in
  a town of 500 each opened in under ten seconds. Nothing panicked. I didn't try a real phone, a
  screen reader, or any browser but Chromium.
