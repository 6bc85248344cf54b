# Reviews

## 2027-01-08, of f2f9495

I tried the built site in Chromium, and found three bugs. None loses a stint or puts anyone in a
bundle that they weren't entered for.

### Bugs, worst first

**1. A correction that's left open is saved into another town, without a word.**
- Input: with Bo in Gulls from 1980 to 1990, press Correct on that stint and change Left to 1984.
  Before saving, open Oban.csv in a second tab, and agree to Replace. Its only row is Zed, Rooks,
  2000, 2001. Go back to the first tab, and press Save.
- Right: Oban has only Zed, or else the keeper is told that the stint has gone and is asked. Bo was
  never entered in Oban, and README.md rules out the same thing for Put back.
- Seen: the dialog closes as usual, and the saved Oban has Bo in Gulls from 1980 to 1984 as well.
- Likewise, start from Ann in Gulls, 1980 to 1990. If the second tab corrects her Joined to 1981
  while the first is correcting her Left to 1984, both are kept with no warning: 1981 to 1990, and
  1980 to 1984. So she's still in Gulls from 1980 to 1990, and both corrections seem to have failed.

**2. On a narrowed chart, a chosen career can be straight along the wrong branch.** README.md says
"A straight career keeps to a shown band wherever the player has one", and that a forked one is
straight "along the band that the player was in first, until they leave it".
- Input: in the example, narrow to Sam Achebe's bands with 1986 as the first year, and choose
  Ines Roca.
  - Right: she's straight along Glass Harbor, which is shown, and which she joined first.
  - Seen: the straight line is her hollow branch for the hidden Two Sugars, from 1986 to 1988. Her
    solid cable lies below it, and bends up with all of Glass Harbor in 1989.
- Input, with no years given: Ann and Bo are in Auks from 1980 to 1984, and in Gulls from 1982 to
  1990. Ann is also in Terns from 1985 to 1990. Narrow to Bo's bands, and choose Ann.
  - Right: she's straight along Auks, and then along Gulls.
  - Seen: from 1985 to 1990 the straight line is hollow, and her cable in Gulls lies off it.
- Input, with nothing hidden: Ann is in Terns from 1980 to 1987, and in Auks from 1983 to 1990.
  Choose her, and give 1985 as the first year.
  - Right: she's straight along Terns until 1987, as on the whole chart.
  - Seen: she's straight along Auks throughout, and Terns is the branch.

**3. About half of the clicks on a dotted cable do nothing.**
- Input: in the example, click exactly on the line of Mara Quinn's dotted cable, in her gap from
  1990 to 1994, at each of 22 pixels in a row.
- Right: each chooses her. README.md says "Click a cable" and "Clicking any piece of a cable".
- Seen: 10 chose her, and 12 did nothing. Along Cal Moreno's, 52 of 114 pixels belong to the cable.

### For the owner to decide

Each of these is as README.md says, or isn't ruled out, but could mislead a keeper.
- **Should time together count months that haven't come yet?** Ann and Bo, in Gulls since 2020, have
  "7 years 1 month" today. Add a stranger to another band until `2027`, and they have "8 years".
  With a slip such as `2099` they have "80 years".
- **Should the page warn when a bare year decides a reunion?** Three leave in `Jun 1984` and Ann in
  `1984`. Ann's return with two strangers is a reunion, "1 of the last 1", and the return of the
  other three is a revival, "0 of the last 1". Only README.md explains it.
- **Should a column that isn't read be mentioned?** A file headed `Instruments`, with an s, opens
  with every instrument as Other and no notice.
- **Should two bandmates ever have one name on a stage?** Dave Smith Jr and Dave Jones Jr are both
  "Jr", and Christopher Ek and Christophe Roy are both "Christo…". Only pointing tells them apart.
- **Should a career that starts in two bands be dotted before it starts?** On the whole chart, Bo,
  in Gulls and Terns from 1985, is dotted through 1984, which the page calls "between bands". After
  a long gap, or on a narrowed chart, he would fork from a point.
- **Should `İpek` and `ipek` be one person?** They're two, though they differ only in capitals.

### What held

- **The chart:** about 100 random scenes of up to 60 stints, with ten random steps each of Long gaps,
  Untangle, narrowing and choosing, at a laptop's size and a phone's. After each step I read the
  SVG's shapes back, and compared them with a model of my own: bundles, dotted and hollow cables,
  long gaps, one straight line for the chosen player, and a band in view after a switch or a
  narrowing. Nothing panicked.
- **The story:** a split, a merger, a breakaway at twelve months and none at thirteen, exactly half
  coming back, a silence of one month, and the years 1800 and 2099.
- **Files:** 28 odd names, such as `'68 Comeback`, `+44`, `=x` and `007`, came back from a download
  unchanged. Short rows, a cut-off year and doubled columns were refused with a reason.
- **Saving:** replacing a scene and undoing that, a reload, a save cut short, and full storage, which
  gives a warning and leaves the download complete.
- **Size:** two towns of 500 stints, a band of 300 players over a century, and two choirs of about
  200. No step took over four seconds. I didn't try 2,000 stints, or any browser but Chromium.
