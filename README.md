# Who Played With Whom

This is a web page for someone who keeps a town's music lore. You enter who played in which band and
when, and it braids those careers into one chart. It shows who moved where, puts each year's lineups
on tiny stages, and finds the splits, mergers and reunions for you.

## Start it

You need Stet and Node 22.15 or later. Run this in the project's folder, and open the address that
it prints.

    stet run --watch

The page opens on a made-up town. Stet's pages are experimental, and this one has been tried only in
Chromium.

## Chart a small town

Save these lines as `St. Ives.csv`. Each row is a **stint**: one player in one band, from one date
to another.

```csv
Player,Band,From,To
Ann,Gulls,1980,1984
Bo,Gulls,1980,1984
Cy,Gulls,1980,1984
Ann,Auks,1985,1988
Bo,Terns,1985,1988
Cy,Terns,1985,1988
Ann,Gulls,1995,1996
Bo,Gulls,1995,1996
```

1. Press **Scene**, then **Open a CSV file**, and pick that file. The page is now named "St. Ives",
   and charts three players in three bands.
2. Scroll down to **The story**. Under 1984 it says "Gulls split into Auks (Ann) and Terns (Bo,
   Cy)." Under 1995 it says "Gulls reunited with 2 of the last 3: Ann and Bo."
3. Point at 1986 on the chart. Auks and Terns each get a stage.
4. Click Ann's line on the chart. It's pulled straight, and **The players** says that she played
   with Bo for 7 years and with Cy for 5. Press Escape to let her go.
5. Press **Scene**, then **Download as CSV**. You get `St. Ives.csv` back, and that's your backup.

To type a town in instead, press **Chart your own**, or **Start a new scene** under **Scene**, and
fill in the form for each stint. **Add stints** opens that form again, and **The ledger**, at the
foot of the page, corrects or removes a stint.

## Read the chart

- The **scene** is everything that you've entered. A **lineup** is who was in a band at one time.
- A **stay** is an unbroken run of months in one band, so stints that touch or overlap are one stay.
- A **cable** is one player's colored line. It swings across the page when they move, and forks when
  they're in two bands at once. A band is a **bundle** of its members' cables.
- A cable is **solid** while its player is in a band, and **dotted** while they're in no band at
  all.
- You can **narrow** the chart to some bands or years, which hides the rest. A cable is then
  **hollow**, which is just an outline, while its player is in a hidden band. A chart that isn't
  narrowed is **whole**.
- A **long gap** is more than 24 months in a row, between two of a player's stays, in which they're
  in no band at all. You can leave those out.
- The **ruler** is the row of years along the top. A **tag** marks a split, a reunion or another of
  the story's turning points on its band.

## What's proved, and what's only tested

What's proved holds for every scene, and what's tested holds for the scenes that were tried. The
proofs start from the stints as they're stored. They end at the story's entries, at the counts of
months together, and at a plan of the chart that says who is where in each month and what's joined
to what. They hold with long gaps left out or not. They don't rule out the page stopping with an
error.

**Each bundle has the right people.** It's proved that in every month of the whole chart, a band has
everyone who was entered for it, once, and nobody else. No month is skipped.

**Someone in two bands forks.** It's proved that their own cable leads into each band. A cable never
starts as two, never joins another player's, and has no break except at a long gap that's left out.
Which band a branch comes from, and that a cable stops when its career does, are only tested.

**Untangling never changes who is in a band.** It's proved that neither untangling nor pulling a
career straight loses, adds or doubles a band or a cable, or undoes a join. No outsider's cable lies
among a bundle's own, except while it swings. That untangling adds no crossings is only tested.

**A straight career keeps to a shown band.** It's proved that the route picked for the line follows
the player's own cable with no break, and is in a shown band whenever they're in one. That it's
drawn level, and which shown band it takes when there are several, are only tested.

**A reunion needs more than half of the last lineup.** It's proved that the story tells every return
once, in its month, and calls it a reunion just when more than half are back. Nothing else is called
a reunion or a revival. A bundle's tags match the story for the months that it's drawn over. That
it's drawn over the right months, and where its tags lie, are only tested.

**A founder's move is judged by the right stays.** It's proved that a player's stays are just the
months that were entered, and that a stay with no end outlasts all that have one. A founder counts
as having moved just when the rule under "The story" says so, and going back to the old band never
changes which stay they left. Which moves make a split, a merger or a breakaway is only tested.

**Every stay is named.** It's proved that each solid piece of cable gets its player's name, first
name or initials, and that this isn't blank for a name that was typed or read from a file. It's only
tested that every stay has its piece, and that its label is the longest that fits and isn't covered.

**Narrowing only hides.** It's proved that the shown bands are just those that you asked for and
that played in the years. In each month under the ruler, a shown band has just those who were
entered for it, and a hidden band has nobody. No shown lineup is left off. The story keeps just its
entries that fall in the years and concern a shown band. Which bands an entry concerns, the story's
order, the tags, that nobody is twice in a bundle, and what runs off the edges are only tested.

**Hiding a band doesn't mislead you.** It's proved that, under the ruler, someone who's dotted was
in no band at all, and someone who's hollow was in a hidden one. Someone in two shown bands has a
cable into each, and someone in a shown and a hidden band has a hollow one as well. Which bands a
hollow cable names, where a cable ends, and the fork at the left edge are only tested.

**Only long gaps are left out.** It's proved that with Long gaps off, a long gap has no cable unless
it's the chosen player's, though it may have a point to fork from. Any other gap is dotted
throughout and joined at both ends. That covers each gap with both ends on the chart. That no cable
leads into such a point, and the counts of crossings, are only tested.

**Time together is counted rightly.** It's proved to be the months, through this one, for which both
players were entered in one band, and just those who ever share a band are listed. The bands beside
each name, the list's order, that nobody is in it twice, and "not yet" are only tested.

**An edit does no more than you asked.** It's proved that removing a stint removes no other, and
that a correction never adds a stint, and changes nothing in a scene that lacks its own. What a
correction does change is only tested. That no stint ends before it begins is checked whenever one
is made or read.

**You're told of an unknown instrument.** It's proved that a file's notice is written just when one
was found. Finding them is only tested.

Nothing else is proved. In particular, these are only tested:

- reading typed dates, names and files, and deciding which spellings are one name;
- drawing the plan under the right years, in the right color and look, and wording the story;
- that the page hands each step the right stints, narrowing and player, and shows its answer;
- the stages, the dialogs, and that a press on a button or a cable does its own job;
- Undo, Put back, saving, unreadable saves, two tabs, and how the narrowing follows changes;
- that narrowing and Long gaps change nothing that's saved or downloaded, and that Long gaps changes
  no tag, story entry or time together.

The tests compare the story with a slow model, and the stages, time together and shapes with the
stints themselves. They use random scenes that mix bare years, single months and open ends.

## The rules

### Dates

- Write `1984`, or `Jun 1984` if you know the month. Years run from 1800 to 2099. `2001-02` is
  February 2001, and not a span of years.
- A bare year is the whole year, and ends in December whatever the bandmates' months. So someone who
  leaves one band in `1984` and joins another in `1984` is in both that year, until you give months.
- A stint with no end is drawn to this month, or to the scene's latest date if that's later.
- Today's date is read when the page loads, so a tab left open over a month's end needs a reload.

### Names

- Names that differ only in capitals, extra spaces or unseen marks are the same, so two Dave Smiths
  need nicknames. `'`, `‘` and `’` count as one mark, and `"`, `“` and `”` as another, so they never
  change who is who, or what the story says.
- Accents, other punctuation and a missing space tell names apart. `İpek` and `ipek` are two people,
  and so are `J.J. Cale` and `J. J. Cale`.
- A name is shown as it was first entered, until a correction respells it. If a saved scene has
  several spellings of one name, correcting a stint of any of them joins them all.

### Adding, correcting and removing

- The same stint is kept once, whether it's added again or another is corrected to match it.
- The ledger's pencil corrects a stint, and can rename its player or band in every stint. Its bin
  removes one. At every width from 320 pixels up, the two lie apart, each at least 24 pixels square.
- A correction changes only a scene that still has its stint, just as it was when the dialog opened.
  Otherwise the dialog closes for good, and saves and renames nothing. A notice says that the stint
  was changed in another tab, and stays until you dismiss it or begin another correction. Changes to
  other stints leave the dialog working, and so does opening a file that has the very same stint.
- Each separate click on a bin counts, even while the page is busy with the one before, so it may
  remove the row that has slid into that place. A double click removes one stint.
- **Put back** is offered after a removal. It only returns a stint to the scene that it left, under
  names that haven't since been corrected. Every offer is withdrawn when the scene is replaced, a
  correction is saved, Undo or Redo is used, or another tab changes the scene. Adding or removing
  stints, and naming the scene, leave the offers working.
- Outside a text field, Ctrl+Z undoes a change.

### The chart

- A bundle has exactly the members entered for that date, and someone in two bands forks. When they
  leave two bands and join two at once, the branches don't say which band led to which.
- A cable that starts in two bands forks from a dotted stem on the whole chart. On a narrowed chart,
  or after a long gap that's left out, it forks from a point.
- A busy year is wider than a quiet one, to give each move and each name room. Every stay carries
  its player's name, or else their first name, or at least their initials. Widths are estimated, so
  a name with emoji or in an unusually wide typeface could run a little past its cable.
- A band's name of over 30 characters is cut short on the chart, but not on its stage or in the
  ledger. Two bandmates' short names or colors can coincide.
- **Untangle** reorders the bundles, and can be switched off to compare. It finds few crossings, and
  not always the fewest. Every cable that's drawn counts in them, hollow or not. While nobody is
  chosen, the count also says how many it's down from.
- **Fit** shrinks the chart to its box, with zoom. There, two quick clicks on a cable also zoom in.

### Choosing a player

- Click any piece of a cable, a figure on a stage or a player's name to pull that career straight
  and list their bandmates. Escape lets them go. A dotted cable takes a click or a tap on a dot or
  between two, unless another cable crosses it there.
- The straight line has no break, and is in a shown band wherever the player has one. Where the
  career forks, the line stays in the band that they were in first, until they leave it. Where a
  narrowing's first year cuts it in several shown bands, it begins along the stay that began first,
  or on a tie, along the first band by name.
- **Time together** is the months, through this one, in which two players shared a band, even if
  their stints end later. So it depends only on their own stints and today's date. Someone who
  shares only later months is still listed and counted, last, with "not yet".
- Bandmates are listed longest first. Ties go by when they first played with the chosen player, and
  then by band and by name. The bands beside a name are all that the two share, at any date.

### The stages

- Point at a year to see its lineups, or play through the years. The number of lineups is beside the
  year, and a band that changed counts once for each stage.
- A stage gives each player one instrument, which is the one that they had in its first month.
- If any stage isn't wholly in view, arrows under the stages say how many, and scroll to them.
- When a scene opens, the narrowing changes or Long gaps is switched, a band from the year on stage
  is brought into view. A year that's beyond the new ruler moves to its nearer end. The busiest year
  comes up only if no shown band played in a year within the ruler, or if none was chosen.

### The story

- A **return** is the same band name after at least one silent month. It's a **reunion** if more
  than half of the lineup of its last month are there in its first month back, and otherwise a
  **revival**. Those who rejoin later don't count, and a band that had dwindled to one "reunites"
  with that one.
- Mixing bare years with months can tip that. If one of four comes back in `1995` and the rest in
  `Jun 1995`, it's a revival until the dates agree. If three leave in `Jun 1984` and the fourth in
  `1984`, the last lineup is the fourth alone. So that one's return with strangers is a reunion, "1
  of the last 1", and a return of the other three is a revival.
- A founder of a new band **moved** from an old one when their latest stay there that began before
  the founding ends within twelve months of it, either side, and their first stay in the new band
  outlasts that stay. So a side project is no move, and going back to either band later changes
  nothing. They're from the old band's last lineup only if it stopped when that stay ended.
- A **split** is when different people from a band's last lineup found two or more new bands. A
  **merger** is a new band founded by at least half of each of two bands' last lineups. A
  **breakaway** is two or more who leave a band that goes on, and found a new one. Only founders who
  moved count.
- A split or a merger takes two parties that each have someone the other lacks, so it's no merger
  when one band's players were all in the other too. If the old band stopped and came back, each of
  its lives is judged apart.
- A stint with no end outlasts every stint that has one, so the story doesn't depend on today's
  date.

### Narrowing

Narrowing only hides: every lineup, tag and story entry that's shown is exactly as in the whole
scene. Hiding a band never makes someone look between bands, or makes a shown band look like their
only one.

- Under **Narrow**, pick a band's family or a player's bands. A **family** is that band, and every
  band that any of its members ever played in. Clicking a band's name on the chart picks its family
  too, and keeps the years that you gave. A player's bands are all that they ever played in.
- A first year, a last year or both go with either choice or with neither, and are inclusive. The
  bands are found from the whole scene, and then those with no lineup in those years are hidden. A
  bad year or a backward span is refused with a reason, and the view stays.
- Above the chart is what's chosen, how many of the bands are shown, and **Show all**. If nothing is
  left, the page says so.
- The chart is laid out afresh. Shown bands keep all their members, and players keep their colors. A
  cable runs from its player's first month in a shown band, within the years, to their last. The
  ruler and the slider run from the first shown lineup to the last.
- Time spent only in hidden bands is one hollow stretch, and someone in a shown and a hidden band at
  once has a hollow branch for as long as that lasts. Point at either, or tap it, to see its bands.
- Someone who leaves a shown band for a hidden one, while they're in another shown band, has a
  branch into that too, whether or not they're chosen.
- A band or a stay that the years cut runs on past the ruler, fades off that edge, and is still
  named. Only what crosses the edge is drawn there. Someone who comes in from the left edge in two
  bands has a branch from one to the other, so that they still fork.
- The story has the whole scene's entries that fall in the years and name a shown band, word for
  word. Shown bands keep their tags for those years. The stages have only shown bands, counted as "1
  of 4 lineups" when some are hidden.
- Untangle, Fit and pulling a career straight work on what's shown. Choosing a player who isn't
  drawn shows all, with their first year on stage. A narrowing or an edit that hides the chosen
  player lets them go.
- The counts beside the scene's name, the list of players, their careers and bandmates, the ledger,
  and what's saved or downloaded are never narrowed.
- The view follows your edits, Undo and other tabs' changes. You're told if a stint that you add is
  wholly hidden, which is when its band is hidden or none of its months is in the years.
- The narrowing follows its band or player when you respell the name, or tick "Rename in every
  stint". If the name leaves the scene in any other way, or you replace the scene, all is shown.
  That includes undoing a rename, a rename in another tab, and correcting a last stint without that
  tick. Undoing or redoing a replacement counts as an edit, and so does a replacement in another
  tab.
- Narrowing is no step for Undo, leaves Put back working, affects no other tab, and ends at a
  reload.

### Long gaps

With the **Long gaps** switch off, cables are broken at long gaps, except the chosen player's, and
nowhere else. A line above the chart then says that gaps of over two years are left out.

- A cable stops with the stay before, and starts again with the stay after, in the same color, even
  in the same band. Shorter gaps stay dotted, and so do the chosen player's long ones until they're
  let go.
- Time in a hidden band is no gap, and stays hollow. So a hollow piece can lie by itself between two
  long gaps.
- Switching either way lays the chart out afresh, and starts Fit's zoom over. What's left out takes
  no room, and counts in neither number of crossings. Untangling starts over too, so a town with few
  long gaps can come out a little taller.
- The switch changes no lineup, tag, story entry or time together, and nothing that's saved or
  downloaded. It's no step for Undo, and affects no other tab.
- It starts on, and is on again after a reload. It keeps its setting through edits, narrowing, Show
  all and a change of scene.

### Saving and files

- The scene is saved only in this browser's ordinary storage, where a crash may lose the latest
  changes. So download it as a backup.
- A file is CSV, with the columns Player, Band, From and To, and Instrument if you like. Other
  columns are ignored, even one headed "Instruments".
- The scene's name travels only as the file's name. A scene with no name downloads as `Scene.csv`.
- In a file, a straight `'` before what a spreadsheet would take for a number, a date or a formula
  is the spreadsheet's own mark, so `'007` is read as 007.
- An instrument in a file is either kept, or you're told that it wasn't. One that the page doesn't
  know becomes Other, and nothing is guessed. A notice then gives the number of such rows, their
  first five different words, how many more there are, and the eight instruments that the page
  knows. It stays until you dismiss it, replace the scene in that tab, or reload. A blank, "Other"
  itself, or a file with no such column needs no notice.
- Before your own scene is replaced, you're asked "Replace this scene?" You aren't asked again if
  another tab changes the scene meanwhile. Undo brings back what was replaced, with that tab's
  change.
- A save that can't be read is set aside, with a warning. **Scene** then offers it as a text file,
  exactly as it was stored, even after a new scene or a reload. If there have been several, each is
  offered, oldest first.

### Large towns

A trial scene of 500 stints took about two seconds to lay out, and one of 2,000 about twelve. That
happens again at each change. With long gaps left out, they took under one and about seven. A scene
that large changes pose at once, without gliding. Many stints with no end make it several times
slower.

A narrowed chart lays out only what it shows. In a town of 2,000 stints, a family of a dozen bands
took under a second, and a change to it under two.

## Work on the code

    stet test       # runs the tests, some of them in Chromium
    stet prove      # proves the claims
    stet release    # writes the site to site/dist

site/src has the rules, as plain functions, and site/src/ui has the state and the views.

| To see | Read |
|-|-|
| what's proved | `promises` |
| what's entered | `stints`, `spelling`, `scene` and `spreadsheet` |
| who was in each band, month by month | `lineups` |
| the steps from there to a posed chart | `posing`, which leads to `excerpt`, `gaps`, `threading` and `layout` |
| the plan of the chart, and its shapes | `braid`, and then `drawing`, `axis` and `labels` |
| the story, the stages, time together and what's shown | `story`, `bill`, `career` and `narrowing` |
| the saved scene, and what each change to it sets off | `ui/archive` and `ui/editing` |
| the helpers that tests share | `shorthand.tests`, `charting.tests`, `ui/steps.tests` and `ui/reading.tests` |

The page uses Stet's look, data_table, zoomable, undo, uploads, icons, dialog, toasts, menus,
tooltips, shortcuts and combobox. It leaves out these parts:

- panes, because the chart takes whatever height the stages don't need;
- tabs, because the story and a career are read side by side;
- sortable, because the page orders the bundles itself;
- MultiSelect, because each player has their own instrument and dates;
- range_slider for the years, because either may be left open;
- combobox under Narrow, which picks from plain selects as the list of players beside it does;
- a toast for the notice about instruments, because a plain toast can't be withdrawn.
