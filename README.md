# Who Played With Whom

A web page that braids a town's musicians into one chart. Each player is a colored cable, each band
is a bundle, and the cables swing across the page as people move. It's written in Stet, whose pages
are experimental, and it has been tried only in Chromium.

    stet run --watch    # serves the page, and prints its address
    stet test           # runs the tests, some of them in Chromium
    stet prove          # proves the claims
    stet release        # writes the site to site/dist

## Using it

It opens on a made-up town. Press **Chart your own** to start yours.

- **Add stints:** who played, in which band, and when. Write `1984`, or `Jun 1984` if you know it.
- **Point at a year** to see its lineups on tiny stages, or play through the years. The number of
  lineups is beside the year, and a band that changed counts once for each stage. If any stage isn't
  wholly in view, arrows under the stages say how many, and scroll to them.
- **Click a cable,** a figure or a player's name to pull that career straight and list their
  bandmates. A dotted cable takes a click or a tap on a dot or between two, unless another cable
  crosses it there.
- **Narrow** the chart to a band's family, a player's bands or a few years, as told below.
- **Untangle** can be switched off, to compare. **Fit** shows a large scene whole, with zoom.
- **Long gaps** can be switched off, to leave out the dotted cables of those who stopped for years.
- **The story** lists the turning points, and **the ledger** corrects, renames or removes stints.
  At every width from 320 up, its pencil and its bin lie apart, each at least 24 pixels square.
- **Scene** downloads or opens the scene as CSV, with the columns Player, Band, Instrument, From and
  To. It's saved only in this browser's ordinary storage, where a crash may lose the latest changes,
  so the CSV is your backup.
- Outside a text field, Ctrl+Z undoes a change. Escape lets a player go.

## Narrowing the chart

Narrowing only hides: every lineup, tag and story entry that's shown is exactly as in the whole
scene. Hiding a band never makes someone look between bands, or makes a shown band look like their
only one at that date. Narrowing never changes what's saved or downloaded.

- **A band's family** is that band, and every band that any of its members ever played in. Pick it
  under **Narrow**, or click its name on the chart, which keeps the years that you gave.
  **A player's bands** are all that they ever played in.
- **A first year, a last year or both** go with either or neither, and are inclusive. The bands are
  found from the whole scene, and then those with no lineup in those years are hidden. A bad year or
  a backward span is refused with a reason, and the view stays.
- **Above the chart** is what's chosen, how many of the bands are shown, and **Show all**. If nothing
  is left, the page says so.
- **The chart** is laid out afresh for what's shown. Shown bands keep all their members, and players
  keep their colors. A cable runs from its player's first month in a shown band, within the years,
  to their last. If it starts in two bands, it forks from a point, with no dotted stem.
- **Dotted** still means in no band at all. Time spent only in hidden bands is one **hollow**
  stretch, and someone in a shown and a hidden band at once has a hollow branch for as long as that
  lasts. Pointing at either, or tapping it, names its hidden bands. Hollow cables count in the
  crossings.
- **A band or a stay that the years cut** runs on past the ruler and fades off that edge, and is
  still named. Only what crosses the edge is drawn there. Someone who comes in from the left edge in
  two bands has a branch from one to the other, so that they still fork.
- **Whenever a scene opens or the narrowing is changed,** a band from the year on stage is brought
  into view. A year on stage that's beyond the new ruler moves to its nearer end. The busiest year
  comes up only for a silent year within the ruler, or when none was chosen.
- **The story** has the whole scene's entries that fall in the years and name a shown band, word for
  word. Shown bands keep their tags for those years.
- **The stages** have only shown bands, counted as "1 of 4 lineups" when some are hidden. The ruler
  and the slider run from the first shown lineup to the last.
- **Untangle, Fit and pulling a career straight** work on what's shown. Choosing a player who isn't
  drawn shows all, with their first year on stage. A narrowing or an edit that hides the chosen
  player lets them go. A straight career keeps to a shown band wherever the player has one, with no
  break. So someone who leaves a shown band for a hidden one, while they're in another shown band,
  has a branch into that too, whether or not they're chosen. Where the first year cuts a career in
  several shown bands, it begins along the one where the stay began first, or on a tie, the first
  by name.
- **These stay whole:** the counts beside the scene's name, the list of players, their careers and
  bandmates, the ledger and the CSV.
- **The view follows** your edits, Undo and other tabs' changes. You're told if a stint that you add
  is wholly hidden, which is when its band is hidden or none of its months is in the years.
- **The narrowing follows its band or player** when you respell the name, or tick "Rename in every
  stint". If the name leaves the scene in any other way, or you replace the scene, all is shown. That
  includes undoing a rename, a rename in another tab, and correcting a last stint without that tick.
  Undoing or redoing a replacement counts as an edit, and so does a replacement in another tab.
- **Narrowing is no step for Undo,** leaves Put back working, affects no other tab, and ends at a
  reload.

## Leaving out the long gaps

With **Long gaps** off, cables are broken at long gaps, except the chosen player's, and nowhere else.
The switch changes no lineup, tag, story entry or time together, and nothing that's saved or
downloaded. It starts on.

- **A long gap** is more than 24 months in a row, between two of a player's stays, in which they're
  in no band at all. Bare years count whole. Shorter gaps stay dotted.
- **A cable stops with the stay before, and starts again with the stay after,** in the same color,
  even in the same band. If it starts again in two bands, it forks from a point, with no dotted stem.
- **The chart is laid out afresh,** so what's left out takes no room, and counts in neither number of
  crossings. A line above the chart says that gaps of over two years are left out. The search starts
  over too, so a town with few long gaps can come out a little taller.
- **After switching,** either way, a band from the year on stage is brought into view, and Fit's zoom
  starts over. If no shown band played in that year, the busiest year goes on stage.
- **Clicking any piece** of a cable chooses its player. Their cable is whole and straight, with its
  long gaps dotted, until they're let go. It counts in the crossings for as long as it's drawn.
- **On a narrowed chart,** time in a hidden band is no gap, and stays hollow. So a hollow piece can
  lie by itself between two long gaps.
- **The switch keeps its setting** through edits, narrowing, Show all and a change of scene. It's no
  step for Undo, affects no other tab, and is on again after a reload.

## The rules that it keeps

The proofs start from the stints as they're stored. They end at the story's entries, at counts of
months together, and at a plan of the chart, which says who is where in each month, and what's joined
to what. They don't rule out a panic. For every rule below, these steps are **only tested**:

- **Before the proofs:** reading typed dates, names and files, and deciding which spellings are one
  name.
- **After them:** turning the plan into shapes under the right years, with the right color and look,
  and wording the story's sentences.
- **Between them:** that the page passes each step the right stints, narrowing and chosen player,
  and shows what comes back.

| Rule | Proved | Only tested |
|-|-|-|
| A bundle contains exactly the members entered for that date. | In each month of the whole chart, a band has everyone who was entered for it, once, and nobody else. No month is skipped (lineups.stet, braid.stet, promises.stet). | Just the steps above. |
| Someone in two bands visibly forks. | On the whole chart, their own cable leads into each band. A cable never starts as two, and never joins another player's. It has no break, except at a long gap that's left out (braid.stet, promises.stet). | Which band a branch comes from when there's a choice, and that a cable stops when its career does. |
| Untangling never changes membership. | Untangling and pulling a career straight lose, add and double no band and no cable, and keep every join. Cables from outside a bundle never lie among its own, except while they swing (layout.stet, stacking.stet). | That untangling adds no crossings. |
| A straight career keeps to a shown band wherever the player has one. | The route that's picked for the line follows the player's own cable from end to end, with no break, and is in a shown band whenever they're in one. That holds on any chart, narrowed or not (spine.stet, braid.stet, promises.stet). | That the layout makes that route level, and which shown band it takes when there are several, including the one that it begins along. |
| A return is a reunion only when more than half of the last lineup comes back. | The story tells every return once, in its month, and calls nothing else a reunion or a revival. It's a reunion just when more than half of those who were in the band in its last month are there in its first month back (comebacks.stet, story.stet, promises.stet). A bundle's tags match its band's story entries for the months that it's drawn over (labels.stet). | That it's drawn over the right months, and where its tags lie. |
| A founder's move is judged only by the stay that they left and the stay that they began. | A player's stays are just the months that were entered, and one with no end outlasts all that have one (runs.stet, promises.stet). A founder has moved just when "A founder moved", below, says so. A separate stay in the old band, from the founding on, never changes which stay they left (moves.stet, story.stet). | Which moves make a split, a merger or a breakaway, and so that going back to a band leaves those as they were. |
| Every stay is named on the chart. | Each piece of cable in a band gets a label, which is its player's name, first name or initials. For a name that was typed or read from a file, the label isn't empty (labels.stet, words.stet, stints.stet). | That every stay has its piece of cable, and that its label can be seen, is the longest form that fits, and isn't covered. |
| Narrowing only hides. | The shown bands are just those that were asked for and played in the years. The story has just those of its entries that fall in the years and concern a shown band (narrowing.stet). In each month under the ruler, a shown band has just those who were entered for it, and a hidden band has nobody. No shown lineup in the years is left off (excerpt.stet, promises.stet). | Which bands an entry concerns, the story's order, the tags, that nobody is twice in a bundle, and what runs off the edges. |
| Hiding a band never makes someone look between bands, or makes a shown band look like their only one. | In each month under the ruler, someone who's dotted was in no band at all, and someone who's hollow was in a hidden one. Someone in two shown bands has a cable into each. Someone in a shown and a hidden band has a hollow cable as well (excerpt.stet, braid.stet, promises.stet). | The bands that a hollow cable names, where a cable ends, and that two cables which come in from the left edge are joined by a branch. |
| With Long gaps off, cables are broken at long gaps, except the chosen player's, and nowhere else. | For each gap with both ends on the chart, narrowed or not: if it's over 24 months and isn't the chosen player's, it has no cable, but for a point to fork from if they come back in two bands. Any other gap is dotted throughout, and joined at both ends (gaps.stet, braid.stet, promises.stet). | That no cable leads into such a point, and the counts of crossings. |
| Two people's time together depends only on their own stints and today's date. | It's the number of months, through this one, for which both were entered in one band. Just those who share a band somewhere on the whole chart are listed, even if that's yet to come (career.stet, promises.stet). | The bands beside each name, the list's order, that nobody is in it twice, and "not yet". |

What's proved of bundles, forks, untangling and narrowing holds with Long gaps on or off.

It's also proved that removing a stint removes no other, and that a correction never adds a stint,
and changes nothing in a scene that lacks its own (scene.stet). What it changes in a scene that has
it, and closing its dialog, are only tested. A file's notice is proved to be written just when an
unknown instrument was found (spreadsheet.stet). Finding those instruments is only tested. That no
stint ends before it begins is checked whenever one is made or read.

**Nothing else is proved.** These are only tested:

- The stages, and that a press on a button or a cable does its own job.
- Undo, Put back, saving, unreadable saves, two tabs and files.
- How the narrowing follows changes.
- That narrowing and Long gaps change nothing that's saved or downloaded, and that Long gaps changes
  no tag, story entry or time together.

The tests compare the story with a slow model, and the stages, time together and shapes with the
stints themselves. They use random scenes that mix bare years, single months and open ends. Page
tests read the bundles back from where the SVG's shapes lie. A name's width is estimated from its
letters, so with emoji or an unusually wide typeface it could run a little past its cable.

REVIEWS.md has what reviews have found. Its bugs are fixed or settled, and its questions are answered
on this page.

## Where the brief was silent

- **A bare year is the whole year.** Someone who leaves one band in `1984` and joins another in
  `1984` is in both for that year, until you give the months. As an end it's December, whatever the
  bandmates' months. Years run from 1800 to 2099.
- **`2001-02` is a month,** February 2001, and not a span of years.
- **A stint with no end** is drawn to this month, or to the scene's latest date if that's later.
  In the story it outlasts every stint that has an end, so the story doesn't depend on today's date.
- **Time together** counts only the months through this one, even for stints with a later end, so it
  depends only on the two players' own stints and today's date. Someone who shares only later months
  is still listed and counted, last, with "not yet". The bands beside a name are all that the two
  share, at any date.
- **A return** is the same band name after at least one silent month. Its first month's lineup is
  compared with the last month's before the gap, so those who rejoin later don't count, and a band
  that had dwindled to one person "reunites" with that one. Any other return is a **revival**.
  Beware that mixing bare years with months can tip this: if one of four comes back in `1995` and
  the rest in `Jun 1995`, it's a revival until the dates agree. And if three leave in `Jun 1984` and
  the fourth in `1984`, the last lineup is the fourth alone. So that one's return with strangers is
  a reunion, "1 of the last 1", and a return of the other three is a revival.
- **A split** is when different people from a band's last lineup found two or more new bands.
  **A merger** is a new band founded by at least half of each of two bands' last lineups.
  **A breakaway** is two or more who leave a band that goes on, and found a new one. Only
  founders who moved count. A split or a merger takes two parties that each have someone the other
  lacks, so it's no merger when one band's players were all in the other too. If the old band
  stopped and came back, each of its lives is judged apart.
- **A stay** is an unbroken run of months in one band, so stints that touch or overlap are one stay.
- **A founder moved** from an old band when their latest stay there that began before the founding
  ends within twelve months of the founding, either side, and their first stay in the new band
  outlasts it. So a side project is no move, and going back to either band later changes nothing.
  They're from the old band's last lineup only if it stopped when that stay ended.
- **A forked career** is straight along the band that the player was in first, until they leave it.
- **A career that starts in two bands** has a dotted stem on the whole chart.
- **When someone leaves two bands and joins two at once,** the branches only keep their cable joined.
  They don't say which band led to which.
- **Names** that differ only in capitals, spacing or unseen marks are the same, so two Dave Smiths
  need nicknames. `'`, `‘` and `’` count as one mark, and `"`, `“` and `”` as another, so they never
  change who is who, or what the story says. Accents and other punctuation tell names apart. In a
  file, though, a straight `'` before what a spreadsheet would take for a number, a date or a formula
  is the spreadsheet's own mark, so `'007` is read as 007. `İpek` and `ipek` are two people, and so
  are `J.J. Cale` and `J. J. Cale`: extra spaces don't count, but a missing one does.
- **Bandmates' short names and colors can coincide.** A stage gives each player one instrument, even
  if they changed it meanwhile.
- **A name is shown as it was first entered,** until a correction respells it. If a saved scene has
  several spellings of one name, correcting a stint of any of them joins them all.
- **The same stint is kept once,** whether it's added again or another is corrected to match it.
- **A correction** changes only a scene that still has its stint. Once that's no longer there just as
  it was when the dialog opened, the dialog closes for good, and saves and renames nothing. A notice
  says that the stint was changed in another tab, and stays until you dismiss it or begin another
  correction. Changes to other stints leave the dialog working, and so does opening a file that has
  the very same stint.
- **Each separate click on a bin counts,** even while the page is busy with the one before, so it may
  remove the row that has slid into that place. A double click removes one stint.
- **Put back** only returns a stint to the scene that it left, under names that haven't since been
  corrected. Every offer is withdrawn when the scene is replaced, a correction is saved, Undo or Redo
  is used, or another tab changes the scene. Adding or removing stints, and naming the scene, leave
  the offers working.
- **Other columns in a file are ignored,** even one headed "Instruments". The scene's name travels
  only as the file's name.
- **An instrument in a file's Instrument column is either kept, or you're told that it wasn't.** One
  that the page doesn't know becomes Other, and nothing is guessed. A notice then gives the number of
  such rows, their first five different words, how many more there are, and the eight instruments
  that the page knows. It stays until you dismiss it, replace the scene in that tab, or reload. A
  blank, "Other" itself, or a file with no such column needs no notice.
- **A save that can't be read** is set aside, with a warning. **Scene** then offers it as a text
  file, exactly as it was stored, even after a new scene or a reload. If there have been several,
  each is offered, oldest first.
- **"Replace this scene?" is asked once.** It isn't asked again if another tab changes the scene
  while the question is open. Undo brings back what was replaced, with that tab's change.
- **Today's date is read when the page loads,** so a tab that's left open over a month's end needs a
  reload.
- **In Fit, two quick clicks on a cable also zoom in.**
- **A busy year is wider** than a quiet one, to give each move and each name room. Every stay
  carries its player's name, or else their first name, or at least their initials.

The search finds few crossings, and not always the fewest. A trial scene of 500 stints took about
two seconds to lay out and one of 2,000 about twelve, which happens again at each change. With long
gaps left out, they took under one and about seven. A scene that large changes pose without the
glide. A narrowed chart lays out only what it shows: in a town of 2,000 stints, a family of a dozen
bands took under a second, and a change to it under two. Many stints with no end make a large town
several times slower.

## The code

site/src has the rules, as plain functions: `stints` → `lineups` → `braid` → `layout` → `drawing`,
with `story`, `bill` and `career` branching off the lineups. `narrowing` finds the bands to show,
and `excerpt` cuts the lineups down to them on their way to the braid. `gaps` finds what the braid
may leave out, and `spine` picks a straight career's route. `promises` has no code, and joins their
claims from end to end. site/src/ui has the state and the views.

It uses Stet's look, data_table, zoomable, undo, uploads, icons, dialog, toasts, menus, tooltips,
shortcuts and combobox. It leaves out panes, because the chart takes whatever height the stages
don't need; tabs, because the story and a career are read side by side; sortable, because the page
orders the bundles itself; and MultiSelect, because each player has their own instrument and dates.
Narrowing leaves out range_slider, because either year may be left open, and picks from plain
selects and not a combobox, as the list of players beside it does.
The notice about instruments is one of the look's alerts, because a plain toast can't be withdrawn.
