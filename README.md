# Who Played With Whom

A web page that braids a town's musicians into one chart. Each player is a colored cable, each band
is a bundle, and the cables swing across the page as people move. It's written in Stet, whose pages
are experimental, and it has been tried only in Chromium.

    stet run --watch    # serves the page, and prints its address
    stet test           # runs the tests, some of them in Chromium
    stet prove          # proves the claims
    stet release        # writes the site to site/dist

## Using it

It opens on a made-up town. Press **Chart your own** to start yours.

- **Add stints:** who played, in which band, and when. Write `1984`, or `Jun 1984` if you know it.
- **Point at a year** to see its lineups on tiny stages, or play through the years.
- **Click a cable,** a figure or a name to pull that career straight and list their bandmates.
- **Untangle** can be switched off, to compare. **Fit** shows a large scene whole, with zoom.
- **The story** lists the turning points, and **the ledger** corrects, renames or removes stints.
- The scene is saved in this browser only. **Scene** downloads or opens it as CSV, with the columns
  Player, Band, Instrument, From and To. Ctrl+Z undoes a change, and Escape lets a player go.

## The rules that it keeps

| Rule | Proved | Only tested |
|-|-|-|
| A bundle contains exactly the members entered for that date. | Each month's lineups have everyone who was entered for it, once, and nobody else. No month is skipped (lineups.stet). The bundles have just those members (braid.stet). | Reading typed dates and names, and turning bundles into shapes. |
| Someone in two bands visibly forks. | They're in both bundles. Given a player's places in two neighboring columns, each is linked to one in the other column (braid.stet). | Finding those places, and drawing the links as one joined cable. |
| Untangling never changes membership. | Whatever order the search suggests, untangling and straightening keep each band's members and every link, and no bundle's cables run among another's within a column (layout.stet, stacking.stet). | That untangling adds no crossings, and that a chosen career comes out straight. |
| A return is a reunion only when more than half of the last lineup comes back. | A lineup is a return just when its band has played before and had stopped. It's a reunion just when it has more than half of that band's latest lineup (comebacks.stet). | That every lineup is asked about, and that the answer reaches the story and the right tag. |

Splits, mergers, the stages, time together, saving and files are only tested, as is the wiring
between the proved parts. Page tests read the bundles back from where the SVG's shapes lie.

## Where the brief was silent

- **A bare year is the whole year.** Someone who leaves one band in `1984` and joins another in
  `1984` is in both for that year, until you give the months. Years run from 1800 to 2099.
- **A stint with no end** runs to this month, or to the scene's latest date if that's later.
- **A return** is the same band name after at least one silent month. Its first month's lineup is
  compared with the last month's before the gap, so those who rejoin later don't count, and a band
  that had dwindled to one person "reunites" with that one. Any other return is a **revival**.
- **A split** is when different people from a band's last lineup found two or more new bands.
  **A merger** is a new band founded by at least half of each of two bands' last lineups.
  **A breakaway** is two or more who leave a band that goes on, and found a new one. In each, the
  leaving and the founding are within twelve months of each other.
- **A forked career** is straight along the band that the player was in first, until they leave it.
- **Names** that differ only in capitals or spacing are the same, so two Dave Smiths need nicknames.
- **A busy year is wider** than a quiet one, to give each move room.

The search finds few crossings, and not always the fewest. A trial scene of 485 stints took about a
second to lay out, which happens again at each change. A scene that large changes pose without the
glide.

## The code

site/src has the rules, as plain functions: `stints` → `lineups` → `braid` → `layout` → `drawing`,
with `story`, `bill` and `career` branching off the lineups. site/src/ui has the state and the views.

It uses Stet's look, data_table, zoomable, undo, uploads, icons, dialog, toasts, menus, tooltips,
shortcuts and combobox. It leaves out panes, because the chart takes whatever height the stages
don't need; tabs, because the story and a career are read side by side; sortable, because the page
orders the bundles itself; and MultiSelect, because each player has their own instrument and dates.
