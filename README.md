# Bounce a Snowflake

This is a web page for growing a snowflake and then cutting it out of paper. You shoot a speck of
frost around inside an icy hexagon. The middle third of each edge that it hits pops outward into a
triangular point, mirrored on all six sides. You can play freely, chase one of twelve targets, or
dare a friend to match your flake.

## Your first flake

The page is written in Stet, whose pages are experimental. With Stet and Node 22.15 or later, start
it from this folder:

    stet run

1. Open http://127.0.0.1:8080. A shot is already lined up, with Star, 4 bounces and an aim of 7.5°.
2. Press **Shoot**. The page says "4 of 4 bounces sprouted.", and your flake has 132 edges.
3. Press **Cutting pattern**. It says "Keeps 2 of 4 points. The narrowest place is 5.92 mm." The two
   in pink are left out, since scissors couldn't cut them at 16 cm.
4. Press **Keep them all at 17 cm**. It now says "Keeps 4 of 4 points. The narrowest place is 2.10 mm."
5. Press **Print**, and fold and cut as the sheet says. **Download sheet** saves that sheet as
   snowflake-fold-and-cut.svg, and **Download outline** saves snowflake-outline.svg, which is for a
   cutting machine or a stencil.

To take more shots, point to aim and click, or drag and let go. The arrow keys and Space work too.

## The rules

### Growing

- Every shot starts from the center. You choose its aim, how many times it bounces, and its frost.
  Plate grows equilateral points, and Star's and Needle's are two and three times as tall.
- A growth is mirrored as in a paper snowflake, in six turns and their reflections. So the first
  strike grows six edges, and each later one grows twelve.
- A growth is refused as too small if a new edge would be under a fortieth of the hexagon's side.
- It's refused as crossing if it would cross the outline, leave the speck outside, or bring two edges
  that aren't neighbors within a hundred-thousandth of that side. Wider gaps are allowed.
- The speck bounces off an edge as it was before it popped, even if the growth is refused.

### Free play, targets and dares

- Free play keeps your flake in the browser, for up to 99 shots.
- Start over doesn't ask first. In free play, the flake that it sweeps away is kept with its shots,
  through reloads, targets, dares and later shots. Undo on an empty table brings it back, once, in
  any tab. **Just one is kept,** so the next Start over in free play replaces it.
- The twelve targets take one to four shots, and have hints. An attempt at a target or a dare gets
  as many shots as its flake took, and is over when they've run out or it has three stars. It isn't
  saved, and never changes your own flake or the swept-away one.
- A score counts the target's points that have grown, on any side and in the same frost, and all
  other points as strays. A 50% match earns one star, and 75% earns two. Three take every point and
  no strays, and then the result offers a cutting pattern. Each level keeps its best stars.
- A dare's link has its recipe's length in front, as in `/?dare=9.star-2-30`. If it's cut short, it
  opens your own table and says that it's damaged. A link with no length, such as
  `/?dare=star-2-30`, opens too, but there a cut can go unnoticed.
- If a tab has missed another tab's save, that save stands. The tab's own move is dropped, and its
  table catches up.
- A saved flake or stars that can't be read count as none. Before the next save they're copied to
  `flake.unread` or `stars.unread` in the browser's storage, which the page doesn't show. The flake
  and the swept-away one are a single save, so they're read or set aside together.

### The page

- A double click on a button takes no shot, unless that button is Shoot. For that, the table ignores
  a press, however long it's held, that begins within half a second of Try again, Next target or Grow
  your own, or of another click at a spot where the table now is. Shoot and Space never wait.
- In every window from 320 x 180 up, the table is at least 160 px wide. Where that wouldn't fit
  beside the controls, they go under it. The page may scroll down, but not sideways. A result lies
  on the table, and covers no other control.
- In a high-contrast theme, a star that's earned is solid and one that isn't is hollow. The aim's
  pointer and the levels' pictures take the theme's color for text.
- Each copy of the flake that falls behind the page shows all of it.

### Cutting patterns

Three choices apply to both previews, to printing and to both downloads. The browser remembers them.
If they can't be read, all are as at first, and if only a size and a tool were saved, holes are off.
Making a pattern never changes the flake on the table, a saved flake, a link or a star.

- **Size** is from a furthest tip to the opposite one, in whole centimeters from 6 to 40. At first
  it's 16.
- **Tool** sets a limit: none for Every point, 1 mm for Knife or machine, 2 mm for Scissors and 4 mm
  for Child's scissors. At first it's Scissors.
- **Holes for thread** adds six holes to hang the flake by. At first it's off.

**Which points are kept.** The whole flake is scaled to the size. Starting from its hexagon, its
points are tried in the order that the player grew them, and each counts once with all its images.
A point is kept if the edge that it grew on is in the pattern so far, and if it leaves any two edges
that aren't neighbors at least the limit apart, across paper or across a gap. Otherwise it's left
out, and the next is tried. If the furthest tips were left out, what remains is enlarged to the size.

**Where the holes go.** They're placed last, and never change the outline, its size or which points
are kept. There's one on each line from the center through the middle of a side of the hexagon. A
hole is a square with sides of 5 mm at every size, and two of its opposite corners are on the line.
Its center is a quarter of the way in from where the line meets the pattern's outline. Each hole must
be wholly in the paper, and at least 1 mm and the tool's limit from the outline and the other holes.
If need be, all six go further in, by the fewest whole millimeters that make that so. If there's
nowhere for them, the sheets are as with holes off, and the dialog says so.

A point, or a place for the holes, that has less than 0.01 mm to spare may be passed over too.

**The dialog** says how many points are kept and how narrow the narrowest place is. That counts the
holes' edges, so with holes it's never over 5 mm. The outline's preview shows the left-out points in
pink, and they're never printed or downloaded. If there are any, a button offers the smallest size
that keeps them all with this tool, or the dialog says that none does.

**The folding sheet** is a disc that reaches 4 mm beyond the tips. Above 16 cm, it's one wedge of such
a disc, to lay on paper that you've cut and folded yourself. Either prints at true size on one page
of A4 or US Letter, names its size and tool, and has a 5 cm bar to check the printer by. It's white
to its edges, in any theme and with Background graphics on or off. The holes are one shaded notch in
the first fold, to snip out before unfolding.

**The outline's download** has a closed path for each hole, then one for the outline, and nothing
else. In that order, a machine cuts the holes while the paper still holds the flake.

## Known limits

- A pinch on the table shoots.
- After a click on Undo, that button has the focus, so Space undoes again and doesn't shoot.
- Going to Free play drops a dare's attempt and its link.
- A long guide, which is the preview of a shot, can spill off the table.
- Two tabs that save within a few milliseconds can lose one of the two changes, since a browser has
  no lock on its storage.
- Margins much wider than half an inch trim a printed sheet's sides, and don't shrink it.
- The page has only been tried in Chromium, and nobody has tried a pattern with scissors.

## What's proved

These hold for every input, in calls that return. Lengths are measured on the program's grid, which
has about a million steps to the hexagon's side.

**The flake**

- A growth replaces an edge and all its mirror images, and no other edge, with exactly four each, or
  else it changes nothing. The new point stands on the middle third, to within two steps of the grid.
- Every flake is the same after a sixth of a turn, and after a reflection. It's one closed loop, with
  no edge that's too small, and its edges never cross or touch, except where neighbors join.
- A growth is refused only if the reason that's given is true, of the outline as it is or would be.
- However long a flake grows, its corners stay on the grid and the center stays inside it.
- The speck always stays inside, which means on no edge and with an odd number of edges to its right.
  That's checked on every move, and if no spot passed, the speck would melt early.
- Growing a flake and flying a shot never panic, apart from a check at run time that the speck's next
  spot is on the grid.

**Games**

- A game's flake is the hexagon with just the points that its shots report, each in its shot's frost.
  The same shots always make the same game, in one version of the page.
- A game never has more shots than its limit, and Undo takes off just the last one.
- While a game stays open, Undo on an empty table brings back just the shots that were last swept
  away, once. No shot, and no Undo of one, changes them.
- A target's points are just those that make its outline. An attempt's number of shots, its end, its
  score and its stars follow the rules above.
- A link with its length in front gives back its recipe when it's whole, and nothing when it's cut
  short anywhere after `dare=`.

**Patterns**

- A pattern's outline is a flake too. It's the hexagon with just the kept points grown, and each of
  the flake's points is either kept or left out.
- At its size, any two of its edges that aren't neighbors are everywhere the tool's limit apart, or more.
- A point that's tried is left out only if its edge is missing, if two edges would be too close, or if
  a flake couldn't grow it.
- A pattern has no holes unless they're on. If it has any, there are six, which one notch in the first
  fold makes, and they have the paper around them that the rule asks for. That's checked for each
  place that's tried.

**The page,** for every handler, though these rest on Stet's experimental model of a page

- Only a game in free play is ever saved as your flake. An attempt at a target or a dare begins with
  no shots, and nothing for Undo to bring back.
- Stars are only recorded for a level whose attempt is over, and they're that attempt's. Merging them
  never lowers that level's stars, or changes another's.
- Just four functions write to storage: `save_flake`, `progress.record`, `chimes.toggle` and
  `chosen.choose`.

## What's only tested

Every other rule above is only tested. These are the ones that could be mistaken for proved.

- **Growth.** Tests check a point's shape, height and direction, that "too small" begins at a
  fortieth, and what "to its right" means, which the claims share with the code. It isn't proved that
  rounding never widens a true touch into a gap that's allowed. In some 17,000 games, it left at most
  a fifth of the narrowest such gap.
- **Flight.** Games of 99 shots are followed, to see that the speck never melts early, bounces at the
  right angle, and grows the edge that it hits. Every first shot, the levels, 24 long games and some
  shots that graze a corner are compared with recorded figures, so that old saves and links still
  grow the same flakes.
- **Targets.** Three stars mean the same outline, for every pair from some hundreds of small games,
  and for near misses of games of up to 40 shots. Each level can be matched, even 0.4° off the aim.
- **Saves and links.** The proofs don't see into storage. So tests check that flakes, stars and
  choices are saved and read back, and that no save wipes out another tab's or one that can't be read.
  They check that the game which is saved or given stars is the one on the table, and that after an
  attempt or a reload, free play resumes with your own flake and the swept-away one. They also check
  that the page refuses a cut link, and that a friend's target is the flake that was sent.
- **Kept points and holes.** It isn't proved that a pattern keeps all that it should, or finds a place
  for holes whenever there is one. Both are compared with plain models, for every level, size and
  tool, and for random games of up to 99 shots. That covers the tools' limits, and the holes' shape
  and place to within 0.001 mm. The offer and the narrowest place are compared with plain searches.
- **Files.** At every size and with every tool, the files keep the size, the limit and the paper around
  a hole, and the cut and the notch unfold to the outline's download. On 300 games, no line to cut
  meets itself. Six flakes' files are compared with recorded digests.
- **Printing.** Chromium's PDFs of 6, 16, 17 and 40 cm are measured for their pages, scale and ink.
- **What the page draws, and what a click or a key does.** Double clicks are tried on the buttons of six
  screens, and the layout in 130 windows. High contrast is read from the pixels of Chromium's themes.

## For the next programmer

    stet run --watch    # serves the page, and reloads it after each change
    stet test           # runs the tests, some of them in Chromium
    stet test --scripts # also runs the Python scripts in test/ on the built site
    stet prove          # proves the claims
    stet release        # writes the site to site/dist, to be served at the top of a site

Saves and links hold only shots, so **the way that the speck flies and the flake grows must never
change**, even in its rounding. If site/src/old_saves.tests fails, people's flakes would come back
different.

What a player calls a "point" is a `Bud` in the code. A `Point` is a place on the grid, whose whole
numbers let symmetry, crossing and touching be decided exactly. A flake that's "swept away" is
`cleared`. A recipe is a run of shots as text, and `star-2-30` is Star with 2 bounces at 3.0°.

The page's state and views are in site/src, and each module's tests and styles are beside it. Under
that, rules/ has the rules, with no vars or views, and rules/proofs/ has their longer proofs. pattern/
turns a `Cutout` into sheets, and helpers/ has all that the tests share. Keep each spec function and
each slow model apart from the code that it checks, however alike they look.

The page uses the starter's look, icons, and the dialog, tabs, toasts and shortcuts widgets. It leaves
out three of Stet's parts that might have fit.

- extra/undo keeps whole copies in memory. Here a game is its list of shots, so Undo drops the last
  one, and that still works after a reload.
- extra/zoomable pans on a drag, and here a drag aims. The table frames the flake by itself.
- Tooltips aren't needed, since the controls have words on them, apart from a few familiar icons.
