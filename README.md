# Bounce a Snowflake

Shoot a speck of frost around inside an icy hexagon. The middle third of each edge that it hits pops
outward into a triangle, mirrored on all six sides, and a few bank shots grow a snowflake.

Point to aim and click to shoot, or drag and let go. The arrow keys and Space work too. For each
shot you choose how many times it bounces, and a frost: Plate, Star or Needle, from squat to tall.

- **Free play** keeps your flake in the browser, for up to 99 shots. Print it as a pattern to fold
  and cut, download it as SVG, or copy a link that dares a friend to match it.
- **Targets** has twelve outlines to match in one to four shots, with hints and stars. An attempt at
  a target or a dare isn't saved. Attempts are short, and can be played again. One that has just been
  matched exactly offers a cutting pattern too.

It's written in Stet, whose pages are experimental. This one has only been tried in Chromium.

    stet run --watch    # serves it at http://127.0.0.1:8080
    stet test           # runs the tests, some of them in Chromium
    stet test --scripts # also prints the sheets to PDF and tries high contrast, which needs Python
    stet prove          # proves the claims
    stet release        # writes the site to site/dist, to be served at the top of a site

## How the brief was read

- "Mirrored on all six sides" means six turns and their reflections, as in a real snowflake or a
  paper one. So the first strike grows six edges, and each later one grows twelve.
- The brief doesn't say how tall a triangle is. Plate is equilateral, and Star and Needle are two and
  three times as tall. It's the taller ones that make long arms, and that can run into each other.
- An edge is too small if it's under a fortieth of the hexagon's side.
- Two edges that aren't neighbors count as touching if they come within a hundred-thousandth of the
  hexagon's side. A growth that would bring that about is refused as crossing. Wider gaps are
  allowed.
- Every shot starts from the center. The speck bounces off an edge as it was before it popped, and
  still bounces if the growth is refused.
- A press on the table within half a second of Try again, Next target or Grow your own takes no
  shot, however long it's held. Later presses shoot as usual, and Shoot and Space never wait. The
  table waits in the same way after any other click at a spot where it now is, as when Close
  uncovers it. So a double click on a button takes no shot, unless that button is Shoot.
- In every window from 320 x 180 up, the table is at least 160 px wide. Where that wouldn't fit
  beside the controls, they go under it. The page may scroll down, but not sideways. A result lies
  on the table, and covers no other control.
- In a high-contrast theme, a star that's earned is solid and one that isn't is hollow. The aim's
  pointer and the levels' pictures take the theme's color for text.
- Start over doesn't ask first. In free play, the flake that it sweeps away is kept in the browser
  with its shots, and Undo on an empty table brings it back, in any tab. It waits through reloads,
  targets, dares and later shots. **Just one is kept,** so the next Start over in free play
  replaces it.
- A dare's link has its recipe's length in front, as in `/?dare=9.star-2-30`. If it's cut short, it
  opens the player's own table and says that it's damaged. A link in the first form, such as
  `/?dare=star-2-30`, still opens, but there a cut can go unnoticed.
- If a tab has missed another tab's save, that save stands. The tab's own move is dropped, and its
  table catches up.
- A saved flake or stars that can't be read count as none. Before the next save they're copied to
  `flake.unread` or `stars.unread` in the browser's storage, which the page doesn't show. The flake
  and the swept-away one are a single save, so they're read or set aside together.

## Cutting patterns

Three choices apply to both previews, to printing and to both downloads. The browser remembers them,
and if they can't be read, all are as at first.

- **Size** is from a furthest tip to the opposite one, in whole centimeters from 6 to 40. At first
  it's 16.
- **Tool** sets a limit: none for Every point, 1 mm for Knife or machine, 2 mm for Scissors and 4 mm
  for Child's scissors. At first it's Scissors.
- **Holes for thread** adds six holes to hang the flake by. At first it's off, as it is for a browser
  that only remembers a size and a tool.

**Which points are kept.** Scale the whole flake to the size. Start from its hexagon, and take its
points in the order that they grew, counted as a score counts them. Keep a point, with all its
images, if both of these hold:

- The edge that it grew on is in the pattern so far.
- With it added, any two edges that aren't neighbors are at least the limit apart, whether across
  paper or across a gap.

Otherwise leave it out, and go on to the next. A point that clears the limit by less than 0.01 mm
may be left out too. Last, if the furthest tips were left out, enlarge what remains to the size. For
a matched target or dare, the order is the one in which the player grew the points.

**Where the holes go.** They're placed last, and never change the outline, its size or which points
are kept. There's one on each line from the center through the middle of a side of the hexagon. A
hole is a square with sides of 5 mm at every size, and two of its opposite corners are on the line.
Its center is a quarter of the way in from where the line meets the pattern's outline. If need be,
all six go further in, by the fewest whole millimeters that make both of these hold:

- Each hole is wholly in the paper, and touches neither the outline nor another hole.
- Each is at least 1 mm, and at least the tool's limit, from the outline and from the other holes.
  So with Every point they keep a knife's distance, though the outline keeps every point.

As with a point, a place that clears that by less than 0.01 mm may be passed over. If there's
nowhere for them, the pattern has none, its sheets are as with holes off, and the dialog says so.

The dialog says how many points are kept and how narrow the narrowest place is. That counts the
holes' edges too, so with holes it's never over the 5 mm across one. The outline's preview shows the
left-out points in pink, and they're never printed or downloaded. If there are any, a button offers
the smallest size that keeps them all with this tool, or the dialog says that none does.

Up to 16 cm, the folding sheet is a disc that reaches 4 mm beyond the tips. Above that, it's one
wedge of such a disc, at true size, to lay on paper that you've cut and folded yourself. Either is
one page on A4 and on US Letter, names its size and tool, and has a 5 cm bar to check the printer by.
It's white to its edges, in any theme and with Background graphics on or off. On either, the holes
are one shaded notch in the first fold, to snip out before unfolding.

The outline's download has a closed path for each hole, then one for the outline, and nothing else.
In that order, a machine cuts the holes while the paper still holds the flake.

Making a pattern never changes the flake on the table, a saved flake, a link or a star.

## The rules, and how they're kept

The rules are in site/src/rules, which has no vars or views. Corners are whole numbers on a grid of
triangles, about a million steps to the hexagon's side, so symmetry, crossing and touching are
decided exactly.

Saves and links hold only shots, so **the way that the speck flies and the flake grows must never
change**, even in its rounding. If site/src/old_saves.tests fails, people's flakes would come back
different.

**Proved about the flake**

- A growth replaces one edge with exactly four, and the new triangle stands on the middle third, to
  within two steps of the grid. That happens to the edge and all its mirror images and to no other
  edge, or else nothing changes. The triangle's shape, and that it points outward, are only tested.
- Every flake is the same after a sixth of a turn, and after a reflection.
- Every outline is one closed loop, with no edge that's too small, and its edges meet only at the
  corners that join them. Edges that aren't neighbors are everywhere more than a hundred-thousandth
  of the side apart.
- A growth is refused only for the reason that's given. Either a new edge would be too small, or one
  would really cross or touch the outline, as it is or as it would be. Leaving the speck outside counts
  as crossing.
- However long a flake grows, its corners stay on the grid and the center stays inside it.

**Proved about shots and games**

- A shot changes the flake by just the points that it reports, in the shot's frost. So a game's flake
  is the hexagon with just that game's points grown. That the speck makes all its bounces, at the
  right angles, and grows the edges that it hits, is only tested.
- The speck always stays inside, from the center to its last bounce, and no growth leaves it outside.
  That's checked on every move: floats propose where it bounces, and exact arithmetic decides. If no
  spot passed, the speck would melt early.
- The same shots always make the same game, in one version of the page.
- A game never has more shots than its limit, and Undo takes off just the last one.
- Start over keeps the shots that it sweeps away, until the next Start over replaces them. No shot,
  and no Undo of one, changes them. Undo on an empty table brings back just those shots, once. That
  they outlast a reload or a visit to a target is only tested.
- A score counts the target's points that have grown, on any side and in the same frost, and all
  other points as strays. It gets three stars just when none is missing and there are no strays, two
  from a 75% match and one from 50%.
- A target's points are just those that make its outline. An attempt gets as many shots as the
  target took, and is over just when they've run out or it has three stars.
- A link with its length in front gives back its text when it's whole, and nothing when it's cut short
  anywhere after `dare=`. Links in the first form have no such check. That the page uses this rule,
  and that a friend's target is the flake that was sent, is only tested.

**Proved about patterns,** on the grid. Turning that into millimeters, sheets and files is only tested.

- A pattern's outline is the hexagon with just its kept points grown, and each of the flake's points
  is either kept or left out. It's a flake too, so it's one closed loop with sixfold symmetry.
- With its furthest tips scaled to the size, any two of the outline's edges that aren't neighbors are
  everywhere at least the tool's limit apart.
- A point that's tried is left out only if its edge is missing, if two edges would be too close, or if
  a flake couldn't grow it. That every point is tried, in order and against the right limit, is only
  tested. So it isn't proved that a pattern keeps all that it should.
- A pattern has no holes unless they're on. If it has any, there are six, which one notch in the first
  fold makes. They're in the paper, and touch neither the outline nor each other. They're at least
  1 mm from both, and at least the tool's limit. That's checked for each place that's tried. The
  holes' size and shape, how far out they are, and that a place is found whenever there is one, are
  only tested.

**Proved about the page,** for every handler, including any that's added later

- Only a game in free play is ever saved as your flake, and an attempt at a target or a dare begins
  with no shots and nothing for Undo to bring back. That free play then resumes from your saved flake,
  and not from the attempt, is only tested. It takes both to keep a target or a dare from changing
  your flake, or the swept-away one.
- Stars are only recorded for a level whose attempt is over, and they're that attempt's. The rule
  for merging them never lowers that level's stars, or changes another's.
- Just four small functions write to storage: `save_flake`, `progress.record`, `chimes.toggle` and
  `chosen.choose`.

**Where the proofs stop**

- They don't say what the page draws, or what a click or a key does.
- They don't see into the browser's storage. That your flake, stars and choices are really saved, and
  that no save wipes out another tab's or one that can't be read, is only tested. A browser has no lock
  on its storage, so two tabs that save within a few milliseconds can still lose one of the two changes.
- Those about the page rest on Stet's model of a page, which is experimental. That the game which is
  saved or given stars is the one on the table is only tested.
- They're about calls that return. Growing a flake and flying a shot are proved not to panic, with
  one exception: that a spot which the floats propose is on the grid is checked at run time.
- "Inside" means on no edge, and with an odd number of edges to the right. The claims share the test
  for "to the right" with the code, and it's only tested.
- Gaps are measured on the grid, and not between true thirds. It isn't proved that rounding never
  widens a true touch into a gap that's allowed. In some 17,000 games, it left at most a fifth of the
  narrowest gap that's allowed.

**Only tested**

- That old saves and links grow the same flakes. Every first shot, the levels, 24 games of 99 shots
  and some shots that graze a corner are compared with recorded figures.
- That the speck never melts early, that it bounces at the right angle, and that the edge it hits is
  the one that grows. These are followed through games of 99 shots.
- That three stars means the same outline. It's tried on every pair from some hundreds of small
  games, and on near misses of games of up to 40 shots, with all three frosts.
- That the fold-and-cut line unfolds to the whole outline, for every level and through games of 99
  shots. That no line to cut meets itself as it's written in the file, on 300 games. Nobody has
  tried it with scissors.
- That the points which are kept are just those that the rule gives. They're compared with a plain
  model for every level, size and tool, and for drawn games of up to 99 shots. The size that's offered
  and the narrowest place are compared with plain searches.
- That the holes are 5 mm squares, just where the rule puts them to within 0.001 mm, and that they
  change neither the outline nor the points that are kept. They're compared with a plain model on the
  same kinds of game, and on some 1,700 small patterns, where they often have to go further in.
- That the notch, as it's written in the file, unfolds to the holes in the download. That with holes
  off, four flakes' files are byte for byte as they were before, at every size and with every tool. So
  are two flakes' with holes on, with each tool but Every point.
- That the files keep the size, the limit and the 1 mm around a hole, at every size and with every
  tool, with holes or without, and that the limits are 1, 2 and 4 mm.
- That sheets of 6, 16, 17 and 40 cm print as one page at true size, with no left-out points, and
  with the notch if holes are on. test/printing.py measures Chromium's PDFs on A4 and US Letter, with
  margins of up to half an inch. Much wider margins trim a sheet's sides, and don't shrink it.
  It also checks that neither Background graphics nor a dark or high-contrast theme adds any ink.
- That a double click or tap shoots only on Shoot. It's tried on the buttons of six screens, on a
  phone and in a large window. Where Shoot comes under the pointer, it's Stet that drops the click.
- That the table is large enough, and that the page and a result fit, in 130 windows from 320 x 180 up.
- That stars, the pointer and the buttons' pictures can be made out in high contrast.
  test/contrast.py reads the pixels of Chromium's own light and dark themes.
- That the choices are remembered, and that making a pattern leaves the flake, its save, its link and
  the stars alone.
- That a triangle points outward, and that its tip is over the middle of its base.
- The heights of the three frosts, that "too small" begins at a fortieth, and that each level can be
  matched, even 0.4° off the aim.
- That a flake, the swept-away one and the stars do get saved, that shots read back as they were
  written, and what the page draws and says, such as that each falling copy shows the whole flake.

## Stet's parts

The page uses the starter's look, icons, and the dialog, tabs, toasts and shortcuts widgets. It leaves
out three that might have fit.

- extra/undo keeps whole copies in memory. Here a game is its list of shots, so Undo drops the last
  one, and that still works after a reload.
- extra/zoomable pans on a drag, and here a drag aims. The table frames the flake by itself.
- Tooltips aren't needed, since the controls have words on them, apart from a few familiar icons.
