# Bounce a Snowflake

Shoot a speck of frost around inside an icy hexagon. The middle third of each edge that it hits pops
outward into a triangle, mirrored on all six sides, and a few bank shots grow a snowflake.

Point to aim and click to shoot, or drag and let go. The arrow keys and Space work too. For each
shot you choose how many times it bounces, and a frost: Plate, Star or Needle, from squat to tall.

- **Free play** keeps your flake in the browser, for up to 99 shots. Print it as a pattern to fold
  and cut, download it as SVG, or copy a link that dares a friend to match it.
- **Targets** has twelve outlines to match in one to four shots, with hints and stars.

It's written in Stet, whose pages are experimental. This one has only been tried in Chromium.

    stet run --watch    # serves it at http://127.0.0.1:8080
    stet test           # runs the tests, some of them in Chromium
    stet prove          # proves the claims
    stet release        # writes the site to site/dist, to be served at the top of a site

## How the brief was read

- "Mirrored on all six sides" means six turns and their reflections, as in a real snowflake or a
  paper one. So the first strike grows six edges, and each later one grows twelve.
- The brief doesn't say how tall a triangle is. Plate is equilateral, and Star and Needle are two and
  three times as tall. It's the taller ones that make long arms, and that can run into each other.
- An edge is too small if it's under a fortieth of the hexagon's side. Touching counts as crossing.
- Every shot starts from the center. The speck bounces off an edge as it was before it popped, and
  still bounces if the growth is refused.

## The rules, and how they're kept

The rules are in site/src/rules, which has no vars or views. Corners are whole numbers on a grid of
triangles, about a million steps to the hexagon's side, so symmetry and crossing are decided exactly.

**Proved**

- A growth replaces one edge with exactly four. The new triangle stands on the middle third, to
  within two steps of the grid, and points outward. On the flake, that happens to the struck edge
  and all its images and to no other edge, or else nothing changes.
- Every flake is the same after a sixth of a turn, and after a reflection.
- Every outline is one closed loop, with no edge that's too small, and its edges meet only at the
  corners that join them.
- One edge's growth is refused just when the result would fail the test for crossing or for size.
- A game never has more shots than its limit, and Undo takes off just the last one.
- A score gets three stars just when it counts every wanted point and no strays.

These say nothing about a call that panics, as one would if a corner left the grid. The grid reaches
fifteen sides from the center, and no flake should reach nine, but that isn't proved.

**Checked on every move**

The speck always stays inside. Floats propose where it bounces, and then exact arithmetic checks that
the way there touches no edge and that it ends inside. That last check is made again after each
growth. It's proved that a `Speck` can't move or grow its flake without passing these checks. If it
found no spot that passed, it would melt early, which no test has seen.

**Only tested**

- That the speck bounces at the right angle, that the edge it hits is the one that grows, and that
  the route that's drawn is the one that was checked.
- The heights of the three frosts, that edges which don't meet are never said to cross, that a whole
  flake's growth is refused only when it has to be, and which reason is given.
- Counting wanted points and strays, and that each level can be matched, even 0.4° off the aim.
- That the fold-and-cut line unfolds to the whole outline. Nobody has tried it with scissors.
- Saving, links, and what the page draws and says.

## Stet's parts

The page uses the starter's look, icons, and the dialog, tabs, toasts and shortcuts widgets. It leaves
out three that might have fit.

- extra/undo keeps whole copies in memory. Here a game is its list of shots, so Undo drops the last
  one, and still works after a reload.
- extra/zoomable pans on a drag, and here a drag aims. The table frames the flake by itself.
- Tooltips aren't needed, since the controls have words on them, apart from a few familiar icons.
