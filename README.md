# Umbrellas All the Way Down

A puzzle in a web page, drawn in SVG. You bend one rib, and it unfolds three or four times into
smaller copies of itself. The canopy that results has to keep everyone in the street dry, let the
rain reach the flowers, and miss the lampposts.

Drag the round handles, and pull a **+** to add a corner. The golden light shows where the rain
won't reach. **Open the umbrella** tests it with a shower, **Hint** shows a frame that works, and
**?** lists the keys. Twelve streets are laid out by hand, and the rest, up to 999, are made up from
their numbers. The browser remembers your drafts and wins, and the link button shares an umbrella.

It's written in Stet, whose pages are experimental. It has only been tried in Chromium.

    stet run --watch    # serves it at http://127.0.0.1:8080, with Node 22.15 or later
    stet test
    stet prove
    stet release        # writes site/dist, which has to be served at the top of its site

## The rules

- **A frame** has 2 to 7 segments between two fixed tips. Each is from 6% to 80% as long as the
  distance between the tips, so its copy is always smaller.
- **Each unfolding** replaces every segment with exactly one scaled copy of the frame. So a frame of
  3 segments that's unfolded 4 times has 243.
- **The limit** is 1,500 segments, counting every umbrella in the street. A frame that would need
  more can be drawn, but it's refused before it opens.
- **Rain** falls along parallel lines that are 20 mm apart, in a street that's 24 m long. That's
  about one line to a pixel. Only the final outline stops it.
- **A person is dry** only if every line that's aimed at them, from above or from the side, is
  blocked at or above the top of their head.
- **A flower bed is watered** only if no line that's aimed at it is blocked on the way.
- **A lamppost is missed** if no segment touches its post, arm or lantern. The canopy may pass in
  front of anything else.

## What's proved

The rules are in site/src/rules, in whole millimeters. The proofs are about calls that return, and
say nothing of numbers so large that they overflow.

- No frame can be made or changed without passing the check on its counts and lengths, and none of
  its segments is over 80% of the whole (frame.stet). The check's other limits are only tested.
- An unfolding gives one copy of the frame for each segment, in order, and nothing else. Each copy
  runs unbroken between its segment's ends, and its corners are those of a true turned and scaled
  copy, rounded to the nearest millimeter (frame.stet, canopy.stet).
- Opening is refused exactly when the canopy would be over the limit, and then it unfolds nothing.
  Otherwise it gives the frame unfolded the chosen number of times (canopy.stet).
- The verdict calls a person dry, or a bed watered, exactly when the rules above say so, in any wind.
  A street is won exactly when nobody is wet, no bed is thirsty and no lamppost is struck (rain.stet,
  verdict.stet).
- Nobody is kept dry by a canopy that's all lower than their head (verdict.stet).
- A segment with any point in a part of a lamppost counts as striking it (geometry.stet,
  verdict.stet). That a near miss never counts is only tested.

A made-up street is checked each time that it's made: its hint solves it, and the starting frame
doesn't.

## What's only tested

- That all 999 streets can be made and solved, with corners that can be reached.
- That rounding leaves a canopy within 5 mm of the true curve, for frames of three segments.
- The areas that people, beds and lampposts take up.
- Where a dragged corner ends up, and reading a design from a link or from storage.
- Everything that the page shows and does: that the outline, the shelter and the rain that it draws
  are the ones that are judged, that a refused frame isn't drawn unfolded, the counts and messages,
  interrupted drags and showers, Undo, saving in two tabs, and the layout on a phone.

That the people and lampposts are drawn to fill the areas that are judged was checked by eye.

## The code

In site/src, rules/ has no state and no views, and picture/ has the drawings. game.stet holds the
street and the design, editor.stet changes them, trial.stet runs the shower, motion.stet animates
the canopy, and progress.stet saves. The other files are views and their helpers.

It uses Stet's look, icons, dialog, toasts, tooltips, shortcuts and extra/undo. It leaves out
extra/zoomable and extra/gestures, since the whole street has to stay in view and a drag moves a
corner, and widgets/tabs, since choosing the number of unfoldings doesn't switch between panels.
