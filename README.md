# Umbrellas All the Way Down

This is a puzzle in a web page, about how a small shape grows into an intricate one. You bend the
one rib of an umbrella, called its *frame*, and it unfolds three or four times into smaller copies
of itself. To win a street, the canopy has to keep everyone dry, let the rain reach the flowers, and
miss the lampposts. There are 999 streets, and you can build your own for a friend.

It's written in Stet, whose pages are experimental, and it has only been tried in Chromium.

## Run it, and win a street

With Stet and Node 22.15 or later, run this in the project's folder.

    stet run

1. Open http://127.0.0.1:8080. A new browser starts on street 1, First Drops.
2. Press **Open the umbrella**. After the shower, the page says:

   > Not quite. The rain got to the duchess and the postman. Move a corner, and try again.

3. Click the left round handle. Hold Shift, and press ↑ twice and ← twice.
4. Click the right one. Hold Shift, and press ↑ twice and → twice.
5. Press **Open the umbrella** again. Now it says:

   > Not a drop out of place! Everyone is dry, and the tulips have had their drink.

You can also drag those handles, which are the frame's *corners*, and pull a **+** to add one. The
golden light shows where the rain won't reach. **Hint** shows a frame that works, **?** lists the
keys, and the link button shares your umbrella. **Build a street** opens a workshop for a puzzle of
your own.

## The rules

### The brief's three

- **Each unfolding replaces every segment with exactly one scaled copy of the frame.** So a frame of
  3 segments that's unfolded 4 times has 243.
- **A person is dry exactly when no rain line reaches them.** Every line that's aimed at their box
  has to be blocked at or before the point where it would first touch the box's top or side. A line
  that's stopped inside the box has reached them. Rounding is by a millimeter at most, and never
  makes a wet person dry. A leak shows just the lines that reach them.
- **A frame that needs over 1,500 segments is refused before it opens,** though it can be drawn.
  Every umbrella in the street counts.

### The shower

- **Rain falls along parallel lines,** 20 mm apart in a street that's 24 m long, or about one to a
  pixel. Only the final outline stops it, and a sliver between two lines doesn't leak. A windy
  street shows its wind by an arrow and a number.
- **A flower bed is watered** only if no line that's aimed at it is blocked on the way.
- **A lamppost is missed** if no segment touches its post, arm or lantern. The canopy may pass in
  front of anything else.
- **What's judged is what's drawn:** the upright box around a person or a lantern, and the surface
  of a bed's soil. An arm that holds an umbrella, the balconies, the tulips and a lantern's glow are
  for show.
- **A verdict or a win belongs to the street and the design that the shower fell on.** Any change
  calls the shower off and takes its verdict away, except a new name in the workshop.
- **The hint hides during the opening and the rain,** and comes back with the verdict. Turning it on
  calls off a shower that's under way, but leaves a verdict standing.

### The frame

- **A frame has 2 to 7 segments between two fixed tips.** Each is from 6% to 80% as long as the
  distance between the tips, so its copy is always smaller.
- **A corner stays in reach,** which means at least 150 mm inside the picture, as a hint's corners
  do. One that's pulled farther stops at the nearest place that's allowed, and slides along the
  edge.
- **Even up makes the frame's second half the mirror image of its first,** counting corners along
  the rib from the left tip. The mirror is midway between the tips and square to the line that joins
  them, and a middle corner slides onto it. If the frame is already even, that isn't a change, so a
  shower goes on and a linked frame stays linked.
- **Even up is refused, and says why,** if a segment would be too long or too short, or a corner out
  of reach. Then nothing changes. It never settles for a nearly even frame, or moves the first half.

### Keys, mouse and finger

- **One corner or piece at most is chosen,** and a chosen corner has a ring. A corner that's just
  been added is chosen, even if Undo or Redo brought it back, and after one is removed, none is.
  Choosing a piece isn't a change.
- **The arrow keys and Delete change only what's chosen,** unless they're pressed in a field, a menu
  or a dialog. An arrow moves a corner 80 mm or a piece 100 mm, and five times as far with Shift.
- **A press goes to what can be seen there,** so a knob takes its corner and a + adds one. Only
  elsewhere does it go to a corner that's nearby.
- **A + is left out** if its middle would be within 570 mm of a corner, or of an earlier + on the
  rib. A window of 640 px or less shows none. Add corner can still split any segment that a + could.
- **The whole street fits the window,** however a phone is held. A swipe on the picture scrolls the
  page, unless it starts on or beside a corner, a + or a piece. Dragging one of those never scrolls,
  and leaving the street cancels the drag.

### Drafts, wins and links

- **The browser keeps each street's win, and your frame as you left it,** which is your *draft*. A
  saved win isn't judged again, so one that's written into storage by hand counts.
- **Each change is one step for Undo,** Even up included. Tabs share a street's draft, and the
  workshop, so a change in one shows in the others as such a step.
- **A frame from a link is shown in front of your draft,** even as another tab changes that. This
  *linked frame* replaces the draft only when you change it. Until then it can solve a street, but
  never replaces a saved win.
- **A change that takes your draft says so,** and a drag says it when the corner is let go. Nothing
  is said if the draft was the starting frame or is just what the change makes, nor for a canceled
  drag, Undo or Redo. One Undo puts the draft back behind the linked frame, and a second shows it.
- **A link that the browser won't copy is shown whole** in a message, with **Try again**. That stays
  until it's closed or a link is asked for again, so there's only ever one.

### The streets

- **A numbered street never changes,** since saved wins and links name it only by its number. Twelve
  are laid out by hand, and the rest are made up from their numbers.
- **The starting frame solves only streets 235, 287, 315, 796 and 797,** by shelter from the side.
- **Only numbered streets count as solved.** From any other, the arrows and "On to the next street"
  lead back to the one that was last visited.
- **A reload stays** in the workshop, on a friend's street or among the numbered streets, wherever
  another tab has gone, except after Back (see Limits). A new tab opens where you last went.

### The workshop

- **There's one workshop,** which starts as street 1 with the starting frame. It has no hint, and a
  win there isn't saved. **Copy to the workshop** asks first if the workshop has been changed since
  it was last copied in, unless the copy would change nothing.
- **A built street has** a wind from -5 to 5, 1 to 8 people, up to 5 beds, up to 4 lampposts and 1
  to 3 umbrellas. The first umbrella has the handles, and stays. The street's name has 1 to 30
  Unicode code points, is kept letter for letter, and can't be only spaces.
- **Pieces stay in the picture,** which means a person's box, a bed up to its soil, a lamppost's
  parts and an umbrella's tips. A bed is at least 0.5 m wide. A lamppost is at least 2 m high, with
  an arm of at most 2 m. A right tip is at least 1.5 m to the right of its left one. The first
  umbrella keeps the frame and the starting frame in reach.
- **A move stops at those limits, and slides along them.** A lamppost and a bed's end only go
  sideways. What's dragged along the pavement stays on it until it's lifted by 250 mm.

### Friends' streets

- **Share this street copies a link** only while a winning verdict stands, and only if the starting
  frame doesn't win the street. The frame that won is its hint.
- **That link is refused whole** if it's cut short, or holds anything that the workshop couldn't
  have shared. So every street that opens from a link is won by its hint.
- **The same wind and pieces are the same street,** in whatever order they were added, so long as
  the same umbrella has the handles. The friend's map keeps it with the name, the hint and the place
  in the list that it first had, and with its own draft and win, until it's forgotten.
- **Forgetting a street** takes any tab that shows it back to the numbered streets.

## Limits

- A canopy that's above the picture still counts, so a part that's out of sight can keep someone
  dry.
- A numbered street's link that's cut short may show another frame, with no warning.
- A reload after the browser's Back may open where you last went, and not where Back led.
- On a touch screen, the first drag after typing a name, without Enter, does nothing.
- A reload while a name is being typed loses it.
- Pressing a corner takes a verdict away.
- The map shows a winning umbrella but can't reopen it, and may leave out an unsolved street past
  13.
- The page overflows at 320 px wide.
- Two tabs that save within a few milliseconds may lose one change, and a browser that's killed may
  lose its last minute.

## What's proved

`stet prove` shows that these hold for every input, in calls that return and don't overflow. The
proofs cover site/src/rules and the outline in site/src/layers.stet. They leave out drawing,
handlers, timers, links' text and storage.

- **Corners make a frame exactly when its segments are of an allowed number and length.** There's no
  other way to make one, and that check can't panic.
- **Each unfolding gives exactly one copy for each segment,** unbroken, truly turned and scaled, and
  rounded to the nearest millimeter. Opening is refused exactly when it would pass 1,500 segments,
  and then it unfolds nothing.
- **A person is called dry, or a bed watered, exactly when the rules say so,** in any wind. A
  segment blocks a line just where they meet, and strikes a lamppost just when it touches one of its
  boxes. A street is won exactly when nobody is wet, no bed is thirsty and no lamppost is struck.
- **Shelter has to be overhead.** A person's box is their figure's size, and whoever is dry has
  every line that comes down on their head blocked above it. Blocking all their lines above their
  head keeps them dry, and without a wind nothing else does.
- **A verdict is for the street and the frame that were opened,** and comes only after the rain. So
  is a win that's passed on to be saved, and that frame does win. The picture at rest is given the
  very canopy and rain that are judged, and never a refused frame unfolded. In the workshop, a new
  name is the only change that leaves a shower alone.
- **Moving, adding or removing a corner leaves the others alone,** and keeps the frame in reach. A
  removal or a split is refused only if it wouldn't leave a frame that's in reach, and Add corner
  finds a segment to split whenever there is one.
- **A corner goes where it's asked to,** to a thousandth of the distance between the tips, if that
  leaves a frame and is in reach both before and after rounding. If a frame differs by one corner
  from a hint that's in reach, asking for that corner's place gives exactly the hint, on any
  umbrella that the workshop allows.
- **An evened frame is exactly its own mirror image,** before it's rounded to millimeters, and keeps
  its first half. Even up is refused exactly when that wouldn't be a frame that's in reach.
- **The picture is given a +** for just those segments that can be split and have 570 mm of room.
- **Pieces make a street exactly when they keep the workshop's limits.** The street that's judged
  has that wind, those umbrellas and as many people, beds and lampposts. A move leaves the wind and
  the other pieces alone, and keeps the frame in reach. No move, addition or removal is refused if
  the limits allow it, and the first umbrella stays.
- **A friend plays the street and the hint that were checked,** as below, and that check turns away
  no street that passes.

## What's checked on every call

- A made-up street is solved by its hint, and not by the starting frame's shelter from above alone.
- A design from a link or from storage is a frame, and is in reach.
- A built street that's shared, or read from a link or the friends' list, keeps the limits. Its hint
  is in reach and wins it, and the starting frame doesn't win it.

## What's only tested

`stet test` tries these on examples and generated inputs. That can take twenty minutes, so name a
file as you work, as in `stet test site/src/keys.tests`.

- **All 999 streets can be made, solved and copied to the workshop.** The starting frame solves just
  those five, and no street or hint has changed since the first release.
- **Pieces stand where they're put, and are drawn where they're judged,** to within 70 mm on four
  streets. That covers a lamppost's boxes and a bed's soil. The page draws the outline, rain and
  verdict that it's handed, on the first 20 streets. Rounding leaves a three-segment frame's canopy
  within 5 mm of the true curve.
- **A press, a drag or a key changes the right thing in the right way,** and a corner or a piece
  that's pulled past a limit stops where it should.
- **The page keeps the rules about drafts, wins, Undo, the hint and friends' streets,** over
  generated play, some of it in two tabs.
- **Links and saved progress read back,** and are spelled as they were released. So a friend gets
  the street and the hint that were shared. A built street's link is refused wherever it's cut.
- **The page fits its window.** No button covers the street in 27 sizes of window. On four sizes of
  phone, with simulated touch, swipes reach every button, and on three the longest uncopied link
  fits.
- **The counts, the messages and the animations are right,** and so is the example above. A
  refusal's advice brings any frame within the limit.

## The code

The page starts in site/src/app.stet, and `stet release` writes it to site/dist, which has to be
served at the top of its site. In the code, a frame's *points* are its corners and its two tips, and
a *design* is a frame with its number of unfoldings. A *place* is a numbered street, the workshop's
*plan* or a friend's *challenge*, and *work* is a design with its place.

- **rules/** has no state and no views. bending.stet has the four edits to a frame, which rely on
  reach.stet and stretch.stet, and tracing.stet has the proof about hints. arranging.stet moves the
  workshop's pieces, and links.stet writes and reads both kinds of link.
- **game.stet** holds the place, the design and the shower as one `Round`, with the draft beside it.
  progress.stet saves them, travel.stet goes between streets, and other_tabs.stet follows another
  tab. trial.stet times the shower, motion.stet animates the canopy, and hint.stet turns the hint on
  and off.
- **editing/** changes the work. frame_edits.stet and street_edits.stet have the commands, which
  save through changes.stet, and drags.stet has the drags. history.stet has Undo and decides what
  becomes the draft, and choice.stet has what's chosen and the focus. Beside that folder, keys.stet
  has the keyboard.
- **picture/** has the drawings, and the other files are views and their helpers.
- **A .tests file** sits beside the code that it tests, or is named for its subject. The page's
  tests share their steps in page_helpers.tests, and their frames and links in samples.tests.

It uses Stet's look, icons, dialog, menus, toasts, tooltips, shortcuts and extra/undo. It leaves out
extra/zoomable and extra/gestures, since the whole street has to stay in view and a drag moves a
corner or a piece. It leaves out widgets/tabs, since choosing the number of unfoldings doesn't
switch panels.
