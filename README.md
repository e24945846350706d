# Umbrellas All the Way Down

This is a puzzle in a web page, about how a small shape grows into an intricate one. You bend the
one rib of an umbrella, called its *frame*, and it unfolds three or four times into smaller copies
of itself. To win a street, the canopy has to keep everyone dry, let the rain reach the flowers, and
miss the lampposts. There are 999 streets, and you can build your own for a friend.

It's written in Stet, whose pages are experimental, and it has only been tried in Chromium.

## Run it, and win a street

With Stet and Node 22.15 or later, run this in the project's folder.

    stet run

1. Open http://127.0.0.1:8080. A new browser starts on street 1, First Drops.
2. Press **Open the umbrella**. After the shower, the page says:

   > Not quite. The rain got to the duchess and the postman. Move a corner, and try again.

3. Click the left round handle. Hold Shift, and press ↑ twice and ← twice.
4. Click the right one. Hold Shift, and press ↑ twice and → twice.
5. Press **Open the umbrella** again. Now it says:

   > Not a drop out of place! Everyone is dry, and the tulips have had their drink.

You can also drag those handles, which are the frame's *corners*, and pull a **+** to add one. The
golden light shows where the rain won't reach. **Hint** shows a frame that works, **?** lists the
keys, and the link button shares your umbrella. **Build a street** opens a workshop for a puzzle of
your own.

## The rules

### The brief's three

- **Each unfolding replaces every segment with exactly one scaled copy of the frame.** So a frame of
  3 segments that's unfolded 4 times has 243.
- **A person is dry exactly when no rain line reaches them.** Every line that's aimed at their box
  has to be blocked at or before the point where it would first touch the box's top or side. A line
  that's stopped inside the box has reached them. Rounding is by a millimeter at most, and never
  makes a wet person dry. A leak shows just the lines that reach them.
- **A frame that needs over 1,500 segments is refused before it opens,** though it can be drawn.
  Every umbrella in the street counts.

### The shower

- **Rain falls along parallel lines,** 20 mm apart in a street that's 24 m long, or about one to a
  pixel. Only the final outline stops it, and a sliver between two lines doesn't leak. A windy
  street shows its wind by an arrow and a number.
- **A flower bed is watered** only if no line that's aimed at it is blocked on the way.
- **A lamppost is missed** if no segment touches its post, arm or lantern. The canopy may pass in
  front of anything else.
- **What's judged is what's drawn:** the upright box around a person or a lantern, and the surface
  of a bed's soil. An arm that holds an umbrella, the balconies, the tulips and a lantern's glow are
  for show.
- **A verdict or a win belongs to the street and the design that the shower fell on.** Any change
  calls the shower off and takes its verdict away, except a new name in the workshop.
- **The hint hides during the opening and the rain,** and comes back with the verdict. Turning it on
  calls off a shower that's under way, but leaves a verdict standing.

### The frame

- **A frame has 2 to 7 segments between two fixed tips.** Each is from 6% to 80% as long as the
  distance between the tips, so its copy is always smaller.
- **A corner stays in reach,** which means at least 150 mm inside the picture, as a hint's corners
  do. One that's pulled farther stops at the nearest place that's allowed, and slides along the
  edge.
- **Even up makes the frame's second half the mirror image of its first,** counting corners along
  the rib from the left tip. The mirror is midway between the tips and square to the line that joins
  them, and a middle corner slides onto it. If the frame is already even, that isn't a change, so a
  shower goes on and a linked frame stays linked.
- **Even up is refused, and says why,** if a segment would be too long or too short, or a corner out
  of reach. Then nothing changes. It never settles for a nearly even frame, or moves the first half.

### Keys, mouse and finger

- **One corner or piece at most is chosen,** and a chosen corner has a ring. A corner that's just
  been added is chosen, even if Undo or Redo brought it back, and after one is removed, none is.
  Choosing a piece isn't a change.
- **The arrow keys and Delete change only what's chosen,** unless they're pressed in a field, a menu
  or a dialog. An arrow moves a corner 80 mm or a piece 100 mm, and five times as far with Shift.
- **A press goes to what can be seen there,** so a knob takes its corner and a + adds one. Only
  elsewhere does it go to a corner that's nearby.
- **A + is left out** if its middle would be within 570 mm of a corner, or of an earlier + on the
  rib. A window of 640 px or less shows none. Add corner can still split any segment that a + could.
- **The whole street fits the window,** however a phone is held. A swipe on the picture scrolls the
  page, unless it starts on or beside a corner, a + or a piece. Dragging one of those never scrolls,
  and leaving the street cancels the drag.

### Drafts, wins and links

- **The browser keeps your draft and your win for each street.** A saved win isn't judged again, so
  one that's written into storage by hand counts.
- **Each change is one step for Undo,** Even up included. Tabs share a street's draft, and the
  workshop, so a change in one shows in the others as such a step.
- **A linked frame is shown in front of your draft,** even as another tab changes that, and replaces
  it only when you change the frame. Until then it can solve a street, but never replaces a saved
  win.
- **A change that takes your draft says so,** and a drag says it when the corner is let go. Nothing
  is said if the draft was the starting frame or is just what the change makes, nor for a canceled
  drag, Undo or Redo. One Undo puts the draft back behind the linked frame, and a second shows it.
- **A link that the browser won't copy is shown whole** in a message, with **Try again**. That stays
  until it's closed or a link is asked for again, so there's only ever one.

### The streets

- **A numbered street never changes,** since saved wins and links name it only by its number. Twelve
  are laid out by hand, and the rest are made up from their numbers.
- **The starting frame solves only streets 235, 287, 315, 796 and 797,** by shelter from the side.
- **Only numbered streets count as solved.** From any other, the arrows and "On to the next street"
  lead back to the one that was last visited.
- **A reload stays** in the workshop, on a friend's street or among the numbered streets, wherever
  another tab has gone, except after Back (see Limits). A new tab opens where you last went.

### The workshop

- **There's one workshop,** which starts as street 1 with the starting frame. It has no hint, and a
  win there isn't saved. **Copy to the workshop** asks first if the workshop has been changed since
  it was last copied in, unless the copy would change nothing.
- **A built street has** a wind from -5 to 5, 1 to 8 people, up to 5 beds, up to 4 lampposts and 1
  to 3 umbrellas. The first umbrella has the handles, and stays. The street's name has 1 to 30
  Unicode code points, is kept letter for letter, and can't be only spaces.
- **Pieces stay in the picture,** which means a person's box, a bed up to its soil, a lamppost's
  parts and an umbrella's tips. A bed is at least 0.5 m wide. A lamppost is at least 2 m high, with
  an arm of at most 2 m. A right tip is at least 1.5 m to the right of its left one. The first
  umbrella keeps the frame and the starting frame in reach.
- **A move stops at those limits, and slides along them.** A lamppost and a bed's end only go
  sideways. What's dragged along the pavement stays on it until it's lifted by 250 mm.

### Friends' streets

- **Share this street copies a link** only while a winning verdict stands, and only if the starting
  frame doesn't win the street. The frame that won is its hint.
- **That link is refused whole** if it's cut short, or holds anything that the workshop couldn't
  have shared. So every street that opens from a link is won by its hint.
- **The same wind and pieces are the same street,** in whatever order they were added, so long as
  the same umbrella has the handles. The friend's map keeps it with the name, the hint and the place
  in the list that it first had, and with its own draft and win, until it's forgotten.
- **Forgetting a street** takes any tab that shows it back to the numbered streets.

## Limits

- A canopy that's above the picture still counts, so a part that's out of sight can keep someone
  dry.
- A numbered street's link that's cut short may show another frame, with no warning.
- A reload after the browser's Back may open where you last went, and not where Back led.
- On a touch screen, the first drag after typing a name, without Enter, does nothing.
- A reload while a name is being typed loses it.
- Pressing a corner takes a verdict away.
- The map shows a winning umbrella but can't reopen it, and may leave out an unsolved street past
  13.
- The page overflows at 320 px wide.
- Two tabs that save within a few milliseconds may lose one change, and a browser that's killed may
  lose its last minute.

## What's proved

`stet prove` shows that these hold for every input. The proofs cover site/src/rules, in whole
millimeters, and the outline in site/src/layers.stet. They leave out drawing, handlers, timers,
links' text and storage. They're about calls that return, and say nothing of numbers that overflow.

**Frames and unfolding** (frame.stet, canopy.stet, verdict.stet)

- Corners make a frame exactly when they keep its rule of 2 to 7 segments, each from 6% to 80%. The
  frame has just those corners, the check can't panic, and there's no other way to make one.
- An unfolding gives one copy for each segment, in order, and nothing else. Each runs unbroken
  between its segment's ends, and is a true turned and scaled copy, rounded to the nearest
  millimeter.
- Opening is refused exactly when the canopy would have over 1,500 segments, and then it unfolds
  nothing. Otherwise it gives the frame unfolded the chosen number of times.

**The verdict** (rain.stet, geometry.stet, street.stet, verdict.stet)

- A segment blocks a rain line just where the two meet. A person is called dry, or a bed watered,
  exactly when the rules above say so, in any wind.
- Whoever is dry has every line that comes down on their head blocked above it. Blocking all of
  someone's lines above their head keeps them dry, and without a wind nothing else does.
- A person's box is their figure's listed size, and no canopy that's all below their head keeps them
  dry.
- A lamppost is struck exactly when a segment touches one of its boxes. That those match its post,
  arm and lantern is only tested, and so is where a bed's soil lies.
- A street is won exactly when nobody is wet, no bed is thirsty and no lamppost is struck.

**A shower** (round.stet, verdict.stet, layers.stet)

- Once the umbrella has stopped moving, the picture is given the very canopy and rain that are
  judged. A refused frame never opens, and the picture is never given one unfolded.
- A verdict comes only after the opening and the rain, and is for the street and the frame that were
  opened. So is a win that's passed on to be saved, and that frame does win the street.
- In the workshop, any change but a new name calls the shower off, and a new name never does.

**Changing a frame** (bending.stet, reach.stet, tracing.stet, pluses.stet)

- Moving, adding or removing a corner leaves the others alone, and a frame that was in reach still
  is.
- A corner goes where it's asked to, to a thousandth of the distance between the tips, if that
  leaves a frame and is in reach both before and after rounding. Where it ends up otherwise is only
  tested, and so is which corner a key or a drag asks for.
- If a frame differs from a hint by one corner, then asking for that corner's place in the hint
  gives exactly the hint. That's for any umbrella within the workshop's limits, and any hint that's
  in reach.
- A corner is removed exactly when what's left is a frame. A segment is split in the middle exactly
  when that gives a frame that's in reach, and Add corner finds such a segment whenever there is
  one.
- Each + that the picture is given is at least 570 mm from every corner and every other +. One is
  left out only if it wouldn't be, or its segment can't be split.
- An evened frame is exactly its own mirror image, before it's rounded to millimeters. It has as
  many corners, its first half hasn't moved, and a middle corner keeps its distance from the line
  between the tips. Evening it up again changes nothing. Even up is refused exactly when the even
  corners wouldn't make a frame that's in reach.

**Built streets** (layout.stet, arranging.stet, challenge.stet, place.stet)

- Pieces make a street exactly when they keep the workshop's limits, with the starting frame in
  reach, and there's no other way to build one. The street that's judged has that wind, those
  umbrellas and as many people, beds and lampposts, and making it can't panic. Where each stands is
  only tested.
- Moving a piece leaves the wind and the other pieces alone, and never takes a corner out of reach.
  No move, addition or removal is refused if the limits allow it, and the first umbrella is never
  removed. That the right part moves the right way, and where it stops, are only tested.
- Every street that's shared, or that opens from a link, is won by a hint that's in reach, and not
  by the starting frame. That's checked on every call, and the check turns away no street that
  passes.
- A friend plays the street and is shown the hint that were checked. That a link brings them the
  ones that the maker shared is only tested.

## What's checked as it runs

- A made-up street is solved by its hint, and not by the starting frame's shelter from above alone.
- A design from a link or from storage is a frame, and is in reach.
- A built street that's shared, or read from a link or from the friends' list, keeps the limits. Its
  hint wins it, and the starting frame doesn't.

## What's only tested

`stet test` tries these on examples and generated inputs. All of it can take twenty minutes, so name
a file as you work, as in `stet test site/src/keys.tests`.

- **The streets.** All 999 can be made, solved in reach and copied to the workshop as they are. The
  starting frame solves just those five, and no street or hint has changed since the first release.
- **The picture.** Rounding leaves a canopy of a three-segment frame within 5 mm of the true curve.
  On four streets, Chromium finds a head's top within 10 mm of where it's judged, a figure's sides
  within 70 mm, a lamppost within 50 mm and a bed's soil exactly. On the first 20, the page draws
  the outline, shelter, rain, leaks and verdict that it's handed. A ripple comes to rest, a shower
  runs to its end, and the small pictures don't unfold a refused frame.
- **Generated play.** A verdict or a win is only for what was opened, the hint shows when it should,
  and the keys change only the one marked corner. In two tabs, with links, Undo, copies, forgetting
  and reloads, each street keeps its own draft and win, and a friend's street never changes.
- **Editing.** A corner that's pulled past a limit stops where it should, and a push past an edge
  never moves it back. A press goes to the + or the knob that's under it, or to a corner up to 20 px
  away. Even up is one step for Undo, leaves all but the frame alone, and gives the right reason
  when it's refused. Following a refusal's advice brings any frame within the limit.
- **Links and storage.** Designs and built streets read back, and are spelled and stored as they
  were released. A built street's link is refused wherever it's cut, and the same wind, handles and
  pieces keep their first name and hint. Every kind of change says when it takes the draft, sharing
  waits for a win, and a copy asks before it replaces your work.
- **Screens.** No button lies over the street in 27 sizes of window. On four sizes of phone, held
  either way and with simulated touch, the street fits and swipes reach every button. A drag doesn't
  scroll, and an uncopied link of 685 characters is shown once and fits three of those phones.
- **The rest.** Tests also cover the counts, the messages, interrupted drags and showers, Undo, and
  the example above.

## The code

The page starts in site/src/app.stet, and `stet release` writes it to site/dist, which has to be
served at the top of its site. In the code, a frame's *points* are its corners and its two tips, and
a *design* is a frame with its number of unfoldings. A *place* is a numbered street, the workshop's
*plan* or a friend's *challenge*, and *work* is a design with its place.

- **rules/** has no state and no views. bending.stet has the four edits to a frame, which rely on
  reach.stet and stretch.stet, and tracing.stet has the proof about hints. arranging.stet moves the
  workshop's pieces, and links.stet writes and reads both kinds of link.
- **game.stet** holds the place, the design and the shower as one `Round`, with the draft beside it.
  progress.stet saves them, travel.stet goes between streets, and other_tabs.stet follows another
  tab. trial.stet times the shower, motion.stet animates the canopy, and hint.stet turns the hint on
  and off.
- **editing/** changes the work. frame_edits.stet and street_edits.stet have the commands, which
  save through changes.stet, and drags.stet has the drags. history.stet has Undo and decides what
  becomes the draft, and choice.stet has what's chosen and the focus. Beside that folder, keys.stet
  has the keyboard.
- **picture/** has the drawings, and the other files are views and their helpers.
- **A .tests file** sits beside the code that it tests, or is named for its subject. The page's
  tests share their steps in page_helpers.tests, and their frames and links in samples.tests.

It uses Stet's look, icons, dialog, menus, toasts, tooltips, shortcuts and extra/undo. It leaves out
extra/zoomable and extra/gestures, since the whole street has to stay in view and a drag moves a
corner or a piece. It leaves out widgets/tabs, since choosing the number of unfoldings doesn't
switch panels.
