# Umbrellas All the Way Down

A puzzle in a web page, drawn in SVG. You bend one rib, and it unfolds three or four times into
smaller copies of itself. The canopy that results has to keep everyone in the street dry, let the
rain reach the flowers, and miss the lampposts.

Drag the round handles, and pull a **+** to add a corner. The golden light shows where the rain
won't reach. **Even up** mirrors the frame's first half onto its second. **Open the umbrella** tests
it with a shower, **Hint** shows a frame that works, and **?** lists the keys. Twelve streets are
laid out by hand, and the rest, up to 999, are made up from their numbers. The browser remembers your
drafts and wins, and the link button shares an umbrella.

**Build a street** opens a workshop for a puzzle of your own. Once you've won it, **Share this
street** copies a link that a friend can play, and their map keeps it under **Friends' streets**.

It's written in Stet, whose pages are experimental. It has only been tried in Chromium.

    stet run --watch    # serves it at http://127.0.0.1:8080, with Node 22.15 or later
    stet test
    stet prove
    stet release        # writes site/dist, which has to be served at the top of its site

## The rules

- **A frame** has 2 to 7 segments between two fixed tips. Each is from 6% to 80% as long as the
  distance between the tips, so its copy is always smaller.
- **Each unfolding** replaces every segment with exactly one scaled copy of the frame. So a frame of
  3 segments that's unfolded 4 times has 243.
- **The limit** is 1,500 segments, counting every umbrella in the street. A frame that would need
  more can be drawn, but it's refused before it opens.
- **Rain** falls along parallel lines that are 20 mm apart, in a street that's 24 m long. That's
  about one line to a pixel. Only the final outline stops it. It isn't a sheet, so a sliver between
  two lines doesn't leak.
- **A person is dry** exactly when no line reaches them. Every line that's aimed at their box has to
  be blocked at or before the point where it would first touch it. That's the top of their head for
  a line that comes down on it, and for any other, the height at which it would meet their side. A
  line that's stopped inside the box has reached them. Rounding is by a millimeter at most, and never
  makes a wet person dry. A leak shows just the lines that reach them.
- **A flower bed is watered** only if no line that's aimed at it is blocked on the way.
- **A lamppost is missed** if no segment touches its post, arm or lantern. The canopy may pass in
  front of anything else.
- **What's judged is what's drawn.** A person is judged by the upright box around their figure, a bed
  by the surface of its soil, and a lantern by the box around it. An arm that reaches for a handle,
  the balconies, the tulips and a lantern's glow are only for show.
- **A verdict or a win** belongs to the street and the design that the shower fell on. Any change
  calls the shower off.
- **A saved win isn't judged again,** so one that's written into storage by hand counts.
- **The hint's sketch** hides during the opening and the rain, and comes back with the verdict.
  Turning Hint on calls off a shower that's under way, but leaves a verdict standing.
- **A linked frame** is shown in front of the player's draft, and replaces it only when they change
  it. Until then, it never replaces a saved winning umbrella either, though it can solve a street.
- **A link that the browser won't copy** is shown whole in a message, with **Try again**. That stays
  until it's closed or a link is asked for again, so there's only ever one.
- **A change that takes the player's draft says so,** and a drag says it when the corner is let go.
  Nothing is said if the draft was the starting frame, or is just what the change makes, nor for a
  canceled drag, Undo or Redo. One Undo puts the draft back behind the linked frame, and a second
  shows it.
- **Tabs share a street's draft.** A change in one shows in the others, as a step that Undo can take
  back. A tab that shows a linked frame goes on showing it.
- **A street never changes,** since saved wins and links name it only by its number.
- **The starting frame** solves streets 235, 287, 315, 796 and 797, by shelter from the side. It
  solves no other.
- **Leaving a street during a drag** cancels the drag.
- **A corner can go up to 150 mm from any edge of the picture,** as a hint's can. One that's pulled
  farther stops at the nearest place that's allowed, and slides along the edge.
- **One corner at most is chosen,** and it has a ring. The arrow keys and Delete change it alone,
  unless they're pressed in a field, a menu or a dialog. A corner that's just been added is the chosen
  one, even if Undo or Redo brought it back. After one is removed, none is chosen.
- **A press goes to what can be seen there:** a knob takes its corner, and a + adds one. Only elsewhere
  does it go to a corner that's nearby. A + is left out if its middle would be within 570 mm of a
  corner, or of a + that's earlier on the rib. A window of 640 px or less shows none. Add corner
  can still split any segment that a + could.
- **The whole street fits the window,** however a phone is held. A swipe on the picture scrolls the
  page, unless it starts on or beside a corner, a + or a piece. Dragging one of those never does.
- **A windy street shows its wind,** by an arrow and a number.
- **Even up** makes the frame's second half the mirror image of its first, counting corners along the
  rib from the left tip. The mirror is midway between the tips, and square to the line that joins
  them. A middle corner slides onto it. It's a change like moving a corner, and one step for Undo. If
  the frame is already even, nothing changes: a shower goes on, and a linked frame stays linked.
- **Even up is refused,** and says why, if the even frame would have a segment that's too long or too
  short, or a corner that's less than 150 mm inside the picture. Then nothing changes. It never
  settles for a frame that's nearly even, or moves the first half to make room.

### The workshop

- **There's one workshop,** which starts as street 1 with the starting frame. Tabs share it like a
  draft. **Copy to the workshop** asks first if the workshop has been changed since it was last
  copied in, unless the copy would change nothing.
- **A street that's built** has a name of 1 to 30 characters, a wind from -5 to 5, 1 to 8 people, up
  to 5 beds, up to 4 lampposts and 1 to 3 umbrellas. The first umbrella has the handles, and stays.
  A character is a Unicode code point. A name is kept letter for letter, and can't be only spaces.
- **Pieces stay in the picture:** a person's box, a bed up to its soil, a lamppost's parts and an
  umbrella's tips. A bed is at least 0.5 m wide. A lamppost is at least 2 m high, with an arm of at
  most 2 m. A right tip is at least 1.5 m to the right of its left one. The first umbrella keeps the
  corners of the frame, and of the starting frame, 150 mm inside the picture. A move stops at these
  limits, and slides along them.
- **An arrow key moves the chosen piece** 100 mm, or 500 mm with Shift. A corner moves as it does on
  any street. A lamppost and a bed's end only go sideways. What's dragged along the pavement stays on
  it until it's lifted by 250 mm.
- **Each change is one step for Undo,** and any but a new name calls off the shower and its verdict.
  Choosing a piece isn't a change. There's no hint in the workshop, and a win there isn't saved.

### Friends' streets

- **A street can be shared** only while a winning verdict stands, and only if the starting frame
  doesn't win it. The frame that won is its hint.
- **A street's link** is refused whole if it's cut short, or holds anything that the workshop couldn't
  have shared. So every street that opens from a link is won by its hint.
- **The same wind and pieces are the same street,** in whatever order they were added. Which umbrella
  has the handles is part of the layout. The street keeps the name, the hint and the place in the list
  that it first had, and has its own draft and winning umbrella, until it's forgotten.
- **Forgetting a street** takes any tab that shows it back to the numbered streets.
- **Only numbered streets count as solved.** From any other, the arrows and "On to the next street"
  lead back to the one that was last visited.
- **A reload stays** in the workshop, on a friend's street or among the numbered streets, wherever
  another tab has gone, except after Back (see Limits). A new tab opens where the player last went.

## Limits

- **A canopy that's above the picture still counts,** so someone can be kept dry by a part of it
  that's out of sight.
- **A numbered street's link that's cut short** may show another frame, with no warning. Only a built
  street's link is refused wherever it's cut.
- **A reload after the browser's Back** may open where the player last went, and not on the street
  that Back showed.
- **On a touch screen, the first drag after typing a name does nothing,** unless Enter was pressed.
- **A reload while a name is being typed** loses that name.
- **Pressing a corner takes a verdict away,** even if the corner doesn't move.
- **The map shows a winning umbrella but can't reopen it,** and it may leave out an unsolved street
  past 13.
- **The page overflows** a window that's 320 px wide.

## What's proved

The proofs cover the rules in site/src/rules, in whole millimeters, and the outline in
site/src/layers.stet. They don't cover drawing, the handlers and timers that ask for changes, writing
and reading links, or the browser's storage. They're about calls that return, and say nothing of
numbers so large that they overflow.

**Frames and unfolding** (frame.stet, canopy.stet, verdict.stet)

- Corners make a frame exactly when there are 2 to 7 segments, each from 6% to 80% of the distance
  between the tips. The frame has just the corners that were given, and no corners can make that check
  panic. There's no other way to make a frame.
- An unfolding gives one copy of the frame for each segment, in order, and nothing else. Each copy
  runs unbroken between its segment's ends, and its corners are those of a true turned and scaled
  copy, rounded to the nearest millimeter.
- Opening is refused exactly when the canopy would have over 1,500 segments, and then it unfolds
  nothing. Otherwise it gives the frame unfolded the chosen number of times.

**The verdict** (rain.stet, geometry.stet, street.stet, verdict.stet)

- A segment blocks a rain line just where the two meet.
- A person is called dry, or a bed watered, exactly when the rules above say so, in any wind.
- Whoever is dry has every line that comes down on their head blocked above it. Blocking all of
  someone's lines above their head keeps them dry, and without a wind nothing else does.
- A person's box is the size that's listed for their figure, and nobody is kept dry by a canopy that's
  all lower than their head.
- A lamppost is struck exactly when a segment touches one of its boxes. That those boxes match its
  post, arm and lantern is only tested, and so is where a bed's soil lies.
- A street is won exactly when nobody is wet, no bed is thirsty and no lamppost is struck.

**A shower** (round.stet, verdict.stet, layers.stet)

- Once the umbrella has stopped moving, the outline that the picture is given is the very canopy
  that's judged, and its rain is the rain that's judged. It's never given a refused frame unfolded.
- A verdict comes only after the opening and the rain, and is for the street and the frame that were
  opened. A refused frame never opens.
- A win that's passed on to be saved is for that street and frame, and the frame does win the street.
- In the workshop, any change but a new name calls the shower off, and a new name never does.

**Changing a frame** (bending.stet, pluses.stet)

A corner is *in reach* when it's at least 150 mm inside the picture, so that it can be picked up.

- Moving, adding or removing a corner leaves the others where they were. If all the corners were in
  reach, they still are.
- A corner goes where it's asked to, to the nearest thousandth of the distance between the tips, if
  that leaves a frame and is in reach, both before and after it's rounded. Nothing is proved of where
  it ends up otherwise. Which corner a key or a drag asks for is only tested.
- The picture's edge never stops a corner short of a hint. If a frame differs from a hint by one
  corner, then asking for that corner's place in the hint gives exactly the hint. That's for any
  umbrella within the workshop's limits, and any hint whose corners are in reach.
- A corner is removed exactly when what's left is a frame.
- A segment is split in the middle exactly when that gives a frame whose corners are all in reach. Add
  corner finds such a segment whenever there is one.
- Each + that the picture is given is at least 570 mm from every corner and every other +, and one is
  left out only if it wouldn't be, or its segment can't be split. What a press lands on is only tested.
- A frame that's been evened up is exactly its own mirror image, before it's rounded to millimeters.
  It has as many corners as before, its first half hasn't moved, and a middle corner keeps its distance
  from the line between the tips. Evening it up again gives the same frame.
- Even up is refused exactly when the even corners wouldn't make a frame, or wouldn't all be in reach.

**Built streets** (layout.stet, arranging.stet, challenge.stet, place.stet)

- Pieces make a street exactly when they keep the workshop's limits, with the starting frame in reach.
  There's no other way to build one, from a link or otherwise. The street that's judged has that wind,
  those umbrellas and as many people, beds and lampposts, and making it can't panic. That each of them
  stands where it was put is only tested.
- Moving a piece leaves the wind and the other pieces alone, and never takes a corner out of reach.
  No move, addition or removal is refused if the limits allow it, and the first umbrella is never
  removed. That the right part moves the right way, and where it stops, are only tested.
- Every street that's shared, or that opens from a link, is won by its hint and not by the starting
  frame, and the hint's corners are in reach. That's checked on every call, and the check turns away no
  street that passes.
- A friend plays the street that was checked, and is shown the hint that was checked with it. That a
  link brings them the same street and hint that the maker shared is only tested.

## What's checked as it runs

- Each time that a made-up street is made: its hint solves it, and the starting frame doesn't do so
  by shelter from above alone.
- Each time that a design is read from a link or from storage: it's a frame, and its corners are in
  reach.
- Each time that a built street is shared, or is read from a link or from the list of friends'
  streets: it keeps the limits, its hint wins it, and the starting frame doesn't.

## What's only tested

- That all 999 streets can be made and solved, with corners that can be reached, that the starting
  frame solves just those five, and that no street or hint has changed since the first release.
- That rounding leaves a canopy within 5 mm of the true curve, for frames of three segments.
- That people, beds and lampposts are drawn where they're judged. On four streets, which have every
  kind, Chromium measures a head's top to within 10 mm, a figure's sides to within 70 mm, a bed's soil
  exactly, and the boxes around a lamppost's shapes to within 50 mm (stage.tests).
- That the page draws the outline, the shelter, the rain, the leaks and the verdict that it's handed,
  for generated designs on the first 20 streets. And that over generated play, it shows a verdict and
  saves a win only for what was opened, and shows the sketch when it should (game.tests).
- That a ripple comes to rest, that a shower runs to its end, and that the small pictures of each
  step don't unfold a refused frame.
- That the player's draft and winning umbrella are kept, over generated play in two tabs with links,
  Undo and reloads (progress.tests). A browser has no lock on its storage, so two tabs that save within
  a few milliseconds may lose one change, and a browser that's killed may lose its last minute.
- That every kind of change to a linked frame says when it takes the draft (sharing.tests).
- That one Undo takes back Even up, for generated frames on the first 12 streets. That it leaves the
  unfoldings, the pieces and the hint alone, that a press which changes nothing leaves a verdict
  standing, and that a refusal gives the right reason (evening.tests).
- That following a refusal's advice brings a frame within the limit, for every size of frame.
- That no button lies over the street, in 27 sizes of window.
- That the street fits four sizes of phone, held either way, that swipes reach every button on the
  page, and that a drag doesn't scroll it (phones.tests). The touch is simulated.
- Where a corner ends up when it's pulled past a limit, for every corner of every size of frame, and
  that the keys move and remove each of six corners. That a push past any edge of the picture never
  moves a corner back, on umbrellas of generated sizes and tilts.
- That one corner at most is marked, that a new one is, and that the keys change no other, over
  generated play (choosing.tests).
- That a press on a + or a knob goes to it, in four crowded frames, by mouse and by finger, and that
  elsewhere a corner is picked up from 20 px away (handles.tests).
- That a design or a built street reads back from a link or from storage, and that a street's link is
  refused wherever it's cut short.
- That all 999 streets copy to the workshop just as they are, and that a layout's people, beds and
  lampposts stand where it says.
- That links are the same street exactly when they have the same wind, handles and pieces, and that
  such a street keeps its first name and hint.
- That a friend's street never changes, and that each street keeps its own draft and win, over
  generated play in two tabs with links, copies, forgetting and reloads (places.tests).
- That a link which wasn't copied is shown once, and that one of 685 characters, about the longest,
  fits three sizes of phone, held either way (uncopied.tests).
- That sharing waits for a winning verdict, and that a copy asks before replacing the maker's work.
- The rest of what the page shows and does: the counts and messages, interrupted drags and showers,
  Undo, and the layout on a phone.

## The code

In site/src, rules/ has no state and no views, and picture/ has the drawings. game.stet holds the
place, the design and the shower's phase as one `Round`, with the player's draft beside it. A place
is a numbered street, the workshop's plan or a friend's challenge. editor.stet changes them,
trial.stet times the shower, motion.stet animates the canopy, and progress.stet saves. The other
files are views and their helpers.

It uses Stet's look, icons, dialog, menus, toasts, tooltips, shortcuts and extra/undo. It leaves out
extra/zoomable and extra/gestures, since the whole street has to stay in view and a drag moves a
corner or a piece, and widgets/tabs, since choosing the number of unfoldings doesn't switch between panels.
