# Reviews

## 2027-01-09, at a26ec4f

I tried the built page in Chromium, with real key and mouse events, and with simulated touch at 390
and 1024 px wide. These found nothing:

- 180 random full streets, with pieces at their limits and in every wind. Each verdict, and each Even
  up, matched a model that I wrote separately.
- About 1,500 random presses, drags and keys in two tabs, with keys during drags. Nothing panicked,
  and the tabs always showed the same workshop.
- Links with huge numbers, bad escapes and extra parameters, odd names through a reload and a link,
  Back after following a link, keys behind a dialog, full storage, and the map with 999 wins.

I saw no wrong verdict. Each bug below starts in a new browser.

### Bugs, worst first

**1. A shared street's hint can't always be drawn, and tracing it loses.**

- Input: follow `/?street=1&frame=4_160.340_820.360`, and copy it to the workshop. Raise the umbrella
  as far as it goes, which puts corner 2 at 13.85 m. Move the postman right six times, to 17.35 m. Win
  it, and share it. That gives this link:

      /?b=0_u.8000.10970.16000.10970_inventor.11400.0_duchess.7300.0_child.14300.0_postman.17350.0_b.1800.4400.0_b.19600.22200.0~Rmlyc3QgRHJvcHM~4_160.340_820.360~~end

  Follow it as a friend, press Hint, drag each corner to the middle of its circle, and open the
  umbrella.
- Right: the friend can draw the hint, and wins. README.md says that Hint "shows a frame that works",
  and a hint is the only assurance that a shared street can be won.
- Seen: corner 2 stops at 13.68 m, 17 cm below its circle, and the up arrow takes it no higher. The
  frame is `4_160.339_820.339`, and the shower says "The rain got to the postman." This street can
  still be won by another frame, `4_160.339_880.339`.

**2. After A, the keys move and delete a corner that the player never chose.**

- Input: follow `/?street=1&frame=3_450.350_650.350_850.250`. Click the rightmost corner, at 14.80 m
  along. Press A, then the up arrow, then Delete.
- Right: the keys act on the new corner, at 9.80 m, which the page marks as chosen. The one that was
  clicked would also be a fair answer.
- Seen: two corners have rings. The arrow raises a third corner, at 13.20 m, which is neither the new
  one nor the clicked one, and Delete removes it.

**3. Near the picture's edge, the up arrow moves a corner down.**

- Input: in bug 1's workshop, with the umbrella raised, choose corner 2 and press the up arrow.
- Right: it stays at 13.85 m, or goes up. The left arrow only moves it left.
- Seen: it drops to 13.68 m. It drops as far with the left arrow, or when it's dragged upward.

**4. On a touch screen, the first drag after typing a name does nothing.**

- Input: in the workshop, tap Name and type `My street`, without pressing Enter. Then drag the postman,
  or a corner, 40 px to the right with a finger.
- Right: the name is kept and the piece follows the finger, as it does with a mouse, or after Enter.
- Seen: the name is kept, but the postman stays at 16.75 m for the whole drag. A second drag moves him.

### For the owner to decide

- **A browser that's killed loses recent wins,** as README.md warns. I won street 1, saw "1 solved",
  and killed Chromium about two seconds later. It came back with "0 solved".
- **Two tabs that save at the same moment lose changes,** as README.md also warns, even on different
  streets. It took scripted keys in both tabs at once, so a player is unlikely to meet it.
- **A numbered street's link that's cut short can show another frame, with no warning.**
  `/?street=1&frame=4_160.340_820.36` has lost one character, and shows corner 2 at 5.09 m up in place
  of 7.68 m. Only a built street's link is refused wherever it's cut.
- **Clicking a corner takes a winning verdict away,** though nothing moves, so Share this street then
  says "Win your street first." Clicking a piece leaves it standing.
- **A name is saved only on Enter, or on leaving its field.** A reload before that loses it.

## 2027-01-09, a second look, at 7bce5f8

The code is as it was for the review above, so its four bugs still stand, and these are numbered on
from them. I tried the released page in Chromium, with real key and mouse events, and with simulated
touch on phones held both ways. These found nothing:

- Tracing the hints of streets 1 to 40 with a mouse, to the nearest pixel. All 40 won.
- atlas.tests run as the page's JavaScript. All 999 streets and hints are as they are in native code.
- 100 friends' streets through a reload. They kept their order, and the map opened at once.
- Storage that's blocked, which the page warns of, and sharing from a site that isn't HTTPS.
- Back to a page that the browser had kept, after the draft had changed. No draft or win was lost.
- Keys in the Wind list and after a button goes gray, a name that's too long, and a name that's still
  being typed at a mouse drag, at Undo or on leaving the workshop.

I saw no wrong verdict and no panic. Each bug below starts in a new browser.

### Bugs, worst first

**5. On a phone that's held sideways, the page gets stuck with no button in view.**

- Input: open `/` on a touch screen of 640 by 360 px. Flick up gently on the header, so that the whole
  street is in view. Mine scrolled 151 px. Then swipe to get to Open the umbrella.
- Right: the page scrolls, or the button is in view. The game can't be played without it.
- Seen: the picture fills the screen, and no swipe moves the page, up or down, with one finger or two.
  A reload comes back to the same place. At 844 by 390 px it's the same, except that a swipe in the
  8 px margin at either side still scrolls.

**6. When the browser won't copy a street's link, the message that holds it runs off the screen.**

- Input: use a touch screen that's 390 px wide, and deny the site the clipboard. Follow
  `/?street=1&frame=4_160.340_820.360`, copy it to the workshop, win it, and press Share this street.
- Right: the whole link can be read, since that's now the only way to share it, and the message can be
  closed.
- Seen: the link doesn't wrap, and about three quarters of its line is past the screen's right edge.
  So is the ×, at 1,334 px. No swipe reaches them, and the message doesn't time out. Two more presses
  leave three such messages over the page.

**7. After a + is pulled with a mouse, the arrow keys and Delete do nothing.**

- Input: on street 1, pull the middle + up by 40 px. Press the up arrow, then Delete.
- Right: the new corner rises, and is then removed, as any other corner is after a drag.
- Seen: it stays at 7.62 m up through both keys, though it's the chosen corner, and the Remove corner
  button does remove it. Unlike bug 2, no corner hears the keys.

**8. Pulling a + can move an old corner, and add none.**

- Input: on street 1, in a window of 1024 by 768 px, press Add corner twice. With a mouse, pull the
  second + from the left up by 60 px, from its very middle.
- Right: a fifth corner is added. README.md says to "pull a **+** to add a corner", and this one is in
  plain view, clear of both its neighbors' knobs.
- Seen: there are still four corners, and the second has risen from 6.64 m to 8.82 m. Only a fifth of
  that + answers to the mouse at this size, and three fifths at 1366 px wide.

**9. After Back, a reload leaves the workshop.**

- Input: press Build a street. In the same tab, follow `/?street=1&frame=4_160.340_820.360`. Press the
  browser's Back, which shows the workshop. Move the postman, and reload.
- Right: the workshop. README.md says that "a reload stays in the workshop".
- Seen: street 1. After a friend's link, it's the friend's street. The workshop's street isn't lost.

### For the owner to decide

- **A winning umbrella can be seen, but not got back.** Win street 1, press Start over, leave, and come
  back by the map. Its card shows the umbrella that won, but the street opens with the starting frame,
  and Undo is gray. So that umbrella can no longer be changed, shared or copied to the workshop.
- **An unsolved street past 13 can be missing from the map, even with a draft.** Follow
  `/?street=500&frame=4_160.340_820.360`, and move a corner. The map lists only 1 to 13. Once the
  player has gone to one of those, the way back is the link, or hundreds of presses on an arrow.
- **A canopy that's above the picture still counts,** though README.md says "what's judged is what's
  drawn". Here the postman is kept dry by an umbrella that's almost all out of sight:

      /?b=0_u.2000.4800.6000.4800_u.12000.14000.20000.14000_postman.20750.0~SGk~4_160.340_820.360~4_160.340_820.360~end

- **At 320 px wide, the page overflows** by 12 px, and the workshop by 22 px, which cuts off the end of
  Choose a piece. Both fit at 344 px.
