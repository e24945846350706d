# Reviews

## 2027-01-09, at a26ec4f

I tried the built page in Chromium, with real key and mouse events, and with simulated touch at 390
and 1024 px wide. These found nothing:

- 180 random full streets, with pieces at their limits and in every wind. Each verdict, and each Even
  up, matched a model that I wrote separately.
- About 1,500 random presses, drags and keys in two tabs, with keys during drags. Nothing panicked,
  and the tabs always showed the same workshop.
- Links with huge numbers, bad escapes and extra parameters, odd names through a reload and a link,
  Back after following a link, keys behind a dialog, full storage, and the map with 999 wins.

I saw no wrong verdict. Each bug below starts in a new browser.

### Bugs, worst first

**1. A shared street's hint can't always be drawn, and tracing it loses.**

- Input: follow `/?street=1&frame=4_160.340_820.360`, and copy it to the workshop. Raise the umbrella
  as far as it goes, which puts corner 2 at 13.85 m. Move the postman right six times, to 17.35 m. Win
  it, and share it. That gives this link:

      /?b=0_u.8000.10970.16000.10970_inventor.11400.0_duchess.7300.0_child.14300.0_postman.17350.0_b.1800.4400.0_b.19600.22200.0~Rmlyc3QgRHJvcHM~4_160.340_820.360~~end

  Follow it as a friend, press Hint, drag each corner to the middle of its circle, and open the
  umbrella.
- Right: the friend can draw the hint, and wins. README.md says that Hint "shows a frame that works",
  and a hint is the only assurance that a shared street can be won.
- Seen: corner 2 stops at 13.68 m, 17 cm below its circle, and the up arrow takes it no higher. The
  frame is `4_160.339_820.339`, and the shower says "The rain got to the postman." This street can
  still be won by another frame, `4_160.339_880.339`.

**2. After A, the keys move and delete a corner that the player never chose.**

- Input: follow `/?street=1&frame=3_450.350_650.350_850.250`. Click the rightmost corner, at 14.80 m
  along. Press A, then the up arrow, then Delete.
- Right: the keys act on the new corner, at 9.80 m, which the page marks as chosen. The one that was
  clicked would also be a fair answer.
- Seen: two corners have rings. The arrow raises a third corner, at 13.20 m, which is neither the new
  one nor the clicked one, and Delete removes it.

**3. Near the picture's edge, the up arrow moves a corner down.**

- Input: in bug 1's workshop, with the umbrella raised, choose corner 2 and press the up arrow.
- Right: it stays at 13.85 m, or goes up. The left arrow only moves it left.
- Seen: it drops to 13.68 m. It drops as far with the left arrow, or when it's dragged upward.

**4. On a touch screen, the first drag after typing a name does nothing.**

- Input: in the workshop, tap Name and type `My street`, without pressing Enter. Then drag the postman,
  or a corner, 40 px to the right with a finger.
- Right: the name is kept and the piece follows the finger, as it does with a mouse, or after Enter.
- Seen: the name is kept, but the postman stays at 16.75 m for the whole drag. A second drag moves him.

### For the owner to decide

- **A browser that's killed loses recent wins,** as README.md warns. I won street 1, saw "1 solved",
  and killed Chromium about two seconds later. It came back with "0 solved".
- **Two tabs that save at the same moment lose changes,** as README.md also warns, even on different
  streets. It took scripted keys in both tabs at once, so a player is unlikely to meet it.
- **A numbered street's link that's cut short can show another frame, with no warning.**
  `/?street=1&frame=4_160.340_820.36` has lost one character, and shows corner 2 at 5.09 m up in place
  of 7.68 m. Only a built street's link is refused wherever it's cut.
- **Clicking a corner takes a winning verdict away,** though nothing moves, so Share this street then
  says "Win your street first." Clicking a piece leaves it standing.
- **A name is saved only on Enter, or on leaving its field.** A reload before that loses it.
