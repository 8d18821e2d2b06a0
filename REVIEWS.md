# Reviews

## 2027-01-09, at 86bd779

Two bugs were seen, in the built page in Chromium. Phones and tablets were emulated, with touch.
Positions are blankets' middles, in the lawn's units. The short list is "Ada: Chess", "Bo: Choir" and
"Cy: Chess, Choir".

### Bugs, worst first

**1. On a phone or tablet that's scrolled down, a small drag throws the blanket up the lawn.**

- Input: on a screen of 390 by 844, lay out "Ada: Chess" and "Cy: Chess, Choir". Drag Choir from
  (640, 320) to (400, 320), so that the page says "Everyone has a seat" and asks you to tidy up.
  Scroll to the bottom, where the whole lawn and the list of patches are in view. Put a finger on
  Choir at (450, 320), and slide it 20 pixels straight left.
- Right: Choir goes to (352, 320) and both guests stay seated, as happens without the scroll. A
  dragged blanket has to follow the finger.
- Seen: the lawn jumps down the screen under the finger, and Choir lands against the top edge, at
  (352, 90). Only 1 of 2 is seated. Undo brings it back, while the clock runs on.
- It happens in picnic 1 too. Drag Chess to (476, 190) and Swimmers to (660, 270), scroll to the
  bottom, and slide Swimmers by its middle 20 pixels right. At 820 by 1100 it also goes 85 units up,
  and 13 seated become 8. At 390 by 844 it goes 180 up, which happens to win, and can't be undone.
- It happens with someone waiting, too. At 390 by 844, lay out "Ada: Chess", "Bo: Choir" and
  "Cy: Chess, Swim, Choir", with Chess at (300, 400), Choir at (520, 400) and Swim at (750, 150).
  Scroll to the bottom, and slide Chess 40 pixels left. It ends at (204, 280), and not (204, 400).

**2. Clubs that differ by the flags of England, Scotland and Wales become one club.** This is minor.

- Input: "Ada: 🏴󠁧󠁢󠁥󠁮󠁧󠁿 fans", "Bo: 🏴󠁧󠁢󠁳󠁣󠁴󠁿 fans" and "Cy: 🏴󠁧󠁢󠁷󠁬󠁳󠁿 fans", with those three flags in that order.
- Right: three clubs, as the box shows three plainly different names. README.md merges only names
  that differ in capitals, spacing or invisible marks, and "🇫🇷 fans" and "🇮🇪 fans" do stay apart.
- Seen: one club, with England's flag. Bo and Cy sit on its blanket, and the page says "Everyone has
  a seat". There's no warning, though the dialog's summary shows the one club.

### For the owner to decide

Each of these was seen, and follows a rule or a gap that README.md gives.

1. **Should going back to your own list be able to erase its round?** Lay out the short list, move
   Chess to (260, 280) and Peek. Open a friend's link to "Eve: Chess" and "Flo: Judo, Darts", with
   Chess at (260, 400). Open "Your own clubs", which still has your list, and lay it out unchanged.
   One shared name makes that an edit, so Chess is now the friend's blanket, and the clock is back at
   3:00. Nothing asks, and Back doesn't bring the round back. A link that would replace it does ask.
2. **Should a link carry help?** Win surprise 7 by "Lay one for me" alone, for one star. Copy the
   link, open it in the same tab, and press "Start the picnic". That's "A perfect picnic!", with three
   stars and a full clock. Those stars aren't saved, and a friend can't tell that there was help.
3. **Should a link that's cut short in its names be noticed?** Cut the short list's link three
   characters before `::blankets`. It opens with no warning, with Cy in a third club called "Ch", and
   the starting blankets. Cut before Cy's line, it has two guests. Such a link looks just like an old
   one. A list of 40 long names made a link of 5,150 characters, so a message could well cut one.
4. **Should more names count as the same?** "Kids’ choir" and "Kids' choir" are two clubs that look
   alike. So are "İzci" and "izci", though in Turkish they differ only in a capital. The dialog's
   summary shows both.

### Tried, with nothing found

- 840 random drags, stretches, turns, changes of shape, undos, helps and reloads, in 14 typed lists
  and surprises. After each, the three seating rules were measured from the drawing. Reloads, and 84
  copied links opened in another browser profile, gave the same hems, seats and patches.
- Links to lists with `%`, quotes, tabs, emoji, Chinese and Arabic, a link cut short in its blankets,
  and one that arrives while Help is open.
- Two windows on one round, a frozen tab, coming back from another page, storage that's full or
  blocked, and a double click on "Start the picnic".
- The largest list, with 40 guests in 31 mixes and the longest names. Its search took under two
  seconds, laying the answer gave what the page said, and a turn took about 33 ms.
- Outside the browser, 6,000 surprises each had three clubs or more and a perfect answer. Of 600
  random, often lopsided lists, every one with up to four clubs was fully seated.

No other browser and no real phone was tried.

## 2027-01-09, at 831a0bf

This second review looked where the first didn't. The code is the same, so the two bugs above are
still open. Three more were seen, in the built page in Chromium. None of them seats a guest wrongly or
loses saved work. Window sizes are the page's own, in CSS pixels, and other positions are as above.

### Bugs, worst first

**1. On a large monitor, pulling the round arrow can move another blanket, or do nothing.**

- Input: in a window of 2560 by 1310, open picnic 1, and drag Swimmers from (450, 450) to (640, 400).
  Its round arrow is now at (640, 266), over Choir. Press at (640, 254), which is inside the arrow's
  white disc and shows the turning cursor, and pull to (730, 254).
- Right: Swimmers turns, as Help says. At 1920 by 950 the same pull turns it by 32 degrees.
- Seen: Swimmers doesn't turn. Choir is picked up, and slides from (640, 190) to (730, 190).
- Where the arrow lies on grass, such a press lets go of the blanket, and the pull does nothing. The
  disc's radius is 24 pixels, and a press 14 from its middle works, while one 18 from it fails. At
  3840 by 2030 the radius is 38 and a press at 17 fails, so about four fifths of the disc is dead.

**2. In a short laptop window, the card that says "Tidy up" hides the patch to be tidied.**

- Input: in a window of 1280 by 530, lay out "Ada: Chess" and "Cy: Chess, Choir". Drag Chess to
  (450, 540), and Choir to the bottom edge, at (450, 550). The card says "1 patch belongs to nobody.
  Tidy up for another star." Pull Choir's bottom dot from (450, 630) up to (450, 590).
- Right: the patch is marked, as SPEC.md asks, and the dot can be pulled. At 1920 by 950 the card
  stays on the path, and that pull wins three stars.
- Seen: the card covers the lawn from 545 down to its edge at 640, for nearly its whole width. It
  hides the patch, its "?", most of Cy and five of Choir's eight dots. The pull does nothing, and
  the card can't be put away while everyone is seated. The top half of Choir is still in reach.
- At 1280 by 585 and 1280 by 560 it covers the "?" and the three bottom dots. At 1366 by 650 it's
  clear of the lawn.

**3. Coming back from another tab can change which blanket is in hand.** This is minor.

- Input: in picnic 1, click Chess's name tag, or reach it by Tab. Press 2, which picks up Choir.
  Switch to another tab and back, and press the down arrow.
- Right: Choir goes to (640, 198), as it does without the switch. Nothing picked up another blanket.
- Seen: Chess is in hand again, and goes to (260, 198). Choir stays where it was.

### For the owner to decide

Each of these was seen.

1. **Should editing one list be able to erase every other unfinished round?** Move a blanket in
   picnic 5. Lay out "Ada: Chess" and "Bo: Choir". Then add 20 swimmers, laying the list out after
   each, and never touch a blanket. Each edit takes one of the 20 places for kept rounds, so picnic 5
   is back at its start, with no warning. README.md calls an edit a new round, but it also says that
   a picnic which was only looked at takes no place.
2. **Should playing one friend's link replace another's that's open?** Open two links to the short
   list, with different blankets, in two tabs. Move a blanket in the first. The second tab now shows
   the first's layout, without asking, and its address has lost its blankets, so a reload doesn't
   bring them back. This follows from tabs sharing a round. The link has to be found and opened again.
3. **Should a list be set aside when there's no room to keep it?** With storage full and a friend's
   shorter list on the lawn, press "Use the list that's on the lawn". The page says "Your changes
   couldn't be saved on this device", but the friend's list is saved over yours. After a reload, yours
   is gone from the box, and there's no "Bring back an earlier list".
4. **Should a larger blanket ever seat fewer?** With 40 guests in one club, an oval of 212 by 212 at
   (450, 320) seats 20, and one of 214 by 214 seats 19. Turning a lone rectangle makes it seat anything
   from 28 to 31. README.md allows this, since "Crowded" goes by the page's own packing.
5. **Should names be read more generously?** The dialog's summary or message shows the first three.
   - "Book club" and "Bookclub" are two clubs, though README.md merges names that differ in "spacing".
   - "Ada: Book club (Mon, Wed)" puts Ada in "Book club (Mon" and "Wed)".
   - The limit of "24 letters" counts accents that are typed separately. "Câu lạc bộ tiếng Việt", which
     has 21 characters, is refused in that form and accepted in the other.
   - Names are always laid out left to right, so the Hebrew for "5 on 5" shows as "5 5 on" on its tag
     and in the list of patches.

### Tried, with nothing found

- 240 layouts of two to five blankets, many of them stacked, shrunk to fit or pushed against an edge.
  Measured from the drawing, every seat was sound, nobody waited beside a gap with room to spare, and
  each region that a 3-unit grid found was in the list of patches.
- All eight picnics, won by "Lay one for me". One list of five clubs got the same answer with a worker,
  with none, and offline.
- Keys behind four of the dialogs and after a button is disabled, drags that end off the picture, and
  double clicks on nine buttons, by mouse and by touch.
- Rain in the middle of a drag, on the real clock, and then a reload. 300 moves in one window while
  another ran the same round's clock, of which none was lost.
- 16 odd lists through an edit, a reload and a copied link, with stray blanks, percent signs, a NUL and
  half an emoji. 13 links with extreme numbers. The site in a subfolder, and with a query in its address.

Touch was emulated. No other browser, real phone or screen reader was tried.
