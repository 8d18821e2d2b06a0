# Reviews

## 2027-01-09, at 86bd779

Two bugs were seen, in the built page in Chromium. Phones and tablets were emulated, with touch.
Positions are blankets' middles, in the lawn's units. The short list is "Ada: Chess", "Bo: Choir" and
"Cy: Chess, Choir".

### Bugs, worst first

**1. On a phone or tablet that's scrolled down, a small drag throws the blanket up the lawn.**

- Input: on a screen of 390 by 844, lay out "Ada: Chess" and "Cy: Chess, Choir". Drag Choir from
  (640, 320) to (400, 320), so that the page says "Everyone has a seat" and asks you to tidy up.
  Scroll to the bottom, where the whole lawn and the list of patches are in view. Put a finger on
  Choir at (450, 320), and slide it 20 pixels straight left.
- Right: Choir goes to (352, 320) and both guests stay seated, as happens without the scroll. A
  dragged blanket has to follow the finger.
- Seen: the lawn jumps down the screen under the finger, and Choir lands against the top edge, at
  (352, 90). Only 1 of 2 is seated. Undo brings it back, while the clock runs on.
- It happens in picnic 1 too. Drag Chess to (476, 190) and Swimmers to (660, 270), scroll to the
  bottom, and slide Swimmers by its middle 20 pixels right. At 820 by 1100 it also goes 85 units up,
  and 13 seated become 8. At 390 by 844 it goes 180 up, which happens to win, and can't be undone.
- It happens with someone waiting, too. At 390 by 844, lay out "Ada: Chess", "Bo: Choir" and
  "Cy: Chess, Swim, Choir", with Chess at (300, 400), Choir at (520, 400) and Swim at (750, 150).
  Scroll to the bottom, and slide Chess 40 pixels left. It ends at (204, 280), and not (204, 400).

**2. Clubs that differ by the flags of England, Scotland and Wales become one club.** This is minor.

- Input: "Ada: 🏴󠁧󠁢󠁥󠁮󠁧󠁿 fans", "Bo: 🏴󠁧󠁢󠁳󠁣󠁴󠁿 fans" and "Cy: 🏴󠁧󠁢󠁷󠁬󠁳󠁿 fans", with those three flags in that order.
- Right: three clubs, as the box shows three plainly different names. README.md merges only names
  that differ in capitals, spacing or invisible marks, and "🇫🇷 fans" and "🇮🇪 fans" do stay apart.
- Seen: one club, with England's flag. Bo and Cy sit on its blanket, and the page says "Everyone has
  a seat". There's no warning, though the dialog's summary shows the one club.

### For the owner to decide

Each of these was seen, and follows a rule or a gap that README.md gives.

1. **Should going back to your own list be able to erase its round?** Lay out the short list, move
   Chess to (260, 280) and Peek. Open a friend's link to "Eve: Chess" and "Flo: Judo, Darts", with
   Chess at (260, 400). Open "Your own clubs", which still has your list, and lay it out unchanged.
   One shared name makes that an edit, so Chess is now the friend's blanket, and the clock is back at
   3:00. Nothing asks, and Back doesn't bring the round back. A link that would replace it does ask.
2. **Should a link carry help?** Win surprise 7 by "Lay one for me" alone, for one star. Copy the
   link, open it in the same tab, and press "Start the picnic". That's "A perfect picnic!", with three
   stars and a full clock. Those stars aren't saved, and a friend can't tell that there was help.
3. **Should a link that's cut short in its names be noticed?** Cut the short list's link three
   characters before `::blankets`. It opens with no warning, with Cy in a third club called "Ch", and
   the starting blankets. Cut before Cy's line, it has two guests. Such a link looks just like an old
   one. A list of 40 long names made a link of 5,150 characters, so a message could well cut one.
4. **Should more names count as the same?** "Kids’ choir" and "Kids' choir" are two clubs that look
   alike. So are "İzci" and "izci", though in Turkish they differ only in a capital. The dialog's
   summary shows both.

### Tried, with nothing found

- 840 random drags, stretches, turns, changes of shape, undos, helps and reloads, in 14 typed lists
  and surprises. After each, the three seating rules were measured from the drawing. Reloads, and 84
  copied links opened in another browser profile, gave the same hems, seats and patches.
- Links to lists with `%`, quotes, tabs, emoji, Chinese and Arabic, a link cut short in its blankets,
  and one that arrives while Help is open.
- Two windows on one round, a frozen tab, coming back from another page, storage that's full or
  blocked, and a double click on "Start the picnic".
- The largest list, with 40 guests in 31 mixes and the longest names. Its search took under two
  seconds, laying the answer gave what the page said, and a turn took about 33 ms.
- Outside the browser, 6,000 surprises each had three clubs or more and a perfect answer. Of 600
  random, often lopsided lists, every one with up to four clubs was fully seated.

No other browser and no real phone was tried.
