# Blankets at the Picnic

A puzzle about overlapping clubs. Each club has a blanket, and each guest will only sit on exactly
the blankets of the clubs that they belong to. Lay the blankets out so that everyone has a seat
before the rain arrives.

Drag a blanket to move it, pull its dots to stretch it, and pull its round arrow to turn it. The
keyboard does all three too, and Help lists the keys. Guests walk to their seats as you go. A
crowded region is striped and says how many are left out, and a region that belongs to nobody is
hatched and has a question mark. You earn a star for seating everyone, another for leaving no region
that's nobody's, and a third for beating the rain. If you're stuck, Peek shows an answer,
and "Lay one for me" lays it a blanket at a time.

There are eight picnics, and any number of surprise ones. Under "Your own clubs" you can type in up
to 5 clubs and 40 guests. "Copy link" sends a friend a surprise or a typed picnic, with your blankets.
The browser saves your stars, your guest list and your unfinished rounds.

- Names that differ only in capitals, spacing or invisible marks count as the same.
- The commas ， and 、 and ، separate names just as "," does, and ： counts as a colon.
- An edited list is a new round, with a full clock. When "Lay out the blankets" replaces one typed
  picnic with another, each club that's in both keeps its blanket, though the colors follow the
  order of the list. If exactly one club goes and one comes, that's a rename, and keeps the blanket
  too. Any other new club gets its usual starting blanket. Opening a link, or Back, is not an edit.
  Nor is laying out a list that shares no club and no guest with the one on the lawn, which shows
  its own kept round or its start.
- **Laying out a list never replaces its unfinished round by itself.** That round comes back as
  usual. If an edit would have brought different blankets, the page asks whether to keep the round or
  use the other list's blankets, which begins the edit's round, with any help. The clock stops
  meanwhile. Escape, a reload or leaving keeps the round.
- "Use the list that's on the lawn" sets your own list aside. "Bring back an earlier list" goes
  through those that were set aside, oldest first. To drop one, empty the box before moving on.
- The lawn stays still on the screen from the press to the release of a drag, a stretch or a turn,
  however the page is scrolled.
- While blankets can be moved, no card covers the lawn, a pin or a handle, in a window of any size.
  The notice after "Copy link" comes up clear of the lawn, though on a phone you can scroll under it.
- A press anywhere on a dot or the arrow, as it's drawn, takes that handle, or the top one if two
  overlap. One that misses takes the nearest within 16 pixels, or 24 for a finger, unless it's on a
  tag or nearer to the blanket's middle.
- A pin moves out from under the handles of the blanket in hand, as far as its patch allows.
- A name's tag is as wide as the name, and is drawn smaller if it wouldn't fit in the picture.
- Tags keep clear of pins wherever there's room, and ground under four or five blankets stays light.
- A blanket remembers the size that you gave it, and is smaller only while its angle or shape leaves
  no room. Guests sit by the size that's drawn. A blanket may slide to stay on the lawn.
- A stretch starts from the drawn size, and stops when the blanket spans the lawn. Its result is the
  new remembered size.
- The clock stops while a dialog is open or the tab is hidden. Coming back to the tab, or waking
  the device, can cost up to a second.
- "Crowded" means that the guests didn't fit as the page packed them. A square blanket of 168 units
  seats 15, though four rows of four would fit.
- Lighting up a region, and asking a guest's name, need a pointer.

The page is written in Stet, whose pages are experimental. It has only been tried in Chromium.

    stet run --watch    # serves it at http://127.0.0.1:8080, and needs Node 22.15 or later
    stet test           # checks the code and runs its tests
    stet prove          # proves the claims
    stet release        # writes the site to site/dist

## An answer for a typed list

When a typed picnic opens, the page looks for a layout, in any of the five shapes. More guests
seated is better, and then fewer patches that are nobody's. The best that it finds is the answer.

- With up to four clubs, the answer always seats everyone. With five, it does for nearly all
  everyday lists.
- The search ends within ten seconds on a laptop. In Chromium, the hardest lists that were tried
  took 2.3 seconds. It moves no blanket, and leaves the clock alone.
- The same list always gets the same answer, and one list's answer is never shown for another.
- The page says how many guests the answer seats or, if that's everyone, how many patches it wastes.
  That's exactly what a player gets by laying all of it. It never calls a list impossible.
- Once there's an answer, Peek shows it at the usual price. The player can still change shapes.
- Clubs that have just the same members get the same blanket, one on top of the other.

These shares were measured on 300 made-up lists for each row, from `everyday` in search.tests. A
guest is in no club, or in one, two, three or four, with chances of 5, 40, 35, 15 and 5 in 100.

| Clubs | Guests | Fully seated | Perfect | Patches wasted, on average |
|-|-|-|-|-|
| 3 | 10 to 40 | 100% | 98% | 0.02 |
| 4 | 10 to 40 | 100% | 43% | 0.8 |
| 5 | 10 to 40 | 100% | 6% | 2.9 |
| 5 | 40 | 100% | 8% | 2.5 |

## "Lay one for me"

This button, or the L key, gives one blanket the answer's place, shape, size and angle. That's the
selected blanket if it's out of place, and otherwise the first in the clubs' order that is.

- It's one move: it starts the clock, can be undone, and can win the round. It costs no time.
- It's unavailable during the search or a drag, when every blanket is in place, and when the round
  is won or stopped for rain. It works after carrying on in the rain.
- A helped round earns exactly one star. Saved stars never fall, and Peek doesn't count as help.
- The first use in a round asks first. The clock stops meanwhile, and cancelling changes nothing.
- The round stays helped through Undo, leaving and coming back, and in another tab. An edit of the
  list carries that over, even after a win, and so does a link. "Start over", "Try again" and "Play
  again" begin an unhelped round. A round that was kept before there was help opens unhelped.

## Unfinished rounds

The browser keeps each picnic's unfinished round, whether it's one of the eight, a surprise or a
typed list.

- Coming back by a reload, Back, Forward, a link, the picnics dialog or laying out its list restores
  the blankets as last put down, the time left, with Peeks paid for, and the weather. Time away
  doesn't count, and a clock that was running runs on at once. Undo history isn't kept.
- A round that stopped for rain still offers "Try again" and "Carry on in the rain". Choosing that
  picnic again, or laying out its unchanged list, leaves it so.
- Winning, "Start over" and "Try again" drop the round, with no Undo.
- The 20 most recently played rounds are kept. A picnic that was only looked at takes no place.
- If a kept round can't be read, or doesn't suit its picnic, that picnic starts afresh. If storage
  is full, play goes on. That round then isn't kept, and its older copy is dropped, so that coming
  back can't half undo it.
- Leaving a picnic and coming back never moves a blanket of a kept round, refunds a Peek or brings
  back dry weather. Whatever was stored, every blanket is wholly on the lawn.
- A round counts as played when it changes, even if that's only its clock running.
- Tabs that show the same picnic share its round. If two of them save within a few milliseconds, one
  change may be lost.

## Links

A link carries the picnic, with a typed list's names, and each blanket's shape, place, size and angle
as last put down. That includes the size that a blanket remembers. It also says whether the round was
helped. It doesn't carry the clock, the weather or stars. The blankets and the help add at most 600
characters.

- "Copy link" works in an unfinished round, in one that's stopped for rain and after a win. It changes
  nothing in the round. If the browser won't copy, the link shows below the button, where it follows
  the blankets, and the clock runs on.
- A link opens with exactly the blankets that were copied, in a new round whose clock waits for the
  first move. It never wins by itself. "Start over", "Try again" and "Play again" go to the picnic's
  usual starting blankets, unhelped.
- **Help goes with the blankets.** A link that's copied from a helped round, won or not, opens
  helped, shows that it is, and earns one star. Copying it again passes that on. Its help reaches an
  unfinished round only by "Use the link's", so a round that has the same blankets stays as it was.
  Cutting a link short can't take off just its help, though rewriting it by hand can. A link that
  says nothing of help, as older ones don't, opens unhelped.
- Until it's played, a link's layout was only looked at, so it isn't kept, and other tabs don't show
  it. After that it's a round like any other, and the address drops the blankets, so that a reload or
  Back can't undo the play.
- **A link never replaces an unfinished round by itself.** That round comes back as usual, and the
  page asks whether to keep it or use the link's blankets, unless the two have the same blankets.
  The clock stops meanwhile. Using the link's drops the round, as "Start over" does.
- If a link's blankets can't be read, or don't suit its picnic, it opens as one without blankets
  does, and the page says so. Blankets never suit the eight picnics, which have no "Copy link", and
  whose stars are saved. Whatever a link says, every blanket is wholly on the lawn.

## Limits

- Names are matched simply. The flags of England, Scotland and Wales count as the same. Straight and
  curly apostrophes don't, and nor do the Turkish "İ" and "i", or "Book club" and "Bookclub".
- A comma separates names even in brackets. An accent that's typed separately counts as one of a
  name's 24 letters. Names always run left to right.
- Coming back to the tab can pick up the blanket whose tag has the focus.
- Each edit of a list can take one of the 20 places for rounds.
- Playing one link replaces another to the same picnic that's open in a second tab.
- With storage full, a list that's set aside can be lost.
- A link that's cut short in its names goes unnoticed, and may open a different list.
- A slightly larger blanket can seat fewer.

## The rules, and what's proved

A guest is a disc, and a blanket is the ground inside its straight edges, or hems. Seats and hems are
in whole numbers, so the test of a seat is exact. Rules 1 to 4 are proved for any blankets and any
guests, so they also hold for a stored round, a link and an answer.

1. **A guest sits only where the blankets underneath are exactly those of their clubs.** That holds
   at every whole-numbered point under the guest, and not just at their middle, and all of those
   points are on the lawn (seating.stet).
2. **Every guest has one place, in a seat or in the queue,** and no two have the same place. The
   queue has no holes, and the numbers who sit and wait add up to the guest list (seating.stet).
3. **A region is called roomy only when each of its guests has a seat,** and no two seated guests
   overlap. "Crowded" and "No patch" mean that someone is waiting, and "Nobody's" that no guest has
   exactly those clubs. Each guest's set of clubs, and each region that was found, gets just one of
   these labels. Grass that nobody needs gets none (survey.stet, clubs.stet).
4. **Nobody waits while there's a gap for them.** A gap is a whole-numbered spot on the lawn where
   they'd be inside every hem of their own blankets, outside some hem of each other blanket, and on
   top of nobody who's seated (gaps.stet, survey.stet).
5. **A round is won only with everyone seated,** which earns one star. The other two stars are for
   leaving no region marked "Nobody's", and for never carrying on in the rain.
   **A round that's marked as helped stays so, and earns exactly one star.** A round's score never
   changes once it's given (round.stet, diary.stet).
6. **The rain comes when the time is up, and not before.** The clock shows the time allowed, less
   the time counted between the round's start and its win, down to zero. If someone is waiting at
   zero, the round can't be won until you carry on, and no move brings back the dry weather
   (round.stet, diary.stet).
7. **A stored round is used just as it was read, or not at all.** One that's used hasn't been won,
   and has its picnic's time allowed and number of blankets. Its clock, weather and help read back
   as they were written (kept.stet). That its blankets do is only tested.
8. **An answer seats as many guests, and wastes as many patches, as its layout would for a player.**
   It has a blanket for each club (answer.stet). A search stays with its picnic, and never trades its
   answer for one that seats fewer (search.stet).
9. **"Lay one for me" picks the selected blanket if it's out of place, and otherwise the first that
   is.** It picks none only when all are in place (picnic.stet). What counts as in place is only
   tested.
10. **A layout that's taken from a link has a blanket for each club.** In a surprise, each blanket
    has its usual shape. A link never lays out one of the eight picnics. Its round has a full clock
    that waits, and is helped just if the link was read as helped (link.stet). That the layout and the
    help are those that were copied is only tested.

### Where the proofs stop

- Reading a typed list, turning shapes into hems and finding the regions come before the proofs.
  Drawing, dragging and putting figures into words come after. All of those are only tested.
- Rule 4 doesn't move anyone who's seated. So "Crowded" means that there's no room beside those
  guests, and not that no cleverer packing could fit everyone.
- Rules 5 and 6 are about one round. Starting over, editing a list or opening a link's blankets
  begins a new one, with a full clock.
- A round relies on the page to count the time, charge for Peeks and give it the layout that's on the
  screen. The page also marks it as helped, and carries that through an edit, into a link or to
  another tab. All of that is only tested.
- It's proved that each blanket of an answer or a link has passed the check that it's wholly on the
  lawn. The check itself is only tested.
- Rules 7 and 10 would hold even if every stored round and link were refused. That rounds are saved,
  and that sound rounds and links are accepted, is only tested.
- The proofs say nothing of a call that panics or never ends, though the search for a gap is proved
  to end. `stet prove` lists it as assumed that `Blanket.outline`, `Blanket.is_well_laid`,
  `Link.layout` and `Picnic.survey` return.

Two limits are checked at run time: a layout has at most five blankets, and a round lasts from a
second to an hour.

## What's only tested

- **Finding the regions,** which uses floats. It's compared with the exact test of a point, and with
  the areas of the lawn and the blankets. A speck of less than one square unit, on a lawn of 900 by
  640, doesn't count as a region.
- **Turning a blanket's shape into hems.** Beside a corner, the hems keep a guest up to one unit
  further off than a ruler would. Tangled layouts are also measured with a ruler, to see that each
  seat is sound and that no gap with two units to spare is left for someone who waits.
- **How well guests are packed,** on a few examples.
- **That the picnics can be won.** Each of the eight has a perfect answer, and so does each surprise
  that the tests try. Clubs that you type in may have none. It's proved that making up a surprise
  stops after 30 tries at placing a blanket, but only tested that it has three clubs or more by then.
- **That the search finds a good answer, and the same one each time** (search.tests). It's counted
  in tries, and reads no clock. Up to four clubs can always fall back on a grid of rectangles. It's
  proved that the grid's rows fit on the lawn, and tested that they seat a party of every size in
  every mix, and generated lists of 40 (grid.tests). The search's speed was measured by hand.
- **That the page shows the right list's answer, and that laying it gives what the page said**
  (finder.tests), and the rest of "Lay one for me" (helping.tests).
- **That the picture and the list tell the truth.** In 48 layouts of two to five blankets, in all
  shapes and at odd angles, every guest, mark, pin and line of the list is held against the drawn
  blankets (layouts.tests). Guests take about half a second to walk to a new place, and may cross
  other blankets on the way.
- **That the page keeps time and score.** Runs of moves, undos, peeks and waits are compared with a
  tally, down to the stars that are saved (scoring.tests), and so are late timers and a device that
  sleeps (stopwatch.tests). After every event of every page test, five tested claims check that the
  blankets are on the lawn, and that the round agrees with the picnic on the screen (game.stet).
- **That a round comes back as it was left,** by each way of leaving, with two tabs, and with storage
  that's full or damaged (rounds.tests). Each stored blanket is checked to be wholly on the lawn as
  it's read, and that check is tested on generated numbers (kept.tests). It's proved that the list
  of rounds to keep has at most 20, with the one just played, but which others it has is tested.
- **That no list or link replaces a round unasked,** on random walks among related lists
  (rounds.tests).
- **That a link gives exactly the layout that was copied, in at most 600 characters,** on generated
  runs of moves and on the longest numbers, and that blankets which are unreadable, cut short or off
  the lawn are refused (link.tests). Other damage can go unnoticed: a link that's cut short in its
  names may open a different list, with no warning. The friend's page is compared with the sender's
  (share.tests). Links meet kept rounds, reloads and other tabs in address.tests. A browser that
  won't copy is faked in the tests, and was tried by hand.
- **That help goes wherever the blankets go,** on shuffled runs of help, edits, reloads and links
  (share.tests), and that a helped link opens no blankets once it's cut short (link.tests).
- **That turning a blanket or changing its shape never loses its size,** on generated runs of moves
  (grip.tests).
- **That an edit keeps the blankets.** It's proved that a club which is found in the earlier list
  gets its own blanket. Matching the names, renames, new clubs and what counts as an edit are only
  tested.
- **That the lawn is still during a drag,** in six windows, at the bottom of the page and above it,
  and with the wheel turning (steady.tests). Touch is emulated.
- **That the card keeps off the lawn,** in a hundred windows of random sizes (outcome.tests).
- **That a press on a handle's rim takes it,** in five windows from a phone's to a large monitor's
  (board.tests), and that each handle that shows can be taken, on generated blankets (grip.tests).
  That pins get out from under handles is tried on a dozen thin patches (board.tests).
- **That tags keep clear of pins,** in generated tangles (tags.tests), and that just the ground under
  four or five blankets is lightened (cloth.tests). How light it looks was judged from pictures.
- **That names fit their tags,** in eight alphabets (lettering.tests). The page measures each name,
  so all of its tests need Chromium. It hasn't been seen with a Chinese font installed.
- **The rest of the page:** the gestures, undo, saving, plain links, and reading a typed guest list.

## The code

| In site/src | What it has |
|-|-|
| rules/ | The geometry, the seating, the round, the picnics, the search and links, with no vars or views |
| picture/ | The parts of the SVG, which draw what they're given |
| game.stet, address.stet, progress.stet, rounds.stet, sheets.stet | The page's state |
| steady.stet | Measures where the lawn is at a press, so that app.css can hold it there |
| finder.stet | Runs the search in a worker, or in short stages on the page if there's none |
| stopwatch.stet, copier.stet | The real time and the clipboard, behind ports that tests can fake |
| The rest | The views and their handlers, starting from app.stet |

The page uses Stet's look, icons, dialogs, tooltips, toasts, shortcuts and extra/undo. It leaves out
a few parts that might have fitted.

- **MultiSelect,** for a guest's clubs. A guest list is one piece of text, so that a whole one can be
  pasted from a message.
- **dialog.confirm,** for the questions before help and before a link or an edit replaces a round.
  Each is a Dialog like the page's others, so that it stops the clock as they do, and goes if what it
  asks about does.
- **extra/data_table,** for the list beside the lawn. That's the picture's key, which orders itself
  as the blankets move, and has nothing to sort, search or page through.
- **extra/gestures and extra/zoomable,** which pan and zoom a whole picture. Here a pointer holds one
  blanket, and has to be able to turn it.
