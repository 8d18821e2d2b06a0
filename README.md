# Blankets at the Picnic

This web page is a puzzle about overlapping clubs. Each club has a blanket, and each guest will only
sit on exactly the blankets of the clubs that they belong to. You lay the blankets out so that
everyone has a seat before the rain arrives. There are eight picnics and any number of surprise
ones, and you can type in your own friends and their clubs.

## Running it

You need Stet, and Node 22.15 or later. Run the first of these commands in this folder, and open
http://127.0.0.1:8080. Stet's pages are experimental, and this one has only been tried in Chromium.

    stet run --watch    # serves the page
    stet test           # checks the code and runs its tests, which need Chromium
    stet prove          # proves the claims
    stet release        # writes the site to site/dist

## Playing it

Drag a blanket to move it, pull its dots to stretch it, and pull its round arrow to turn it. The
keyboard does all three too, and the Help button lists the keys. Guests walk to their seats as you
go. The ground under one set of blankets is called a patch. A crowded patch is striped and says how
many are left out, and one that belongs to nobody is hatched and has a question mark.

You earn a star for seating everyone, another for leaving no patch that's nobody's, and a third for
beating the rain. If you're stuck, Peek shows an answer, and "Lay one for me" lays it a blanket at a
time. "Copy link" sends a friend a surprise or a typed picnic, with your blankets.

For example, press "Your own clubs", put this list in the box, and press "Lay out the blankets".

    Ada: Chess
    Bo: Choir
    Cy: Chess, Choir

The page says "2 of 3 seated". Cy is waiting because the two blankets don't touch, so the line for
"Chess + Choir" says "No patch". Now drag the Choir blanket straight left, and let go when its middle
is on the right edge of the Chess blanket. Cy sits down in the overlap, and the page says "3 of 3
seated" and "A perfect picnic!", with three stars.

## What's proved, and what's only tested

It's proved that guests sit only on the right blankets, that each one sits or waits just once, and
that a patch is called roomy only when all of its guests are seated. So are the rules of a round's
clock and stars. Most of what the browser does is only tested, including drawing, dragging, saving
and reading a typed list.

### Proved

A guest is a disc, and a blanket is the ground inside its straight edges, or hems. Seats and hems are
in whole numbers, so the test of a seat is exact. Rules 1 to 4 are proved for any blankets and any
guests, so they also hold for a stored round, a link and an answer.

1. **A guest sits only where the blankets underneath are exactly those of their clubs.** That holds
   at every whole-numbered point under the guest, and all of those are on the lawn (seating.stet).
2. **Every guest has one place, in a seat or in the queue,** and no two have the same place. The
   queue has no holes, and the numbers who sit and wait add up to the guest list (seating.stet).
3. **A patch is called roomy only when each of its guests has a seat,** and no two seated guests
   overlap. "Crowded" and "No patch" mean that someone is waiting, and "Nobody's" that no guest has
   exactly those clubs. Each guest's set of clubs, and each patch that was found, gets just one of
   these labels. Grass that nobody needs gets none (survey.stet, clubs.stet).
4. **Nobody waits while there's a gap for them.** A gap is a whole-numbered spot on the lawn where
   they'd be inside every hem of their own blankets, outside some hem of each other blanket, and on
   top of nobody who's seated (gaps.stet, survey.stet).
5. **A round is won only with everyone seated,** which earns one star. The other two are for leaving
   no patch marked "Nobody's", and for never carrying on in the rain. A round that's marked as helped
   stays so, and earns exactly one star. A score never changes once it's given (round.stet,
   diary.stet).
6. **The rain comes when the time is up, and not before.** The clock shows the time allowed, less
   the time counted between the round's start and its win, down to zero. If someone is waiting at
   zero, the round can't be won until you carry on, and no move brings back the dry weather
   (round.stet, diary.stet).
7. **A stored round is used just as it was read, or not at all.** One that's used hasn't been won,
   and has its picnic's time allowed and number of blankets. Its clock, weather and help read back
   as they were written (kept.stet).
8. **An answer seats as many guests, and leaves as many patches that are nobody's, as its layout
   would for a player.** It has a blanket for each club (answer.stet). A search stays with its
   picnic, and never trades its answer for one that seats fewer (search.stet).
9. **"Lay one for me" picks the selected blanket if it's out of place, and otherwise the first that
   is.** It picks none only when all are in place (picnic.stet).
10. **A layout that's taken from a link has a blanket for each club,** in its usual shape unless the
    picnic lets shapes change. A link never lays out one of the eight picnics. Its round has a full
    clock that waits, and is helped just if the link was read as helped (link.stet).

Four smaller things are proved too. A club that's found in the list before an edit gets its own
blanket. The list of rounds to keep has at most 20, with the one just played. The rows of the
search's fallback grid fit on the lawn. Making up a surprise stops after 30 tries at placing a blanket.

The proofs stop short in these ways.

- Rule 4 moves nobody who's seated, so a cleverer packing might fit more.
- Rules 5 and 6 are about one round. Starting over, an edit or a link begins a new one.
- Rules 7 and 10 would hold even if every stored round and link were refused.
- Each blanket of an answer or a link is proved to have passed the check that it's wholly on the
  lawn, but that check is only tested.
- They say nothing of a call that panics or never ends, though the search for a gap is proved to
  end. They assume that `Blanket.outline`, `Blanket.is_well_laid`, `Link.layout` and `Picnic.survey`
  return.

### Only tested

Everything else is only tested. These are the main checks.

| What | How it's tested |
|-|-|
| Turning shapes into hems, and finding patches | Against a ruler, the exact test of a point, and areas (ruler.tests, regions.tests) |
| How well guests are packed | On a few examples (usher.tests) |
| That the picture and the list tell the truth | Against the drawn blankets, in 48 tangled layouts (layouts.tests, sight.tests) |
| That the page counts time, charges for Peeks, marks help and judges the layout on the screen | Against a tally, with late timers and sleep (scoring.tests, stopwatch.tests), and by five claims that are checked after every event of a page test (game.stet) |
| That the eight picnics, and surprises, can be won, and that a surprise has three clubs or more | On all eight, and on a sample of surprises (levels.tests, surprise.stet) |
| That the search finds a good answer, the same each time, and shows it for the right list | On chosen and generated lists (search.tests, grid.tests, finder.tests) |
| What counts as in place, and the rest of "Lay one for me" | On the page (helping.tests) |
| That a round is saved and comes back as it was, and which 20 are kept | By each way of leaving, with two tabs, and with full or damaged storage (rounds.tests, kept.tests) |
| That no list or link replaces a round unasked | On random walks among related lists (rounds.tests, clash.tests) |
| That a link gives the layout and the help that were copied, and that unsound blankets are refused | On generated moves, and on links cut at every length (link.tests, share.tests, address.tests) |
| Reading a list, matching names, what counts as an edit, and who may change shapes | On examples and shuffled lists (guest_list.tests, editor.tests, choice.stet) |
| Handles, remembered sizes and Undo | On generated moves, and in five windows (grip.tests, board.tests, keys.tests) |
| That the lawn stays still, and that cards, tags and pins keep clear | In many windows and tangles (steady.tests, outcome.tests, tags.tests, lettering.tests) |

The search's speed, how light the ground looks, and a real browser that won't copy were checked by
hand. Touch is only emulated, and the page hasn't been seen with a Chinese font installed.

## The rules

### Blankets and seats

- A press anywhere on a dot or the arrow, as it's drawn, takes that handle, or the top one if two
  overlap. One that misses takes the nearest within 16 pixels, or 24 for a finger, unless it's on a
  tag or nearer to the blanket's middle.
- Every blanket is wholly on the lawn, whatever was stored or a link says, and may slide to stay so.
- A blanket remembers the size that you gave it, and is smaller only while its angle or shape leaves
  no room. Guests sit by the size that's drawn. A stretch starts from the drawn size, stops when the
  blanket spans the lawn, and gives the new remembered size.
- Shapes can be changed only in a typed picnic, both before and after its answer is found.
- "Crowded" means that the guests didn't fit as the page packed them. A square blanket of 168 units
  seats 15, though four rows of four would fit, and a slightly larger blanket can seat fewer.
- The lawn is 900 units by 640, and a speck of less than one square unit isn't a patch. Beside a
  corner, the hems keep a guest up to one unit further off than a ruler would.

### The screen

- The lawn stays still on the screen from the press to the release of a drag, a stretch or a turn,
  however the page is scrolled.
- While blankets can be moved, no card covers the lawn, a pin or a handle, in a window of any size.
  The notice after "Copy link" comes up clear of the lawn, though on a phone you can scroll under it.
- A pin moves out from under the handles of the blanket in hand, as far as its patch allows.
- A name's tag is as wide as the name, and is drawn smaller if it wouldn't fit in the picture. Tags
  keep clear of pins wherever there's room. Ground under four or five blankets stays light.
- Guests take about half a second to walk to a new place, and may cross other blankets on the way.
- Lighting up a patch, and asking a guest's name, need a pointer.
- Coming back to the tab can pick up the blanket whose tag has the focus.

### The clock

- The clock waits for the first move. It stops while any dialog or question is open, or the tab is
  hidden. Coming back to the tab, or waking the device, can cost up to a second.
- Peek costs 15 seconds, and doesn't count as help.
- A round lasts from a second to an hour, and a layout has at most five blankets. Both limits are
  checked at run time.

### Help from "Lay one for me"

This button, or the L key, gives one blanket the answer's place, shape, size and angle. That's the
selected blanket if it's out of place, and otherwise the first in the clubs' order that is.

- It's one move: it starts the clock, can be undone, and can win the round. It costs no time.
- It's unavailable during the search or a drag, when every blanket is in place, and when the round
  is won or stopped for rain. It works after carrying on in the rain.
- The first use in a round asks first, and cancelling changes nothing.
- A helped round shows that it is, and earns exactly one star. Saved stars never fall.
- **Help goes with the blankets.** It lasts through Undo, leaving and coming back, and in another
  tab. An edit or a link carries it, even after a win, and so does a copy of that link.
- "Start over", "Try again" and "Play again" begin an unhelped round, with the picnic's usual
  starting blankets. A link or a kept round that says nothing of help opens unhelped.

### Typed lists

- A list has up to 5 clubs and 40 guests, and may have no perfect layout. A name has up to 24
  letters, and an accent that's typed separately counts as one. Names always run left to right.
- The commas ， and 、 and ، separate names just as "," does, even in brackets, and ： is a colon.
- Names that differ only in capitals, spacing or invisible marks count as the same, and so do the
  flags of England, Scotland and Wales. Straight and curly apostrophes don't, and nor do the Turkish
  "İ" and "i", or "Book club" and "Bookclub".
- It's an **edit** when "Lay out the blankets" replaces one typed picnic with another that shares a
  club or a guest. Opening a link, or Back, is not an edit. Any other list shows its own unfinished
  round, or its start.
- An edit is a new round, with a full clock. Each club that's in both lists keeps its blanket, though
  the colors follow the order of the list. If exactly one club goes and one comes, that's a rename,
  and keeps the blanket too. Any other new club gets its usual starting blanket.
- "Use the list that's on the lawn" sets your own list aside. "Bring back an earlier list" goes
  through those that were set aside, oldest first. To drop one, empty the box before moving on.

### A typed list's answer

When a typed picnic opens, the page looks for a layout, in any of the five shapes. More guests seated
is better, and then fewer patches that are nobody's, which the page calls wasted. The best that it
finds is the answer, which Peek and "Lay one for me" then use.

- With up to four clubs, the answer always seats everyone. With five, it does for nearly all
  everyday lists. Clubs that have just the same members get the same blanket, one on top of the other.
- The search ends within ten seconds on a laptop, and the hardest lists that were tried took 2.3. It
  moves no blanket, and leaves the clock alone.
- The same list always gets the same answer, and one list's answer is never shown for another.
- The page says how many guests the answer seats or, if that's everyone, how many patches it wastes.
  That's exactly what a player gets by laying all of it. It never calls a list impossible.

Each row here was measured on 300 lists from `everyday` in search.tests.

| Clubs | Guests | Fully seated | Perfect | Patches wasted, on average |
|-|-|-|-|-|
| 3 | 10 to 40 | 100% | 98% | 0.02 |
| 4 | 10 to 40 | 100% | 43% | 0.8 |
| 5 | 10 to 40 | 100% | 6% | 2.9 |
| 5 | 40 | 100% | 8% | 2.5 |

### Links

A link carries the picnic, with a typed list's names, any help, and each blanket's shape, place,
remembered size and angle as last put down. It doesn't carry the clock, the weather or stars. The
blankets and the help add at most 600 characters.

- "Copy link" works in an unfinished round, in one that's stopped for rain and after a win, and
  changes nothing in the round. If the browser won't copy, the link shows below the button, where it
  follows the blankets, and the clock runs on.
- A link opens with exactly the blankets that were copied, in a new round. It never wins by itself.
- Until it's played, a link's layout was only looked at, so it isn't kept, and other tabs don't show
  it. After that it's a round like any other, and the address drops the blankets, so that a reload or
  Back can't undo the play.
- If a link's blankets can't be read, or don't suit its picnic, it opens as one without blankets
  does, and the page says so. Blankets never suit the eight picnics, which have no "Copy link", and
  whose stars are saved.
- Cutting a link short can't take off just its help, though rewriting it by hand can. A link that's
  cut short in its names goes unnoticed, and may open a different list.

### Unfinished rounds

The browser saves your stars, your guest list, and each picnic's unfinished round, whether it's one
of the eight, a surprise or a typed list.

- **Coming back never moves a blanket of a kept round, refunds a Peek or brings back dry weather.** A
  reload, Back, Forward, a link, the picnics dialog or laying out its list restores the blankets as
  last put down, the time left and the weather. Time away doesn't count, and a clock that was running
  runs on at once. Undo history isn't kept.
- A round that stopped for rain still offers "Try again" and "Carry on in the rain". Choosing that
  picnic again, or laying out its unchanged list, leaves it so.
- Winning, "Start over" and "Try again" drop the round, with no Undo.
- The 20 most recently played rounds are kept. A round counts as played when it changes, even if
  that's only its clock running, and each edit of a list can take a place. A picnic that was only
  looked at takes none.
- If a kept round can't be read, or doesn't suit its picnic, that picnic starts afresh.
- If storage is full, play goes on. That round then isn't kept, and its older copy is dropped, so
  that coming back can't half undo it. A list that's set aside can be lost.
- Tabs that show the same picnic share its round, so playing one link replaces another to the same
  picnic that's open in a second tab. If two tabs save within a few milliseconds, one change may be
  lost.

### When a link or an edit meets an unfinished round

**Neither ever replaces the round by itself.** The round comes back as usual, and the page asks
whether to keep it. Using the other blankets drops it, as "Start over" does, and begins the link's or
the edit's round. That's the only way for their help to reach it.

- Nothing is asked if the blankets are the same, and the round stays as it was. So a helped link with
  just a round's own blankets leaves that round unhelped.
- Escape, a reload or leaving keeps the round. After a reload, a link asks again, since it's still in
  the address, and an edit doesn't.

## The code

The files are in site/src. Most have their tests beside them, and their styles if they have any.

| Files | What they have |
|-|-|
| rules/ | The geometry, the seating, the round, the picnics, the search, links and stored rounds, with no vars or views |
| picture/ | The parts of the SVG, which draw what they're given |
| game.stet | The picnic on the lawn, with its moves, Undo and its round |
| rain.stet, peek.stet, helping.stet | The clock, Peek, and "Lay one for me" with its question |
| saving.stet | When a round is saved, and when another tab's is taken in |
| rounds.stet, progress.stet | The rounds and the stars in the browser's storage |
| address.stet, navigation.stet | What the address asks for, and coming to a picnic by a choice, a list or a link |
| proposals.stet, clash.stet, preview.stet | When a link or an edit replaces a round, the question about it, and a link that's only been looked at |
| sheets.stet | Which dialog is open, and when a question has gone stale |
| finder.stet | The search, in a worker, or in short stages on the page if there's none |
| board.stet, keys.stet, steady.stet | The pointer, the keyboard, and holding the lawn still during a drag |
| stopwatch.stet, copier.stet | The real time and the clipboard, behind ports that tests can fake |
| app.stet, and the other .stet files | The page, and its other views |
| helpers.tests, rules/samples.tests | What the page's tests share, and what the rules' tests do |

The spec functions, diary.stet, ruler.tests, sight.tests and the tally in scoring.tests check the
code independently, so keep them apart from the code that they check.

The page uses Stet's look, icons, dialogs, tooltips, toasts, shortcuts and extra/undo. It leaves out
a few parts that might have fitted.

- **MultiSelect,** for a guest's clubs. A guest list is one piece of text, so that a whole one can be
  pasted from a message.
- **dialog.confirm,** for the questions. Each is a Dialog like the page's others, so that it stops
  the clock as they do, and goes if what it asks about does.
- **extra/data_table,** for the list beside the lawn. That's the picture's key, which orders itself
  as the blankets move, and has nothing to sort, search or page through.
- **extra/gestures and extra/zoomable,** which pan and zoom a whole picture. Here a pointer holds one
  blanket, and has to be able to turn it.
