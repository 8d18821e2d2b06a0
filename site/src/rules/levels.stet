// The picnics that come with the page, easiest first.
import ./blanket { Blanket }
import ./picnic { Layout, Party, Picnic, invite, spread_out }

pub const count = 8

pub const all: List<Picnic> = [
  first_overlap(), joiners(), club_within_a_club(), hollow_middle(), big_huddle(), band(),
  venns_four(), five_pairs(),
]

fn level(
  title: Str,
  story: Str,
  seconds: Int,
  club_names: List<Text>,
  parties: [Party],
  perfect_layout: Layout,
) -> Picnic {
  start = spread_out(perfect_layout.map(blanket => blanket.shape))
  Picnic { title, story, club_names, guests: invite(parties), seconds, start, perfect_layout }
}

fn first_overlap() -> Picnic {
  level(
    "Room for two clubs",
    "Some of the choir play chess, and some of them swim. Overlap their blankets to give them somewhere to sit.",
    120,
    ["Chess", "Choir", "Swimmers"],
    [Party(3, [0]), Party(3, [1]), Party(2, [2]), Party(2, [0, 1]), Party(3, [1, 2])],
    [
      Blanket(:rectangle, (230.0, 320.0), (320.0, 240.0), degrees: -8.0),
      Blanket(:oval, (450.0, 320.0), (460.0, 400.0)),
      Blanket(:hexagon, (670.0, 320.0), (360.0, 280.0)),
    ],
  )
}

fn joiners() -> Picnic {
  level(
    "Those who join everything",
    "Word has got round. Now every mix of the three clubs is here, and each needs a patch of its own.",
    150,
    ["Chess", "Choir", "Swimmers"],
    [
      Party(2, [0]),
      Party(3, [1]),
      Party(2, [2]),
      Party(2, [0, 1]),
      Party(2, [0, 2]),
      Party(2, [1, 2]),
      Party(3, [0, 1, 2]),
    ],
    [
      Blanket(:rectangle, (340.0, 250.0), (400.0, 320.0)),
      Blanket(:oval, (560.0, 250.0), (440.0, 380.0)),
      Blanket(:hexagon, (450.0, 420.0), (460.0, 360.0)),
    ],
  )
}

fn club_within_a_club() -> Picnic {
  level(
    "A club within a club",
    "Every beekeeper is a gardener, so their blanket needs no ground to itself. One guest is in no club, and likes the grass.",
    150,
    ["Gardeners", "Bakers", "Beekeepers"],
    [
      Party(4, [0]),
      Party(3, [1]),
      Party(2, [0, 1]),
      Party(3, [0, 2]),
      Party(2, [0, 1, 2]),
      Party(1, []),
    ],
    [
      Blanket(:oval, (370.0, 320.0), (580.0, 460.0)),
      Blanket(:rectangle, (620.0, 320.0), (400.0, 320.0)),
      Blanket(:hexagon, (400.0, 320.0), (300.0, 190.0)),
    ],
  )
}

fn hollow_middle() -> Picnic {
  level(
    "Nobody has time for three",
    "Each club shares members with both of the others, but nobody is in all three. Try turning a blanket.",
    150,
    ["Rowers", "Poets", "Cyclists"],
    [
      Party(3, [0]),
      Party(3, [1]),
      Party(3, [2]),
      Party(3, [0, 1]),
      Party(3, [0, 2]),
      Party(3, [1, 2]),
    ],
    [
      Blanket(:rectangle, (340.0, 320.0), (580.0, 130.0), degrees: -60.0),
      Blanket(:rectangle, (560.0, 320.0), (580.0, 130.0), degrees: 60.0),
      Blanket(:rectangle, (450.0, 510.0), (580.0, 130.0)),
    ],
  )
}

fn big_huddle() -> Picnic {
  level(
    "The big huddle",
    "Nearly everyone does everything, and the blankets have corners. Don't forget the few on the edges.",
    180,
    ["Jugglers", "Dancers", "Drummers"],
    [
      Party(1, [0]),
      Party(1, [1]),
      Party(1, [2]),
      Party(1, [0, 1]),
      Party(2, [0, 2]),
      Party(2, [1, 2]),
      Party(14, [0, 1, 2]),
    ],
    [
      Blanket(:triangle, (450.0, 250.0), (700.0, 480.0)),
      Blanket(:triangle, (450.0, 390.0), (700.0, 480.0), degrees: 180.0),
      Blanket(:half_moon, (570.0, 320.0), (600.0, 380.0), degrees: 90.0),
    ],
  )
}

fn band() -> Picnic {
  level(
    "The band knows everyone",
    "A fourth club has turned up. Knitters and hikers only ever meet in the band.",
    240,
    ["Band", "Knitters", "Hikers", "Birders"],
    [
      Party(2, [0]),
      Party(2, [1]),
      Party(2, [2]),
      Party(2, [3]),
      Party(2, [0, 1]),
      Party(2, [0, 2]),
      Party(2, [0, 3]),
      Party(2, [2, 3]),
      Party(2, [0, 1, 2]),
      Party(2, [0, 2, 3]),
    ],
    [
      Blanket(:half_moon, (430.0, 210.0), (760.0, 380.0)),
      Blanket(:oval, (270.0, 370.0), (480.0, 190.0), degrees: -48.0),
      Blanket(:rectangle, (480.0, 390.0), (170.0, 420.0), degrees: -20.0),
      Blanket(:hexagon, (640.0, 420.0), (360.0, 320.0)),
    ],
  )
}

fn venns_four() -> Picnic {
  level(
    "Mr. Venn's afternoon",
    "Four clubs, and all fifteen ways to belong to them. Circles can't do it, but in 1880 John Venn found that long ovals can.",
    420,
    ["Logicians", "Climbers", "Botanists", "Cricketers"],
    [
      Party(2, [0]), Party(2, [1]), Party(2, [2]), Party(2, [3]),
      Party(1, [0, 1]), Party(1, [0, 2]), Party(1, [0, 3]), Party(1, [1, 2]), Party(1, [1, 3]),
      Party(1, [2, 3]),
      Party(1, [0, 1, 2]), Party(1, [0, 1, 3]), Party(1, [0, 2, 3]), Party(1, [1, 2, 3]),
      Party(2, [0, 1, 2, 3]),
    ],
    [
      Blanket(:oval, (315.0, 375.0), (620.0, 360.0), degrees: 40.0),
      Blanket(:oval, (450.0, 270.0), (620.0, 360.0), degrees: 40.0),
      Blanket(:oval, (450.0, 270.0), (620.0, 360.0), degrees: -40.0),
      Blanket(:oval, (585.0, 375.0), (620.0, 360.0), degrees: -40.0),
    ],
  )
}

fn five_pairs() -> Picnic {
  level(
    "Wish upon it",
    "Five clubs. Every two share a member, and nobody is in three. The stargazers say that they know a shape for this.",
    420,
    ["Stargazers", "Potters", "Runners", "Quizzers", "Anglers"],
    [
      Party(1, [0]), Party(1, [1]), Party(1, [2]), Party(1, [3]), Party(1, [4]),
      Party(1, [0, 1]), Party(1, [0, 2]), Party(1, [0, 3]), Party(1, [0, 4]), Party(1, [1, 2]),
      Party(1, [1, 3]), Party(1, [1, 4]), Party(1, [2, 3]), Party(1, [2, 4]), Party(1, [3, 4]),
    ],
    [
      Blanket(:rectangle, (450.0, 245.0), (590.0, 80.0)),
      Blanket(:rectangle, (545.0, 314.0), (590.0, 80.0), degrees: 72.0),
      Blanket(:rectangle, (509.0, 426.0), (590.0, 80.0), degrees: -36.0),
      Blanket(:rectangle, (391.0, 426.0), (590.0, 80.0), degrees: 36.0),
      Blanket(:rectangle, (355.0, 314.0), (590.0, 80.0), degrees: -72.0),
    ],
  )
}
