// The blankets. Each is drawn from the same outline that seats are tested against.
import ../rules/blanket { Blanket }
import ../rules/clubs { Clubs }
import ../rules/outline { Outline }
import ../rules/polygon { Polygon }
import ../rules/regions { Region }
import ./paths { pair, path_of }

// Four or five dyes would add up to mud.
pub fn is_bleached(clubs: Clubs) -> Bool { clubs.list().size >= 4 }

// The dyes are laid over one undyed layer, so that an overlap shows the colors of all its blankets,
// and no blanket hides another.
pub view Blankets(layout: List<Blanket>, outlines: List<Outline>, regions: List<Region>) {
  live edges = outlines.map(outline => path_of([Polygon.of(outline)]))

  <g aria-hidden="true">
    for club, edge in @edges key club { <path class="shadow" d={edge}/> }
    for club, edge in @edges key club { <path class="undyed" d={edge}/> }
    for club, edge in @edges key club {
      blanket = layout.get(club) else continue
      <g class="club-{club}">
        <pattern
          id="weave-{club}"
          width="36"
          height="36"
          patternUnits="userSpaceOnUse"
          patternTransform="translate({pair(blanket.center)}) rotate({blanket.degrees})"
        >
          <Weave club={club}/>
        </pattern>
        <path class="dye" d={edge} fill="url(#weave-{club})"/>
      </g>
    }
    for region in regions key region.clubs {
      if not is_bleached(region.clubs) { continue }
      <path
        class="bleach"
        class.deepest={region.clubs.list().size == 5}
        d={path_of(region.pieces)}
      />
    }
    for club, edge in @edges key club {
      <g class="club-{club}">
        <path class="hem" d={edge}/>
        <path class="stitches" d={edge}/>
      </g>
    }
  </g>
}

// The outlines that Peek shows, to lay the blankets by.
pub view Ghosts(layout: List<Blanket>) {
  <g class="ghosts" aria-hidden="true">
    for club, blanket in layout key club {
      edge = path_of([Polygon.of(blanket.outline())])
      <path class="halo" d={edge}/>
      <path class="ghost-hem club-{club}" d={edge}/>
    }
  </g>
}

// Each club has a weave as well as a color, for those who can't tell the colors apart.
view Weave(club: Int) {
  <rect class="wash" width="36" height="36"/>
  <g class="thread">
    match club {
      0 => {
        <rect width="18" height="36"/>
        <rect width="36" height="18"/>
      }
      1 => <path d="M0 0h36v9H0zM0 18h36v9H0z"/>
      2 => {
        <circle class="bold" cx="9" cy="9" r="5.5"/>
        <circle class="bold" cx="27" cy="27" r="5.5"/>
      }
      3 => <path d="M0 12L18 0l18 12v12L18 12 0 24z"/>
      else => <path d="M18 2l16 16-16 16L2 18z"/>
    }
  </g>
}
