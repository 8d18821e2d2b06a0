// Marks on the regions that are crowded, or that belong to nobody.
import ../rules/clubs { Clubs }
import ../rules/grip { Handle }
import ../rules/survey { Patch, Survey }
import ../rules/vector { Vector }
import ./cloth { is_bleached }
import ./paths { pair, path_of }
import ./people { crowd_of }

// The hatching goes under the guests.
pub view Hatching(survey: Survey, spotlight: Clubs?) {
  <g aria-hidden="true">
    <pattern
      id="crowded"
      width="9"
      height="9"
      patternUnits="userSpaceOnUse"
      patternTransform="rotate(45)"
    >
      <rect width="9" height="9" fill="#ffe9c2" opacity="0.75"/>
      <rect width="3.5" height="9" fill="#e8590c"/>
    </pattern>
    <pattern
      id="nobodys"
      width="9"
      height="9"
      patternUnits="userSpaceOnUse"
      patternTransform="rotate(45)"
    >
      <rect width="9" height="9" fill="#4a4654" opacity="0.45"/>
      <path d="M0 4.5h9M4.5 0v9" stroke="#353140" opacity="0.6"/>
    </pattern>
    for patch in survey.patches key patch.clubs {
      region = survey.region_of(patch.clubs) else continue
      match patch.verdict {
        :crowded => <path class="crowded" d={path_of(region.pieces)} fill="url(#crowded)"/>
        :nobodys => <path
          class="nobodys"
          class.faint={is_bleached(patch.clubs)}
          d={path_of(region.pieces)}
          fill="url(#nobodys)"
        />
        else => {}
      }
      if spotlight == patch.clubs { <path class="spotlight" d={path_of(region.pieces)}/> }
    }
  </g>
}

pub const pin_radius = 13.0

pub data Pin { patch: Patch, at: Vector }

// Each region that's crowded or nobody's has a pin, which shows up even one that's too thin to see.
pub fn pins_for(survey: Survey, handles: [Handle], zoom: F64) -> List<Pin> {
  crowd = crowd_of(survey.seating)
  survey.patches.filter(patch => patch.verdict is :crowded | :nobodys).filter_map(patch => {
    region = try survey.region_of(patch.clubs)
    at = region.open_spot(survey.seating.blankets, crowd, spot => depth_under(handles, spot, zoom))
    Pin { patch, at }
  })
}

// How far a pin here would reach under a handle, since those are drawn on top of it.
fn depth_under(handles: [Handle], spot: Vector, zoom: F64) -> F64 {
  var deepest = 0.0
  for handle in handles {
    deepest = max(deepest, pin_radius * zoom + handle.extent(zoom) - (handle.at - spot).length())
  }

  deepest
}

// The pins go over the guests.
pub view Pins(pins: List<Pin>) {
  <g aria-hidden="true">
    for pin in pins key pin.patch.clubs {
      patch = pin.patch
      <g transform="translate({pair(pin.at)})">
        <g class="pin pin-{patch.verdict.name}">
          <circle r={pin_radius}/>
          <text y="5">
            if patch.verdict == :nobodys { "?" } else { "+{patch.invited - patch.seated}" }
          </text>
        </g>
      </g>
    }
  </g>
}
