// Marks on the regions that are crowded, or that belong to nobody.
import ../rules/clubs { Clubs }
import ../rules/survey { Patch, Survey }
import ../rules/vector { Vector }
import ./cloth { is_bleached }
import ./paths { pair, path_of }
import ./people { crowd_of }

// The hatching goes under the guests.
pub view Hatching(survey: Survey, spotlight: Clubs?) {
  <g aria-hidden="true">
    <pattern
      id="crowded"
      width="9"
      height="9"
      patternUnits="userSpaceOnUse"
      patternTransform="rotate(45)"
    >
      <rect width="9" height="9" fill="#ffe9c2" opacity="0.75"/>
      <rect width="3.5" height="9" fill="#e8590c"/>
    </pattern>
    <pattern
      id="nobodys"
      width="9"
      height="9"
      patternUnits="userSpaceOnUse"
      patternTransform="rotate(45)"
    >
      <rect width="9" height="9" fill="#4a4654" opacity="0.45"/>
      <path d="M0 4.5h9M4.5 0v9" stroke="#353140" opacity="0.6"/>
    </pattern>
    for patch in survey.patches key patch.clubs {
      region = survey.region_of(patch.clubs) else continue
      match patch.verdict {
        :crowded => <path class="crowded" d={path_of(region.pieces)} fill="url(#crowded)"/>
        :nobodys => <path class="nobodys" class.faint={is_bleached(patch.clubs)} d={path_of(region.pieces)} fill="url(#nobodys)"/>
        else => {}
      }
      if spotlight == patch.clubs { <path class="spotlight" d={path_of(region.pieces)}/> }
    }
  </g>
}

// A pin goes over the guests, and shows up even a region that's too thin to see.
pub view Pins(survey: Survey) {
  <g aria-hidden="true">
    for patch in survey.patches key patch.clubs {
      if patch.verdict is not (:crowded | :nobodys) { continue }
      spot = pin_spot(survey, patch) else continue
      <g transform="translate({pair(spot)})">
        <g class="pin pin-{patch.verdict.name}">
          <circle r="13"/>
          <text y="5">
            if patch.verdict == :nobodys { "?" } else { "+{patch.invited - patch.seated}" }
          </text>
        </g>
      </g>
    }
  </g>
}

fn pin_spot(survey: Survey, patch: Patch) -> Vector? {
  (try survey.region_of(patch.clubs)).open_spot(survey.seating.blankets, crowd_of(survey.seating))
}
