// The frame round the selected blanket, with the handles that stretch and turn it.
import ../rules/blanket { Blanket }
import ../rules/grip
import ./paths { pair }

pub view Frame(blanket: Blanket) {
  <rect
    class="bounds"
    transform="translate({pair(blanket.center)}) rotate({blanket.degrees})"
    x={-blanket.width / 2.0}
    y={-blanket.height / 2.0}
    width={blanket.width}
    height={blanket.height}
  />
}

pub view Handles(blanket: Blanket, club: Int) {
  <g class="club-{club}" stroke-width={grip.rim_width} aria-hidden="true">
    for i, handle in grip.handles(blanket) key i {
      <g transform="translate({pair(handle.at)})">
        if handle.grip is :stretch(side) {
          <circle
            class="stretcher cursor-{cursor_for(side.degrees() + blanket.degrees)}"
            r={grip.dot_radius}
          />
        } else {
          <g class="knob">
            <circle r={grip.knob_radius}/>
            <path d="M7 1a7 7 0 1 1-2.5-6.4M6-9v5h-5"/>
          </g>
        }
      </g>
    }
  </g>
}

// Which of the four resizing cursors points most nearly this way.
fn cursor_for(degrees: F64) -> Int { (degrees / 45.0).round().to_int_clamped().floor_mod(4) }
