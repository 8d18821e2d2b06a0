// The dialog in which to choose a picnic.
import icons { Icon }
import widgets/dialog
import ./address
import ./navigation
import ./picture/paths { path_of }
import ./progress
import ./rules/choice { Choice, Level }
import ./rules/lawn
import ./rules/levels
import ./rules/picnic { Layout }
import ./rules/polygon { Polygon }
import ./rules/surprise { Seed, seed_count }
import ./stars { Stars }

pub view Picker(on.close) {
  fn pick(choice: Choice) {
    navigation.play(choice)
    on.close()
  }

  <dialog.Dialog class="picker" aria-label="Choose a picnic" on.close={on.close()}>
    <h2>"Choose a picnic"</h2>
    <div class="levels">
      for number in 1..=levels.count {
        <LevelCard level={Level(number)} on.click={pick(:level(Level(number)))}/>
      }
    </div>
    <footer>
      <button on.click={pick(:surprise(Seed(Random.below(seed_count))))}>
        <Icon name={icons.dices}/>"Surprise me"
      </button>
      <button on.click={on.close()}>"Close"</button>
    </footer>
  </dialog.Dialog>
}

// The picture gives nothing away until the level has been won.
view LevelCard(level: Level, ...button) {
  live picnic = Choice.level(level).picnic()
  live stars = progress.stars_for(level)
  live is_current = address.choice == :level(level)

  <button class="plain level" aria-current={@is_current} autofocus={@is_current} ...>
    <Thumbnail
      layout={
        if @stars > 0 and @picnic.perfect_layout is some(layout) { layout } else { @picnic.start }
      }
    />
    <b>"{level}. {@picnic.title}"</b>
    <span class="facts">
      <small>"{@picnic.club_names.size} clubs, {@picnic.guests.size} guests"</small>
      <Stars earned={@stars}/>
    </span>
  </button>
}

view Thumbnail(layout: Layout) {
  live edges = layout.map(blanket => path_of([Polygon.of(blanket.outline())]))

  <svg viewBox="0 0 {lawn.width} {lawn.height}" aria-hidden="true">
    for club, edge in @edges key club { <path class="undyed" d={edge}/> }
    for club, edge in @edges key club { <path class="dyed club-{club}" d={edge}/> }
  </svg>
}
