// A puzzle in which the player overlaps picnic blankets, so that each guest can sit on just the
// blankets of their own clubs.
import icons { Icon }
import site
import widgets/toasts
import widgets/tooltips
import ./address
import ./board { Board }
import ./clash { Clash }
import ./copier { BrowserCopier, Copier }
import ./editor { Editor }
import ./finder
import ./game
import ./helping { LayOneQuestion }
import ./instructions { Instructions }
import ./keys
import ./ledger { Ledger }
import ./navigation
import ./outcome { Outcome }
import ./picker { Picker }
import ./picture/scenery
import ./rain  // Nothing calls this, and importing it starts its task.
import ./rules/lawn
import ./shape_picker { ShapePicker }
import ./share { ShareButton }
import ./sheets
import ./stars { Goals }
import ./steady
import ./stopwatch { BrowserStopwatch, Stopwatch }
import ./toolbar { Toolbar }

const config = site.Config { base: "./" }

with Stopwatch = BrowserStopwatch {}, Copier = BrowserCopier {}

view Page() {
  <main
    style.--picture-width={lawn.width}
    style.--picture-height={scenery.height}
    style.--path-height={scenery.path_height}
    class.held={steady.hold is not none}
    style.--page-height={steady.hold?.page_height}
    style.--play-left={steady.hold?.play.x}
    style.--play-top={steady.hold?.play.y}
    style.--play-width={steady.hold?.play.width}
    style.--play-height={steady.hold?.play.height}
    on.keydown={keys.press(event)}
  >
    <header>
      <h1>"Blankets at the Picnic"</h1>
      <nav>
        <button class="small" on.click={sheets.open(:picker)}>
          <Icon name={icons.layout_grid}/>"Picnics"
        </button>
        <button class="small" on.click={sheets.open(:editor)}>
          <Icon name={icons.pencil}/>"Your own clubs"
        </button>
        <button class="small" on.click={sheets.open(:instructions)}>
          <Icon name={icons.circle_help}/>"Help"
        </button>
      </nav>
      if address.is_broken {
        <p class="alert warning" role="alert">
          "That link doesn't lead to a picnic, so here's another."
        </p>
      }
      if navigation.is_link_spoiled {
        <p class="alert warning" role="alert">"The blankets in that link couldn't be used."</p>
      }
      <h2>
        if game.choice is :level(number) { "{number}. " } {game.picnic.title}
      </h2>
      <p class="story">{game.picnic.story}</p>
      if game.choice is :own(_) {
        <p class="finding" role="status">
          if finder.answer is some(answer) { {answer.in_words()} } else { "Looking for a layout…" }
        </p>
      }
    </header>
    <section class="play" aria-label="The picnic">
      <Toolbar/>
      <div class="stage">
        <div class="frame"><Board/></div>
        <Outcome/>
      </div>
    </section>
    <section class="notes" aria-label="Notes">
      if game.choice is not :level(_) {
        <div class="row">
          if game.picnic.may_change_shapes { <ShapePicker/> }
          <ShareButton key={game.choice.fragment()}/>
        </div>
      }
      <Goals/>
      <Ledger/>
    </section>
    match sheets.current {
      some(:instructions) => <Instructions on.close={sheets.close()}/>
      some(:picker) => <Picker on.close={sheets.close()}/>
      some(:editor) => <Editor on.close={sheets.close()}/>
      some(:lay_one) => <LayOneQuestion/>
      some(:clash(proposal)) => <Clash key={proposal.source} proposal={proposal}/>
      none => {}
    }
    <toasts.ToastList/>
    <tooltips.Tooltips/>
  </main>
}
