// The card that says how a round has ended, or that it could end now.
import ./game
import ./navigation
import ./rules/round { Score, clock }
import ./sheets
import ./stars { Stars }

pub view Outcome() {
  live waiting = game.survey.seating.waiting_count()
  live nobodys_count = game.survey.nobodys_count()

  <div role="status">
    match game.round.phase {
      :done(score) => <div class="outcome over-picture">
        <span class="award"><Stars earned={score.stars()}/></span>
        <p>
          <b>{headline(score.is_helped, score.is_tidy, score.is_dry)}</b>
          {remark(score, @nobodys_count, game.round.left_ms)}
          if score.is_helped { <span class="why">" A helped round earns one star."</span> }
        </p>
        <div class="row">
          <button on.click={game.start_over()}>"Play again"</button>
          if game.choice.next() is some(next) {
            <button class="primary" autofocus on.click={navigation.play(next)}>
              "Next picnic"
            </button>
          } else {
            <button class="primary" autofocus on.click={sheets.open(:picker)}>
              "More picnics"
            </button>
          }
        </div>
      </div>
      :rained_off => <div class="outcome over-picture soaked">
        <p>
          <b>"Here comes the rain!"</b>
          "{@waiting.with_noun("guest is", "guests are")} still on the path, getting wet."
        </p>
        <div class="row">
          <button on.click={game.start_over()}>"Try again"</button>
          <button class="primary" autofocus on.click={game.carry_on()}>
            "Carry on in the rain"
          </button>
        </div>
      </div>
      else => if @waiting == 0 and not game.is_dragging {
        <div class="below-lawn">
          <div class="outcome">
            <p>
              <b>"Everyone has a seat"</b>
              if @nobodys_count > 0 {
                "{@nobodys_count.with_noun("patch belongs", "patches belong")} to nobody."
                if not game.round.is_helped { " Tidy up for another star." }
              }
            </p>
            <button on.click={game.finish()}>"Start the picnic"</button>
          </div>
        </div>
      }
    }
  </div>
}

table headline(is_helped: Bool, is_tidy: Bool, is_dry: Bool) -> Str {
  true  | _     | _     => "Seated, with a helping hand"
  false | true  | true  => "A perfect picnic!"
  false | false | true  => "Seated before the rain"
  false | true  | false => "Damp, but beautifully laid out"
  false | false | false => "Soggy sandwiches all round"
}

fn remark(score: Score, nobodys_count: Int, left_ms: Int) -> Text {
  if nobodys_count > 0 {
    return "Everyone has a seat, with {nobodys_count.with_noun("patch", "patches")} wasted."
  }

  if score.is_helped or not score.is_dry { return "Everyone has a seat, and no patch is wasted." }
  "Everyone has a seat, with {clock(left_ms)} to spare."
}
