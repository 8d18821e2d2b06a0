// Stars, and the three ways to earn one.
import icons { Icon }
import ./game

pub view Stars(earned: Int) {
  <span class="stars" role="img" aria-label="{earned} of 3 stars">
    for i in 0..3 { <Star is_lit={i < earned}/> }
  </span>
}

view Star(is_lit: Bool) {
  <span class="star" class.lit={is_lit}><Icon name={icons.star}/></span>
}

// The stars that the picnic would earn if it started now, which is none until everyone is seated.
// Help puts all but the first out of reach.
pub view Goals() {
  live is_seated = game.survey.is_everyone_seated()
  live is_dry = match game.round.phase {
    :done(score) => score.is_dry
    else => not game.round.is_raining()
  }

  <ul class="goals" aria-label="Goals">
    <Goal is_met={@is_seated} words="Seat everyone"/>
    <Goal is_met={game.survey.is_perfect()} is_lost={game.round.is_helped} words="Waste no patch"/>
    <Goal is_met={@is_seated and @is_dry} is_lost={game.round.is_helped} words="Beat the rain"/>
  </ul>
  if game.round.is_helped {
    <p class="helped">"You've had help, so this round earns one star."</p>
  }
}

view Goal(is_met: Bool, words: Str, is_lost: Bool = false) {
  live is_earned = is_met and not is_lost

  <li class.met={@is_earned} class.lost={is_lost}>
    <Star is_lit={@is_earned}/>
    {words}
    if @is_earned { <span class="sr-only">" (met)"</span> }
    if is_lost { <span class="sr-only">" (no star after help)"</span> }
  </li>
}
