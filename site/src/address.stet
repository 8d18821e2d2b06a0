// The picnic that the page's address asks for.
import router
import ./progress
import ./rules/choice { Choice }
import ./rules/link { Link }

// This is worked out once, so that winning a level doesn't whisk it away.
var usual = Choice.level(progress.first_level_to_win())

live named = Link.read(router.fragment())

pub live link = @named else Link { choice: @usual, blankets: none }
pub live choice = @link.choice
pub live is_broken = router.fragment() != "" and @named is none

pub fn go_to(wanted: Choice) { router.push("#{wanted.fragment()}") }

pub fn drop_blankets() { router.replace("#{@choice.fragment()}") }

// Once the usual level has been won, a reload would move on to the next. So if it's being played
// again, the address has to name it.
pub fn hold_for_reload() {
  if @choice != @usual or @usual == :level(progress.first_level_to_win()) { return }
  if @named is none { router.replace("#{@usual.fragment()}") }
}
