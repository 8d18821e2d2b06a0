// The picnic that the page's address asks for.
import router
import ./progress
import ./rules/choice { Choice }

// This is worked out once, so that winning a level doesn't whisk it away.
var usual = Choice.level(progress.first_level_to_win())

pub live choice = Choice.read(router.fragment()) else @usual
pub live is_broken = router.fragment() != "" and Choice.read(router.fragment()) is none

pub fn go_to(wanted: Choice) { router.push("#{wanted.fragment()}") }

// Once the usual level has been won, a reload would move on to the next. So if it's being played
// again, the address has to name it.
pub fn hold_for_reload() {
  if @choice != @usual or @usual == :level(progress.first_level_to_win()) { return }
  if Choice.read(router.fragment()) is none { router.replace("#{@usual.fragment()}") }
}
