// The picnic that's being played. Other files read it, and change it only through the functions
// here.
import ./rules/levels

pub var picnic = levels.all[0]
pub live layout = @picnic.start
pub live survey = @picnic.survey(@layout)
