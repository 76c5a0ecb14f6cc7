// Which pass is on show.
import ./conditions { Pass }

pub var pass: Pass = 1

pub fn jump_to(target: Pass) { @pass = target }
