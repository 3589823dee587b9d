// The plan that's being worked on, and what's picked in it.
import ./rules/samples
import ./rules/show { Show }

var turn_id = 1

pub live plan = samples.tea_shop()
pub live show = Show.of(@plan)
pub live turn = @plan.turns.find_where(it => it.id == @turn_id) else 0
pub live cue = @show.cues[@turn]

pub fn go_to_turn(id: Int) { @turn_id = id }
