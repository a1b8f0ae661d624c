// Repeating the selection's pattern over more days or trains, in one step or in several.
import extra/data_table/cells { Block }
import ../rules/pattern
import ../rules/plan { Plan }
import ../store
import ./cursor

// `source` is the pattern that was repeated, and the rest is what that left.
data Repeat { source: Block, selected: Block, plan: Plan }

var last_repeat: Repeat? = none

// A selection that a repeat has left may end partway through its pattern, so that's remembered.
live is_repeat_current = @last_repeat?.selected == cursor.block and @last_repeat?.plan == store.plan
live source = if @is_repeat_current { @last_repeat?.source } else { cursor.block }

// Otherwise selecting the same days afresh, or a Redo, would bring the pattern back.
task forget_pattern_at_change {
  restart on @is_repeat_current

  if not @is_repeat_current { @last_repeat = none }
}

// The plan, with the selection's pattern repeated over a block round it.
pub fn repeated_over(target: Block) -> Plan {
  var plan = copy store.plan
  if @source is some(source) { pattern.repeat(edit plan, source, target) }
  plan
}

pub fn repeat_over(target: Block) {
  done = Repeat { source: @source else return, selected: target, plan: repeated_over(target) }
  store.replace_plan(done.plan)
  cursor.select(target)
  @last_repeat = done
}

pub fn repeat_to_end() {
  repeat_over(Block { ..cursor.block else return, right: store.plan.days() - 1 })
}
