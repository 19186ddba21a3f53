// These tests break each rule in `State.rules` on purpose. The routes never do, so nothing else
// would notice if a rule were weakened or removed.
import ./access { retoucher_role }

// Returns the name of the rule that refuses this edit, if any does.
fn broken_rule(before: State, role: Int, make_edit: fn(edit State)) -> Text? {
  var after = copy before, tx = saved_state.fake_tx("someone", Moment.epoch(), role)
  make_edit(edit after)
  saved_state.run_rules(before, after, edit tx)
  tx.broken_rule.map(failure => "{failure.text()}")
}

test "only an art director changes the shapes" {
  expect broken_rule(State {}, director_role, state => state.remove_shape("tall")) is none
  expect broken_rule(State {}, retoucher_role, state => state.remove_shape("tall"))
    == "only an art director changes the shapes"
}
