// The comparison that the page shows, and the ways to change it.
import ./rules/comparison { Comparison }
import ./rules/inputs { Input, Side }
import ./rules/ties

pub var pair = Comparison {}

pub live solutions = Map.of(@pair.inputs(), input => (input, ties.solve(@pair, input)))

pub fn set(input: Input, value: Int) { @pair = @pair.having(input, value) }

pub fn rename(side: Side, name: Str) { @pair.car(side).name = name }

pub fn set_plugs_in(side: Side, plugs_in: Bool) { @pair.car(side).plugs_in = plugs_in }
