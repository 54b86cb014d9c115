// Remembers what each set of tankers would supply. Planning is nearly all the work of choosing whom
// to call, and many groups share their early stages.

import ./goals { Supply }
import ./stages { Group, Muster }

pub type Supplies {
  pub readonly muster: read Muster,
  // By the numbers of the tankers that are there.
  known: Map<List<Size>, Supply>,
}
  claim every there, supply in @known { @muster.is_true_supply(there, supply) }

pub fn Supplies.new(muster: Muster) -> Supplies { Supplies { muster, known: Map() } }

// The supply of a fresh plan for those that are there by this second, if this group is called.
pub fn Supplies.at(edit self, group: Group, at: Int) -> Supply {
  claim identical(@muster, old @muster)
  claim @muster.is_true_supply(@muster.there_by(group, at), result)

  there = @muster.there_by(group, at)
  if @known.get(there) is some(known) { return known }

  supply = @muster.fresh_supply(there)
  @known[there] = supply
  supply
}
