// What it means for one line of stitches to hold a section of several sheets, and why it does. This
// holds only claims and proofs.
import ./judging { can_be_bound, scripted_stack }
import ./opening { open_sheet_is_sewn, sews_every_leaf }
import ./paging { center_of }
import ./script { Script }
import ./sections { is_tucked_into, sheets_nest_or_follow }

// Stitches through the center of a section's innermost sheet hold every leaf of that section.
pub spec fn is_sewn_together(script: Script) -> Bool {
  every inner in 0..script.sheets.size {
    every index in 0..script.sheets.size { is_sewn_with(script, index, inner) }
  }
}

pub spec fn is_sewn_with(script: Script, index: Int, inner: Int) -> Bool {
  require 0 <= index < script.sheets.size, 0 <= inner < script.sheets.size

  pagings = script.sheets.map(each => each.paging)
  plan = script.sheets[index]
  is_innermost = pagings[inner].is_inside and pagings[inner].pages_inside == 0
  if is_innermost and (index == inner or is_tucked_into(pagings, inner, index)) {
    sews_every_leaf(
      scripted_stack(script.sequences, plan),
      plan.binding,
      plan.paging,
      center_of(pagings[inner]),
    )
  } else {
    true
  }
}

pub proof fn stitches_hold_every_leaf(script: Script) {
  require every plan in script.sheets { can_be_bound(script.sequences, plan) }
  require every plan in script.sheets {
    scripted_stack(script.sequences, plan).size == plan.paging.leaf_count
  }

  claim is_sewn_together(script)

  prove every inner in 0..script.sheets.size {
    every index in 0..script.sheets.size { is_sewn_with(script, index, inner) }
  } by {
    stitches_hold_sheet(script, index, inner)
  }
}

pub proof fn stitches_hold_sheet(script: Script, index: Int, inner: Int) {
  require 0 <= index < script.sheets.size, 0 <= inner < script.sheets.size
  require can_be_bound(script.sequences, script.sheets[index])
  require scripted_stack(script.sequences, script.sheets[index]).size
    == script.sheets[index].paging.leaf_count
  claim is_sewn_with(script, index, inner)

  pagings = script.sheets.map(each => each.paging)
  plan = script.sheets[index]
  if pagings[inner].is_inside
      and pagings[inner].pages_inside == 0
      and (index == inner or is_tucked_into(pagings, inner, index)) {
    if index != inner { sheets_nest_or_follow(pagings, index, inner) }
    open_sheet_is_sewn(
      scripted_stack(script.sequences, plan),
      plan.binding,
      plan.paging,
      center_of(pagings[inner]),
    )
  }
}
