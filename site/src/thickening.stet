part of staircase

// What has to hold of thick dashes.

// How thick README.md says that a staircase's dashes print.
pub spec fn Staircase.due_thickness(self, head: Head) -> Int {
  shares_a_step = any row in 0..head.rows.size {
    (@rows == :every_row or @rows == :only(row)) and head.rows[row].nozzles > @steps
  }

  if shares_a_step { min(@thickness, @steps * head.pitch - 1) } else { @thickness }
}

// A thick dash has the nozzle, the left edge, the length and the top line that it has at
// Thickness 1.
pub proof fn dashes_thicken_downward(stairs: Staircase, head: Head, area: Area, dash: Mark) {
  require stairs.marks(head, area).has(dash) and dash.kind == :dash
  claim Staircase { ..stairs, thickness: 1 }.marks(head, area).has(Mark { ..dash, thickness: 1 })
}

// Nobody gets fainter dashes than they asked for, unless one more line would make two of them
// touch.
pub proof fn dashes_are_thinned_only_to_stay_apart(stairs: Staircase, head: Head, area: Area) {
  require stairs.dash_thickness(head) != stairs.thickness
  claim stairs.dash_thickness(head) < stairs.thickness
  claim any row in 0..head.rows.size {
    (upper, lower) = (Nozzle { row, index: 0 }, Nozzle { row, index: stairs.steps })
    stairs.is_for(head, lower) and {
      (first, second) = (stairs.dash(head, area, upper), stairs.dash(head, area, lower))
      first.x == second.x and first.bottom() + 1 == second.y
    }
  }
}
