// The figure on each page of the manual. It shows the cause, where a sign's drawing shows an
// effect.
import ../rules/faults { Fault }
import ../rules/pages { ManualPage }
import ./ink { Drawing, arc, arrow, both_ends, coating, disc, draw, electrodes, specks, splice }
import ./signs

pub fn figure(page: ManualPage) -> Drawing {
  match page {
    :cause(fault) => fault_figure(fault)
    :several_fit =>
      end_face(46, 22) + end_face(100, 22) + end_face(154, 22) + queries([46, 100, 154])
    :nothing_fits => splice() + queries([100])
  }
}

fn fault_figure(fault: Fault) -> Drawing {
  match fault {
    :poor_cleave => signs.drawing(:slanted_end)
      + draw(:guide, "M76 16V108M94 82l10 25")
      + draw(:mark, "M76 101q13 0 24 -5")
    :dull_blade => dull_blade()
    :dirty_ends => end_face(100, 46) + specks([(78, 38), (106, 62), (122, 84), (72, 74), (126, 42)])
    :taut_tail => splice(swell: -12) + arrow(76, 36, 22) + arrow(124, 164, 22)
    :dirty_grooves => dirty_groove()
    :dirty_lens => dirty_lens()
    :worn_electrodes => signs.drawing(:crusted_tips) + draw(:mark, "M102 42l14 8l-28 10l20 9l-8 9")
    :hot_arc => arc(76) + electrodes(42) + signs.drawing(:melts_far)
    :cold_arc => arc(8) + electrodes(42) + both_ends()
    :overfeed => splice(swell: 14) + arrow(26, 66, 22) + arrow(174, 134, 22)
    :clinging_coating => signs.drawing(:strips_clean)
      + draw(:coating, "M56 45H128l-12 8l9 5l-26 5l14 6l-6 6H56")
      + coating(52)
    :cracked_glass => splice()
      + draw(:mark, "M96 38l6 9l-8 7l9 9l-4 10M102 47l10 4M96 28v-12M85 30l-8 -9M107 30l8 -9")
    :off_center_core => disc(:glass, 100, 60, 46)
      + draw(:guide, "M44 60H156M100 6V114")
      + disc(:core, 113, 47, 6)
      + disc(:mark, 113, 47, 12)
    :mismatch => end_face(54, 38) + end_face(146, 38) + disc(:core, 146, 60, 15)
  }
}

fn end_face(x: Int, radius: Int) -> Drawing { disc(:glass, x, 60, radius) + disc(:core, x, 60, 6) }

fn queries(places: [Int]) -> Drawing {
  places.flat_map(x => draw(:mark, "M{x - 6} 13a6 6 0 1 1 9 5q-3 2 -3 5m0 6v1"))
}

fn dull_blade() -> Drawing {
  disc(:metal, 100, 82, 50)
    + disc(:line, 100, 82, 41)
    + disc(:glass, 100, 82, 9)
    + draw(:glass, "M-4 16H204v12H-4")
    + draw(:mark, "M84 35l5 3l4 -6l5 6l5 -6l5 6l4 -5l4 2")
}

// The groove from its end. The dashed circle is where the fiber ought to lie.
fn dirty_groove() -> Drawing {
  draw(:metal, "M14 56H52l48 48l48 -48H186V114H14z")
    + disc(:glass, 110, 54, 28)
    + disc(:core, 110, 54, 4)
    + disc(:guide, 100, 64, 28)
    + disc(:blot, 85, 79, 6)
}

fn dirty_lens() -> Drawing {
  disc(:metal, 100, 60, 50)
    + disc(:glass, 100, 60, 38)
    + draw(:line, "M72 52a30 30 0 0 1 20 -20")
    + draw(:mark, "M92 78q14 -2 24 -18M98 84q14 -3 23 -17M89 71q11 -2 19 -14")
    + specks([(114, 42), (78, 68)])
}
