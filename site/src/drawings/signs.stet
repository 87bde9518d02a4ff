// The drawing of each sign that she can choose.
import ../rules/questions { Sign }
import ./ink {
  Drawing, arc, arrow, both_ends, coating, core, disc, draw, electrodes, fiber, joined_glass,
  left_edge, left_end, right_edge, right_end, specks, splice,
}

pub fn drawing(sign: Sign) -> Drawing {
  match sign {
    :bubble => splice(swell: 3) + bubble()
    :waist =>
      splice(swell: -12) + draw(:mark, "M100 20v20m-5 -6l5 6l5 -6M100 100v-20m-5 6l5 -6l5 6")
    :bulge => splice(swell: 14) + draw(:mark, "M82 22q18 -14 36 0M82 98q18 14 36 0")
    :dark_line => splice() + draw(:blot, "M99 39h2q3 21 0 42h-2q-3 -21 0 -42z")
    :offset_cores => offset_cores()
    :flawless => splice()

    :square_ends => both_ends()
    :slanted_end => slanted_end() + right_end()
    :chipped_end => chipped_end() + right_end()
    :specked_ends => both_ends() + specks([(58, 35), (76, 72), (91, 48), (109, 73), (136, 84)])

    :like_cores => splice() + draw(:guide, "M100 22V98")
    :unlike_cores => unlike_cores()

    :like_jackets => jacket(18, printed_two) + jacket(68, printed_two)
    :unlike_jackets => jacket(18, printed_two) + jacket(68, printed_seven)

    :steady_arc => fusing(arc(36))
    :wandering_arc => fusing([]) + draw(:mark, "M100 18l22 9l-26 9l9 14l-10 14l10 16l-28 12l23 10")
    :flaring_arc => fusing(arc(36)) + sparks()

    :sharp_tips => electrodes(14)
    :crusted_tips => crusted_tips()

    :slack_loop => tray_and_splicer() + draw(:mark, "M36 72C70 72 70 106 96 106S112 48 146 48")
    :pulled_straight => tray_and_splicer() + draw(:mark, "M36 48H146") + arrow(116, 82, 34)

    :scrap_good => offcuts() + tick()
    :scrap_bad => offcuts() + cross()

    :cleaves_square => three_cleaves("v20")
    :cleaves_slanted => three_cleaves("l14 20")
    :cleaves_chipped => three_cleaves("v8l-9 2l-2 5l-9 5")

    :sits_level => both_ends() + level_lines()
    :rides_high => left_end() + fiber(right_edge, 112, y: 45) + level_lines()

    :no_marks => nudged_fiber()
    :marks_move => nudged_fiber() + moved_speck(50, 47) + moved_speck(70, 73)
    :marks_stay => nudged_fiber() + ringed_speck(70, 73) + ringed_speck(166, 26)

    :melts_evenly => rounded_left() + fiber(right_edge, 132, face: "c-22 0 -22 44 0 44")
    :melts_far => balled_left() + fiber(right_edge, 184, face: "a26 26 0 1 0 0 44")
    :melts_barely => barely_melted()
    :melts_lopsided => balled_left() + right_end()

    :glows => leak() + lit_tail()
    :no_glow => lit_tail()

    :within_limit => otdr_trace(10)
    :over_limit => otdr_trace(46)

    :strips_clean => stripped_tail()
    :strips_flecked =>
      stripped_tail() + specks([(78, 48), (96, 70), (110, 53), (134, 47), (148, 71)])
    :snaps => snapped_tail()

    :core_stays => half_turn(0)
    :core_swaps => half_turn(13)

    :retry_good => splice() + tick()
    :retry_bad => splice() + cross()
  }
}

fn bubble() -> Drawing {
  disc(:glass, 100, 60, 14) + disc(:mark, 100, 60, 14) + draw(:line, "M92 58a8 8 0 0 1 7 -6")
}

fn offset_cores() -> Drawing {
  draw(:glass, "M-4 32H97l6 12H204V88H103l-6 -12H-4")
    + core(left_edge, 100, y: 54)
    + core(right_edge, 100, y: 66)
    + disc(:mark, 100, 60, 14)
}

fn slanted_end() -> Drawing {
  draw(:glass, "M-4 38H76l18 44H-4") + core(left_edge, 84) + draw(:mark, "M76 38l18 44")
}

fn chipped_end() -> Drawing {
  left_end(face: "h11l-11 8v20l-9 3l-3 7l-10 6")
    + draw(:mark, "M88 38h11l-11 8m0 20l-9 3l-3 7l-10 6")
}

fn unlike_cores() -> Drawing {
  joined_glass()
    + core(left_edge, 100)
    + core(right_edge, 100, width: 18)
    + draw(:guide, "M100 22V98")
}

const printed_two = "m0 4c1 -6 11 -5 11 1c0 4 -8 8 -11 13h11"
const printed_seven = "h11l-7 18"

// A cable that's printed with "G.65" and one more digit, whose path starts at its top left corner.
fn jacket(y: Int, last_digit: Str) -> Drawing {
  top = y + 8
  draw(:metal, "M-4 {y}H204v34H-4")
    + draw(:line, "M73 {top + 3}a8 9 0 1 0 2 7h-6m13 7v1")
    + draw(:line, "M99 {top}q-9 2 -9 12a5.5 5.5 0 1 0 0 -1")
    + draw(:line, "M118 {top}h-9l-1 8c13 -5 15 13 -1 9")
    + draw(:mark, "M126 {top}{last_digit}")
}

fn fusing(glow: Drawing) -> Drawing { glow + electrodes(42) + both_ends() }

fn sparks() -> Drawing {
  draw(:mark, "M78 31l-9 -12M68 33l-15 -7M86 29l-2 -11M122 89l9 12M132 87l15 7M114 91l2 11")
    + specks([(86, 39), (114, 81)])
}

fn crusted_tips() -> Drawing {
  draw(:metal, "M89 -4V22l4 11q7 6 14 0l4 -11V-4M89 124V98l4 -11q7 -6 14 0l4 11V124")
    + specks([(93, 33), (101, 38), (108, 29), (92, 89), (99, 82), (107, 87)])
}

fn tray_and_splicer() -> Drawing {
  draw(:glass, "M18 34h36a8 8 0 0 1 8 8v36a8 8 0 0 1 -8 8h-36a8 8 0 0 1 -8 -8v-36a8 8 0 0 1 8 -8z")
    + disc(:line, 36, 60, 18)
    + disc(:mark, 36, 60, 12)
    + draw(:metal, "M146 54V42h36v12M138 54h52v34h-52z")
    + draw(:glass, "M148 62h32v18h-32z")
    + draw(:line, "M153 71h9m4 0h9")
}

// Two short pieces with ragged outer ends, spliced in the middle.
fn offcuts() -> Drawing {
  draw(:glass, "M26 44H174l5 9l-6 7l5 8l-4 8H26l-5 -9l6 -7l-5 -8z")
    + core(29, 171)
    + draw(:guide, "M100 44V92")
}

fn tick() -> Drawing { draw(:good, "M90 19l7 8l14 -16") }

fn cross() -> Drawing { draw(:mark, "M92 11l16 16m0 -16l-16 16") }

// The middle cleave is always square, since even a bad cleaver gets some right.
fn three_cleaves(face: Str) -> Drawing { cleave(18, face) + cleave(50, "v20") + cleave(82, face) }

fn cleave(y: Int, face: Str) -> Drawing {
  draw(:glass, "M-4 {y}H130{face}H-4") + draw(:mark, "M130 {y}{face}")
}

fn level_lines() -> Drawing { draw(:guide, "M88 38H200M88 82H200") }

// The dashed line is where the fiber ended before it was nudged.
fn nudged_fiber() -> Drawing {
  fiber(left_edge, 140) + draw(:guide, "M106 30V90") + arrow(106, 140, 100, pen: :line)
}

fn moved_speck(x: Int, y: Int) -> Drawing {
  disc(:guide, x - 14, y, 4) + arrow(x - 6, x + 12, y) + specks([(x + 20, y)])
}

fn ringed_speck(x: Int, y: Int) -> Drawing { specks([(x, y)]) + disc(:mark, x, y, 11) }

fn rounded_left() -> Drawing { fiber(left_edge, 68, face: "c22 0 22 44 0 44") }

fn balled_left() -> Drawing { fiber(left_edge, 16, face: "a26 26 0 1 1 0 44") }

fn barely_melted() -> Drawing {
  fiber(left_edge, 91, face: "q4 0 4 4v36q0 4 -4 4")
    + fiber(right_edge, 109, face: "q-4 0 -4 4v36q0 4 4 4")
}

// A fault locator, shining into a slack tail.
fn lit_tail() -> Drawing {
  draw(:coating, "M56 46C92 46 92 72 128 72S170 52 204 52v8C172 60 166 80 128 80S90 54 56 54z")
    + draw(:metal, "M6 38h42v24h-42zM48 44h10v12h-10z")
    + disc(:mark, 20, 50, 4)
    + arrow(62, 88, 32, pen: :line)
}

fn leak() -> Drawing {
  disc(:glow, 128, 76, 16)
    + draw(:mark, "M128 54v-12M113 59l-8 -9M143 59l8 -9M128 98v12M113 93l-8 9M143 93l8 9")
}

// An OTDR's screen, where the trace steps down at the splice. The dashed line is the job's limit.
fn otdr_trace(step: Int) -> Drawing {
  draw(:glass, "M14 10H186V110H14z")
    + draw(:guide, "M76 58L186 69")
    + draw(:line, "M20 26L100 34m0 {step}l80 8")
    + draw(:mark, "M100 34v{step}")
}

fn stripped_tail() -> Drawing { draw(:glass, "M50 49H176v22H50") + coating(52) }

fn snapped_tail() -> Drawing {
  draw(:glass, "M50 49H98l-6 8l7 5l-5 9H50M116 55l62 22l-7 21l-66 -23l8 -7l-5 -7z")
    + coating(52)
    + draw(:mark, "M106 42v-14M96 40l-7 -11M116 44l9 -10")
}

// The fiber from its end, before and after it's rolled, with its core `off_center` by so much.
fn half_turn(off_center: Int) -> Drawing {
  disc(:glass, 50, 64, 30)
    + disc(:glass, 150, 64, 30)
    + draw(:guide, "M10 64H190")
    + disc(:core, 50, 64 - off_center, 6)
    + disc(:core, 150, 64 + off_center, 6)
    + draw(:mark, "M78 30q22 -18 44 0m-2 -8l2 8l-8 0")
}
