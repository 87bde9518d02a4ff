// What the key can ask, what each question costs, and which faults each answer leaves standing.
import json { Json }
import ./faults { Fault }

// From the cheapest to the dearest. Only the last uses up good fiber.
pub type Cost = look | scrap | light | good_fiber

claim Int(Cost.look) < Int(Cost.scrap) < Int(Cost.light) < Int(Cost.good_fiber)

// The looks are asked in this order, which reads the screen before the machine is switched off.
// So are the tests with light.
pub table Question | cost: Cost {
  joint            | :look
  ends             | :look
  cores            | :look
  jackets          | :look
  arc              | :look
  slack            | :look
  electrodes       | :look
  scrap_splice     | :scrap
  scrap_cleaves    | :scrap
  seating          | :scrap
  marks            | :scrap
  arc_test         | :scrap
  locator          | :light
  otdr             | :light
  restrip          | :good_fiber
  roll             | :good_fiber
  resplice         | :good_fiber
}

// A sign is something that the splicer can see, and is one of the drawings under its question.
pub table Sign    | question: Question | label: Str {
  bubble          | :joint             | "A bubble"
  waist           | :joint             | "A narrowed waist"
  bulge           | :joint             | "A bulge"
  dark_line       | :joint             | "A dark line"
  offset_cores    | :joint             | "Offset cores"
  flawless        | :joint             | "No flaw, but high loss"
  square_ends     | :ends              | "Square and clean"
  slanted_end     | :ends              | "One is slanted"
  chipped_end     | :ends              | "A chip or a lip"
  specked_ends    | :ends              | "Specks on the glass"
  like_cores      | :cores             | "The same width"
  unlike_cores    | :cores             | "One is wider"
  like_jackets    | :jackets           | "The same type"
  unlike_jackets  | :jackets           | "Different types"
  steady_arc      | :arc               | "An even glow"
  wandering_arc   | :arc               | "It wandered or sputtered"
  flaring_arc     | :arc               | "Sparks off the fiber"
  sharp_tips      | :electrodes        | "Sharp and bright"
  crusted_tips    | :electrodes        | "Blunt or crusted"
  slack_loop      | :slack             | "In an easy curve"
  pulled_straight | :slack             | "Tight or snagged"
  scrap_good      | :scrap_splice      | "The scrap splices well"
  scrap_bad       | :scrap_splice      | "The scrap fails too"
  cleaves_square  | :scrap_cleaves     | "All three are square"
  cleaves_slanted | :scrap_cleaves     | "Some are slanted"
  cleaves_chipped | :scrap_cleaves     | "Some are chipped"
  sits_level      | :seating           | "They sit level"
  rides_high      | :seating           | "One rides high"
  no_marks        | :marks             | "There are no marks"
  marks_move      | :marks             | "They move with it"
  marks_stay      | :marks             | "They stay put"
  melts_evenly    | :arc_test          | "Evenly rounded"
  melts_far       | :arc_test          | "Balled up, far apart"
  melts_barely    | :arc_test          | "Barely melted"
  melts_lopsided  | :arc_test          | "One side only"
  glows           | :locator           | "It glows"
  no_glow         | :locator           | "No glow"
  within_limit    | :otdr              | "Within the limit"
  over_limit      | :otdr              | "Over the limit"
  strips_clean    | :restrip           | "It strips clean"
  strips_flecked  | :restrip           | "Flecks cling to it"
  snaps           | :restrip           | "It snaps"
  core_stays      | :roll              | "It stays in the middle"
  core_swaps      | :roll              | "It changes sides"
  retry_good      | :resplice          | "A good splice"
  retry_bad       | :resplice          | "It fails again"
}

pub Question is Json
pub Sign is Json

pub fn Question.signs(self) -> List<Sign> {
  claim every sign: Sign { result.has(sign) == (sign.question == self) }

  Sign.all.filter(sign => sign.question == self)
}

// Whether a splice that failed by this fault could show this sign. A fault that comes and goes, or
// that is too small to see, also fits the healthy sign, so that it isn't struck out too soon.
pub fn Sign.fits(self, fault: Fault) -> Bool {
  match self {
    :bubble => fault is :poor_cleave | :dull_blade | :dirty_ends | :worn_electrodes
      | :clinging_coating | :cracked_glass
    :waist => fault is :poor_cleave | :taut_tail | :worn_electrodes | :hot_arc
    :bulge => fault is :worn_electrodes | :cold_arc | :overfeed
    :dark_line => fault is :dull_blade | :dirty_ends | :dirty_lens | :worn_electrodes | :cold_arc
      | :cracked_glass | :mismatch
    :offset_cores =>
      fault is :poor_cleave | :dirty_grooves | :dirty_lens | :clinging_coating | :off_center_core
    :flawless => fault is :dirty_lens | :cracked_glass | :off_center_core | :mismatch

    :square_ends => fault != :poor_cleave
    :slanted_end => fault is :poor_cleave | :dull_blade | :cracked_glass
    :chipped_end => fault is :poor_cleave | :dull_blade | :cracked_glass
    :specked_ends => fault is :dirty_ends | :dirty_lens | :clinging_coating

    :like_cores => true
    :unlike_cores => fault == :mismatch

    :like_jackets => fault != :mismatch
    :unlike_jackets => true  // Unlike fibers can have other faults.

    :steady_arc => true
    :wandering_arc => fault == :worn_electrodes
    :flaring_arc => fault is :dirty_ends | :clinging_coating

    :sharp_tips => fault != :worn_electrodes
    :crusted_tips => fault == :worn_electrodes

    :slack_loop => fault != :taut_tail
    :pulled_straight => fault == :taut_tail

    :scrap_good => fault.chapter != :machine and fault != :dull_blade
    :scrap_bad => fault.chapter != :fiber and fault != :taut_tail

    :cleaves_square => fault != :dull_blade
    :cleaves_slanted => fault == :poor_cleave
    :cleaves_chipped => fault == :dull_blade

    :sits_level => fault != :dirty_grooves
    :rides_high => fault == :dirty_grooves

    :no_marks => fault != :dirty_lens
    :marks_move => fault == :dirty_ends
    :marks_stay => fault == :dirty_lens

    :melts_evenly => fault is not :worn_electrodes | :hot_arc | :cold_arc
    :melts_far => fault is :worn_electrodes | :hot_arc
    :melts_barely => fault is :worn_electrodes | :cold_arc
    :melts_lopsided => fault == :worn_electrodes

    :glows => fault == :cracked_glass
    :no_glow => true  // A nick may leak no light.

    :within_limit => fault is :dirty_lens | :mismatch
    :over_limit => true

    :strips_clean => fault is not :clinging_coating | :cracked_glass
    :strips_flecked => fault == :clinging_coating
    :snaps => fault == :cracked_glass

    :core_stays => fault != :off_center_core
    :core_swaps => fault == :off_center_core

    :retry_good => fault is :poor_cleave | :dirty_ends
    :retry_bad => fault is not :poor_cleave | :dirty_ends
  }
}
