// The causes that the key can tell apart, in the order of the manual's pages.
import json { Json }

pub table Chapter | title: Str {
  preparation     | "Preparation"
  machine         | "The machine"
  fiber           | "The fiber"
}

pub table Fault    | chapter: Chapter | title: Str {
  poor_cleave      | :preparation     | "Poor cleave"
  dull_blade       | :preparation     | "Dull cleaver blade"
  dirty_ends       | :preparation     | "Dirty fiber ends"
  taut_tail        | :preparation     | "Tail pulled taut"
  dirty_grooves    | :machine         | "Dirty V-grooves"
  dirty_lens       | :machine         | "Dirty lens"
  worn_electrodes  | :machine         | "Worn electrodes"
  hot_arc          | :machine         | "Arc too hot"
  cold_arc         | :machine         | "Arc too cold"
  overfeed         | :machine         | "Too much overlap"
  clinging_coating | :fiber           | "Clinging coating"
  cracked_glass    | :fiber           | "Cracked glass"
  off_center_core  | :fiber           | "Off-center core"
  mismatch         | :fiber           | "Mismatched fibers"
}

pub Fault is Json
