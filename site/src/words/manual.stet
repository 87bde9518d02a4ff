// What each page of the manual says.
import ../rules/faults { Fault }
import ../rules/pages { ManualPage }

// The `remedy` is one line that can stand alone, and the `steps` say how to carry it out.
pub data Entry { why: Text, remedy: Text, steps: List<Text> }

pub fn title(page: ManualPage) -> Text {
  match page {
    :cause(fault) => fault.title
    :several_fit => "Several causes still fit"
    :nothing_fits => "No single cause fits"
  }
}

pub fn chapter(page: ManualPage) -> Text {
  if page is :cause(fault) { fault.chapter.title } else { "Open cases" }
}

pub fn entry(page: ManualPage) -> Entry {
  match page {
    :cause(fault) => fault_entry(fault)
    :several_fit => Entry {
      why: "The evidence stops short of one cause. You don’t need to know which it is, if you cure them all before the next arc.",
      remedy: "Treat every suspect that’s left, and then retry once.",
      steps: [
        "Start with the cleaning and the settings, which cost no fiber.",
        "Splice scrap until two in a row come out good.",
        "Only then go back to the tail.",
      ],
    }
    :nothing_fits => Entry {
      why: "Every cause in this key is ruled out by something that you saw. Either a drawing was misread, or two things are wrong at once.",
      remedy: "Check your answers before you cut anything.",
      steps: [
        "Change any answer that you weren’t sure of to “Can’t tell”.",
        "If they all stand, mend each flaw that you saw, and prove the machine on scrap.",
        "If scrap still fails, borrow another cleaver or splicer.",
      ],
    }
  }
}

fn fault_entry(fault: Fault) -> Entry {
  match fault {
    :poor_cleave => Entry {
      why: "A slanted face touches at one edge first. The wedge of air that’s left becomes a bubble, starves the joint of glass, or bends the core aside.",
      remedy: "Clean the cleaver’s pads, and lay the fiber dead straight.",
      steps: [
        "Swab the clamp pads and the guide, and empty the scrap bin.",
        "Lay the fiber square across both pads, with no twist or pull from the tray.",
        "Read both angles before you fire, and aim for under 1°.",
      ],
    }
    :dull_blade => Entry {
      why: "A worn spot on the blade crushes the glass instead of scoring it. The face breaks with a chip or a lip, and the ends can’t close.",
      remedy: "Turn the cleaver’s blade to a fresh position.",
      steps: [
        "Rotate the blade one position, or replace it if they’re all used.",
        "Swab the blade and the pads, and check the blade’s height.",
        "Cleave scrap until three in a row are square.",
      ],
    }
    :dirty_ends => Entry {
      why: "Dust, gel or a film from tired alcohol burns in the arc. The gas and the ash are sealed inside the joint.",
      remedy: "Clean with a new wipe and fresh alcohol, before you cleave.",
      steps: [
        "Clean your hands, the stripper and the holders of any gel.",
        "Wipe the bare glass with 99% alcohol until it squeaks.",
        "Cleave, and load at once. Don’t wipe or set down a cleaved end.",
      ],
    }
    :taut_tail => Entry {
      why: "The machine has to push the ends together as they melt. A tight tail pulls the other way, and draws the soft glass thin.",
      remedy: "Bring the splicer closer, so that both tails hang slack.",
      steps: [
        "Free the tail from any tab, tie or edge that has caught it.",
        "Set the splicer level with the tray, and as near as it will go.",
        "Check that the wind cover closes without pinching the fiber.",
      ],
    }
    :dirty_grooves => Entry {
      why: "A single-mode core is about 9 microns wide. One grain in a groove can lift or tilt a fiber by more than that.",
      remedy: "Clean both V-grooves, and the clamps above them.",
      steps: [
        "Switch off, and run a swab damp with alcohol along each groove.",
        "Push out what’s stuck with a cleaved piece of scrap. Use no metal or canned air.",
        "Wipe the clamps, and check that scrap sits level.",
      ],
    }
    :dirty_lens => Entry {
      why: "The machine aligns and judges by what its cameras see. A smudge can make it miss the core, or report a flaw that isn’t there.",
      remedy: "Clean the lenses, and test the splice before you break it.",
      steps: [
        "Switch off, and swab each lens and mirror from its center outward.",
        "Run the machine’s dust check.",
        "If the splice is still whole, measure it with an OTDR. It may be good.",
      ],
    }
    :worn_electrodes => Entry {
      why: "Every arc blunts the tips and coats them with silica. In time the arc wanders, and no two splices get the same heat.",
      remedy: "Replace both electrodes, and calibrate the arc.",
      steps: [
        "Switch off, and fit a new pair without touching their points.",
        "Run the stabilizing cycle, and reset the arc count.",
        "Calibrate the arc on scrap until it passes.",
      ],
    }
    :hot_arc => Entry {
      why: "The ends melt back faster than the machine feeds them, so the joint runs short of glass. An arc drifts with altitude and the weather.",
      remedy: "Calibrate the arc here, to bring its power down.",
      steps: [
        "Check that the program is the one for this fiber.",
        "Run the arc calibration on scrap until it passes twice.",
        "If scrap still necks, lower the prefuse power or time by one step.",
      ],
    }
    :cold_arc => Entry {
      why: "The glass softens but never flows. The faces stick with a seam between them, or pile up where they’re pushed together.",
      remedy: "Calibrate the arc here, to bring its power up.",
      steps: [
        "Shut out drafts, and let the machine come to the van’s temperature.",
        "Run the arc calibration on scrap until it passes twice.",
        "If the splice is still whole, try one re-arc before you break it. A re-arc cuts nothing, so don’t count it as a retry. If it works, keep the splice and press New fiber.",
      ],
    }
    :overfeed => Entry {
      why: "The machine drives the molten ends too far into each other. The spare glass swells outward, and the core buckles with it.",
      remedy: "Put the program’s overlap back to its default.",
      steps: [
        "Restore the factory program for this fiber.",
        "Run the motor calibration.",
        "If scrap still bulges, take the overlap down 2 microns at a time.",
      ],
    }
    :clinging_coating => Entry {
      why: "Old or cold coating leaves a clear skin on the glass. It props the fiber up in its groove, or burns off in the arc.",
      remedy: "Warm the tail, and strip it right down to the glass.",
      steps: [
        "Let the tail warm up in the van, or use a thermal stripper.",
        "Brush out the stripper’s jaws, and strip in one smooth pull.",
        "Wipe, turn the fiber a quarter, and wipe again until it squeaks.",
      ],
    }
    :cracked_glass => Entry {
      why: "A kink, or a nick from opening the tube, has cracked this stretch of the tail. It breaks where it likes, and not where it’s scored.",
      remedy: "Find where the damage ends, and cut back past it once.",
      steps: [
        "Never look into the fiber. Send a visual fault locator down it, and look along its side for a red glow.",
        "Measure to the farthest glow or kink first. It may cost more than one retry.",
        "Cut beyond it, and strip with the tool held square.",
      ],
    }
    :off_center_core => Entry {
      why: "In some fiber, and most often in old fiber, the core isn’t in the middle. Lining up the outsides then leaves the cores apart.",
      remedy: "Splice by core alignment, and not by the cladding.",
      steps: [
        "Choose a core-aligning program, with eccentricity correction if it has that.",
        "On a fixed-groove machine, roll one fiber until the cores agree in both views.",
        "Don’t re-arc, since more heat pulls the claddings back into line.",
      ],
    }
    :mismatch => Entry {
      why: "Two kinds of fiber meet here, such as G.652 and G.657. They can show a line, or a high estimate, even when the splice is sound.",
      remedy: "Measure the splice from both ends, and use a program for unlike fibers.",
      steps: [
        "Read both cables’ jackets. Single-mode to multimode can’t be made good.",
        "If the splice is still whole, average an OTDR’s loss from both ends. It may pass.",
        "If it doesn’t, splice with the program for this pair of fibers.",
      ],
    }
  }
}
