// How each question is put to her.
import ../rules/inquiry { Inquiry }
import ../rules/questions { Cost, Question }

// A test on good fiber also says what it `involves`, in words that can't be taken for an order.
pub data Prompt { topic: Text, asks: Text, method: Text, involves: Text? = none }

pub table stage_name(cost: Cost) -> Str {
  :look       => "Look now"
  :scrap      => "Test on scrap"
  :light      => "Test with light"
  :good_fiber => "Break the splice"
}

// What she has to do to answer a question, from whatever state the splice is in.
pub fn instructions(inquiry: Inquiry, question: Question) -> Text {
  method = prompt(question).method
  match inquiry.direction(question) {
    :check if question.cost == :scrap => "Lay the good fiber aside without breaking it. {method}"
    :check => method
    :wait => {
      involves = prompt(question).involves else panic("a test on good fiber says what it involves")
      "Don’t cut yet. This test would mean breaking the splice, if it’s still whole, and then {involves}."
    }
    // The page can't know whether she has made the cut yet.
    :cut => "You’ve paid for one cut. If you’ve already made it, don’t cut again: answer from what you saw. If not, break the splice, if it’s still whole. {method}"
    :dont_cut => "If you’ve already made this cut, answer from what you saw. If not, don’t cut: choose Can’t tell."
    :recall => "Answer from what you saw at the time. There’s no need to cut again."
    :reuse(sign) => "Don’t cut. A retry doesn’t move the core, so answer from the half turn that you’ve already made. Your last result was “{sign.label}”."
  }
}

pub fn prompt(question: Question) -> Prompt {
  match question {
    :joint => Prompt {
      topic: "The joint",
      asks: "What does the splice look like?",
      method: "Use the screen or the saved image, and check both the X and the Y view.",
    }
    :ends => Prompt {
      topic: "The ends",
      asks: "How did the ends look before the arc?",
      method: "Most machines keep that image, or the cleave angles, in their splice memory.",
    }
    :cores => Prompt {
      topic: "The cores",
      asks: "Do the two cores match?",
      method: "In the image of the splice, compare the bright center lines, away from the joint.",
    }
    :jackets => Prompt {
      topic: "The jackets",
      asks: "Do the jackets name the same fiber?",
      method: "Read the print along both cables for the fiber’s type, such as G.652 or G.657.",
    }
    :arc => Prompt {
      topic: "The arc",
      asks: "How did the arc burn?",
      method: "Think back to what you saw and heard. Don’t fire it again on this splice.",
    }
    :electrodes => Prompt {
      topic: "The electrodes",
      asks: "How do the electrode tips look?",
      method: "Switch off, lift the wind cover and shine a light in. Don’t touch the points.",
    }
    :slack => Prompt {
      topic: "The slack",
      asks: "How does the tail lie?",
      method: "Follow it from the tray to the splicer, on both sides, before you move anything.",
    }
    :scrap_splice => Prompt {
      topic: "A scrap splice",
      asks: "Does scrap splice any better?",
      method: "Join two offcuts of a fiber that you trust, with the same tools and program.",
    }
    :scrap_cleaves => Prompt {
      topic: "Scrap cleaves",
      asks: "How do three cleaves on scrap come out?",
      method: "Cleave three offcuts, and check each on the screen.",
    }
    :seating => Prompt {
      topic: "The grooves",
      asks: "Does scrap sit level in the grooves?",
      method: "Load two clean offcuts, and look before the machine aligns them.",
    }
    :marks => Prompt {
      topic: "Marks on screen",
      asks: "Do marks on the screen follow the fiber?",
      method: "Load an offcut, wiped as usual, and nudge it forward.",
    }
    :arc_test => Prompt {
      topic: "The arc test",
      asks: "How does scrap melt in an arc test?",
      method: "Load two offcuts, and run the machine’s arc test.",
    }
    :locator => Prompt {
      topic: "The fault locator",
      asks: "Does a fault locator glow along the tail?",
      method: "Never look into the fiber. Lay the tail slack, send a visual fault locator down it, and look along its side for a red glow. Ignore a glow at the joint. If you have no locator, choose Can’t tell.",
    }
    :otdr => Prompt {
      topic: "The OTDR",
      asks: "What loss does an OTDR show?",
      method: "Measure the splice in both directions, and compare their average with the job’s limit. If you have no OTDR, choose Can’t tell.",
    }
    :restrip => Prompt {
      topic: "A fresh strip",
      asks: "How does the tail itself strip?",
      method: "Strip each side afresh and wipe it once. Flex the bare glass gently, and look it over with a loupe.",
      involves: "stripping each side afresh, flexing the bare glass and looking it over with a loupe",
    }
    :roll => Prompt {
      topic: "A half turn",
      asks: "Does the core move when you roll the fiber?",
      method: "Cleave and load each side afresh. Note where its core sits, roll it half a turn and look again.",
      involves: "cleaving each side afresh and rolling it half a turn, to watch its core",
    }
    :resplice => Prompt {
      topic: "A careful retry",
      asks: "What does one careful retry give?",
      method: "Use a new wipe and fresh alcohol, lay each fiber dead straight in the cleaver, and splice.",
      involves: "splicing once more, with a new wipe and fresh alcohol",
    }
  }
}
