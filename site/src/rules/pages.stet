// The manual has a page for each fault, and two more for when the key can't name just one.
import ./evidence { Evidence }
import ./faults { Fault }

pub type ManualPage = cause(Fault) | several_fit | nothing_fits

pub const all_pages: List<ManualPage> = Fault.all.map(fault => ManualPage.cause(fault))
  + [ManualPage.several_fit, ManualPage.nothing_fits]

pub fn ManualPage.number(self) -> Int {
  (all_pages.find(self) else panic("every page is in the manual")) + 1
}

// The page that's so many further on, or none if that's past a cover.
pub fn ManualPage.turned(self, count: Int) -> ManualPage? { all_pages.get(@number() - 1 + count) }

// A cause's page is given just when it's the only suspect.
pub fn page_for(evidence: Evidence) -> ManualPage {
  claim match result {
    :cause(found) => every fault: Fault { evidence.is_suspect(fault) == (fault == found) }
    :nothing_fits => every fault: Fault { not evidence.is_suspect(fault) }
    :several_fit => evidence.suspects().size > 1
  }

  claim if result is :several_fit {
    any one: Fault {
      any other: Fault {
        one != other and evidence.is_suspect(one) and evidence.is_suspect(other)
      }
    }
  }

  page_naming(evidence.suspects())
}

pub fn page_naming(suspects: [Fault]) -> ManualPage {
  match suspects {
    [] => :nothing_fits
    [fault] => :cause(fault)
    else => :several_fit
  }
}
