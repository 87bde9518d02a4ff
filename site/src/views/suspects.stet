// Every cause, set like the manual's table of contents, and struck through once it's ruled out.
import ../rules/faults { Chapter, Fault }
import ../rules/inquiry { Inquiry }
import ../rules/pages { ManualPage }
import ../session

pub view Suspects(inquiry: Inquiry) {
  evidence = inquiry.evidence

  <section class="suspects">
    <header class="ruled">
      <h2>"Suspects"</h2>
      <p role="status">"{evidence.suspects().size} of {Fault.all.size} left"</p>
    </header>
    for chapter in Chapter.all {
      <h3 class="eyebrow">{chapter.title}</h3>
      <ul>
        for fault in Fault.all if fault.chapter == chapter {
          <Suspect
            fault={fault}
            is_struck={not evidence.is_suspect(fault)}
            is_tried={inquiry.is_tried(fault)}
          />
        }
      </ul>
    }
  </section>
}

view Suspect(fault: Fault, is_struck: Bool, is_tried: Bool) {
  page = ManualPage.cause(fault)

  <li class.struck={is_struck}>
    <button class="plain" on.click={session.open_manual(page)}>
      <span class="name">{fault.title}</span>
      if is_struck { <span class="sr-only">", ruled out"</span> }
      if is_tried { <span class="badge warning tried">"Tried"</span> }
      <span class="leader"></span>
      <span class="page-number">"p. {page.number()}"</span>
    </button>
  </li>
}
