// A page of the manual, and the dialog in which she can leaf through them all.
import icons { Icon }
import widgets/dialog
import ../drawings/figures { figure }
import ../drawings/plate { Plate }
import ../rules/pages { ManualPage }
import ../session
import ../words/manual
import ./parts { Caveat, StepHeading }

// The children are the page's heading, since what takes the focus depends on where it's shown.
pub view PageText(page: ManualPage, children: view()) {
  entry = manual.entry(page)

  <article class="stack">
    <header>
      <p class="eyebrow">"Field manual · {manual.chapter(page)}"</p>
      <p class="folio">"Page " <b>"{page.number()}"</b></p>
    </header>
    <div class="opening">
      <div>
        children()
        <p class="why">{entry.why}</p>
      </div>
      <figure><Plate drawing={figure(page)}/></figure>
    </div>
    <div class="cure">
      <h3 class="eyebrow">"Remedy"</h3>
      <p class="remedy">{entry.remedy}</p>
      <ol>
        for step in entry.steps { <li>{step}</li> }
      </ol>
    </div>
    <Caveat/>
  </article>
}

pub view Reader(page: ManualPage) {
  <dialog.Dialog class="reader" aria-label="Field manual" on.close={session.close_manual()}>
    <nav class="row" aria-label="Pages">
      <Turn to={page.turned(-1)} aria-label="Previous page"><Icon name={icons.arrow_left}/></Turn>
      <Turn to={page.turned(1)} aria-label="Next page"><Icon name={icons.arrow_right}/></Turn>
      <button class="end" on.click={session.close_manual()}>"Close"</button>
    </nav>
    <PageText page={page}><StepHeading>{manual.title(page)}</StepHeading></PageText>
  </dialog.Dialog>
}

view Turn(to: ManualPage?, children: view(), ...button) {
  <button ... disabled={to is none} on.click={if to is some(page) { session.open_manual(page) }}>
    children()
  </button>
}
