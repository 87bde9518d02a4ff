// The record of this fiber, with a line for each cut.
import ../rules/pages { page_naming }
import ../rules/record { Cut }
import ../words/manual
import ../words/prompts { prompt }

pub view SoFar(cuts: List<Cut>) {
  if cuts.is_empty() { return }

  <section class="record">
    <header class="ruled"><h2>"This fiber so far"</h2><p>"Oldest first"</p></header>
    <ol>
      for i, cut in cuts key i { <Line cut={cut}/> }
    </ol>
  </section>
}

view Line(cut: Cut) {
  <li>
    match cut.purpose {
      :earlier => <strong>"Earlier cuts"</strong>
      :test(question) => <strong>{prompt(question).topic}</strong>
      :retry(suspects, outcome) => {
        page = page_naming(suspects)
        <strong>"Page {page.number()}, {manual.title(page)}"</strong>
        if page == :several_fit {
          <small>{suspects.map(fault => fault.title).join(", ")}</small>
        }
        <span class="outcome {outcome.name}">{outcome.name}</span>
      }
    }
    <span class="length">"{cut.length} mm"</span>
  </li>
}
