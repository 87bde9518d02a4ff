// The first screen, where she enters the tail.
import ../drawings/plate { Plate }
import ../drawings/signs
import ../rules/pages { all_pages }
import ../rules/questions { Question }
import ../session
import ./parts { Caveat }
import ./tail_form { TailForm }

pub view Cover() {
  <main class="cover">
    <header>
      <p class="eyebrow">"A field key for fusion splicers"</p>
      <h1>"Why This Splice " <em>"Failed"</em></h1>
      <p class="lede">
        "Don’t break it yet. This key starts with what you can see now, goes on to tests on scrap "
        "and with light, and asks for good fiber only when nothing free is left to learn."
      </p>
      <Caveat/>
    </header>
    <section class="leaf">
      <h2>"How much fiber is left?"</h2>
      <TailForm
        key={session.last_loss}
        first_left={none}
        first_loss={session.last_loss}
        on.measure={session.begin(value)}
      >
        <button type="button" class="ghost large" on.click={session.open_manual(all_pages[0])}>
          "Read the manual"
        </button>
        <button class="primary large">"Start the key"</button>
      </TailForm>
    </section>
    <div class="specimens">
      for i, sign in Question.joint.signs() key i {
        <figure>
          <Plate drawing={signs.drawing(sign)}/>
          <figcaption><b>"Fig. {i + 1} "</b>{sign.label}</figcaption>
        </figure>
      }
    </div>
  </main>
}
