// A splicer works through the key in two tabs, and keeps her own notes. After each move, the page
// has to agree with them. The notes use the tables of signs and words, but none of the rules' code.
import random
import test_tabs { BrowserTab, css, open_tab }
import ./rules/faults { Fault }
import ./rules/pages { all_pages }
import ./rules/questions { Question, Sign }
import ./steps {
  answers_on, both_retries, choose, cut_once, dont_cut, gauge, heading, instructions_on, keep_it,
  no_retry, pay, record_on, retry_buttons, stage, standing, start_key, tried,
}
import ./words/manual
import ./words/prompts { prompt }

with test_tabs

data Note { question: Question, seen: Sign? }

data Notebook {
  left: Int,
  loss: Int,
  spent: Int = 0,
  notes: List<Note> = [],
  drafts: List<List<Note>> = [],  // The notes before each move since the last cut.
  paid: List<Question> = [],
  is_broken: Bool = false,
  tried: List<Fault> = [],
  half_turn: Sign? = none,
  lines: List<Text> = [],
  is_finished: Bool = false,
}

fn Notebook.suspects(self) -> List<Fault> {
  Fault.all.filter(fault => @notes.all(note => note.seen?.fits(fault) else true))
}

fn Notebook.remembers(self, question: Question) -> Bool { @half_turn?.question == question }

fn Notebook.is_unpaid(self, question: Question) -> Bool {
  question.cost == :good_fiber and not @paid.has(question) and not @remembers(question)
}

fn Notebook.is_sound(self) -> Bool {
  not @is_broken and @notes.any(note => note.seen == some(:within_limit))
}

fn Notebook.is_open(self, question: Question) -> Bool {
  @notes.all(note => note.question != question)
}

fn Notebook.would_help(self, question: Question) -> Bool {
  if question == :otdr and @is_broken { return false }
  suspects = @suspects()
  @is_open(question)
    and Sign.all.any(
      sign => sign.question == question and 0 < suspects.count(it => sign.fits(it)) < suspects.size
    )
}

fn Notebook.should_measure(self) -> Bool {
  not @is_broken and @is_open(:otdr) and @suspects().any(fault => fault is :dirty_lens | :mismatch)
}

fn Notebook.is_good(self) -> Bool { @notes.any(note => note.seen == some(:retry_good)) }

fn Notebook.is_repeat(self) -> Bool {
  if @is_good() or @is_sound() { return false }
  suspects = @suspects()
  suspects.size > 0 and suspects.all(fault => @tried.has(fault))
}

fn Notebook.double_checks(self) -> List<Question> {
  free = Question.all.filter(question => question.cost != :good_fiber)
  if not @is_repeat() or free.any(question => @would_help(question)) { return [] }
  suspects = @suspects()
  fatal = Sign.all.filter(sign => suspects.count(fault => sign.fits(fault)) == 0)
  free.filter(it => it != :otdr and @is_open(it) and fatal.any(sign => sign.question == it))
}

// The questions that may come next. If there are none, the key has to end.
fn Notebook.allowed(self) -> List<Question> {
  if @double_checks().first() is some(question) { return [question] }
  helpful = Question.all.filter(question => @would_help(question))
  by_cost = [
    helpful.filter(question => question.cost == :look),
    helpful.filter(question => question.cost == :scrap),
    helpful.filter(question => question == :locator),
    Question.all.filter(question => question == :otdr and @should_measure()),
    helpful.filter(question => @remembers(question)),
    helpful.filter(question => @paid.has(question)),
    helpful.filter(_ => @left >= 2 * @loss),
  ]
  by_cost.first_where(questions => not questions.is_empty()) else []
}

fn Notebook.label(self, note: Note) -> Text {
  if note.seen is some(sign) { return sign.label }
  if @is_unpaid(note.question) { "Skipped" } else { "Can’t tell" }
}

fn Notebook.retries_in(self, length: Int) -> Text { (length / @loss).with_noun("retry", "retries") }

fn Notebook.page(self) -> Int {
  match @suspects() {
    [] => 16
    [fault] => Int(fault) + 1
    else => 15
  }
}

fn question_on(tab: BrowserTab) -> Question? {
  shown = heading(tab)
  Question.all.first_where(question => prompt(question).asks == shown)
}

fn Notebook.compare_with(self, tab: BrowserTab) {
  retries = "{@retries_in(@left)} left"
  var figures: List<Text> = [retries, "{@left} mm of tail, {@loss} mm a retry"]
  if @spent > 0 { figures.push("{@spent} mm spent") }
  expect gauge(tab) == figures
  expect standing(tab) == @suspects().map(fault => "{fault.title}")
  expect answers_on(tab) == @notes.map(note => @label(note))
  expect record_on(tab) == @lines
  expect tried(tab) == Fault.all.filter(fault => @tried.has(fault)).map(fault => "{fault.title}")

  expect tab.is_visible("Back") == not @is_finished
  if not @is_finished { expect tab.is_disabled("Back") == @drafts.is_empty() }

  if @is_finished {
    expect heading(tab) == "Spliced" and tab.texts(css(".outlook")) == ["{@left} mm of tail left"]
    expect tab.count(css(".recap, .step button, .answers button")) == 0
  } else if question_on(tab) is some(question) {
    expect @allowed().has(question)
    expect tab.is_visible("Double-check") == @double_checks().has(question)
    rest = @left - @loss
    price = "This takes {@loss} mm for good, and leaves {rest} mm, or {@retries_in(rest)}."
    expect tab.texts(css(".price p")).join("") == if @is_unpaid(question) { price } else { "" }

    orders = instructions_on(tab)
    expect (stage(tab) == "") == @remembers(question)
    expect orders.starts_with("Don’t cut yet.") == @is_unpaid(question)

    // The page can't know whether she has cut, so an order to cut always allows for both.
    may_cut = @paid.has(question) and @left >= @loss
    expect orders.lower_ascii().contains("break the splice") == may_cut
    expect (orders == "{cut_once} {prompt(question).method}") == may_cut
    expect (orders == dont_cut) == (@paid.has(question) and @left < @loss)
    expect orders.contains("last result was “{@half_turn?.label else ""}") == @remembers(question)
  } else {
    expect @allowed().is_empty()
    page = @page()
    expect tab.texts(css(".step .folio, .outlook strong")) == ["Page {page}", retries]
    expect tab.is_visible(keep_it) == (@is_sound() and page != 16)
    expect tab.has_text(css(".step"), "already failed on this fiber") == @is_repeat()

    // Any remedy may need a cut, so with no retry it has to come after a warning not to make one.
    is_kept = @is_good() or (@is_sound() and page != 16)
    has_no_retry = @left < @loss and not is_kept
    expect (tab.texts(css(".step .leaf > :first-child")) == [no_retry]) == has_no_retry
    expect tab.is_visible(no_retry) == has_no_retry
  }
}

// The line above the question has every suspect that her move struck out, and none that stands.
fn Notebook.compare_with_recap(self, tab: BrowserTab, before: [Fault]) {
  shown = tab.texts(css(".recap del"))
  suspects = @suspects()
  expect before.filter(fault => not suspects.has(fault) and not shown.has(fault.title)) == []
  expect suspects.filter(fault => shown.has(fault.title)) == []
}

// She often can't tell, and otherwise picks a sign that leaves some suspect, so that most fibers
// get as far as a cut.
fn Notebook.go_on(edit self, tab: BrowserTab, edit rng: random.Rng) {
  question = question_on(tab) else return
  if not @is_unpaid(question) {
    signs = question.signs().filter(sign => @suspects().any(fault => sign.fits(fault)))
    note = Note { question, seen: signs.get(rng.below(3 * signs.size)) }
    tab.click(@label(note))
    @add(note)
  } else if rng.below(3) == 0 {
    tab.click("Skip this test")
    @add(Note { question, seen: none })
  } else if rng.below(5) == 0 {
    choose(tab, ["Spend {@loss} mm", "Cancel"])
  } else {
    pay(tab, loss: @loss)
    @paid.push(question)
    @is_broken = true
    @spend(prompt(question).topic)
  }
}

fn Notebook.add(edit self, note: Note) {
  @drafts.push(@notes)
  @notes.push(note)
}

fn Notebook.spend(edit self, purpose: Str) {
  @drafts = []
  @left -= @loss
  @spent += @loss
  @lines.push("{purpose} | {@loss} mm")
}

// Goes back to an answer, and more often to a recent one, since those are the ones that cost fiber.
fn Notebook.revisit(edit self, tab: BrowserTab, edit rng: random.Rng) {
  if @notes.is_empty() { return }
  at = max(rng.below(@notes.size), rng.below(@notes.size))
  question = @notes[at].question
  if @is_unpaid(question) {
    tab.click("Put back test {at + 1}")
    @drafts.push(@notes)
    @notes.remove(at)
    return
  }

  tab.click("Change answer {at + 1}")
  expect question_on(tab) == question and not tab.is_visible("Back")
  seen = question.signs().get(rng.below(2 * question.signs().size))
  if seen != @notes[at].seen { @drafts.push(@notes) }
  @notes[at].seen = seen
  tab.click(@label(@notes[at]))
}

fn Notebook.go_back(edit self, tab: BrowserTab) {
  @notes = @drafts.pop() else return
  tab.click("Back")
}

// The new tail is within a millimeter of a whole number of retries.
fn Notebook.adjust(edit self, tab: BrowserTab, edit rng: random.Rng) {
  @loss = 1 + rng.below(999)
  @left = @loss * (1 + rng.below(6)) + rng.below(3) - 1
  tab.click("Adjust")
  tab.type("Tail left (mm)", "{@left}")
  tab.type("Lost per retry (mm)", "{@loss}")
  tab.click("Save")
}

fn Notebook.retry(edit self, tab: BrowserTab, has_worked: Bool) {
  may_retry = @allowed().is_empty() and @left >= @loss and not @is_good() and not @is_sound()
  expect retry_buttons(tab) == if may_retry { both_retries } else { [] }
  if not may_retry { return }

  outcome = if has_worked { "worked" } else { "failed" }
  choose(tab, ["I retried, and it {outcome}", "Count it"])
  page = @page()
  names = if page == 15 { " | {@suspects().map(fault => fault.title).join(", ")}" } else { "" }
  @spend("Page {page}, {manual.title(all_pages[page - 1])}{names} | {outcome}")
  @is_finished = has_worked
  if has_worked { return }

  turn = @notes.filter_map(note => note.seen).first_where(sign => sign.question == :roll)
  self = Notebook {
    left: @left,
    loss: @loss,
    spent: @spent,
    lines: @lines,
    tried: @tried + @suspects(),
    half_turn: if turn is none { @half_turn } else { turn },
  }
}

// Gives the answers that leave the OTDR to be asked, and two cuts after it.
fn Notebook.reach_the_otdr(edit self, tab: BrowserTab) {
  for sign in [Sign.flawless, :square_ends, :like_cores, :unlike_jackets, :scrap_good, :no_glow] {
    tab.click(sign.label)
    @add(Note { question: sign.question, seen: sign })
  }
}

// Pays for a half turn, counts a failed retry, and comes back to the OTDR.
fn Notebook.fail_after_a_half_turn(edit self, tab: BrowserTab, result: Sign) {
  choose(tab, ["Over the limit", "Skip this test"])
  pay(tab)
  tab.click(result.label)
  @spend("A half turn")
  @notes.push(Note { question: :otdr, seen: :over_limit })
  @notes.push(Note { question: :restrip, seen: none })
  @notes.push(Note { question: :roll, seen: result })
  @retry(tab, false)
  @reach_the_otdr(tab)
}

type Start = first_question | otdr | second_splice

// Each takes several seconds. Raise this for a longer search.
const sessions = 12

test "whatever she does, and in whichever tab, the page agrees with her notes" {
  set_time_limit(120s)
  var rng = random.new(u64(each(0..sessions)))
  var notebook = Notebook { left: 240, loss: 35 }
  tabs = [start_key(240), open_tab("/")]
  phone = tabs[1]
  phone.resize(390, 800)

  // Without a head start, few sessions would change the OTDR's answer after a cut, or meet a
  // repeat.
  start = each(Start.first_question, Start.otdr, Start.second_splice)
  if start != :first_question { notebook.reach_the_otdr(phone) }
  if start == :second_splice {
    notebook.fail_after_a_half_turn(phone, Question.roll.signs()[rng.below(2)])
  }

  for _ in 0..75 {
    tab = tabs[rng.below(2)]
    var before = notebook.suspects()
    match rng.below(23) {
      0 => tab.reload()
      1 => notebook.adjust(tab, edit rng)
      2..=3 => notebook.retry(tab, false)
      4..=8 => notebook.revisit(tab, edit rng)
      9..=11 => {
        notebook.go_back(tab)
        before = []  // The recap is then about the move before.
      }
      else => notebook.go_on(tab, edit rng)
    }

    if tab == phone { notebook.compare_with_recap(tab, before) }
    notebook.compare_with(tabs[rng.below(2)])
  }

  // A retry that works leaves her nothing to do but adjust the lengths, so it comes last.
  while not notebook.allowed().is_empty() { notebook.go_on(phone, edit rng) }
  notebook.retry(phone, true)
  for tab in tabs { notebook.compare_with(tab) }
  notebook.adjust(tabs[rng.below(2)], edit rng)
  for tab in tabs { notebook.compare_with(tab) }
}
