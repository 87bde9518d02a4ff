# Why This Splice Failed

A question key that traces a bad fusion splice to its likely cause, and gathers all the evidence it can before the splice has to be broken. It's one web page with no server, written in Stet, whose pages are experimental.

    stet run --watch    # serves it at http://127.0.0.1:8080, with Node 22.15 or later
    stet prove          # proves the rules
    stet test           # runs the tests, some of them in Chromium; --scripts adds test/
    stet release        # writes the site to site/dist

## Using it

1. Enter the tail that you can spare, and what a retry takes off it.
2. Pick the drawing that matches what you see, or "Can't tell". The 14 suspects are struck through as you go. Looks come first, then tests on scrap, then tests with light, then tests on good fiber, each of which shows its price, asks for a yes and can be skipped.
3. The key ends on a numbered page of the manual, with a remedy and your retries. Page 15 is for several suspects, and page 16 for answers that contradict each other.

"Back" takes back your last move, as far as the last cut. You can change any answer, adjust either length, or press a suspect to read its page. If the remedy fails, "I retried, and it failed" counts that retry and starts the questions again. If it works, "I retried, and it worked" finishes the fiber. Your place is kept in the browser, even if that's killed, and after one visit the page opens with no signal. If a tab has missed what you did in another, or had asked for your yes before you did it, your change there is refused with a warning, and the tab catches up. An open form starts over if another tab changes its lengths.

The key assumes one fault at a time. Its faults, signs and remedies come from general splicing practice, and no working splicer has reviewed them, so your machine's own manual comes first.

## What the owner has decided

- **The manual's free checks come before any cut.** The jackets are a look, straight after the cores. A fault locator and then an OTDR make the stage "Test with light", which follows scrap. Like the other questions, the jackets and the locator are asked when they could narrow the suspects.

  | Question | Answer | What it does |
  |-|-|-|
  | Do the jackets name the same fiber? | The same type | Strikes Mismatched fibers |
  | | Different types | Strikes nothing, since unlike fibers can have other faults |
  | Does a fault locator glow along the tail? | It glows | Leaves only Cracked glass |
  | | No glow | Strikes nothing, since a nick may leak no light |
  | What loss does an OTDR show? | Within the limit | Leaves only Dirty lens and Mismatched fibers |
  | | Over the limit | Strikes nothing |

- **The OTDR is asked even where it can't narrow the suspects.** On a whole splice, while Dirty lens or Mismatched fibers stands, it's the last free question. So on a repeat, one that can't narrow them follows the double-checks.
- **Without the instrument, she chooses "Can't tell".** For the locator, she's told to lay the tail slack, ignore a glow at the joint, and never look into the fiber. For the OTDR, she averages both directions, against the job's limit.
- **A splice counts as whole until she spends fiber on a test.** A failed retry starts a new whole one.
- **A whole splice that's within the limit is kept.** No failed retry can be counted, and every ending but page 16 tells her to keep it, and that the page is for the next fiber.
- **A broken splice can't be measured.** The OTDR is then neither asked nor listed for a second look, and holds back no cut. An earlier answer to it can still be changed and still strikes suspects, but never means "keep it". If she reopens it, she's told to answer from what she saw at the time.
- **A fiber that an older build saved** opens with its answers, paid tests and lengths, and gets any new questions in their turn.
- **"Spend" asks for a yes, as a retry does.** That names the test and the length, with "Spend it" and "Cancel". Until the yes, nothing changes: the splice is whole, and Back has all its moves. A yes is refused, with the usual warning, if another tab has changed the fiber since she was asked.
- **A late second tap may still give an answer,** or skip a test. That's a limit: the page drops a tap on whatever has taken a button's place for only half a second, and a slow phone can outlast that. Back undoes it. At some window widths, a late second tap on a retry's own button could also land on its "Count it", which Back can't undo. At 390 px the two are clear of each other.
- **Until she has paid, the offer says "Don't cut yet",** and what the test would involve. Its stage is still named "Break the splice".
- **A question that tells her to cut allows for a cut that she has already made,** since the page can't know. Before its method, it says "You've paid for one cut. If you've already made it, don't cut again: answer from what you saw. If not, break the splice, if it's still whole."
- **With no retry left, no question tells her to cut.** A test that's paid for and unanswered then has her answer from a cut that she has already made, or else choose "Can't tell". Nothing is refunded.
- **With no retry left, an ending begins with a warning,** in view on a phone and above a repeat's: "Don't cut: no retry is left. Free more slack before any step below that needs a cut, or call it in." Its remedy stays. An ending that tells her to keep the splice has no such warning, and nor has a page that she opens in the manual.
- **A length entered after she has paid counts as measured after that cut.** That's a limit: if she measures first and cuts afterward, the page counts one retry too many until she adjusts the tail again.
- **The key says that no working splicer has checked it,** on the cover and on every manual page.
- **One of two saves within a few milliseconds can be lost,** and neither tab is warned. That limit stays, since one person can't press that fast.

### What has been tried on this fiber

- **"This fiber so far" has a line for each cut,** oldest first, with the length that it took at the time. A test's line names the test. A retry's gives the ending's page and title, page 15's suspects, and "failed" or "worked". The lengths add up to the fiber spent, and no line changes or goes until "New fiber" forgets it all.
- **A fiber that was saved before there was a record** opens with nothing tried, and anything spent as one line, "Earlier cuts".
- **Wherever she can count a failed retry, she can count one that worked.** After a yes, that takes one retry's length and finishes the fiber. The page says "Spliced", with the record and the tail that's left, and no count of suspects above it.
- **A finished fiber keeps "Adjust",** since a remedy may have taken more than one retry's length. That sets the two lengths and nothing else. Nothing reopens the fiber, or changes its answers, its record or what it has spent.
- **Re-arcs aren't recorded,** since they cut nothing. Page 9 tells her not to count one as a retry, and if it works, to keep the splice and press "New fiber".
- **A failed retry marks each suspect that was standing as "Tried",** for the rest of this fiber, so page 16 marks none. The mark rules nothing out. Only her answers on this splice strike a suspect.
- **A repeat** is when some suspect stands, all that stand are tried, and she isn't being told to keep the splice.
- **A repeat gets double-checks,** once no free question could narrow the suspects. They're the unanswered free questions with a drawing that would strike every suspect, except the OTDR: looks, then scrap, then the locator. They come before any test on good fiber or any ending. Each is headed "Double-check", and says why it's asked. Their answers are like any others, and they stop as soon as it's no longer a repeat.
- **A repeat's ending says that this has already failed,** above the remedy, and lists the "If answer N is wrong" leads. She can still count a retry.
- **A fiber pays for one half turn.** If its answer is a drawing when a failed retry is counted, it stays paid for. It's then asked in its turn, ahead of any cut and with no offer. It shows her last result, tells her not to cut, highlights no stage, and leaves the new splice whole. If she can't tell it, it's listed for a second look while it would still split the suspects. The other tests are charged afresh.

### Back

- **Each question, offer and ending has "Back",** in view on a phone when the step appears. A reopened question has "Keep my answer" instead.
- **It takes back her last move, and shows the step as it was.** The answers, their order and the suspects are just as they were before that move. Another press takes back the move before.
- **A move is a first answer, a changed answer, a skip or a put-back.** Reopening a question, reading the manual and adjusting the lengths aren't moves, and Back leaves an adjustment alone.
- **It stops at a cut,** whether for a test or a retry, and nothing undoes one. Earlier answers still have "Change".
- **With nothing to take back, it's disabled.** It never returns to the cover or an earlier fiber.
- **It works the same after a reload.** A fiber that an older build saved opens with nothing to take back.
- **In an out-of-date tab it changes nothing,** and gives the usual warning.

## How the brief was read

- **A question that she couldn't tell counts as asked.** Otherwise the key could never get past it. Before a cut, the page lists those that would still help.
- **Changing an answer keeps the later ones,** since some were paid for in fiber. So a cause stays struck out if another answer rules it out too.
- **A test that's paid for can be reopened at any time,** even while a free question could help, since that uses up no more fiber.
- **A half turn's last result is the latest drawing that stood at a failed retry.** "Can't tell" on a later splice leaves it, and it strikes nothing until she answers again.
- **The careful retry is a test,** so it has a test's line, marks nothing as tried and doesn't finish the fiber.
- **A paid test's answer can be taken back,** and the test stays paid for. "Spliced" has no Back.
- **Choosing the same answer again isn't a move,** since Back would then seem to do nothing.
- **A skip that's taken back is offered again only if there's a retry to spare,** which an adjustment may have taken away.
- **Each test on good fiber costs one whole retry, and never the last,** which is kept for the remedy.
- **The tail is the length that can be lost** while still reaching the splicer, from 0 to 9999 mm. A retry takes from 1 to 999 mm, and 35 unless she says otherwise.

## The rules

### Proved

These are proved of the code in site/src/rules. The rules about questions and changes are for a fiber that isn't finished. They use these words:

- A question is *free* if it's a look, a test on scrap or a test with light.
- It *could narrow* the suspects if it's unanswered, and one of its drawings would rule out some of them but not all. "Can't tell" and a skip count as answers. The OTDR can't narrow them once the splice is broken.
- A test on good fiber is first *offered*. Pressing "Spend" and then "Spend it" *pays* for it, and then its question is asked.

**What's asked**

- No cut is offered while a free question could narrow the suspects. A test that's already paid for can still be reopened then.
- On a whole splice, while Dirty lens or Mismatched fibers is a suspect, the OTDR is asked before any offer or ending.
- The next question is always worth asking: it could narrow the suspects, or it's a double-check, or it's that OTDR. No other such question is cheaper.
- The key ends only when no question is worth asking, or when each needs a cut and she has no retry to spare.
- What counts as a repeat, and which questions are its double-checks, is as "What has been tried on this fiber" says. Double-checks come before any test on good fiber or any ending.
- A question is only asked if it's free or paid for, and any of its answers is accepted.
- The key ends on a cause's page if that's the one suspect left, on the page for several if there are more, and on the page for contradictions if there are none.

**Her answers**

- The suspects are just the causes that fit all of her answers.
- "Can't tell" rules nothing out. Skipping a test or putting it back leaves the suspects as they were.
- Any answer can be reopened and changed, and that changes no other. A skipped test has to be put back instead.
- An answer stands until she changes it, takes it back or counts a failed retry.
- These lists miss nothing and add nothing: the suspects that each result of a test would leave, the questions worth a second look, and the causes that only one answer rules out.

**Back**

- Back restores the answers, their order and the suspects to what they were before her last move. Another press takes back the move before.
- It restores the step too, unless she has adjusted the lengths since. An adjustment adds no move and forgets none.
- It leaves the lengths, the record, the "Tried" marks and the paid tests alone.
- There's nothing to take back on a new fiber, or straight after a payment or a retry. Nothing else makes Back forget a move.

**Cuts**

- A payment takes exactly one retry's length, pays for that test alone, and leaves at least one retry. The test stays paid for until she counts a failed retry.
- A splice counts as whole until she pays for a test, and then as broken until she counts a failed retry.
- A question tells her to cut just when its test is paid for and unanswered, and she has a retry left. That includes a test whose answer Back has withdrawn. The choice of instructions is proved, and their words are only tested.
- No cut is offered, and no retry can be counted, while her answer says that the careful retry came out good, or that a whole splice is within the limit.
- A splice counts as passed just when it's whole, her OTDR answer is "Within the limit", and some suspect is left.

**Retries**

- The count of retries is as many as fit in the tail, and no more.
- A retry can be counted only at the key's end, with a retry left. Whether it worked or failed, it takes exactly one retry's length.
- A failed retry clears every answer, so all 14 suspects stand again. It marks as "Tried" just those that were standing, and nothing else adds or removes a mark.
- After a failed retry, tests have to be paid for again. The exception is a half turn that she answered with a drawing, which is carried over for the rest of the fiber.
- A half turn that's carried over is never cut for again, and its instructions have her last result. If it could narrow the suspects, it comes before any other test on good fiber or any ending.
- Only a retry that worked finishes a fiber. Afterward only its two lengths can change, by an adjustment, and never its answers, its record or what it has spent.

**The tail and the record**

- Only a payment, a retry and an adjustment change the tail, and what's spent never goes down. An adjustment sets the two lengths and nothing else, even on a finished fiber.
- Each payment adds one line to the record, with its test. Each retry adds one, with its suspects and whether it worked. Nothing else adds a line, and none changes or goes.
- Each line has the length that it took, and those add up to what's spent.

The rules about keeping answers, paid tests, the record and spent fiber are claims on the type `Inquiry`, so a method that's added later has to keep them too.

The claims in app.stet cover every handler, as far as Stet's experimental model of a page is right:

- It's proved that fiber is counted as spent, for a test or either kind of retry, only after a yes in a dialog, and that a fiber is put away only after one.
- The compiler checks that nothing is saved but by the session's ten changes, that only the cover starts a fiber, that only the offer makes a test's cut, and that only the tail's bar adjusts the lengths.

### Where the proofs stop

- No claim says what a view draws, or that a button passes on the right question or lengths. That includes `NextStep` drawing the step that the rules chose, the record's words, and the ending saying to keep a splice, that no retry is left or that it has already failed.
- The claims in app.stet say who may call what. That each of the session's changes does no more than call its rule is only tested. So is that a yes applies to the fiber that she was asked about.
- The claims on `Inquiry` about what may change bind its methods. They don't bind a plain function in its file, or code that replaces the whole value.
- The proofs are about the fiber that the page has counted, and not what's in the tray. A payment with no cut still counts, and a longer cut counts as one retry's length.
- The proofs take on trust the tables of what each question costs and which faults fit which signs.

### Checked as the page runs

- A length that she types has to be in its range.
- Saved text has to have lengths in range, each answer under its own question, a cut for each result on good fiber, and no more in its record than is spent. The answers that Back would restore are held to the same rules. Otherwise the page opens on the cover.
- A change is only made if the saved fiber is the one that she saw when she chose it. A browser has no lock on its storage, so one of two saves within a few milliseconds could still be lost.

### Only tested

- Those two tables. Given enough tail, every truthful way through the key finds its fault, and a fault in the machine costs no good fiber. That shows that they're consistent, and not that they're true of real splices.
- That the page follows the rules. notebook.tests makes 36 sessions of 75 random moves in two tabs, Back among them. A third start at the OTDR, and a third after a half turn and a failed retry. After each move it compares the step, whether she's told to cut, warned not to or told to keep the splice, the price, the suspects and their marks, the answers, the record, the tail and whether Back can be pressed with a plain model. One tab is a phone, which has to show each suspect that a move strikes out.
- That each test on good fiber says "Don't cut yet" at its offer, "don't cut again" once it's paid for, and "don't cut" with no retry left.
- That the yes for a test names it and its length, and that "Spend it" is never under "Spend" on a phone.
- That an ending's warning of no retry is in view on a phone, along with Back.
- That the jackets follow the cores, and the OTDR the locator. free_checks.tests has the owner's cases.
- The order of the double-checks within a stage, and that the locator's comes before an OTDR that can't narrow the suspects. repeats.tests has the owner's cases, but for the older saves in views/so_far.tests and the two tabs in out_of_date.tests.
- Where Back shows, that it's in view on a phone, and that it outlasts a reload. back.tests has the owner's cases, but for the two tabs in out_of_date.tests and the half turn in repeats.tests.
- That every answer which an older build saved is read as it was. Stet couldn't prove that once questions were added, so saved/ has it vouched for.
- That an out-of-date tab changes nothing, even by Back, and says so. out_of_date.tests tries each dialog against several changes from another tab.
- All else that the page shows and does: its figures, page numbers and drawings, the order of the answers and what each struck out, double clicks, half-filled forms, reloads, full storage, a fiber that an older build saved, the fit on a phone, and that Tab keeps the focus in view.
- Opening with no signal, and keeping a cut when the browser is killed five seconds later. test/real_browser.py tries both on the built site in Chromium, a record of 9999 lines with an adjustment after it, and Back after 1000 moves. It needs Python 3. No other browser has been tried.

How the drawings and the strike-through look was checked by eye.

## The code

| In site/src | What's there |
|-|-|
| rules/ | The faults, the questions, the evidence, the tail and the record. inquiry.stet decides which step she sees |
| words/ | The questions' wording, and the manual |
| drawings/ | The line drawings, as lists of strokes |
| session.stet | The page's state, and its saving |
| views/ | The screens, each beside its styles and its tests |

The page uses Stet's look, dialogs and icons. It leaves out extra/data_table, since the suspects, the answers and the record are short lists in a fixed order, with nothing to sort or select. It leaves out toasts and tooltips, since what an answer did should stay on the screen, a warning should go once she has tried again, and a phone can't hover. It leaves out tabs, since the key chooses the stage, and shortcuts, since a stray key shouldn't answer a question.
