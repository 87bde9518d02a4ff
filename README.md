# Why This Splice Failed

This page helps a fiber splicer find out why a fusion splice failed, before she has to break it. Every retry shortens the tail of fiber in her tray, so the page asks its cheapest questions first. As she picks the drawings that match what she sees, it strikes through its 14 suspects. It ends on a page of a field manual, with a remedy and the retries that she has left.

It's one web page with no server. It's written in Stet, whose pages are experimental.

## Run it

You need Stet, and Node 22.15 or later. Some of the tests also need Chromium and Python 3.

    stet run --watch       # serves the page at http://127.0.0.1:8080
    stet prove             # proves the claims
    stet test --scripts    # runs the tests, which takes several minutes
    stet release           # writes the site to site/dist

## Trace one splice

1. Open the page. If it shows an earlier fiber, press "New fiber" and then "Start over".
2. Type 240 into "Tail left (mm)", leave "Lost per retry (mm)" at 35, and press "Start the key". The page says "6 retries left".
3. Give these answers, none of which costs any good fiber.

   | The page asks | Press | Suspects left |
   |-|-|-|
   | What does the splice look like? | A bubble | 6 |
   | How did the ends look before the arc? | Square and clean | 5 |
   | How did the arc burn? | An even glow | 5 |
   | How do the electrode tips look? | Sharp and bright | 4 |
   | Does scrap splice any better? | The scrap splices well | 3 |
   | Do marks on the screen follow the fiber? | There are no marks | 3 |
   | Does a fault locator glow along the tail? | No glow | 3 |

4. No free question can tell those three apart, so the page offers a test on good fiber: "How does the tail itself strip?" Press "Spend 35 mm" and then "Spend it". The tail is now 205 mm.
5. Press "It snaps". The key ends on page 12, "Cracked glass", with "5 retries left". Its remedy is "Find where the damage ends, and cut back past it once."

## The rules

A rule that ends with *(proved)* is proved, and the others are only tested. The rules for questions and moves are about a fiber that isn't finished. They use these words:

- A question is *free* if it's a look, a test on scrap or a test with light. The rest are *tests on good fiber*.
- A question *could narrow* the suspects if it's unanswered, and one of its drawings would rule out some of them but not all. "Can't tell" and a skip count as answers. The OTDR can't narrow them once the splice is broken.
- A test on good fiber is first *offered*. She *pays* for it by pressing "Spend" and then "Spend it".

### The tail and the record

- The tail is the length that she can lose and still reach the splicer, from 0 to 9999 mm. A retry takes from 1 to 999 mm. That's 35 at first, and a new fiber starts with her last figure.
- She has as many retries as fit in the tail. *(proved)*
- Only a payment, a retry and "Adjust" change the tail. A payment or a retry takes exactly one retry's length, and what's spent never goes down. "Adjust" sets the two lengths and nothing else, even on a finished fiber. *(proved)*
- Fiber is counted as spent, or forgotten by "New fiber", only after a yes in a dialog. *(proved)*
- Each payment adds one line to the record, with its test. Each retry adds one, with its suspects and whether it worked. Nothing else adds a line, and none changes or goes. Each has the length that it took, and those add up to what's spent. *(proved)*
- "This fiber so far" shows the record from the oldest line. A retry's line has its ending's page and title, and for page 15, the suspects.

### What's asked

- The next question is always worth asking, and no other such question is cheaper. It's worth asking if it could narrow the suspects, is a double-check, or is the OTDR of the next rule. No cut is offered while a free question could narrow the suspects. *(proved)*
- While the splice is whole and Dirty lens or Mismatched fibers is a suspect, the OTDR is asked before any offer or ending, even if it can't narrow the suspects. *(proved)*
- From the cheapest, the stages are looks, tests on scrap, tests with light and tests on good fiber. The jackets come straight after the cores, and the OTDR after the fault locator.
- For the fault locator, she's told to lay the tail slack, ignore a glow at the joint, and never look into the fiber. For the OTDR, she averages both directions, against the job's limit. Without the instrument, she chooses "Can't tell".
- A broken splice can't be measured, so its OTDR is neither asked nor listed for a second look, and holds back no cut. She can still change an earlier reading, from what she saw at the time, and it still strikes suspects.
- A question that she couldn't tell isn't asked again. An offer and page 15 list it as "Worth a second look" if it costs no fiber and would still split the suspects.

### Her answers

- The suspects are just the causes that fit all of her answers. "Can't tell" rules nothing out, and skipping a test or putting it back leaves the suspects as they were. *(proved)*
- She can reopen and change any answer at any time, even a paid test's, and that changes no other. A skipped test has to be put back instead. An answer stands until she changes it, takes it back or counts a failed retry. *(proved)*
- `Sign.fits` in site/src/rules/questions.stet says what each answer strikes. For the jackets, the locator and the OTDR, it says this:

  | Answer | What it does |
  |-|-|
  | The same type | It strikes Mismatched fibers. |
  | Different types | It strikes nothing, since unlike fibers can have other faults. |
  | It glows | It leaves only Cracked glass. |
  | No glow | It strikes nothing, since a nick may leak no light. |
  | Within the limit | It leaves only Dirty lens and Mismatched fibers. |
  | Over the limit | It strikes nothing. |

- On a phone, a line above the step counts the suspects, and names those that her latest answer was the first to strike. After Back, it describes the move before. After a reload or any other change, it describes the last answer in the list.

### Back

- A move is a first answer, a changed answer, a skip or a put-back. Back restores the answers, their order and the suspects to what they were before her last move, and another press takes back the move before. It restores the step too, unless she has adjusted the lengths since. *(proved)*
- Back leaves the lengths, the record, the "Tried" marks and the paid tests alone. There's nothing to take back on a new fiber, or straight after a payment or a retry, and nothing else makes Back forget a move. *(proved)*
- Reopening a question, choosing the same answer again, reading the manual and adjusting the lengths aren't moves.
- Each question, offer and ending has "Back", which is in view on a phone when the step appears. It's disabled if there's nothing to take back. A reopened question has "Keep my answer" instead.

### Tests on good fiber

- A test's question is asked only once it's paid for. A payment is for that test alone, and always leaves a retry for the remedy. The test stays paid for until she counts a failed retry. *(proved)*
- A splice counts as whole until she pays for a test, and then as broken until she counts a failed retry. *(proved)*
- The offer is in the stage "Break the splice", but says "Don't cut yet". It shows the price, what the test would involve and what each result would leave, and she can skip it. Its dialog names the test and the length, and nothing changes until her yes.
- A question tells her to cut just when its test is paid for on this splice and unanswered, and she has a retry left. *(proved)*
- The page can't know whether she has already made that cut, so it first says that if she has, she should answer from what she saw and not cut again. With no retry left, it has her answer from a cut that she has made, or else choose "Can't tell". Nothing is refunded.

### The ending

- The key ends only when no question is worth asking, or when each is unpaid and she has no retry to spare. It ends on a cause's page if that's the one suspect left, on the page for several if there are more, and on the page for contradictions if there are none. *(proved)*
- Those last two are pages 15 and 16. Page 16 has leads that say what the cause could be "If answer N is wrong".
- No cut is offered, and no retry can be counted, while her answer says that the careful retry came out good, or that a whole splice is within the limit. *(proved)*
- The ending then tells her to keep the splice, and that the page is for the next fiber. Page 16 says so for a careful retry but not for a reading, which may be the answer that's wrong.
- With no retry left, an ending begins "Don't cut: no retry is left", unless it tells her to keep the splice. That warning comes above any other, is in view on a phone, and takes the focus in place of the heading. The remedy still shows.
- She can press any suspect to read its page. The cover and every page of the manual say that no working splicer has checked the key.

### Retries

- She can count a retry, as failed or as worked, only at the key's end and with a retry left. *(proved)*
- A retry that worked finishes the fiber, and nothing else does. Nothing then changes its answers, its record or what it has spent. *(proved)*
- A finished fiber says "Spliced", with the record and the tail that's left. It has no Back, and no count of suspects above it.
- A failed retry clears every answer, so all 14 suspects stand again. It marks as "Tried" just those that were standing, and nothing else adds or removes a mark. A mark rules nothing out. *(proved)*
- A *repeat* is when some suspect stands, all that stand are tried, and she isn't being told to keep the splice. Once no free question could narrow the suspects, a repeat gets *double-checks*, ahead of any test on good fiber or any ending. They're the unanswered free questions, other than the OTDR, with a drawing that would strike every suspect. *(proved)*
- The double-checks go looks, then scrap, then the locator, and come before an OTDR that can't narrow the suspects. Each is headed "Double-check" and says why it's asked, and its answer is like any other.
- A repeat's ending says above the remedy that this has already failed, and has leads like page 16's. She can still count a retry.
- After a failed retry, tests have to be paid for again, except a half turn whose answer was then a drawing. That's *carried over* for the rest of the fiber, and the latest such drawing is her last result. If it could narrow the suspects, it comes before any other test on good fiber or any ending. *(proved)*
- A half turn that's carried over costs no fiber, so it has no offer, highlights no stage and leaves the new splice whole. It tells her not to cut, and shows her last result, which strikes nothing until she answers again.
- The careful retry is a test on good fiber, so it marks nothing as tried and doesn't finish the fiber.
- A re-arc cuts nothing, so it isn't recorded. Page 9 tells her not to count one as a retry, and if it works, to keep the splice and press "New fiber".

### Saving, and other tabs

- The browser keeps her place and Back's moves, through a reload or even if it's killed. After one visit, the page opens with no signal. If a change can't be saved, she's told so.
- A change is made only if the saved fiber is the one that she saw when she chose it, or when she was asked for her yes. Otherwise it's refused with a warning, and the tab catches up. An open form starts over if another tab changes its lengths.
- A fiber that an older build saved opens with its answers, paid tests and lengths, and gets any new questions in their turn. If that build had no Back, there's nothing to take back. If it kept no record, nothing is marked as tried, and what was spent is one line, "Earlier cuts".
- Saved text has to have lengths in range, each answer under its own question, a payment for each result on good fiber, and no more in its record than is spent. So do the answers that Back would restore. Otherwise the page opens on the cover.

### Known limits

- The key assumes one fault at a time. Its faults, signs and remedies come from general splicing practice, so her machine's own manual comes first.
- The page counts what she has paid, and can't see the tray. A payment with no cut still counts and still breaks the splice, even if she adjusts the tail back. A longer cut counts as one retry's length until she adjusts the tail.
- A length that she enters after paying counts as measured after that cut. If she measures first and cuts afterward, the page counts one retry too many until she adjusts the tail again.
- The page ignores a second tap for only half a second, and a slow phone can outlast that. A late second tap may then give an answer or skip a test, which Back undoes.
- At some widths, a late second tap on a retry's button may reach its "Count it", which Back can't undo. The two can overlap at 320 and 600 px, and are clear of each other at 390 px.
- A page that she opens in the manual has no warning that no retry is left.
- Text at 150% can spill over on a phone.
- Saved text that can't be read gets no warning, so her fiber just seems to have gone.
- If two tabs save within a few milliseconds, one save can be lost, and neither is warned.
- Only Chromium has been tried, and no real phone.

## What is proved, and what is only tested

**Proved.** The marked rules are proved for every fiber, of the code in site/src/rules. So are three lists, which miss nothing and add nothing: the suspects that each result of a test would leave, the questions worth a second look, and the causes that only one answer rules out. The rules about what a change has to keep are claims on the type `Inquiry`, so a method that's added later has to keep them too.

The rule about a yes is claimed in app.stet, of every handler, and holds as far as Stet's experimental model of a page is right. There the compiler also checks that nothing is saved but by the session's ten changes, that only the cover starts a fiber, that only the offer pays for a test, and that only the tail's bar adjusts the lengths.

**Where the proofs stop.**

- No claim says what a view draws, or that a button passes on the right question or lengths. So it's proved which instructions she gets, and when a reading means that she should keep the splice, but the words for both are only tested.
- It's only tested that each of the session's changes does no more than call its rule, and that a yes applies to the fiber that she was asked about.
- The claims about what may change bind `Inquiry`'s methods. They don't bind a plain function in its module, or code that replaces the whole value.
- The proofs take on trust the tables of what each question costs and which faults fit which signs.

**Checked as the page runs.** The page checks each length that she types, each saved text that it reads, and that a tab is up to date before each change.

**Only tested.** This covers every unmarked rule, and all that the page shows. These tests go furthest:

- rules/inquiry/step.tests follows every truthful way through the key. Given enough tail, each finds its fault, and a fault in the machine costs no good fiber. That shows that the two tables are consistent, and not that they're true of real splices.
- notebook.tests makes 36 sessions of 75 random moves in two tabs, one of them a phone. After each move, it compares the page with a plain model that shares only the tables and the words.
- older_saves.tests reads every answer that the first build could save. Stet couldn't prove that once questions were added, so saved/ has it vouched for.
- test/real_browser.py tries the built site with no signal, in a browser that's killed five seconds after a cut, with a record of 9999 lines, and with Back after 1000 moves.

How the drawings and the strike-through look was checked by eye.

## The code

| In site/src | What's there |
|-|-|
| rules/ | The faults, the questions, the evidence, the tail and the record |
| rules/inquiry.stet | What's known about one fiber, and the claims that every change keeps |
| rules/inquiry/ | Its parts, which choose the step, make the changes and judge whether to keep a splice |
| words/ | The questions' wording, and the manual |
| drawings/ | The line drawings, as lists of strokes |
| session.stet | The page's state, and its saving |
| views/ | The screens, each beside its styles |

A rule's or a screen's tests are beside it. A subject that spans several screens has a file in site/src: back, free_checks, retries, two_tabs or older_saves. The page tests share the helpers in steps.tests.

The page uses Stet's look, dialogs and icons. It leaves out extra/data_table, since the suspects, the answers and the record are short lists in a fixed order, with nothing to sort or select. It leaves out toasts and tooltips, since what an answer did should stay on the screen, a warning should go once she has tried again, and a phone can't hover. It leaves out tabs, since the key chooses the stage, and shortcuts, since a stray key shouldn't answer a question.
