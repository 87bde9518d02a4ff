# Why This Splice Failed

A question key that traces a bad fusion splice to its likely cause, and gathers all the evidence it can before the splice has to be broken. It's one web page with no server, written in Stet, whose pages are experimental.

    stet run --watch    # serves it at http://127.0.0.1:8080, with Node 22.15 or later
    stet prove          # proves the rules
    stet test           # runs the tests, some of them in Chromium
    stet release        # writes the site to site/dist

## Using it

1. Enter the tail that you can spare, and what a retry takes off it.
2. Pick the drawing that matches what you see, or "Can't tell". The 14 suspects are struck through as you go. Looks come first, then tests on scrap, then tests on good fiber, each of which shows its price and can be skipped.
3. The key ends on a numbered page of the manual, with a remedy and your retries. Page 15 is for several suspects, and page 16 for answers that contradict each other.

You can change any answer, adjust either length, or press a suspect to read its page. If the remedy fails, "I retried, and it failed" counts that retry and starts the questions again. Your place is kept in the browser, and after one visit the page opens with no signal. If a tab has missed what you did in another, your first change there only brings it up to date.

The key assumes one fault at a time. Its faults, signs and remedies come from general splicing practice, and no working splicer has reviewed them, so your machine's own manual comes first.

## How the brief was read

- **A question that she couldn't tell counts as asked.** Otherwise the key could never get past it. Before a cut, the page lists those that would still help.
- **Changing an answer keeps the later ones,** since some were paid for in fiber. So a cause stays struck out if another answer rules it out too.
- **Each test on good fiber costs one whole retry, and never the last,** which is kept for the remedy.
- **The tail is the length that can be lost** while still reaching the splicer, from 0 to 9999 mm. A retry takes from 1 to 999 mm, and 35 unless she says otherwise.

## The rules

These are proved of the code in site/src/rules:

- A question that uses up good fiber is never the next step while an unasked free one could narrow the suspects. To narrow is to have a drawing that would rule out some of them but not all.
- The next question always could narrow them, and none that could is cheaper. The key ends only when there's no such question, or when each needs a cut and there's no retry to spare.
- "Can't tell" rules nothing out, and nor does skipping a test.
- Any answer can be changed. The suspects are then just the causes that fit the new answer and all the others.
- Answering, changing an answer and skipping leave the tail as it was. Adjusting the lengths leaves what's spent as it was.
- A test's cut takes exactly one retry's length, isn't charged again when an answer is changed, and leaves at least one retry. No cut is offered while her answer says that the careful retry came out good.
- The count of retries is as many as fit in the tail, and no more.
- The key ends on a cause's page only if that's the one suspect left.

These are only tested:

- The table of which faults fit which signs. Given enough tail, every truthful way through the key finds its fault, and a fault in the machine costs no good fiber. That shows that the table is consistent, and not that it's true of real splices.
- All that the page shows and does: its figures, lists and drawings, the second looks and near misses, double clicks, half-filled forms, reloads, two tabs, and the fit on a phone.

Opening with no signal was tried by hand in Chromium, and has no test. How the drawings and the strike-through look was checked by eye.

## The code

| In site/src | What's there |
|-|-|
| rules/ | The faults, the questions, the evidence and the tail. inquiry.stet decides the next step |
| words/ | The questions' wording, and the manual |
| drawings/ | The line drawings, as lists of strokes |
| session.stet | The page's state, and its saving |
| views/ | The screens, each beside its styles and its tests |

The page uses Stet's look, dialogs and icons. It leaves out extra/data_table, since the suspects and the answers are short lists in a fixed order, with nothing to sort or select. It leaves out toasts and tooltips, since what an answer did should stay on the screen and a phone can't hover. It leaves out tabs, since the key chooses the stage, and shortcuts, since a stray key shouldn't answer a question.
