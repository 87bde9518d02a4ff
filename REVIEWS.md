# Reviews

## 2027-01-08, of b3c1d38

**No bug found.**

### What was tried

All of it was on the built site in Chromium. No other browser was tried, and no real phone.

- About 12,700 random moves, compared with a model written for this review, which shares only the page's tables. They took in answers, changes, skips, cuts, both retries, Back, adjustments and reloads, with 0 to 9 retries in the tail. At 390 by 800, 360 by 640, 320 by 568 and 800 by 360, Back was in view at each new step that a move led to.
- Double taps by touch, 120 to 400 ms apart, on answers, "Spend", "Skip" and the dialogs. Only Back took both.
- Odd lengths, such as `14,5`, `1e3`, `140mm`, `１４０`, 0, 9999 and 10000.
- A second tab that was out of date, frozen, restored from history, or waiting for a yes.
- Full storage, which warns. A browser killed straight after a move, which lost nothing. Saves that were cut short or broke a rule.
- Fibers saved by four older builds, with the old build's tab left open. Nothing was lost.
- A record of 9994 lines, where a move takes about 0.3 s. Each answer's drawing, against its label.

### Gaps for the owner to decide

README.md names or implies each of these, so none is counted as a bug. The most harmful is first. A retry takes 35 mm, and "the bubble" and "the high loss" are as in TICKET.md.

1. **Back can tell her to break a good splice.** With 240 mm: the bubble; Skip this test; Spend 35 mm; A good splice. The page says to keep it. Press Back, and it says "Break the splice, if it's still whole", and to splice again. The same question comes back if she takes back a slip onto "It fails again". If she obeys, she loses a good splice, and 35 mm that aren't counted. This is the worst case of README.md's open question 2.
2. **"Adjust" doesn't make up for a slip on "Spend",** though open question 1 suggests that it does. With 240 mm: the high loss, but "Can't tell" at the OTDR; Spend 35 mm by mistake, and cut nothing; adjust the tail back to 240 mm. The page still says "35 mm spent" and "Break the splice", and no longer lists the OTDR for a second look. Change answer 7 to "Within the limit": page 14 offers both retries, and doesn't say to keep a splice that's whole and has passed. Only "New fiber" mends that, and it forgets the record.
3. **Measuring between "Spend" and the cut promises a retry that isn't there.** With 140 mm: the bubble; Spend 35 mm; measure, and adjust to 140 mm; cut; It snaps. Page 12 says 4 retries, where 3 are left. The owner has accepted this limit, but the Adjust form doesn't tell her of it.
4. **A finished fiber can show too long a tail, for good.** With 240 mm: the bubble, but "It glows" at the locator. Page 12 says to cut back past the damage, which "may cost more than one retry". "I retried, and it worked" takes 35 mm however much she cut, and "205 mm of tail left" can't then be adjusted.
5. **A save that can't be read opens on the cover with no warning.** Her answers and the record seem to have gone. This was seen only by damaging the saved text by hand.

## 2027-01-08, second review, of 0e1cd1a

**One bug found.** A retry takes 35 mm, and "the bubble", "the bulge" and "the high loss" are as in TICKET.md.

### Bug: on a slow phone, a double tap spends fiber that she never agreed to

- **Input.** Chromium at 390 by 800, with touch, and its CPU slowed 10 times (`Emulation.setCPUThrottlingRate`). With 140 mm: the high loss; Spend 35 mm. At the fresh strip's question, tap the middle of "Can't tell" twice, 250 ms apart. Send the second tap by the clock, without waiting for the page to handle the first.
- **Right answer.** One answer is taken, and the half turn is offered with "Don't cut yet", 105 mm and 3 retries. That's what happens at full speed. README.md says that each test on good fiber shows its price and can be skipped, and lists double clicks as tested.
- **What it did.** The second tap pressed the half turn's "Spend 35 mm" before she could read the offer. The page says "Break the splice", with 70 mm left, 2 retries and a line for the half turn in the record. There's no warning, Back is disabled, and a reload keeps it. As gap 2 of the first review says, "Adjust" doesn't undo it.
- **It also gives answers that she never chose.** At the same speed, a double tap on "A bubble" answers "Square and clean" too, which strikes Poor cleave. One on the bubble's "Spend 35 mm" answers that test with "Can't tell", and offers the next cut. Back does undo these two.
- **How slow.** With taps 150, 250 and 350 ms apart, the fiber was spent in 9 tries of 9 at 10 times slower, 3 of 9 at 8 times, and none of 27 at 1, 4 or 6 times. At 6 times, taps 450 ms apart gave the two unwanted answers. The slowness was emulated, so how many real phones are that slow isn't known.

### What else was tried

All of it was on the built site in Chromium, where the first review didn't look. None of it showed a bug.

- Poor signal after one visit: a server that hangs, stalls, cuts the page short or gives 404 or 503. The key opened within 4 s. A Wi-Fi login page didn't spoil the saved copy.
- Storage that's blocked, cleared under an open tab, or full and then freed, and a site on plain HTTP.
- A killed browser: twice running, after "New fiber", with two tabs restored, with a press before its last save came back, and with the clock a day out either way.
- Whether Back is in view after "Spend", "Keep my answer", a failed retry and an adjustment, at three phone sizes.
- The keyboard alone, with Enter held down. Double presses at full speed on "Change", "Put back", "Keep my answer" and "Close".
- 19 odd lengths in English, German and Arabic settings. The manual's 16 figures against their titles, in dark mode.

### More gaps for the owner to decide

1. **With no retry left, an ending's remedy still tells her to cut.** With 30 mm: the bubble, but "It glows" at the locator. Page 12 says "cut back past it once" in bold, and "Cut beyond it". At 390 by 800, that remedy is on the first screen with "0 retries left", but "Don't cut" is 260 px below the screen's edge. Page 15 likewise says "retry once". README.md says "With no retry left, she isn't told to cut". It isn't counted as a bug, since the owner's ticket asked that only of questions.
2. **Page 9's re-arc can only be counted as a cut.** With 35 mm: the bulge, but "Barely melted". The page says to try one re-arc before breaking the splice. If she reports that by "I retried, and it failed", it shows 0 retries, though she has cut nothing.
3. **Large text spills over.** At 390 by 800 with text at 150%, "Lost per retry (mm)" is cut off in the Adjust form, and the answers' "Change" buttons make the page wider than the screen.
