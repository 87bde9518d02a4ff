# Reviews

## 2027-01-08, of b3c1d38

**No bug found.**

### What was tried

All of it was on the built site in Chromium. No other browser was tried, and no real phone.

- About 12,700 random moves, compared with a model written for this review, which shares only the page's tables. They took in answers, changes, skips, cuts, both retries, Back, adjustments and reloads, with 0 to 9 retries in the tail. At 390 by 800, 360 by 640, 320 by 568 and 800 by 360, Back was in view at each new step that a move led to.
- Double taps by touch, 120 to 400 ms apart, on answers, "Spend", "Skip" and the dialogs. Only Back took both.
- Odd lengths, such as `14,5`, `1e3`, `140mm`, `１４０`, 0, 9999 and 10000.
- A second tab that was out of date, frozen, restored from history, or waiting for a yes.
- Full storage, which warns. A browser killed straight after a move, which lost nothing. Saves that were cut short or broke a rule.
- Fibers saved by four older builds, with the old build's tab left open. Nothing was lost.
- A record of 9994 lines, where a move takes about 0.3 s. Each answer's drawing, against its label.

### Gaps for the owner to decide

README.md names or implies each of these, so none is counted as a bug. The most harmful is first. A retry takes 35 mm, and "the bubble" and "the high loss" are as in TICKET.md.

1. **Back can tell her to break a good splice.** With 240 mm: the bubble; Skip this test; Spend 35 mm; A good splice. The page says to keep it. Press Back, and it says "Break the splice, if it's still whole", and to splice again. The same question comes back if she takes back a slip onto "It fails again". If she obeys, she loses a good splice, and 35 mm that aren't counted. This is the worst case of README.md's open question 2.
2. **"Adjust" doesn't make up for a slip on "Spend",** though open question 1 suggests that it does. With 240 mm: the high loss, but "Can't tell" at the OTDR; Spend 35 mm by mistake, and cut nothing; adjust the tail back to 240 mm. The page still says "35 mm spent" and "Break the splice", and no longer lists the OTDR for a second look. Change answer 7 to "Within the limit": page 14 offers both retries, and doesn't say to keep a splice that's whole and has passed. Only "New fiber" mends that, and it forgets the record.
3. **Measuring between "Spend" and the cut promises a retry that isn't there.** With 140 mm: the bubble; Spend 35 mm; measure, and adjust to 140 mm; cut; It snaps. Page 12 says 4 retries, where 3 are left. The owner has accepted this limit, but the Adjust form doesn't tell her of it.
4. **A finished fiber can show too long a tail, for good.** With 240 mm: the bubble, but "It glows" at the locator. Page 12 says to cut back past the damage, which "may cost more than one retry". "I retried, and it worked" takes 35 mm however much she cut, and "205 mm of tail left" can't then be adjusted.
5. **A save that can't be read opens on the cover with no warning.** Her answers and the record seem to have gone. This was seen only by damaging the saved text by hand.
