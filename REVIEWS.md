# Reviews

## 2027-01-09, at 6b09dc3

Two small bugs, and no wrong band or group, panic or slow step.

**Tried,** in the built site in Chromium. I made 3,500 fragments from rims of known size, at errors from 0.05 to 5 mm, with noise, coarse grids and repeated points. Every band had the true diameter, to within 0.1 mm. Every vessel's diameter, ware and share agreed with the downloaded Register and with rule 4. I also tried:

- CSVs that were doubled, cut short, in Shift_JIS or had labels like formulas, and saved trays that were cut short or reformatted.
- Half-typed fields followed by another control, full-width digits, Enter in a Japanese input method, and drags that leave the sheet.
- Replacing a tray and undoing that, a second tab, and storage that's full or unreadable.
- Sorting the Register, its line breaks on a phone, and a list of 1,000 marks.
- 500 fragments of 200 points, which load in under 2 s, and take under 1 s for an edit.

I didn't try tracing a scan, or touch.

### Bugs

All fragments are Haji. P is (-35.5, 35.5), (0, 50.2), (35.5, 35.5).

**1. The slider can leave the page at a measuring error that isn't saved, and the next edit silently changes every figure.**

- Input: the tray has P, and C with (-75, 0), (0, 75), (75, 0). Type 3 as the error, and press Enter. The count is 1. With the mouse, drag the slider's thumb left, bring it back to its right end, and let go. Then relabel P.
- Right answer: once she lets go, the error that's shown is the tray's, whether that's 2 or 3. Relabeling changes no band or count, and nor does a reload, since the tray is kept in the browser.
- What it did: after she let go, it showed ±2.00, a count of 2, and 82.1–132.4 mm for P. The downloaded Register and the saved file were at 2.00 too, but there was no step to undo. Relabeling P put it back to ±3.00, a count of 1 and 75.6–159.5 mm, with no message. A reload goes back to ±3.00 too.
- It also happens with a typed error that's between the slider's steps. At 0.33, moving the thumb one step and back shows 0.35 until the next edit.

**2. At 320 px wide, the measuring error can't be read.** The last closing note mentions this too.

- Input: open the page in a window that's 320 px wide.
- Right answer: the field shows "0.50", since she sets the error there.
- What it did: the field was 18 px wide, and showed part of the first digit.

### For the owner to decide

Each of these is a gap that README.md names, and I saw each on the page.

- **The count drops if a large fragment loses its arc.** A is (25, -43.3), (0, 50), (-25, -43.3), with its handles on those points but for the middle one at (0, 50.3). B is (-43.3, 25), (0, 50), (43.3, 25). At ±0.5, A is 83.0% and the count is 2. Download the points and open them in an empty tray, and A is 58.3% and the count is 1, with no warning. At ±0.2 it's the same, and the page only says that the arc misses a point.
- **A length has no measuring error, so "At least" can be too high.** Two fragments of (-49.6, -0.2), (0, 50.4), (49.6, -0.2) are the halves of one 100 mm rim, with each point within 0.5 mm. At ±0.5 the page says "At least 2 vessels", and sets aside her same-vessel mark as over a full circle. It takes unlucky errors: it happened to none of 300 whole pots with random ones.
- **Some of her work goes unasked on the example tray.** Relabel SK12-01, paste 20 points of her own into it, and choose "Start an empty tray". It goes with no question, as do marks on the example's fragments. She can undo that only until a reload.
- **A vessel isn't always in whole millimeters, as the ticket asks** (rule 17). 200° of a 100.5 mm rim at ±0.1 is "100.5 mm", and the page doesn't say why. Of my random trays' vessels, 18 of 203 were in tenths at ±0.5, and 101 of 275 at ±0.1.
- **A small tray can get a range.** Thirteen fragments of 130° of a 200 mm rim give "5–7", though no three fit round one rim, so the fewest is 7. A report that quotes the lower end is two short.

### Where README.md was wrong

Both are corrected in the next commit.

- Rule 16 took the tenth that's nearest to the mean, but the page rounds the mean down, as it did before the ticket. (-35.85, 35.85), (0, 50.7), (35.85, 35.85) with (-50.75, 0), (0, 50.75), (50.75, 0) have a mean of 101.47 mm. The rule gave 102 mm. The page gives 101 mm, which is what the ticket asks for.
- It was called proved that removing a fragment drops just the marks that are left with under two. In a scratch copy that also dropped those left with two, every claim in tray.stet was still proved. The page does it correctly, and a test covers it.

## 2027-01-09, a second review, at 216d659

Five bugs. Two can change a measurement without a word, and three are small. I saw no wrong band, panic or slow step.

**Tried,** in the built site in Chromium, where the first review didn't look. Touch was Chromium's emulation, and not a real screen.

- Tracing a scan of a 120 mm rim at four window sizes. Each point landed within 0.1 mm. I also tried odd widths, a JPEG that's turned by its EXIF tag, and a picture that can't be shown.
- Taps, pinches, canceled touches, a finger with a mouse, and double clicks on the buttons.
- Whether a band is too wide or too narrow. For 1,429 measured fragments, many with bunched points, I searched for a circle by another method. One fitted at each end and in the middle, and none just outside.
- Undo and Escape during a drag, and going Back to the page after another tab's edit.
- A CSV round trip of 27 odd labels, half-width kana, and CSVs with mixed-up rows or columns, decimal commas or an open quote.
- 500 fragments with 20 wares, or with 1,000 overlapping marks. Each step took under a second.

### Bugs

P is (-35.5, 35.5), (0, 50.2), (35.5, 35.5), and R is (-36.49, 36.49), (0, 51.6), (36.49, 36.49). They're Haji, at ±0.5.

**1. A pinch that starts on a point moves the point, and saves it.**

- Input: on a touch screen of 390 × 844, the tray has P and R, and P is open. Put two fingers down together, the first on P's middle point and the second on the paper 100 px below. Spread each by 30 px, and lift them.
- Right answer: the sheet zooms, and no point moves. README.md says to pinch to zoom, and the points are what she'd zoom in on. It does zoom if the finger on the paper lands first.
- What it did: it didn't zoom, and the point became (0, 58.56). P went from 95.0–106.6 mm and 25.0% to 75.5–80.1 mm and 36.6%, and the count from 1 to 2. It said "within error of all 3 points", and a reload kept the change. Undo is offered, if she notices.

**2. A double click on "Cancel" adds a point to the open fragment.**

- Input: in a window of 1440 × 800, the tray has only P. Press New and then Undo. Choose "Start an empty tray", and double-click "Cancel".
- Right answer: nothing changes. Rule 10 says that canceling leaves the tray and its undo steps as they were.
- What it did: P gained the point (12.5, 30.4) and became undetermined, the count went from 1 to 0, and the step to redo was gone. There was no message. It's the same at 1366 × 657 and 1920 × 945.
- A double click on "Go ahead" adds a point to the first fragment of the saved tray that it opens. One on "Lay it on the sheet" or "Add the first fragment" adds a point too.

**3. The Register's filter splits one ware by its spelling.**

- Input: A, B and C have P's points, and the wares `Haji`, `haji` and `Ｈａｊｉ`. In the Register, press Ware, and tick Haji.
- Right answer: one choice for that ware, which shows all three rows. README.md says that wares are compared without regard to case or width, and the Vessels screen has these as one vessel, "1. Haji".
- What it did: it offered three wares, with one fragment each, and showed only A.

**4. The sheet can stop taking points until a reload.**

- Input: with both a touch screen and a mouse, open P. Rest a finger on the paper, click Vessels with the mouse, and lift the finger. Go back to Measure, and tap or click the paper, or drag a point.
- Right answer: a point is plotted or moved, since no finger is down any more.
- What it did: no tap or click plotted a point, and a drag didn't move one. Escape and opening another fragment didn't help. A reload did.

**5. A double click on the third point can plot two.**

- Input: in a window of 1440 × 900 whose scroll bars take up room, the tray has one blank fragment. Click 150 px from the sheet's left edge, halfway down, and then 100 px above its center. Double-click 120 px from its right edge, halfway down.
- Right answer: three points, and 181.9–195.4 mm, as with a single click. A double click plots one point elsewhere, and hand.tests says that it should.
- What it did: the sheet got 15 px narrower between the two clicks. It plotted both (65.3, 1.1) and (68.4, 0), and the fragment was undetermined. I also saw it with a double tap on phones 414 and 430 px wide, where the sheet jumps up by 19 px, though not every time.

The first review's bug 1 has another way in. If a touch on the slider is canceled partway, the page shows ±1.95 while ±0.50 is saved.

### For the owner to decide

- **Undo keeps only 100 steps, and nothing says so.** Each repeat of a held arrow key is one. Delete R, and the page says "Undo brings it back". Then hold an arrow key on one of P's handles for 110 repeats, which is 11 mm, and R is gone for good. The question before a tray is replaced names only a reload as the limit.
- **A finger that slips 5 px on a point moves it.** On a phone, that put P's middle point out by 1.4 mm, and its band became 89.9–99.6 mm.
- **Redo can change a fragment that isn't shown.** Remove one of P's points, open R, and press Undo and Redo. Undo opens P, but Redo goes back to R as it removes P's point again.
