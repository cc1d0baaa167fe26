# Reviews

## 2027-01-09, at 6b09dc3

Two small bugs, and no wrong band or group, panic or slow step.

**Tried,** in the built site in Chromium. I made 3,500 fragments from rims of known size, at errors from 0.05 to 5 mm, with noise, coarse grids and repeated points. Every band had the true diameter, to within 0.1 mm. Every vessel's diameter, ware and share agreed with the downloaded Register and with rule 4. I also tried:

- CSVs that were doubled, cut short, in Shift_JIS or had labels like formulas, and saved trays that were cut short or reformatted.
- Half-typed fields followed by another control, full-width digits, Enter in a Japanese input method, and drags that leave the sheet.
- Replacing a tray and undoing that, a second tab, and storage that's full or unreadable.
- Sorting the Register, its line breaks on a phone, and a list of 1,000 marks.
- 500 fragments of 200 points, which load in under 2 s, and take under 1 s for an edit.

I didn't try tracing a scan, or touch.

### Bugs

All fragments are Haji. P is (-35.5, 35.5), (0, 50.2), (35.5, 35.5).

**1. The slider can leave the page at a measuring error that isn't saved, and the next edit silently changes every figure.**

- Input: the tray has P, and C with (-75, 0), (0, 75), (75, 0). Type 3 as the error, and press Enter. The count is 1. With the mouse, drag the slider's thumb left, bring it back to its right end, and let go. Then relabel P.
- Right answer: once she lets go, the error that's shown is the tray's, whether that's 2 or 3. Relabeling changes no band or count, and nor does a reload, since the tray is kept in the browser.
- What it did: after she let go, it showed ±2.00, a count of 2, and 82.1–132.4 mm for P. The downloaded Register and the saved file were at 2.00 too, but there was no step to undo. Relabeling P put it back to ±3.00, a count of 1 and 75.6–159.5 mm, with no message. A reload goes back to ±3.00 too.
- It also happens with a typed error that's between the slider's steps. At 0.33, moving the thumb one step and back shows 0.35 until the next edit.

**2. At 320 px wide, the measuring error can't be read.** The last closing note mentions this too.

- Input: open the page in a window that's 320 px wide.
- Right answer: the field shows "0.50", since she sets the error there.
- What it did: the field was 18 px wide, and showed part of the first digit.

### For the owner to decide

Each of these is a gap that README.md names, and I saw each on the page.

- **The count drops if a large fragment loses its arc.** A is (25, -43.3), (0, 50), (-25, -43.3), with its handles on those points but for the middle one at (0, 50.3). B is (-43.3, 25), (0, 50), (43.3, 25). At ±0.5, A is 83.0% and the count is 2. Download the points and open them in an empty tray, and A is 58.3% and the count is 1, with no warning. At ±0.2 it's the same, and the page only says that the arc misses a point.
- **A length has no measuring error, so "At least" can be too high.** Two fragments of (-49.6, -0.2), (0, 50.4), (49.6, -0.2) are the halves of one 100 mm rim, with each point within 0.5 mm. At ±0.5 the page says "At least 2 vessels", and sets aside her same-vessel mark as over a full circle. It takes unlucky errors: it happened to none of 300 whole pots with random ones.
- **Some of her work goes unasked on the example tray.** Relabel SK12-01, paste 20 points of her own into it, and choose "Start an empty tray". It goes with no question, as do marks on the example's fragments. She can undo that only until a reload.
- **A vessel isn't always in whole millimeters, as the ticket asks** (rule 17). 200° of a 100.5 mm rim at ±0.1 is "100.5 mm", and the page doesn't say why. Of my random trays' vessels, 18 of 203 were in tenths at ±0.5, and 101 of 275 at ±0.1.
- **A small tray can get a range.** Thirteen fragments of 130° of a 200 mm rim give "5–7", though no three fit round one rim, so the fewest is 7. A report that quotes the lower end is two short.

### Where README.md was wrong

Both are corrected in the next commit.

- Rule 16 took the tenth that's nearest to the mean, but the page rounds the mean down, as it did before the ticket. (-35.85, 35.85), (0, 50.7), (35.85, 35.85) with (-50.75, 0), (0, 50.75), (50.75, 0) have a mean of 101.47 mm. The rule gave 102 mm. The page gives 101 mm, which is what the ticket asks for.
- It was called proved that removing a fragment drops just the marks that are left with under two. In a scratch copy that also dropped those left with two, every claim in tray.stet was still proved. The page does it correctly, and a test covers it.
