# Reviews

## 2027-01-08, of 3e80a60

**No bug was found.** The built site was tried in Chromium alone, with no real phone or screen reader.

### What was tried

- **Every sheet.** All 21,844 sheets of the four openings, finished or not, were read back from the page. Every hint matched one worked out separately from the endings that the page shows, and 19, 114, 8 and 1 designs win. The verdicts count right, each tracing's deeds are those that its cut tells, and the windows agree with "The tale so far". Every line of the story was also read in the source, for contradictions.
- **The phone.** At 390 by 800, every unfinished sheet has the households' latest words above the scissors: with no hint, with its hint, and with its hint and each tracing. No text was under 14 px on the one screen whose sizes were read. Three sheets were tried at widths from 280 to 2,560, and none scrolls sideways.
- **Links.** Capitals, repeated and reordered parameters, broken escapes, a fragment, tracking parameters and 20,000 cuts.
- **Doing things twice, and going back.** Double clicks on Cut, Take back, Fresh sheet, Hint, Choose again and the offer, at five sizes. Shortcuts with modifiers and with the list open, Back after choosing an opening, and 140 quick cuts and take-backs before saving the design and copying its link.
- **The album.** Two tabs that finish one right after the other, leaving and returning while another tab adds to it, and 16,384 designs (the last cut took 0.3 s). Full storage gives a warning. An album that was cut short by hand shows as empty with no warning, but its text is kept in storage.

### For the owner to decide

These are gaps that README.md already names.

1. **In a wider font, a hint pushes words under the scissors.** At 390 by 800 the layout has almost no height to spare, and it's tested only in Liberation Serif, the last named font in the style sheet's list. So the ticket's case 6 isn't assured on a real phone. With DejaVu Serif put in its place, the hint at `?cuts=swsss` hides the end of the Gaos' and Xiaoman's words. Words are hidden with the hint open on 982 of The Lost Mynah's 1,365 unfinished sheets, and on the fresh sheet even without it. With Liberation Serif made 10% larger, it's 11 sheets, and the worst is the fresh one, by 43 px. The hint itself stays in view at `?cuts=swsss`, and scrolling shows the rest. Must the one screen hold in phones' own fonts?
2. **The hint gives no reason on 181 lost sheets.** This is README.md's open question. The sentence is true, but a player can meet it as early as `?cuts=ss`, `?cuts=gw` or `?opening=train&cuts=s`, and learns nothing of why the sheet is lost.
3. **A crash can lose a win.** Cut Go home at `?cuts=hhgsw`, kill the browser a second later, and open it again: the album doesn't have the design. README.md allows this. Taking back the last cut and making it again would earn it anew.
