# Reviews

## 2027-01-08, of 3e80a60

**No bug was found.** The built site was tried in Chromium alone, with no real phone or screen reader.

### What was tried

- **Every sheet.** All 21,844 sheets of the four openings, finished or not, were read back from the page. Every hint matched one worked out separately from the endings that the page shows, and 19, 114, 8 and 1 designs win. The verdicts count right, each tracing's deeds are those that its cut tells, and the windows agree with "The tale so far". Every line of the story was also read in the source, for contradictions.
- **The phone.** At 390 by 800, every unfinished sheet has the households' latest words above the scissors: with no hint, with its hint, and with its hint and each tracing. No text was under 14 px on the one screen whose sizes were read. Three sheets were tried at widths from 280 to 2,560, and none scrolls sideways.
- **Links.** Capitals, repeated and reordered parameters, broken escapes, a fragment, tracking parameters and 20,000 cuts.
- **Doing things twice, and going back.** Double clicks on Cut, Take back, Fresh sheet, Hint, Choose again and the offer, at five sizes. Shortcuts with modifiers and with the list open, Back after choosing an opening, and 140 quick cuts and take-backs before saving the design and copying its link.
- **The album.** Two tabs that finish one right after the other, leaving and returning while another tab adds to it, and 16,384 designs (the last cut took 0.3 s). Full storage gives a warning. An album that was cut short by hand shows as empty with no warning, but its text is kept in storage.

### For the owner to decide

These are gaps that README.md already names.

1. **In a wider font, a hint pushes words under the scissors.** At 390 by 800 the layout has almost no height to spare, and it's tested only in Liberation Serif, the last named font in the style sheet's list. So the ticket's case 6 isn't assured on a real phone. With DejaVu Serif put in its place, the hint at `?cuts=swsss` hides the end of the Gaos' and Xiaoman's words. Words are hidden with the hint open on 982 of The Lost Mynah's 1,365 unfinished sheets, and on the fresh sheet even without it. With Liberation Serif made 10% larger, it's 11 sheets, and the worst is the fresh one, by 43 px. The hint itself stays in view at `?cuts=swsss`, and scrolling shows the rest. Must the one screen hold in phones' own fonts?
2. **The hint gives no reason on 181 lost sheets.** This is README.md's open question. The sentence is true, but a player can meet it as early as `?cuts=ss`, `?cuts=gw` or `?opening=train&cuts=s`, and learns nothing of why the sheet is lost.
3. **A crash can lose a win.** Cut Go home at `?cuts=hhgsw`, kill the browser a second later, and open it again: the album doesn't have the design. README.md allows this. Taking back the last cut and making it again would earn it anew.

## 2027-01-08, of 62712d6

**One small bug was found, in the phone's layout.** This review looked where the last one didn't. It used Chromium alone, with an emulated touch screen, and no real phone or screen reader.

### The bug

**On a touch screen, the Cut button runs off the bottom of a phone.**

- **Input:** at 390 by 800 with a touch screen, open any unfinished sheet, such as `?cuts=swsss`, the ticket's case 6. In a test, call `add_touch_screen()` on a blank tab before the visit, and read `bounding_box(css(".scissors .primary"))`.
- **Right answer:** the whole button is on the screen. The ticket and README.md put the scissors in view at that size, and a phone has a touch screen. With a mouse, the button ends at 793.6 px.
- **What it did:** the button runs from 761.6 to 805.6 px, so its lower edge and corners are cut off, and scrolling doesn't bring them back. It loses the same 5.6 px at each of five sizes from 320 to 671 px wide, and none at 672. Its label can still be read and tapped, so the harm is only to its looks. None of the project's tests uses a touch screen.

### What else was tried

- **Touch.** At 390 by 800, all 5,460 unfinished sheets keep the households' words above the scissors: with no hint, with the hint, and with the hint and each tracing. Text was at least 14 px on three sheets, with a tracing, a hint and the list open too. Choosing an opening by touch works at seven sizes.
- **A double tap or click on the last cut,** at over 40 sizes, loses nothing. On a short screen, such as 375 by 635, Fresh sheet takes Cut's place, and a second tap clears the finished sheet if it comes over half a second later. The album keeps the design.
- **Playing against a link.** In 686 random steps of cuts, tracings, hints, Take back, Choose again, openings, Back, Forward and reloads, the words and drawings always matched a fresh load of the address. The address and the album matched a plain model.
- **The saved file.** Six designs were downloaded and drawn at 300 dots an inch. Each is symmetrical, in one piece and within its page, and shows the motifs chosen. One was saved in two openings, and the files are the same.
- **The pictures.** All 24 were looked at in the album, and suit their endings. So were a tablet, a phone on its side, a short laptop screen, dark mode and forced colors. In dark forced colors, the pictures' black props almost vanish, but the words and the paper are clear.
- **Keys.** Caps Lock, the number pad, a held Enter, the order of Tab, the focus after leaving a verdict, Back after playing by keys alone, and a reload straight after a cut. Shortcuts go by the character typed, so an AZERTY keyboard needs Shift for the digits, and C does nothing in a Russian layout.
- **Blocked storage.** The game plays, and warns that it couldn't save.

There's nothing new for the owner to decide, and the last review's three questions still stand.
