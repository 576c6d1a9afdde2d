# One Cut, Four Windows

This is a story puzzle in cut paper. In the six days before the Lunar New Year, you cut one window decoration for four neighbors. Each motif is a course of action: magpies for speaking up, plum blossom for waiting, a carp for giving and a lantern for going home. All four households take whichever you cut, each in its own trouble, and their stories spill into each other. You win if all four end happily. There are 24 illustrated endings, and four openings from which the six days can begin.

It's a web page of HTML and SVG, written in Stet. Stet's pages are experimental, and this one has only been tried in Chromium.

## Playing a sheet

Run this in the project's folder, and open the address that it prints:

    stet run --watch

Choose a motif to trace it on the folded paper. Each window says what that household would do, but not how it would turn out. Press **Cut and unfold**, and read what happened. A colored line is a neighbor's doing. After six cuts you see the four endings, and you can save the design as an SVG file or copy a link to it.

The keys 1 to 4 choose a motif, C cuts it, Z takes it back and H gives a hint. Here is one way to win:

1. Press 4, C, 4 and C, which cuts two lanterns. The table says "Cut 3 of 6 · Stewing Day".
2. Press H. The hint says "All four can still end happily. Try the carp (Give) next."
3. Press 3, C, 1, C, 2, C, 4 and C. The verdict is "Four happy windows", and the address ends in `?cuts=hhgswh`.

## How it's checked

    stet prove           # proves the claims
    stet test            # runs the tests, some of which need Chromium
    stet test --scripts  # also measures a phone in Liberation Serif and DejaVu Serif, which must be installed

Each day, a household has a *trouble*, does a *deed*, and is told an *outcome*. Its *result* is the trouble that it has the next morning.

### What is proved

The proofs are about what the game works out, and not what the page then shows. They cover which line of the story is chosen and which patterns are cut, but not what a line says or a pattern looks like. No rule relies on a check at run time.

- **Everyone gets the same choices.** A tale starts from its opening's first morning and has one day for each cut, in order. All four households get that day's motif, and their results depend only on it and their four troubles.
- **Each reads a choice through its own problem.** A deed's words depend only on the motif, the household's trouble, and whether it has done that deed before.
- **Nobody gets a head start.** Neighbors change a household's result and words only through facts from before the cut, which no_head_start.stet lists.
- **A household remembers just its own past.** A deed or an outcome that's new to it gets its first telling, and remembering changes no result or color. What it remembers of the prologue does lead to its first morning, with no neighbor's help. Which outcomes count as the same is only tested.
- **An uncolored line is the household's own.** For the same trouble and motif it always has the same result, and the same words apart from second tellings. No line has its own household's color.
- **The stories agree.** Either Duoduo or Teacher Shen has the mynah, and never both. When it goes back, each one's line has the other's color. The same goes for any line that has a neighbor's color, apart from the two exceptions in the rules below.
- **The design has exactly the motifs chosen,** each in a frame of its own, and there's no seventh.
- **The design is symmetrical.** A hole at any whole-numbered point of the folded paper unfolds to holes that look the same in a mirror and after a quarter turn. The eight layers' SVG transforms are that same unfolding.
- **Every opening can be won,** and The Lost Mynah can be won after any first cut.
- **Hints are true.** A motif is suggested only if all four can still end happily after it. Otherwise the hint keeps as many cuts as can still win, or says that all is well just when the sheet is won. The game finds exactly the households that it's too late for.
- **A window counts as happy** just when its household has reached its happy ending.
- **A link's two parts read back** as the same opening and design, and any others give a fresh sheet. Putting them in the address and finding them there is only tested.
- **The album has just the endings of its finished designs,** each with a design and an opening that lead to it. Adding a design loses none, and each keeps the opening that it was saved with. A best result is the best of its own opening's designs, and the opening on offer is the first other one that isn't won.

### What is only tested

- **The page.** Tests play some designs and read back the windows, the tale so far, the hint, the verdict, the album and the saved file. They also cover the controls, the focus, links, when a design joins the album, and which design an ending is shown with.
- **The story.** The first mornings, the prologues and a few tales are checked by hand, to see that they're the intended ones, and every word of The Lost Mynah is compared with a record. Every design of every opening is tried for the number of wins, for repeats being retold, and for a colored line's neighbor having really made a difference. Those tales are also searched for the once-only events in memory.tests, and for contradictions of the five facts in continuity.tests.
- **The paper.** Each pattern is told from the others by counting its holes. Tests check that what's traced is what gets cut, and that the paper stays in one piece with any motif in any frame. They measure a curve as 16 straight sides.
- **The layout.** A phone's one screen is measured with every deed, every line of the first five days and the longest hints. By touch and in both fonts, the gate measures over a hundred sheets, and slow/every_sheet.mjs measures all 5,460. Cut's place is measured at 60 sizes, and a second tap on it is tried at twelve drawn sizes and on a few phones.

### What takes a person's eye

Beyond those tests, nothing checks that a line suits its place in the story, or that a prologue's words tell of the deeds that are remembered. A person's reading is enough for that. Nor does anything check that a picture or a pattern is a good likeness, or the page's colors, forced or not, or its text sizes beyond a phone's one screen.

## The rules

These add to what's said above.

### Openings and links

| Opening | Address | Designs that win, of 4,096 |
|-|-|-|
| The Lost Mynah | `?cuts=gw` | 19 |
| The Big Order (gentle) | `?opening=order&cuts=gw` | 114 |
| A Bad Week (hard) | `?opening=week&cuts=gw` | 8 |
| The Last Train (very hard) | `?opening=train&cuts=gw` | 1 |

- An opening changes only where the households begin. The paper and its saved file depend on the cuts alone. Every ending can be reached in The Lost Mynah.
- A tracing, a hint, a best result and an album's design each belong to one opening. Take back, Fresh sheet and Choose again stay within it.
- The opening's name on the cutting table opens the list. Choosing another gives its fresh sheet, with no tracing or hint and the focus on the first motif, and the browser's Back returns to the last sheet. Choosing the current one changes nothing.
- The opening and the design are in the address, so a reload keeps them. Damaged cuts give a fresh sheet of the opening that's named.
- An unknown opening gives a fresh sheet of The Lost Mynah, whatever the cuts. The Lost Mynah has no name in an address, so `opening=mynah` and an empty `opening=` are unknown too.

### The story

- Each opening but the first has a prologue, which heads "The tale so far" and is no day or cut. It has just the past that brought each household to its first morning. So in The Last Train, Xiaoman hasn't been fired, and the Gaos haven't yet said whose fault it is.
- A household remembers its past, in its words alone. That is its own part in the prologue, and the cuts that are now on the sheet.
- A deed that it has done before gets a second telling, which does for all the later times. So does an outcome that it has had before. The two are retold separately, since a tracing mustn't show whether the day will end as it did before.
- Nothing that can happen only once is told twice. Xiaoman has two ways to learn that her round is taken, which count as one outcome. Being fired isn't one of them.
- A colored line may tell of a result that would have come anyway, but a neighbor who is blamed for a wasted day really was in the way.
- When a line has a neighbor's color, that neighbor's line has this household's, with two exceptions. One is what's only noticed from afar: Teacher Shen's notices and pigeons, the Gaos' quarrel and the mynah's feather. The other is when Xiaoman gets both the letter and the orders, and her line has just the Gaos' color.

### The controls

- Take back undoes a tracing, or else the last cut. If going back disables the button that has the focus, the focus moves to the first motif.
- A shortcut goes by the character that's typed, whatever the keyboard's layout, and holding it counts as one press.
- For 1.2 seconds after the last cut, a tap or click anywhere that Cut was presses nothing, so a second tap can't cost you the sheet. Keys and the rest of the screen work at once. So does a finished design from a link, or Cut itself if you take the last cut back.
- A tracing or a hint may show again when the browser's history returns to its very design, in the same opening.

### The hint

- It names a good next motif and its course. On a sheet that can't be won, it says who it's too late for, and then how many cuts are worth keeping, which may be none.
- It's too late for a household if no way of making the cuts that are left ends with it happy. Today's mood doesn't settle that, and a tracing changes nothing. On a finished design, it's too late for those who didn't end happily.
- The names are Teacher Shen, Duoduo, the Gaos and Xiaoman, in that order, as in "It’s too late for the Gaos and Xiaoman." The last two are joined by "and" with no comma, and four are "all four".
- On some sheets, such as `?cuts=ss`, each household can still end happily, but not all four together. The hint there begins "This sheet can’t make all four happy."
- Nobody is named until you ask, and asking changes no tale, result or album.

### The album and best results

- The album keeps, in this browser, the endings of the designs whose last cut you made yourself, in any tab and any opening. It may lose its last saves in a crash.
- An ending is shown with the first design that found it, and that design's opening. An album from before there were openings is all The Lost Mynah's.
- The list of openings shows each one's best result, which is the most happy windows of any of its designs in the album. It has none until it has such a design, and four is marked as won.
- A verdict of four, and no other, offers the first other opening that you haven't won, even if it came from a friend's link.

### The paper

- It stays in one piece. Each motif fits its circle of radius 85, no frames overlap, and no hole touches another or the trimmed edge. That edge and the lace aren't motifs.
- The saved file is for printing and cutting by hand. It doesn't suit a cutting machine, and a hairline on a fold is acceptable.

### The screen

- At every size, all of Cut is on the screen, until a wide page is scrolled past the cutting table. By touch it's at least 44 px tall.
- On a phone of 390 by 800, until the last cut, one screen has the opening's name and its list, the paper, the motifs, the scissors, the whole of any hint, and each household's name, mood and latest words. Its text is at least 14 px. That holds in Liberation Serif and in the wider DejaVu Serif. **In a font that's wider still, or on a smaller phone, you may have to scroll.**
- Where room is short, the paper shrinks to as little as 120 px, and the game's title is left to screen readers. The sentences that introduce the households are then only further down, with the pictures and current problems. A finished design has its paper and its four illustrated endings at full width.
- In the system's forced colors, the pictures in the windows and the album keep their own colors. So does a lit mood lantern, and an unlit one is hollow.

## The code

- site/src/paper has the design, the folds and the shapes that are cut.
- site/src/story has a file for each household, and the meetings between them. tale.stet works out the days, episode.stet and memory.stet choose their words, and rules/ has the proofs about them, with a file for each rule. An *attempt* is a design together with its opening.
- site/src/art has the puppets and props, and the 24 scenes made from them.
- site/src/game.stet has the state of play, and site/src/views draws it. The three folders above have no vars or views. site/style.css lists the layouts.
- Tests are filed by subject, beside the code that they test. test/ and slow/ have Node scripts that open the built site in Chromium, since a page test can't change the font.
- Spec functions, the tests' models and their handwritten tables are copies on purpose. Keep them apart from the code that they check.

`stet release` writes the site to site/dist.

The page uses Stet's look, icons, menus, tabs, toasts and shortcuts. It leaves out extra/data_table, since "The tale so far" is a list of prose with nothing to sort, filter or select. It leaves out extra/undo too, since the list of cuts is its own history.
