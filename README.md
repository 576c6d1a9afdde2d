# One Cut, Four Windows

A story puzzle in cut paper. In the six days before the Lunar New Year, you cut one window decoration for four neighbors. Each motif is a course of action: magpies for speaking up, plum blossom for waiting, a carp for giving and a lantern for going home. All four households take whichever you cut, each in its own trouble, and their stories spill into each other. There are 24 illustrated endings, and four openings from which the six days can begin.

It's a web page of HTML and SVG, written in Stet. Stet's pages are experimental, and this one has only been tried in Chromium.

    stet run --watch    # serves it on this computer, and prints the address
    stet test           # runs the tests, some of which need Chromium
    stet test --scripts # also measures a phone's screen in two fonts, which must be installed
    stet prove          # proves the claims
    stet release        # writes the site to site/dist

## How to play

1. Choose a motif (keys 1 to 4) to trace it on the folded paper. Each window says what that household would do, but not how it would turn out.
2. Press **Cut and unfold** (C), and read what happened. A colored line is a neighbor's doing.
3. After six cuts, see the four endings. You can save the design as an SVG file, or copy a link to it.

**Take back** (Z) undoes a tracing, or else the last cut. **Hint** (H) names a good next motif and its course, or says who it's too late for and how many cuts are worth keeping, which may be none. A shortcut goes by the character that's typed, whatever the keyboard's layout, and holding it counts as one press. If going back disables the button that has the focus, the focus moves to the first motif. The opening and the design are in the address, so a reload keeps it, and a damaged link gives a fresh sheet. The album keeps, in this browser, the endings of the designs whose last cut you made yourself.

For 1.2 seconds after the last cut, a tap or click anywhere that Cut was presses nothing, so a second tap can't cost you the sheet. Keys and the rest of the screen work at once, and so does a finished design from a link, or Cut itself if you take the last cut back.

At every size, all of Cut is on the screen, until a wide page is scrolled past the cutting table. By touch it's at least 44 px tall.

On a phone of 390 by 800, until the last cut, one screen has the opening's name and its list, the paper, the motifs, the scissors, any hint, and each household's name, mood and latest words, in text of at least 14 px. That holds in Liberation Serif and in the wider DejaVu Serif. **In a font that's wider still, or on a smaller phone, you may have to scroll.** Where room is short, the paper shrinks to as little as 120 px, the game's title is left to screen readers, and the sentences that introduce the households are only further down, with the pictures and current problems. A finished design has its paper and its four illustrated endings at full width.

In the system's forced colors, the pictures in the windows and the album keep their own colors. So does a lit mood lantern, and an unlit one is hollow.

## The openings

| Opening | Address | Designs that win, of 4,096 |
|-|-|-|
| The Lost Mynah | `?cuts=gw` | 19 |
| The Big Order (gentle) | `?opening=order&cuts=gw` | 114 |
| A Bad Week (hard) | `?opening=week&cuts=gw` | 8 |
| The Last Train (very hard) | `?opening=train&cuts=gw` | 1 |

- An opening changes only where the households begin. The paper and its saved file depend on the cuts alone.
- Each opening but the first has a prologue, which heads "The tale so far" and is no day or cut.
- A prologue has just the past that brought each household to its first morning. So in The Last Train, Xiaoman hasn't been fired, and the Gaos haven't yet said whose fault it is.
- The opening's name on the cutting table opens the list. Choosing another gives its fresh sheet, with no tracing or hint and the focus on the first motif, and the browser's Back returns to the last sheet. Choosing the current one changes nothing. Take back, Fresh sheet and Choose again stay within the opening.
- The list shows each opening's best result: the most happy windows of any design whose last cut you made there. Four is marked as won. A verdict of four offers the first other opening that you haven't won, even if it came from a friend's link.
- A tracing, a hint, a best result and an album's design each belong to one opening.
- All the openings add to one album. An ending is shown with the first design that found it, and that design's opening. An album from before there were openings is all The Lost Mynah's.
- An unknown opening gives a fresh sheet of The Lost Mynah, whatever the cuts. The Lost Mynah has no name in an address, so `opening=mynah` and an empty `opening=` are unknown too. Damaged cuts give a fresh sheet of the opening that's named.

## Who it's too late for

On a sheet that can't be won, the hint begins by naming the households that can no longer end happily, as in "It’s too late for Xiaoman."

- It's too late for a household if no way of making the cuts that are left ends with it happy, in the current opening. Today's mood doesn't settle it, and a tracing changes nothing. On a finished design, it's too late for those who didn't end happily.
- The names are Teacher Shen, Duoduo, the Gaos and Xiaoman, in that order. The last two are joined by "and", with no comma, and four are "all four".
- On some sheets, such as `?cuts=ss`, each household can still end happily, but not all four together. There's nobody to name, so the hint there begins "This sheet can’t make all four happy."
- Nobody is named until you ask for a hint, and asking changes no tale, result or album.
- On a phone of 390 by 800, the whole hint shares the one screen of an unfinished sheet.

## Rules and limits

- A household remembers its past, in its words alone: its own part in the prologue, and the cuts that are now on the sheet.
- A deed that it has done before gets a second telling, which does for all the later times. So does an outcome that it has had before. The two are retold separately, since a tracing mustn't show whether the day will end as it did before.
- Nothing that can happen only once is told twice. Xiaoman has two ways to learn that her round is taken, which count as one outcome. Being fired isn't one of them.
- Cuts may be taken back.
- The trimmed edge and the lace aren't motifs.
- The saved file is for printing and cutting by hand. It doesn't suit a cutting machine, and a hairline on a fold is acceptable.
- A tracing or a hint may show again when the browser's history returns to its very design, in the same opening.
- The album may lose its last saves in a crash.
- A colored line may tell of a result that would have come anyway.
- Beyond the facts that are tested, a person's reading is enough for the prose.

## The rules, and how they're checked

The proofs cover how the game works out the tale, the hints, the album and the paper's outline. Three limits apply to every rule below:

- What the page then shows is only tested, by reading it back for some designs.
- The proofs are about which line of the story is chosen, and its color, but not what the line says.
- They're about which patterns are cut, but not what they look like. The tests measure that.

Each day, a household has a *trouble*, does a *deed*, and gets an *outcome*. Its *result* is the trouble that it has the next morning.

| Rule | Proved | Only tested |
|-|-|-|
| An opening changes only where the households begin. | A tale begins on its opening's first morning, and each day's results depend only on the four troubles and the motif. What a household remembers doing in the prologue does lead to its first morning, with no neighbor's help. | That the first mornings and the prologues are the intended ones. That every design of The Lost Mynah has the words that it had before there were openings. The list of openings, and choosing from it. |
| Every household gets the same choices in the same order. | The tale has one day for each cut, in order, and all four are given that day's motif. Each does its deed for that motif, and gets that deed's usual result unless its line is colored. | That the windows and "The tale so far" show those days. |
| Each reads a choice through its own current problem. | A deed's words depend only on the motif, the household's own trouble before the cut, and whether it has done that deed before. | That a tracing shows that deed, and the cut then tells of the same one. |
| A household remembers its past. | A household remembers just its own part in the prologue, if there is one, and the earlier days of this design. Remembering changes no result or color. A deed or an outcome that's new to the household gets its first telling. | In every design of every opening: that each repeated deed and outcome is told afresh, and that none of the once-only events in memory.tests is told twice, counting the prologue. Which outcomes count as the same news is only tested too. |
| Nobody gets a head start. | Neighbors affect a household's result only by whether the help that it needs was there before the cut. So Xiaoman is never paid for orders that only arrive with the same cut. They affect its words only by that help and a few other facts from before the cut. The help and those facts are listed in tale.stet, apart from the story's own rules. | That a household's result is the one that its story intends. A few tales are followed by hand, and the number of The Lost Mynah's designs that reach each ending is recorded. |
| A colored line is a neighbor's doing. | A line never has its own household's color. Uncolored lines for the same trouble and motif always have the same result, and the same words apart from second tellings. | On every day of every design, in every opening: that the neighbor whose color a line has did change its words, and that one who is blamed for a wasted day really was in the way. |
| The stories agree. | On every day, either Duoduo or Teacher Shen has the mynah, and never both. When it goes back, each one's line has the other's color. Whenever a line has a neighbor's color, that neighbor's line has this household's, with two exceptions. The first is what's only noticed from afar: Teacher Shen's notices and pigeons, the Gaos' quarrel and the mynah's feather. The second is when Xiaoman gets both the letter and the orders, and her line has just the Gaos' color. | That no tale, with its prologue, assumes one of five facts before telling it, or denies it afterward. One is that Xiaoman has lost her job. continuity.tests lists them, by their phrases. |
| The design has exactly the motifs chosen. | A cut adds just its motif, and there's no seventh. The folded paper is the blank one with each chosen motif's pattern in a frame of its own, and nothing else. | That each pattern is the shape that it's called, which is told by counting its holes, and keeps that shape in its frame. That the table, the windows, the icons and the saved file draw those patterns. |
| What's traced is what gets cut. | | Every motif in every frame, on the page. |
| The design is symmetrical. | A hole in the folded paper, at any whole-numbered point, unfolds to holes that look the same in a mirror and after a quarter turn. The SVG transform for each of the eight layers is that same unfolding. | That the table, each window and the file draw the same wedge all eight ways round, filled by the rule that makes its holes. |
| The paper stays in one piece. | | Each motif fits its circle of radius 85, and no frames overlap. With any motif in any frame, no hole touches another or the trimmed edge, or frees a piece of a fold. A curve is measured as 16 straight sides. |
| A link keeps its opening and its design. | An opening's name and a design's code read back as that opening and design. Any other name gives a fresh sheet of The Lost Mynah, and any other code a fresh sheet of the opening that's named. | Putting the two in the address, and reading them from there. |
| Hints are true. | A motif is suggested only if all four can still end happily after it, in the opening that's asked about. Otherwise the hint keeps as many cuts as can still lead there, which in The Lost Mynah is at least one. It says that all is well just when the design is finished and all four are happy. | The hint's words, and that the page asks about the current opening. |
| A hint names just those it's too late for. | The game finds just the households that can't end happily in this opening, however the remaining cuts are made. One that does end happily is never among them, at any cut along the way. | That the hint's sentence names those households, in order, and what it says when there are none. That a tracing changes nothing, that nobody is named unasked, and that asking changes no tale, result or album. |
| Every opening can be won. | In each, some design makes all four happy. In The Lost Mynah that holds whatever the first cut is. | By trying all 4,096 designs in each: just 19, 114, 8 and 1 win, and every ending can be reached in The Lost Mynah. |
| The verdict counts the happy windows. | The count is of just the households that have reached their happy endings. | The verdict's words for each count. |
| The album keeps the endings that you've cut. | It has all the endings of the finished designs in it, and no others, each with a design and an opening that lead to it. Adding a design loses none. | That a design is added just when you make its last cut, and is kept across reloads and tabs. That an ending is shown with the first design to find it. |
| Nothing of one opening is taken for another's. | A design in the album keeps the opening that it was saved with, and one from before there were openings is The Lost Mynah's. An opening's best result is the most happy windows of its own finished designs in the album, and it has no result until it has such a design. The opening on offer is the first other one that isn't won, if there is one. | That a tracing or a hint never shows in another opening. The words of the list and the offer, and that only a verdict of four has an offer. |

The controls and the layout are only tested. With a mouse and in Liberation Serif, the phone's screen is measured with every deed that can be traced and every line of the first five days of every opening, and with each hint that has three names, which are the longest. By touch and in both fonts, the scripts in test/ measure over a hundred sheets, with and without the hint and each tracing, and slow/every_sheet.mjs measures all 5,460. Cut's place on the screen is measured at 60 sizes, and a second tap on it is tried at twelve drawn sizes and on four phones. No rule relies on a check at run time.

Some things take a person's eye, and nothing checks them: whether each line of prose suits its place in the story (beyond those five facts and the once-only events), whether a prologue's words tell of the deeds that are remembered, whether a picture or a pattern is a good likeness, the style sheets' colors, forced or not, and their text sizes beyond the phone's one screen.

## The code

- site/src/paper has the design, the folds and the shapes that are cut. Its tests measure them with geometry.tests, which has its own reader of SVG paths.
- site/src/story has a file for each household, the meetings between them, the openings and their prologues, the tale, its second tellings, the hints and the album. An *attempt* there is a design together with its opening.
- site/src/art has the puppets and props, and the 24 scenes made from them.
- site/src/game.stet has the state of play, and site/src/views draws it. The first three folders have no vars or views.
- test and slow have Node scripts that open the built site in Chromium, since a page test can't change the font.

The page uses Stet's look, icons, menus, tabs, toasts and shortcuts. It leaves out extra/data_table, since "The tale so far" is a list of prose with nothing to sort, filter or select. It leaves out extra/undo too, since the list of cuts is its own history.
