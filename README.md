# One Cut, Four Windows

A story puzzle in cut paper. In the six days before the Lunar New Year, you cut one window decoration for four neighbors. Each motif is a course of action: magpies for speaking up, plum blossom for waiting, a carp for giving and a lantern for going home. All four households take whichever you cut, each in its own trouble, and their stories spill into each other. There are 24 illustrated endings, and 19 of the 4,096 designs make everyone happy.

It's a web page of HTML and SVG, written in Stet. Stet's pages are experimental, and this one has only been tried in Chromium.

    stet run --watch    # serves it on this computer, and prints the address
    stet test           # runs the tests, some of which need Chromium
    stet prove          # proves the claims
    stet release        # writes the site to site/dist

## How to play

1. Choose a motif (keys 1 to 4) to trace it on the folded paper. Each window says what that household would do, but not how it would turn out.
2. Press **Cut and unfold** (C), and read what happened. A colored line is a neighbor's doing.
3. After six cuts, see the four endings. You can save the design as an SVG file, or copy a link to it.

**Take back** (Z) undoes a tracing, or else the last cut. **Hint** (H) names a good next motif, or says how many cuts are worth keeping. The design is in the address, so a reload keeps it, and a damaged link gives a fresh sheet. The album keeps, in this browser, the endings of the designs whose last cut you made yourself.

The brief says to make each choice once. That's taken to mean once for all four households, so cuts can be taken back.

## The rules, and how they're checked

| Rule | Proved | Only tested |
|-|-|-|
| Every household gets the same choices in the same order. | The tale has one day for each cut, in order, and all four act on that day's motif. | The words and pictures that the page shows for a day. |
| Nobody gets a head start. | Each household's result is worked out from the courtyard as it was before the cut. In particular, Xiaoman is never paid for orders that only arrive with the same cut. | That a household's result is the one that its story intends. |
| The design has exactly the motifs chosen. | A cut adds just its motif, and there's no seventh. Each motif is given a frame of its own, in order. | Drawing those motifs, on the table, in the windows and in the saved file. Keeping them in a link. |
| The design is symmetrical. | Any point of the wedge unfolds to holes that look the same in a mirror and after a quarter turn. | That the page and the file draw the same wedge in all eight places. |
| The stories agree about the lost mynah. | Either Duoduo or Teacher Shen has it, and never both. | |
| Hints are true. | The search finds a next cut exactly when all four can still end happily, and that cut keeps it possible. | The hint that's made from the search, and how far it says to go back, for every design. |
| The puzzle can be won. | | By trying all 4,096 designs: just 19 win, and every ending can be reached. |

The controls, the album and the layout are only tested.

## The code

- site/src/paper has the design, the folds and the shapes that are cut.
- site/src/story has a file for each household, the meetings between them, the tale and the hints.
- site/src/art has the puppets and props, and the 24 scenes made from them.
- site/src/game.stet has the state of play, and site/src/views draws it. The first three folders have no vars or views.

The page uses Stet's look, icons, tabs, toasts and shortcuts. It leaves out extra/data_table, since "The tale so far" is a list of prose with nothing to sort, filter or select. It leaves out extra/undo too, since the list of cuts is its own history.
