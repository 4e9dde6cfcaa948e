# Reviews

## 2027-01-08, at c1c30f2 (after Call back)
"A3" means: fill line A to three buckets, and release it.

### Bugs
**1. Pressing r while a town is loading makes the page panic, and the town opens with no card.**
- Input: in a window 800 by 900, play F3 in town 42. Choose town 14 in Towns, and press r while "Laying the tracks…" shows, which is for about a third of a second here.
- Right answer: nothing happens, since there's no game to call back yet, and town 14 opens on line A's card. That's how it goes with u, h or a line's keys. The README says that one card shows in a narrow window.
- What it did: "Something went wrong.", with `index out of range` in the console. No tab is selected and there's no card, until a line is chosen. Both towns' saves were unharmed.
- Towns 4, 10, 13 and 15 did the same. At 1280 by 800 the town opens as it should, but panics if the window is then narrowed. Nothing goes wrong if town 42 has no release.

### For the owner to decide
- **Should the page say when a call back changes another car?** The ticket has every other car keep its water, which can't always hold. In town 1, A3, a bucket in B and Call back empties B. In town 42, put three buckets in D, play A3 and C2, put two in C, empty D and call back: D holds 1. Neither is announced, and on a phone that car's card isn't the one that shows.
- **Should a tab put back scores that vanish from the save?** With the last character cut off the saved text, an open tab gave the notice and kept its game. But its next move saved no scores, though it had shown three stars. Likewise, when one tab finished town 1 just as another poured in town 2, the stars and the last release were lost without a word, 6 times in 6. Moves 20 ms apart were never lost, so one player is unlikely to meet that. An earlier ticket accepted the limits on saving.
- **Is a short freeze at a dead end all right?** In town 227, A0 holds the page still for 0.7 s as the ride ends, and Rewind takes as long. The culprit came 0.8 s after the warning, where the README says up to half a second. That was the slowest search found, on a desktop. The slowest towns take about 3 s to open.
- **Should town 1's lesson notice a full car?** After A3 and Call back, A holds 3, and the strip again says "Press line A's third bucket, then release it." Doing that pours a bucket back, and the release is refused.

### What was tried, and held
All of it was on the built page in Chromium, except the second item.
- Random keys in 52 towns, against a model written for this review: 2,840 steps, with 266 call backs and 371 previews. Weights, cisterns, queues, the sea and previewed needs all agreed, and so did a second tab and a reload. No mark for water touched a rider.
- Six random games in each of the 999 towns, as JavaScript, with previews, call backs, searches and culprits. None panicked.
- Following the hints in towns 2 to 18 and 42 made par, on a wide window and a phone's. A double click on the last release did no harm, with reduced motion.
- Call back after a finish, twice running, from a second tab, with storage really full, and after 10,000 pours. Start over and Undo with two tabs.
- Ctrl+R, Caps Lock, odd town numbers in the address, the picture's cars and wheels under a preview, dark mode, and six sizes of window.

## 2027-01-08, at a771ca8 (a second look)
The code is the same as above, so that review's bug and questions still stand. Both bugs here are small, and neither loses anything that's saved.

### Bugs
**1. A double tap on Rewind gives away a hint, where rewinding is slow.**
- Input: on a touch screen, 390 by 700, play A0 in town 227 and wait for the warning. Tap Rewind twice, 150 ms apart.
- Right answer: the town is at its start, with no hint. The README says "A double click or tap on Rewind only rewinds", and an earlier ticket asked for that.
- What it did: it rewound, which took 0.6 s, and then said "Add 1 bucket to line B. You can finish in 11 releases." That happened 8 times in 8, with and without reduced motion. The browser did count the two taps as a double tap.
- Town 375 after A0 did the same, 4 times in 4, with the processor slowed four times to stand for a phone. At full speed it didn't. Towns 7, 16 and 42, which rewind in 0.2 s or less, never did, and nor did a mouse. The touches were Chromium's emulated ones.

**2. The Sound button can't be seen in a light high-contrast theme.**
- Input: open town 1 with forced colors and a light scheme, as in Windows' light contrast theme. Here that was emulated. Sound is on, as it is at first.
- Right answer: the button can be read, like Towns and How to play beside it.
- What it did: its icon and its word are cream on white (#fff6e3 on #fff), so there seems to be no way to turn the sound off. It still works, and turns black once the sound is off.

### For the owner to decide
- **Should a slow second key pour a bucket?** After v or p, a pause of 1.7 s makes the line's letter add a bucket, and nothing shows that the wait has run out. A pause of 1.2 s is fine. In town 1, play A3 and B1, press Start over, then v, pause, and a. There's no preview, A holds 1, and Undo can no longer bring the game back. Likewise, p and then a held a pours one back, and then fills the car.
- **Should the notice of a failed save follow the latest save?** The README has it show until a save succeeds, and it can be wrong both ways. Once it's dismissed, later failures are silent: with storage full, town 1 was then finished on par, showed three stars, and saved none. And if Sound is pressed while storage is full, the notice stays after there's room and moves are being saved.
- **The freeze at a dead end can be longer than the last review found. Is that still all right?** In town 227, after A0, B1, B1, A1, B1 and A1, Rewind holds the page still for about 3 s. And if Hint is pressed during A0's ride, no hint shows, but each press of a bucket afterwards freezes the page for 0.7 s. Without that press, pouring is instant.
- **Should a second piece of damage replace the copy of the first?** Take a save with an unreadable score for town 3, and a game for town 2 that the rules refuse. A move in town 1 keeps the old text under `water-trams.unread`. Opening town 2 then overwrites it, and the last trace of that score is gone.

### What was tried, and held
All of it was on the built page in Chromium, except the first item.
- The search, as JavaScript, against a solver written for this review. All 999 pars agreed. So did 8,962 positions from random games: the length of 5,050 plans, which were also played out, and 3,912 dead ends, each with its culprit and the place that Rewind goes to.
- About 5,600 random actions in three pairs of tabs: keys, clicks, taps, hints, dialogs, resizing, changing town, Back and Forward. They left out r while a town loads. Nothing panicked, no score was lost, and tabs in the same town agreed.
- Saved games from the first 70 towns at nine sizes of window, with each line previewed: 3,429 screens. No car or wheel was covered, and no pin or gauge was cut off. At 390 by 700 and 1280 by 800, the cards' buttons and the tools could all be pressed without scrolling.
- A tab that was frozen, or brought back by Back from another page, while a second tab played. A finish that arrives under an open dialog.
- Storage that's refused altogether, or both full and damaged. Ten odd saved texts, and a save with 999 scores and 990 games.
- The site in a subfolder, with its worker's script missing, and offline once loaded. Twelve large towns chosen in two seconds.
