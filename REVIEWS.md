# Reviews

## 2027-01-08, at c1c30f2 (after Call back)
"A3" means: fill line A to three buckets, and release it.

### Bugs
**1. Pressing r while a town is loading makes the page panic, and the town opens with no card.**
- Input: in a window 800 by 900, play F3 in town 42. Choose town 14 in Towns, and press r while "Laying the tracks…" shows, which is for about a third of a second here.
- Right answer: nothing happens, since there's no game to call back yet, and town 14 opens on line A's card. That's how it goes with u, h or a line's keys. The README says that one card shows in a narrow window.
- What it did: "Something went wrong.", with `index out of range` in the console. No tab is selected and there's no card, until a line is chosen. Both towns' saves were unharmed.
- Towns 4, 10, 13 and 15 did the same. At 1280 by 800 the town opens as it should, but panics if the window is then narrowed. Nothing goes wrong if town 42 has no release.

### For the owner to decide
- **Should the page say when a call back changes another car?** The ticket has every other car keep its water, which can't always hold. In town 1, A3, a bucket in B and Call back empties B. In town 42, put three buckets in D, play A3 and C2, put two in C, empty D and call back: D holds 1. Neither is announced, and on a phone that car's card isn't the one that shows.
- **Should a tab put back scores that vanish from the save?** With the last character cut off the saved text, an open tab gave the notice and kept its game. But its next move saved no scores, though it had shown three stars. Likewise, when one tab finished town 1 just as another poured in town 2, the stars and the last release were lost without a word, 6 times in 6. Moves 20 ms apart were never lost, so one player is unlikely to meet that. An earlier ticket accepted the limits on saving.
- **Is a short freeze at a dead end all right?** In town 227, A0 holds the page still for 0.7 s as the ride ends, and Rewind takes as long. The culprit came 0.8 s after the warning, where the README says up to half a second. That was the slowest search found, on a desktop. The slowest towns take about 3 s to open.
- **Should town 1's lesson notice a full car?** After A3 and Call back, A holds 3, and the strip again says "Press line A's third bucket, then release it." Doing that pours a bucket back, and the release is refused.

### What was tried, and held
All of it was on the built page in Chromium, except the second item.
- Random keys in 52 towns, against a model written for this review: 2,840 steps, with 266 call backs and 371 previews. Weights, cisterns, queues, the sea and previewed needs all agreed, and so did a second tab and a reload. No mark for water touched a rider.
- Six random games in each of the 999 towns, as JavaScript, with previews, call backs, searches and culprits. None panicked.
- Following the hints in towns 2 to 18 and 42 made par, on a wide window and a phone's. A double click on the last release did no harm, with reduced motion.
- Call back after a finish, twice running, from a second tab, with storage really full, and after 10,000 pours. Start over and Undo with two tabs.
- Ctrl+R, Caps Lock, odd town numbers in the address, the picture's cars and wheels under a preview, dark mode, and six sizes of window.
