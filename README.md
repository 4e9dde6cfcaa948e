# Water Trams on the Cliff

This is a puzzle about a town on a cliff, whose trams are driven by water. Each rider wears the number of the terrace where they live, and you have to get everyone home in as few releases of a brake as you can. The fewest that will do is the town's par.

## How a turn works
A line is two cars on one cable, with a car at each end. You fill the upper car from the cistern beside it, and then release the brake. That car goes down and hauls its partner up. It empties into the cistern where it lands, so the water spent on one descent can drive the line below. The riders get out, and change lines by themselves.

Three rules always hold:
1. A released pair moves exactly when its upper car, counting riders and water, outweighs the lower one.
2. Every bucket is in a car, a cistern or the sea.
3. No rider boards a car that goes away from their home.

A rider weighs one bucket, and a porter weighs two. A *move* is adding a bucket, pouring one back or releasing a line. Only releases count, so pouring is free, and so are Undo, Call back, Hint and Preview.

## Running it
The game is a web page of HTML and SVG, written in Stet. Stet's pages are experimental, and this one has only been tried in Chromium. With Stet and Node 22.15 or later installed, run this from the project's folder:

    stet run --watch

Then open http://127.0.0.1:8080/?town=1, and finish the first town in its par of three:
1. On line A's card, press the third bucket and then **Release**. Three buckets outweigh the two riders in the lower car, who go up to their homes at the Gardens. The water lands in the Market cistern.
2. On line B's card, press the first bucket and then **Release**. One rider goes down to the Quay, and another comes up and changes to line A.
3. On line A's card, press the second bucket and then **Release**. The last rider gets home, and the page says "Right on par".

These commands check the program. The tests need Chromium too.

    stet prove
    stet test --scripts

## What's proved, and what's only tested
A proof here holds for any town and any moves, whenever the code gives an answer. The proofs are about the functions behind the page. That the page calls the right one, and shows its answer, is only tested.

**These are proved:**
- The three rules above always hold.
- Nobody can get everyone home in fewer releases than the par, or than a hint's count.
- When the search finds a dead end, no moves can get everyone home.
- The rules below that end with *(proved)* always hold. They cover water, boarding, a preview's figures, going back and keeping best scores.

**These are checked on every call,** and the code panics if a check fails. That none ever does is only tested.
- The par can be made, and so can a hint's count, since each plan is played through the rules before it's used. Rewind uses the same check to know that it has gone back far enough.
- The rules allow the moves behind a preview, and the pouring of a call back.

**All the rest is only tested.** That includes every rule below that has no mark, the page's words and pictures, and these:
- Every town opens, and each number keeps its town. A script generates all 999, and compares each with its par and fingerprint in test/towns.txt.
- The search ends, and finds plans that work. It's compared with trying every move on 500 random towns, of which 100 have five terraces, two expresses and two porters. It's also compared on towns 1 to 14 and 17, and late in a game of five Far Coast towns.
- A dead end's culprit is the right one. It's compared with trying every move on the dead ends among 400 random towns of five terraces and six lines.
- A call back ends. In random games of four towns, it leaves the water where a slow model's sums do.
- The page keeps track of what's unsaved, writes it to the browser, finds the scores and games in damaged text, and still opens what its first version saved.

## The rules in full
### Water
- Pouring moves one bucket between a line's upper car and the cistern beside it. It's allowed exactly when there's a bucket to take and room for it, so it can always be reversed. *(proved)*
- When a car empties at its landing, the sea gets only what doesn't fit in the cistern. *(proved)*
- The Quay has no cistern. Elsewhere, you can make room by parking water in the car beside a cistern, and the par allows for that.
- Water never comes back up. The amount at or above any terrace never grows, and nothing returns from the sea. *(proved)*
- A move leaves the water in every other car and cistern alone, and a refused move changes nothing. No move changes a line's ends, seats or tank, a cistern's capacity, or a rider's weight or home. *(proved)*
- A new town has just the lines, water and riders that it was given. A game is its moves, each made once and in order, and is refused if any of them is. Each release counts as one. *(proved)*

### Riders
- A car has two or three seats.
- A rider takes the free seat that goes furthest toward home, and a car that would run past their home counts as going away from it. No car has more riders than seats, and nobody waits beside a free seat that's going their way. *(proved)*
- A rider keeps their seat until their car moves, and moves exactly when it does. They never end up further from home, or past it. *(proved)*
- A town's riders have a fixed order, and they board in it, whatever they weigh. A terrace's queue has exactly those who are waiting there, in that order. So the front of a queue boards first, but a newcomer may be placed ahead of someone who has waited. *(proved)*

### Towns and stars
- There are 999 towns, and one of them is the town of the day. Each is generated from its number, so an address such as `?town=42` is the same puzzle for everyone.
- The first 18 towns bring in the ideas one at a time, and some give a lesson in the strip under the picture. Until its first release, town 1 says to fill line A, or to release it if it would move. A hint, or the reason for a refusal, takes a lesson's place.
- Par earns three stars, one over par earns two, and any other finish earns one.

### Preview
- A line's *need* is the fewest buckets in all that would move it. A preview shows what would happen if you added just those that are missing, and released the line. It never pours back, or borrows parked water. *(proved)*
- It gives what the landing's cistern and the sea would gain. It lists exactly the riders who would travel or board, each where they would end up, and exactly the lines whose need would change, with both needs. *(proved)*
- If the line can't be moved that way, it gives only the reason and its figures: the tank is too small for the need, or else the cistern is short. *(proved)*
- The picture marks the riders and buckets with dashed outlines and pins, and no mark for water covers a rider.
- A preview never tells whether a release leads to a dead end, or keeps par. It isn't a move, and isn't saved.
- One preview shows at a time, and it follows this tab's pouring. It closes on a second press, Escape, any release, any way of going back, leaving the town, or another tab changing the game. It stays open after a refused move, or when you choose another line's card.

### Hints and dead ends
- A hint says what to do next, and how few releases will finish the town. It follows your pouring until the next release.
- The page tells you when a town can't be finished any more, and offers Rewind, which goes back to where it still could. It also names a culprit, and marks it with a warning sign.
- If endless water would get everyone home, the culprit is the lowest terrace such that endless water there and below would do. Otherwise it's the fewest lines that would need endless tanks as well. On a tie, it's the first such set alphabetically.

### Going back
There are four ways of going back, and none of them is a move. Each ends a ride and a hint.

**Undo** takes back the pouring since the last release. If there's none, it takes back that release and the pouring before it. *(proved)*

**Rewind** never takes back a release after which everyone could still get home. *(proved)*

**Start over** goes back to the beginning. Undo then brings back the whole game, with any water poured since its last release, unless that game was finished. That only works in the same tab, until you leave the town or reload, or a move is made in that town in any tab. A hint or a refused move doesn't end it. A tab only knows of another's moves by what's saved, so it misses one that couldn't be saved, or that left no trace while the browser had it frozen.

**Call back** takes back the latest release, and keeps the pouring. It works whenever the game has a release, even during a ride, in a dead end or after a finish, whose score stays. A later Undo takes back all the pouring since the release before.
- It takes back no other release, and leaves a game that the rules allow. The cars, the riders, the sea and each terrace's water, counting its cistern and the cars beside it, are as they were before that release. *(proved)*
- That line's upper car holds just the water that it set off with, so anything poured into the line since goes back to its cistern. *(proved)*
- Every other car keeps the water that it holds now, unless its cistern would be left short or overfull. Then the cistern ends up dry or full, and the car holds an amount between what it has now and what it had before the release. *(proved)*
- A cistern is short if the release's water has been poured on, into cars at the landing. They give back what it lacks, the later letter first. So in town 1, if you release A with three buckets, add one to B and call back, A holds 3, and B and the Market have none.
- A cistern is overfull if it's the line's own, and the car beside it has poured back since. That car gets back what doesn't fit, so none is lost to the sea.
- The page doesn't announce either change, and in a narrow window that car's card isn't the one that shows.

## The page
### Controls
- You can use a line's card, or press its upper car and its wheel in the picture. **How to play** lists the keys.
- A card also shows each car's free seats, and the level of the cistern that fills it. The picture draws each queue from the tracks outward, and the controls show it again, front first, for each terrace where someone is waiting.
- After v or p, the page waits about a second and a half for a line's letter, and doesn't show when that runs out. A letter that comes later adds a bucket, and so does each repeat of one that's held down. Those are moves like any other.
- The page fits windows from 320 by 256 pixels up, and can be played at 390 by 700 without scrolling.
- In a window up to 900 pixels wide, one card shows at a time, under a row of tabs, with the preview and then the queues below it. A town opens on line A's card. A hint brings up its line, and so does calling a line back, or playing or previewing it by the keys or the picture.
- In a high-contrast theme, light or dark, Sound's icon and the words on every control that can be pressed stand out by at least 4.5 to 1.

### Quick presses
- You needn't wait for a ride. The page makes each move that the rules allow, however fast they come. But if you release a line again while it's rolling, with no move between, that's taken for a double click and ignored.
- The Home count, "Everyone is home.", the dead-end warning, its marks and Rewind wait until the picture has shown the release. The cards, queues, previews and hints follow the latest move, so there's no hint during a ride into a dead end.
- A double click or tap on Rewind only rewinds, however long that takes. Undo, Call back, Start over and Hint ignore a press that was made while it was rewinding. For half a second more they ignore the second half of a double tap, and Hint ignores any tap.
- While "Laying the tracks…" shows, the game's keys do nothing, and nor does a click or a tap below the header. That includes a press that only arrives once the town is open, because the page was busy.

### Pauses
These times are for a desktop, and a slower device takes longer.
- The page looks for a dead end after each release, and holds still while it does. In town 227, that can take most of a second as the ride ends, and again when the game is reopened.
- Rewind searches once for each release that it takes back, so it can take seconds.
- If a hint was asked for on the way into a dead end, none shows, but each pour there searches again.
- The culprit is worked out without holding the page still, so it comes after the warning. In a large town that can take longer than half a second.

## Saving
The browser keeps your scores, your unfinished games and your choice of Sound.
- Recording a finish never worsens a best score or makes one up. Recording a game or a finish leaves every other town's alone. *(proved)*
- A town has one game, which all the tabs that show it share. Once it's finished in one tab, the others go back to the start.
- A browser has no lock on this storage, so if two tabs save within a few milliseconds, one save may be lost.
- A score that was saved, and has since been erased or overwritten, isn't put back, even by an open tab that had shown it.

### When a save fails
- A notice says so, until it's dismissed or a move is saved. Once it's dismissed, more moves that fail don't bring it back.
- Stars that couldn't be saved always say so, at the finish and on the chart, until the browser holds that score or a better one for the town. So a finish that's no better than the saved one has no warning.
- Once there's room, that tab's next move also saves the scores, games and choice of Sound that it couldn't save before. If there's room for the move but not for Sound, the notice stays.
- When that work is merged with what's saved by then, each town keeps the better of its saved and unsaved scores, and none is made up. A game that another tab has changed stays as it is, and the rest are taken from this tab. *(proved)*
- The game in play is the exception. The tab keeps it even if another tab plays the same town, and its next move replaces that tab's game.

### When a save is damaged
- Each score and each game that can still be read is kept. Text that isn't JSON, such as one that was cut short, is a fresh start. A game that the rules refuse is dropped when its town is opened.
- Of the entries that were found, each town keeps its best score and one of its games, and nothing is made up. *(proved)*
- Each time, the page says "Some saved progress couldn't be read.", until that's dismissed or a move is made.
- Before text that couldn't be read is saved over, it's copied to `water-trams.unread` in the browser's storage. If that holds other text, the copy goes to `water-trams.unread.2`, and so on.
- A refused game is different. The whole text is copied as the game is dropped, and always to `water-trams.unread`, where it replaces any earlier copy. The numbered copies stay.

## The code
| In site/src | What it has |
|-|-|
| rules/ | Lines, riders, the town and previews, with their claims. Only town.stet can change a Town |
| search/ | The search behind the par, the hints and the dead ends, and those for a culprit. Its claims start at `solve`, and proofs/ is only for proving them |
| coast/ | The generator, the towns' names, and the scores and their rescue, with their claims |
| state/ | The game in this tab, and a file for each thing that follows it or changes it. saved_game.stet says when it's saved or replaced. history.stet and call_back.stet have the claims about going back |
| picture/ | The SVG, and the plain functions that place things in it |
| controls/ | The cards, tools, previews, queues, dialogs, keys and sentences |
| page_tests/ | The tests that open the page, by subject, and their helpers. Other tests lie beside their code |

Saved scores and links name a town by its number, so any change to the generator changes what they mean. So can a change to the rules, such as the order of boarding, since the generator plays by them. test/every_town.stet checks the towns as native code, but players get JavaScript. So after changing the generator, the search or the toolchain, also run slow/every_town_as_js.sh.

The other scripts in test/ drive the built page in Chromium. Two try presses on a busy page, since a page test's clock stands still while the page works. The third measures the controls' pixels in Chromium's two emulated high-contrast themes.

Spec functions and slow models, such as `ballast`, `sent_by_trial`, `can_be_finished` and `water_by_sums`, look like copies of the code that they check. Keep them apart from it, or one slip would change both.

The page uses Stet's look, icons, dialog, tabs and shortcuts. These parts were left:
- **extra/undo** keeps copies of a value. Here the list of moves is what's saved, so Undo just shortens it, Call back replaces its end with pouring, and both still work after a reload.
- **extra/zoomable** zooms on a double click, and pressing a car twice has to add two buckets.
- **toasts** and **tooltips** go away by themselves, and hints and refusals need to stay while the player thinks. A toast that stays is drawn over dialogs, where on a phone it would hide part of the chart, so the notice of damage is the look's alert.
- **floating** puts a box over the page, beside its button. A preview stays open while the player pours on any line, so it mustn't cover a card or the town.
- **extra/data_table** wasn't needed for the chart of towns, which is a short grid of links with nothing to sort.
