# Water Trams on the Cliff

A puzzle of paired cliff trams, where the water spent on one descent drives the line below. Get every rider to the terrace whose number they wear, in as few releases as you can.

It's a web page of HTML and SVG, written in Stet. Stet's pages are experimental, and this one has only been tried in Chromium.

    stet run --watch    # serves it at http://127.0.0.1:8080
    stet test --scripts # needs Node 22.15 or later, and Chromium
    stet prove

## Playing
Press the buckets on a line's card to fill its upper car, and then **Release**. Or press the car and its wheel in the picture. **How to play** lists the keys. Pouring is free, and so are **Undo**, **Call back**, **Hint** and **Preview**. A card also shows each car's free seats, and the level of the cistern that fills it.

After v or p, the page waits about a second and a half for a line's letter, and doesn't show when that runs out. A letter that comes later adds a bucket, and so does each repeat of one that's held down. Those are moves like any other, so they end the chance to undo Start over.

**Call back** takes back the latest release, and keeps the pouring. That line's upper car holds the water that it set off with, and anything poured into the line since goes back to its cistern. The landing's cistern and the sea lose what the release gave them, and every other car keeps the water that it holds now. The cars and riders are where they were, and there's one release fewer. It works whenever the game has a release, even during a ride, in a dead end or after a finish, whose score stays. It ends a hint. Undo then takes back all the pouring since the release before.

In two cases, no town could meet all of that. Every bucket still has to be somewhere, and a cistern can't hold less than nothing or more than its capacity. So in just these cases, another car's water changes, by as little as will do. The page doesn't announce it, and in a narrow window that car's card isn't the one that shows.
- **The release's water has been poured on, into a car at the landing.** Cars filled there since give back what the cistern lacks, the later letter first. In town 1, release A with three buckets, add one to B and call back: A holds 3, and B and the Market have none.
- **The line's own cistern has no room,** because the car beside it has poured back since. That car gets back what doesn't fit, so none is lost to the sea.

**Preview** shows what releasing a line would do, after adding the fewest buckets from its cistern that would move it. It never pours back, or borrows parked water. It says where the water would go, where each rider who'd travel or board would end up, and which lines' needs would change. A need is the fewest buckets in all that would move a line. The picture marks those riders and buckets with dashed outlines and pins, and no mark for water covers a rider. If the line can't be moved that way, it says only that the tank is too small, or else that the cistern is short. It never tells whether a release leads to a dead end, or keeps par.

One preview shows at a time, and follows this tab's pouring. It closes on a second press, Escape, any release, Undo, Call back, Start over, Rewind, leaving the town, or another tab changing the game. A refused move leaves it open. It isn't a move, and isn't saved.

The page tells you when a town can't be finished any more, and **Rewind** goes back to where it still could. It names a culprit, and marks it with a warning sign. If endless water would get everyone home, that's the lowest terrace such that endless water there and below would do. Otherwise it's the fewest lines that would need endless tanks as well, and on a tie, the first such set alphabetically. That's worked out beside the game, so it comes after the warning, and in a large town can take longer than half a second.

The other searches hold the page still while they run. In town 227, on a desktop, finding a dead end can take most of a second as the ride ends, and again when that game is reopened. Rewind searches once for each release that it takes back, so it can take seconds. If a hint was asked for on the way into a dead end, none shows, but each pour there searches again. A slower device takes longer for all of these.

In a window up to 900 pixels wide, one card shows at a time, under a row of tabs, with the preview and then the queues below it. A hint brings up its line, and so does calling a line back, or playing or previewing it by the keys or the picture. Choosing another tab leaves a preview open.

Undo also takes back **Start over**, and the whole game returns, with any water poured since the last release. That works in the tab where it was pressed, until a move is made in that town in any tab, or the player leaves the town or reloads. A hint or a refused move doesn't end it, and a finished game isn't brought back. A tab only knows of another's moves by what's saved, so it misses one that couldn't be saved, or that left no trace while the browser had it frozen.

The Home count, "Everyone is home.", the dead-end warning, its marks and Rewind wait until the picture has shown the release. Moves needn't wait, and the cards, queues, previews and hints follow the latest one, so there's no hint during a ride into a dead end. But releasing a line again while it's rolling, with no move between, is taken for a double click and ignored. A double click or tap on Rewind only rewinds, however long that takes. For that, Undo, Call back, Start over and Hint ignore a press that was made while it was rewinding, and Hint ignores a tap for half a second more.

While "Laying the tracks…" shows, the game's keys do nothing, and nor does a click or a tap below the header. That goes for a press that only arrives once the town is open, because the page was busy. A town opens on line A's card.

There are 999 towns. Each is generated from its number, so an address such as `?town=42` is the same puzzle for everyone. The first 18 bring in the ideas one at a time, and there's a town of the day. Until its first release, town 1 says to fill line A, or to release it if it would move. A hint or a refusal takes a lesson's place. Par earns three stars, one over earns two, and any other finish one.

Scores and unfinished games are kept in the browser. A town has one game, which all the tabs that show it share. Once it's finished in one, the others go back to the start.

If a save fails, a notice says so until it's dismissed or a move is saved. Once it's dismissed, more moves that fail don't bring it back. But stars that couldn't be saved always say so, at the finish and on the chart, until the browser holds that score or a better one for the town. So a finish that's no better than the saved one has no warning, since no stars are lost.

Once there's room, that tab's next move saves its game, and the scores, games and choice of Sound that it couldn't save before. If there's room for the move but not for Sound, the notice stays. A better score stays, and so does what other tabs have saved for other towns. Until then the tab keeps its unsaved game, even if another tab plays the same town, and its next move replaces that tab's game.

If what's saved is damaged, each score and each game that can still be read is kept. Text that isn't JSON, such as one that was cut short, is a fresh start. A game that the rules refuse is dropped when its town is opened. Each time the page says "Some saved progress couldn't be read.", until that's dismissed or a move is made. The browser keeps the old text under `water-trams.unread`, but only the latest, so a second piece of damage replaces the copy of the first.

A score that was saved, and has since vanished from the save, isn't put back, even by an open tab that had shown it.

In a high-contrast theme, light or dark, Sound's icon and the words on every control that can be pressed stand out by at least 4.5 to 1.

## The rules
From the brief:
1. A pair moves only when its upper car, counting riders and water, outweighs the lower one.
2. Every bucket is always in a car, a cistern or the sea.
3. No passenger boards a car that goes away from their destination.

Where the brief was silent:
- A rider weighs one bucket, and a porter two. Cars have two or three seats.
- A car that would run past someone's terrace counts as going away from it. Riders take the free seat that goes furthest, and stay in it.
- A town's riders have a fixed order. If more want a car than it has seats, the earlier ones board, however long the others have waited and whatever they weigh. So the front of a queue boards first, and a newcomer may be placed ahead of someone who has waited. The towns and their pars depend on that. The picture draws each queue from the tracks outward, and it's shown again among the controls, front first, for each terrace where someone is waiting.
- Cisterns overflow into the sea, and the Quay has none.
- Water can be poured back, or parked in a car to make room in the cistern. The par allows for that.

## What's proved
These hold for any town and any moves, whenever the code gives an answer. A move is adding a bucket, pouring one back or releasing a line, so Undo and Call back aren't moves. The proofs are about the functions behind the page. That the page calls the right one, and shows its answer, is only tested.

**The rules.** The claims are in site/src/rules, whose Town no other file can change.
- The three rules above. A pair that's released with the heavier car on top always does move.
- Filling or pouring back moves one bucket, between that line's upper car and the cistern beside it. It's allowed exactly when there's a bucket to take and room for it.
- Any pouring can be reversed, so the page looks for a dead end only after a release.
- A car that comes down empties into its landing's cistern, and the sea gets only what doesn't fit.
- Water never comes back up: the amount at or above any terrace never grows, and nothing returns from the sea.
- A move leaves the water in every other car and cistern alone. It never changes a line's ends, seats or tank, a cistern's capacity, or a rider's weight or home.
- A rider moves exactly when their car does, keeps their seat until then, and never ends up further from home or past it.
- No car has more riders than seats, and nobody waits beside a free seat that's going their way. Riders board in their order, and each takes the free seat that goes furthest.
- A terrace's queue has exactly those who are waiting there, in that order.
- A release counts as one, pouring doesn't count, and a refused move changes nothing.
- A new town has the lines, water and riders that it was given. A game is its moves, each made once and in order, and is refused if any of them is.

**A preview.** The claims are in site/src/rules/preview.stet. Its sentences, its warning and its marks are only tested.
- A line's need is the fewest buckets that make its upper car the heavier, and a preview adds just those that are missing.
- It says that a line can't be moved exactly when the tank is too small for the need, or else the cistern is short. The figures that it gives are right.
- Adding its buckets and releasing leads to just the town that it describes. The landing's cistern and the sea gain what it says.
- It lists exactly the riders who'd travel or board, each where they'd end up, and exactly the lines whose need would change, with both needs.

**A call back.** The claims are in site/src/state/call_back.stet. Which of two cars gives water back is only tested.
- It takes back the latest release and no other, and leaves a game that the rules allow.
- Every rider is exactly where they were before that release, in the same car or the same place in a queue. The cars and the sea are as they were too, and so is each terrace's water, counting its cistern and the cars beside it.
- That line's upper car holds just the water that it set off with.
- Every other car keeps the water that it holds now, unless its cistern would be left short or overfull. Then the cistern ends up dry or full, and the car holds an amount between what it has now and what it had before the release.

**The search.** The claims are on `solve` and `generate`.
- No moves get everyone home in fewer releases than the par, or than the plan behind a hint.
- If the search finds no plan, which is what the page calls a dead end, no moves get everyone home.

**Going back, and scores.**
- Undo takes back the pouring since the last release. If there's none, it takes back that release and the pouring before it. Taking back Start over is only tested.
- Rewind never takes back a release after which everyone could still get home.
- Recording a finish never worsens a best score or makes one up. Recording a game or a finish leaves every other town's alone.
- When a tab merges its unsaved work with what's saved now, each town keeps the better of the two scores, and none is made up. But a score that was once saved, and has since been erased or overwritten, isn't put back.
- That merge leaves alone any game that another tab has changed, and takes the rest from this tab. A move then saves this tab's game over any other for the town that it's playing. Keeping track of what's unsaved, and writing the result, are only tested.
- From a damaged save, each town keeps the best of its scores that were found, and one of its games that were found. Nothing is made up. Finding them in the text is only tested.

## What's checked on every call
**That the par can be made,** and so can a hint's count. Each plan that the search finds is played through the rules before it's used, and the search panics if they disagree. Rewind uses the same check to know that it has gone back far enough. That the check never fails is only tested.

**That the rules allow a preview's moves.** It plays them on a copy of the town, and panics if one is refused. A call back checks its pouring in the same way.

## What's only tested
- **That every town opens, and each number keeps its town.** test/every_town.stet generates all 999, and compares each with its par and fingerprint in test/towns.txt. That runs as native code. slow/every_town_as_js.sh does the same as JavaScript, which is what players get, so run it after a change of the generator, the search or the toolchain.
- **That the search ends, and finds plans that work.** It's compared with trying every move on 500 random towns, of which 100 have five terraces, two expresses and two porters. It's also compared on towns 1 to 14 and 17, and late in a game of five Far Coast towns.
- **The culprit of a dead end.** It's compared with trying every move, a bucket at a time, on the dead ends among 400 random towns of five terraces and six lines.
- That a call back ends, and agrees with the ticket's sums in random games of four towns. That it's saved, and ends a ride, a hint and a preview.
- When a preview opens and closes, that it leaves the game and what's saved alone, and what waits for the picture.
- The reason that's given for a refusal, the words of a hint or a lesson, the stars and the town of the day.
- Keeping scores and games in the browser, including from two tabs, after a failed save, from a damaged one and from the first version. A browser has no lock on this storage, so if two tabs save within a few milliseconds, one save may be lost.
- That stars have a warning just when they'd be lost, and that a saved move ends the notice of a failed save.
- That nothing pressed while a town loads has any effect on a game, and that a double click or tap on Rewind only rewinds. A page test's clock stands still while the page works, so scripts in test/ also try these on the built page in Chromium.
- That the controls can be read with forced colors. A script measures their pixels in Chromium's two emulated themes.
- That Start over and then Undo leaves an unfinished game as it was.
- That the page makes each move that the rules allow, however fast they come.
- That it fits windows from 320 by 256 pixels up, and can be played at 390 by 700 without scrolling.
- All else that the page shows and does.

## The code
| In site/src | |
|-|-|
| rules/ | Lines, riders, the town and previews, with their claims |
| search/ | The search behind the par, the hints and the dead ends, and for their culprits. pooled.stet and proofs/ are only for its proof |
| coast/ | The generator, the towns' names, the scores and their rescue |
| state/ | The game in this tab, ways of going back in it, what the browser has saved, the queue of animations, and the sounds |
| picture/ | The SVG, and the plain functions that place things in it |
| controls/ | The cards, previews, queues, dialogs, keys and sentences, and the guard against presses that arrive late |

Saved scores and links name a town by its number, so any change to the generator changes what they mean. So can a change to the rules, since the generator plays by them.

The page uses Stet's look, icons, dialog, tabs and shortcuts. These parts were left:
- **extra/undo** keeps copies of a value. A game here is its list of moves, which is also what's saved, so Undo just shortens the list, Call back replaces its end with pouring, and both still work after a reload.
- **extra/zoomable** zooms on a double click, and pressing a car twice has to add two buckets.
- **toasts** and **tooltips** go away by themselves. Hints and refusals need to stay while the player thinks, so they have a strip under the picture. A toast that stays is drawn over dialogs, where on a phone it would hide part of the chart, so the notice of damage is the look's alert.
- **floating** puts a box over the page, beside its button. A preview stays open while the player pours on any line, so it mustn't cover a card or the town.
- **extra/data_table** wasn't needed for the chart of towns, which is a short grid of links with nothing to sort.
