# Water Trams on the Cliff

A puzzle of paired cliff trams, where the water spent on one descent drives the line below. Get every rider to the terrace whose number they wear, in as few releases as you can.

It's a web page of HTML and SVG, written in Stet. Stet's pages are experimental, and this one has only been tried in Chromium.

    stet run --watch    # serves it at http://127.0.0.1:8080
    stet test           # needs Node 22.15 or later, and Chromium
    stet prove

## Playing
Press the buckets on a line's card to fill its upper car, and then **Release**. Or press the car and its wheel in the picture. **How to play** lists the keys. Pouring is free, and so are **Undo** and **Hint**. The page tells you when a town can't be finished any more, and **Rewind** goes back to where it still could.

There are 999 towns. Each is generated from its number, so an address such as `?town=42` is the same puzzle for everyone. The first 18 bring in the ideas one at a time, and there's a town of the day. Par earns three stars, one over earns two, and any other finish one. Scores and unfinished games are kept in the browser.

## The rules
From the brief:
1. A pair moves only when its upper car, counting riders and water, outweighs the lower one.
2. Every bucket is always in a car, a cistern or the sea.
3. No passenger boards a car that goes away from their destination.

Where the brief was silent:
- A rider weighs one bucket, and a porter two. Cars have two or three seats.
- A car that would run past someone's terrace counts as going away from it. Riders take the free seat that goes furthest, and stay in it.
- A town's riders have a fixed order. If more want a car than it has seats, the earlier ones board, however long the others have waited and whatever they weigh. The picture draws each queue in that order, from the tracks outward.
- Cisterns overflow into the sea, and the Quay has none.
- Water can be poured back, or parked in a car to make room in the cistern. The par allows for that.

## What's proved
These hold for any town and any moves, in every call that returns. The claims are in site/src/rules, whose Town no other file can change.
- The three rules above. A pair that's released with the heavier car on top always does move.
- A car that comes down empties into its landing's cistern, and the sea gets only what doesn't fit. Nothing comes back from the sea.
- A rider moves exactly when their car does, and never ends up further from home or past it.
- No car has more riders than seats, and nobody waits beside a free seat that's going their way.
- A release counts as one, pouring doesn't count, and a refused move changes nothing.

It's also proved that recording a finish never worsens a best score. Keeping that in the browser is only tested.

## What's checked or tested
- **That the par can be made** is checked on every call: each plan that the search finds is played through the rules before it's used.
- **That the par can't be beaten, and that a dead end really is one,** are only tested. The search is compared with trying every move, on 400 small random towns and on towns 1 to 12.
- The generator, which of two cars a rider prefers, and all that the page shows and does are only tested.

## The code
| In site/src | |
|-|-|
| rules/ | Lines, riders and the town, with their claims |
| search/ | The search behind the par, the hints and the dead ends |
| coast/ | The generator, the towns' names and the scores |
| state/ | The game in this tab, the queue of animations, and the sounds |
| picture/ | The SVG, and the plain functions that place things in it |
| controls/ | The cards, dialogs, keys and sentences |

Saved scores and links name a town by its number, so any change to the generator changes what they mean. A test pins the first 18 pars.

The page uses Stet's look, icons, dialog and shortcuts. These parts were left:
- **extra/undo** keeps copies of a value. A game here is its list of moves, which is also what's saved, so Undo just shortens the list, and still works after a reload.
- **extra/zoomable** zooms on a double click, and pressing a car twice has to add two buckets.
- **toasts** and **tooltips** go away by themselves. Hints and refusals need to stay while the player thinks, so they have a strip under the picture.
- **extra/data_table** and **tabs** weren't needed for the chart of towns, which is a short grid of links with nothing to sort.
