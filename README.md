# Spinning the Breakfast Eggs

Cooks tell a raw egg from a boiled one by spinning it, stopping it for a moment and letting go. On this page you cook eggs in a hot spring and try that, while a cutaway and a chart show what each layer inside is doing.

- **Twirl** an egg on the board by flicking or circling it. **Touch** it with a quick tap. A red line shows how far it creeps afterward.
- **Cook** an egg by dragging it into the spring, where a minute takes two seconds. Drag or tap it out whenever you like. **Eat it** to get a fresh one.
- **See inside** cuts every egg open where it lies, and **Slow motion** runs at a quarter of the speed.
- **Mystery eggs** gives you three to tell apart by spinning alone. Your best streak is all that the page saves.

You can play with the buttons or the keyboard instead, and `?` lists the keys.

It's written in Stet, whose pages are experimental. It has been tried only in Chromium.

    stet run --watch                    # serves it at http://127.0.0.1:8080
    stet prove --thorough               # proves the claims
    stet test --thorough --scripts      # needs Node 22.15 or later, and Chromium

## The model

An egg is a shell round ten flat rings: six of white and four of yolk. Each runny ring has a spin of its own, and rubs on its neighbors 240 times a second. A ring that sets becomes part of the shell. Hands and the board's friction act on the shell alone. Spin is counted in whole numbers, so rounding can't make any.

It's a toy, and not a measurement. The stickiness and the friction are tuned by eye, and each layer sets after a fixed time in the spring. An egg stops cooking the moment it's lifted out, and nothing moves while the tab is hidden.

## The rules

These are **proved**, for every call that returns:

1. **Every layer is either runny or set, and a set layer never turns runny again.** A layer is set just when its egg has had that layer's time in the spring, and outer layers set first. An egg cooks nowhere else. Eating an egg puts a new one in the basket, and changes no other.
2. **A stopped egg restarts only from spin still held in its liquid.** Only a twirl adds to the spin in an egg, and all that a stopped shell gains, its liquid has lost. A stopped hard egg doesn't turn at all until it's twirled. A stopped egg on the board does start again once it's let go, the same way round, if the liquid next to its solid part is doing a turn a second or more.
3. **The cutaway is given exactly the layers being simulated:** one ring for each, with no gaps, and with that layer's state, angle and speed. Painting those rings is only tested, by reading pixels and figures back from the page.

It's also proved that no two eggs share a spot on the board, that an egg's name for its doneness fits its layers, and that a round of the guessing game counts once, and adds to the streak only if all three guesses are right.

These are **only tested**:

- That the liquid lags and drags by a believable amount, that a runnier egg creeps further, and that every egg comes to rest.
- Telling a tap from a flick or a carry, with several fingers and with interruptions.
- The chart, the creep line, the timer, the sentences, and the layout on a phone.
- That nothing gives a mystery egg away, and that your own eggs come back after that game.
- Which sound goes with what. Nobody has listened to the sounds themselves.

## The code

It's all in site/src, and each file's tests are beside it.

| | |
|-|-|
| The rules, with their claims | layers, wheel, egg, piece, kitchen, cutaway, doneness, quiz |
| Other plain functions | hands, swirl, layout, oval, point, history, story, words, cues, cast |
| The state | game, clock, mystery, sound, keys |
| The views | app, stage, tags, toolbar, guesses, panel, anatomy, speed_chart, timer, actions |
| The canvases | draw/ |

The page uses Stet's look, icons, tabs, dialog, toasts, tooltips and shortcuts. It leaves extra/gestures, which merges all fingers into one pan or zoom, where here each finger turns or holds an egg of its own. It also leaves extra/data_table, since the list of layers is a bar chart in a fixed order, with nothing to sort or select.
