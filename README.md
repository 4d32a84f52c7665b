# Spinning the Breakfast Eggs

Cooks tell a raw egg from a boiled one by spinning it, stopping it for a moment and letting go. On this page you cook eggs in a hot spring and try that, while a cutaway and a chart show what each layer inside is doing.

- **Twirl** an egg on the board by flicking or circling it. **Touch** it with a quick tap, or by resting your finger on it. On any screen, a press that moves less than 19 CSS pixels is a touch or a tap. On a large one, the limit grows to a 38th of the scene's width. Under a tenth of a turn a second counts as resting. A red line shows how far it creeps after a touch. An egg that's put down with enough spin left in its liquid starts by itself, and the page says so, with no red line.
- **Cook** an egg by dragging it into the spring, where a minute takes two seconds. Drag or tap it out whenever you like. If you drop it on the way out, it goes to the basket. Once another layer sets, its chart is empty until you twirl it again. **Eat it** to get a fresh one.
- **Pick a time** on the timer strip, in Cook and spin, to cook the chosen egg to it at once. Click, tap or drag, or Tab to the strip and use the arrow keys and Enter. Times go by 15 seconds, from 0:00 to 12:00. It counts as a dip without the wait. An egg on the board or in the basket stays there, one in the spring is lifted out, and one that's being carried is left alone. **The strip can't uncook an egg:** for an earlier time, the page says so, and you need a fresher egg.
- **See inside** cuts every egg open where it lies, and **Slow motion** runs at a quarter of the speed.
- **Test** spins the chosen egg the same way every time, in Cook and spin and in Breakfast. It twirls it, lets go for a second and touches it. The reading is its creep two seconds after the touch ends, to the nearest degree. Any other twirl, touch or move cancels the test. An egg's latest reading is listed until it's dipped, eaten or served. Its tag shows the reading too, in place of the creep, until it's next twirled, touched, moved or cooked.
- **Mystery eggs** gives you three to tell apart by spinning alone.
- **Breakfast** gives you six eggs, each already cooked for a secret time, and dishes to fill. Rice wants a raw egg, toast a soft one, ramen a jammy one and a lunch box a hard one. Test an egg, cook it longer if it needs that, and drag it to a dish, or use the dish's button or number key. A wrong egg is lost, and the dish stays open. You win by filling every dish, and lose when there are fewer eggs than open dishes. There are three dishes, and one more for each win in a row, up to six. Every deal can be won, and none without the spring.

Each game waits as you left it, tests included, while you play another. The page saves only your best streak at Mystery eggs, and your best at Breakfast.

On a phone held sideways, the whole scene and the cutaway, or Breakfast's dishes, are on the first screen, and the rest scrolls. On one that's narrower than 844 pixels, you may have to scroll to reach Test. You can play with the buttons or the keyboard instead, and `?` lists the keys.

It's written in Stet, whose pages are experimental. It has been tried only in Chromium.

    stet run --watch                    # serves it at http://127.0.0.1:8080
    stet prove --thorough               # proves the claims
    stet test --thorough --scripts      # needs Node 22.15 or later, and Chromium

## An open question

Should an earlier time on the strip do something? The ticket has a pick bring the egg to any time, but SPEC.md says that a set layer never turns runny again, and the ticket counts a pick as a dip. So for now an earlier time is refused, even one with the same layers set. It could put a fresh egg in that one's place instead.

## The fine print

- Neither the eggs nor a streak in progress outlast a reload.
- A flick that stays off the board for a fifth of a second becomes a carry.
- A second finger on the same egg is ignored.
- A nearly hard egg needn't creep after a late touch.
- The keys twirl at one speed, four turns a second.
- Testing an egg again starts its test over, and its last reading stays until there's a new one.

On the timer strip:

- A set layer never turns runny again, and no dip turns an egg's clock back. So a time that the egg has already had isn't a dip, and leaves its spin, test and reading alone. It still lifts an egg out of the spring, before it cooks any further.
- The mark goes back, and nothing is picked, if the touch is interrupted, you press Escape on the strip, the strip or the window loses the focus, or another egg is chosen or takes this one's place.
- A second finger on the strip is ignored, and a swipe up or down it scrolls the page.
- From a time between two steps, an arrow key goes to the next step that way. Home and End go to the ends. Enter does nothing until the mark has been moved.
- A finger that's on the egg loses it, as in any dip. There's no splash or chime.

In Breakfast:

- The secret times are whole seconds. The eggs have names of their own, from Anko to Fuku.
- An egg's clock shows only the time that you've added. Its chart shows only the shell, and any dip empties it. No chime or dash tells of a layer setting, and a tap in the basket always puts it on the board.
- Outside the scene counts as off the board, so an egg can be carried straight from the board to a dish. A flick that ends over a dish serves nothing.
- An egg that's dropped on a filled dish goes back, as from bare ground.
- A served egg stays chosen, so that the panel shows it cut open, and a second press serves nothing. The key for the next egg passes over it.
- Once a breakfast is over, its leftover eggs can still be spun and cooked, and are shown as they are now.

## The model

An egg is a shell round ten flat rings: six of white and four of yolk. Each runny ring has a spin of its own, and rubs on its neighbors 240 times a second. A ring that sets becomes part of the shell. Hands and the board's friction act on the shell alone. Spin is counted in whole numbers, so rounding can't make any.

It's a toy, and not a measurement. The stickiness and the friction are tuned by eye, and each layer sets after a fixed time in the spring. An egg stops cooking the moment it's lifted out, and nothing moves while the tab is hidden.

## The rules

These are **proved**, for every call that returns. Rules 1 and 2 are proved of the kitchen that the page holds, for frames of any length.

1. **Every layer is either runny or set, and a set layer never turns runny again.** A layer is set just when its egg has had that layer's time in the spring, and outer layers set first. An egg cooks nowhere else, though a picked time counts as time there (rule 8). A finger in the scene puts one there only by dropping it there, or by tapping a raw one in Cook and spin's basket. Eating an egg puts a new one in the basket and disturbs no other egg or finger, and only the Eat it button eats one.
2. **A stopped egg restarts only from spin still held in its liquid.**
   - Only a twirl adds to the spin in an egg, and all that a stopped shell gains, its liquid has lost.
   - A hand on an egg on the board turns the shell at just its own speed, or holds it still, and lets go when its time runs out. The shell of an egg in the basket, the spring or the air doesn't turn. Wherever an egg is, each runny layer moves by its own spin.
   - A quick touch stops a hard egg on the board at the next tick, however fast it's going. A stopped hard egg doesn't turn at all until it's twirled, and never leaves the mark that its creep is measured from.
   - A stopped egg on the board starts again as soon as it's let go, the same way round as the liquid next to its solid part, if that's still doing a twentieth of a turn a second. With only one or two runny layers it takes half a turn. The egg doesn't turn back, unless some of its liquid is going the other way. That a quick touch leaves so much spin is only tested.
   - A press on an egg on the board is a touch, unless another finger is on that egg, and a resting finger holds its egg for the whole frame. No gesture changes what's in an egg, and a finger can twirl only its own egg, and only once it has slid. A skid within the limit above isn't a slide. Working out what's under a finger, how large a pixel is, how fast the finger is going, and where it landed or came to rest, is only tested.
3. **The cutaway is given exactly the layers being simulated:** one ring for each, with no gaps, and with that layer's state, angle and speed. Choosing the egg and painting its rings are only tested, by reading back each ring's color, edge, flecks and tails, and its figure in the list.
4. **An egg's chart is never given a layer as runny that has set,** and is given the whole of its record until one does. Pairing the record with its egg is only tested.
5. **A test is the same every time.** It has Twirl's grip for half a second, none for a second, and then Touch's. Its reading is the creep two seconds later, to the nearest degree, however the ticks are split into frames. Any other twirl, touch or move cancels it, and only a finished test gives a new reading. An egg that's dipped or served has none. An egg counts as just tested from the end of its test until it's next twirled, touched, moved or cooked. That its tag then shows the reading is only tested, and so are the figures themselves, and the panel's guide to them.
6. **Every breakfast that's dealt can be won without a miss, and none without the spring.** Each dish has an egg of its own that's right or too runny, and some dish comes more often than the eggs that are right for it. The dealer draws until a deal passes that check, so the rule is checked on every deal. That it finds one, that the deals vary and that cooking those eggs wins are only tested.
7. **An egg is served once at most, and is judged by the layers that it has at that moment.** Just the right doneness fills a dish, and a filled dish takes no other egg. A served egg never moves or cooks again (that Breakfast has no Eat it to replace one is only tested), and nothing is served once the breakfast is won or lost. That's when every dish is filled, or fewer eggs are left than open dishes. Finding the dish under a finger, counting the wins in a row and the size of the next breakfast are only tested.
8. **An egg that's cooked from the strip is no different from one that's cooked in the spring, and no other egg changes inside, in any game.**
   - A later time than the chosen egg has had leaves it at just that time, with the layers, spin, test, reading and creep that it would have after waiting in the spring. Any other time changes nothing inside it.
   - An egg on the board or in the basket stays there, one in the spring is lifted out to the board, and one that's being carried is left alone. Outside Cook and spin, a pick changes no egg at all.
   - The doneness that's worked out for a time is the one that an egg has at that time. Turning a pointer or a key into a time, picking it only when you let go or press Enter, ending the chart's record, and what the strip shows and says are only tested.

**Until an egg is served or the breakfast ends, only its spin gives it away.** Two parts of that are proved: a tap in Breakfast's basket goes to the board, and the sound that's chosen for a secret egg depends only on its place and its shell's turning. The rest is only tested, by playing two deals alike and comparing their words, their sounds and their colors at some points of the scene.

It's also proved that no two eggs share a spot on the board, that an egg's name for its doneness fits its layers, and that a round of the guessing game counts once, and adds to the streak only if all three guesses are right. Each frame's ticks reach the eggs once, after the fingers have taken hold. That proof rests on Stet's model of a page, which is experimental.

A swap of games is proved on that model too. It puts aside the eggs, their tests, the charts and the chosen egg as they are, brings the wanted game's back as they were put aside, and leaves the third game's alone. If an egg is in the air, where the eggs end up is only tested. The fingers are told which game it is, though that they then carry any egg but a mystery egg is only tested. A round that comes back is no longer aside, and when none is aside, the eggs that are given are the ones laid out. Calling the swaps at the right times, and with the round's eggs, is only tested.

Indexes, and numbers that could overflow, are **checked at run time** where the compiler couldn't prove them safe. Nothing proves that those checks never fail.

These are **only tested**:

- How much the liquid lags and drags. Each layer's speed and angle are compared with a plain model's, in plain_egg.tests, which shares only the table of layers with the real one. The cutaway's flecks are compared with it too.
- That a runnier egg creeps further after the same twirl and touch, and that every egg comes to rest.
- Turning the screen's frames into ticks, and what each button and key does.
- Telling a tap from a flick or a carry, with several fingers and with interruptions.
- Recording and drawing the chart, the creep line, the timer, the dishes, the sentences, and the layout on a phone, upright or sideways.
- That nothing gives a mystery egg away, and that your best streaks are kept.
- That the mystery eggs that are judged are the ones on the board, whatever you did before, and that the breakfast eggs that have left the kitchen are the ones that were judged. Every page test checks that after each event.
- That each game looks and plays as it did after a visit to another.
- Which sound goes with what. Nobody has listened to the sounds themselves.

## The code

It's all in site/src, and each file's tests are beside it. The layouts' tests are in screens.tests.

| | |
|-|-|
| The rules, with their claims | layers, wheel, egg, piece, kitchen, hands, swirl, cutaway, doneness, history, quiz, dish, deal, breakfast |
| Other plain functions | layout, oval, point, story, words, cues, cast, mode, gauge, strip |
| The state | game, clock, mystery, orders, secrets, sound, keys |
| The views | app, stage, tags, toolbar, guesses, tray, panel, anatomy, speed_chart, timer, actions, readings, cut_egg |
| The canvases | draw/ |

The page uses Stet's look, icons, tabs, dialog, toasts, tooltips and shortcuts. It leaves extra/gestures, which merges all fingers into one pan or zoom, where here each finger turns or holds an egg of its own. It also leaves extra/data_table, since the list of layers is a bar chart in a fixed order, with nothing to sort or select, and the readings are one row of six. And it leaves extra/sortable, which reorders the rows of a list, where here an egg is dragged off a canvas to a dish. The timer strip isn't widgets/range_slider, which has two thumbs, or the browser's own slider, which commits at each arrow key, where here only Enter may cook the egg.
