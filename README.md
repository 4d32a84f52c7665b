# Spinning the Breakfast Eggs

Cooks tell a raw egg from a boiled one by spinning it, stopping it for a moment and letting go. On this page you cook eggs in a hot spring and try that, while a cutaway and a chart show what each layer inside is doing.

- **Twirl** an egg on the board by flicking or circling it. **Touch** it with a quick tap, or by resting your finger on it. On any screen, a press that moves less than 19 CSS pixels is a touch or a tap. On a large one, the limit grows to a 38th of the scene's width. Under a tenth of a turn a second counts as resting. A red line shows how far it creeps after a touch. An egg that's put down with enough spin left in its liquid starts by itself, and the page says so, with no red line.
- **Cook** an egg by dragging it into the spring, where a minute takes two seconds. Drag or tap it out whenever you like. If you drop it on the way out, it goes to the basket. Once another layer sets, its chart is empty until you twirl it again. **Eat it** to get a fresh one.
- **Pick a time** on the timer strip, in Cook and spin, to cook the chosen egg to it at once. Click, tap or drag, or Tab to the strip and use the arrow keys and Enter. Times go by 15 seconds, from 0:00 to 12:00. It counts as a dip without the wait. An egg on the board or in the basket stays there, one in the spring is lifted out, and one that's being carried is left alone. **The strip can't uncook an egg:** for an earlier time, the page says so, and you need a fresher egg.
- **See inside** cuts every egg open where it lies, and **Slow motion** runs at a quarter of the speed.
- **Test** spins the chosen egg the same way every time, in Cook and spin and in Breakfast. It stills the egg, liquid and all, so that it always reads what it would from rest. Then it twirls it, lets go for a second and touches it. The reading is its creep two seconds after the touch ends, to the nearest degree. Any other twirl, touch or move cancels the test. An egg's latest reading is listed until it's dipped, eaten or served. Its tag shows the reading too, in place of the creep, until it's next twirled, moved or cooked, or a touch stops its shell. A touch that finds the shell at rest leaves the reading there.
- **Mystery eggs** gives you three to tell apart by spinning alone.
- **Breakfast** gives you six eggs, each already cooked for a secret time, and dishes to fill. Rice wants a raw egg, toast a soft one, ramen a jammy one and a lunch box a hard one. Test an egg, cook it longer if it needs that, and drag it to a dish, or use the dish's button or number key. A wrong egg is lost, and the dish stays open. You win by filling every dish, and lose when there are fewer eggs than open dishes. There are three dishes, and one more for each win in a row, up to six. Every deal can be won, and none without the spring.

Each game waits as you left it, tests included, while you play another. The page saves only your best streak at Mystery eggs, and your best at Breakfast.

On a phone held sideways, the whole scene and the cutaway, or Breakfast's dishes, are on the first screen, and the rest scrolls. On one that's narrower than 844 pixels, you may have to scroll to reach Test. That all holds with a touch screen too. To make room, a phone's tabs, and its buttons in Breakfast, are about the size that they are with a mouse, and never smaller.

At any size, the strip, the buttons that choose an egg and Lift out keep still as an egg's time and doneness change. You can play with the buttons or the keyboard instead, and `?` lists the keys.

It's written in Stet, whose pages are experimental. It has been tried only in Chromium.

    stet run --watch                    # serves it at http://127.0.0.1:8080
    stet prove --thorough               # proves the claims
    stet test --thorough --scripts      # needs Node 22.15 or later, Chromium and Python 3.10 or later
    slow/gpu_crash.sh                   # really crashes Chromium's graphics, in all three games

## The fine print

- Neither the eggs nor a streak in progress outlast a reload. They do outlast a restart of the browser's graphics, after which every picture is drawn again.
- A flick that stays off the board for a fifth of a second becomes a carry.
- A second finger on the same egg is ignored.
- A nearly hard egg needn't creep after a late touch.
- The keys twirl at one speed, four turns a second.
- Testing an egg again starts its test over, and its last reading stays until there's a new one.
- A finger that's resting on an egg cancels its test at once, though the egg has been stilled by then.

On the timer strip:

- A set layer never turns runny again, and no dip turns an egg's clock back. So a time that the egg has already had isn't a dip, even one with the same layers set. It leaves the egg's spin, test and reading alone, and no fresh egg is swapped in. It still lifts an egg out of the spring, before it cooks any further.
- The mark goes back, and nothing is picked, if the touch is interrupted, you press Escape on the strip, the strip or the window loses the focus, or another egg is chosen or takes this one's place.
- A second finger on the strip is ignored, and a swipe up or down it scrolls the page.
- From a time between two steps, an arrow key goes to the next step that way. Home and End go to the ends. Enter does nothing until the mark has been moved.
- A finger that's on the egg loses it, as in any dip. There's no splash or chime.

In Breakfast:

- The secret times are whole seconds. The eggs have names of their own, from Anko to Fuku.
- An egg's clock shows only the time that you've added. Its chart shows only the shell, and any dip empties it. No chime or dash tells of a layer setting, and a tap in the basket always puts it on the board.
- Outside the scene counts as off the board, so an egg can be carried straight from the board to a dish. A flick that ends over a dish serves nothing.
- An egg that's dropped on a filled dish goes back, as from bare ground.
- A served egg stays chosen, so that the panel shows it cut open, and a second press serves nothing. The key for the next egg passes over it.
- Once a breakfast is over, its leftover eggs can still be spun and cooked, and are shown as they are now.

## Limits

These faults are known, and haven't been fixed.

- A pinch that starts on the timer strip can cook the egg.
- A light high-contrast theme hides the chosen guess in Mystery eggs, and the shell's line on the chart.
- Each time that the strip refuses adds a toast, and several toasts can cover part of a phone's screen.
- On a phone, the end of the strip's label "Raw" picks an underdone time.
- A jammy egg that's touched late creeps only a few degrees, and can look hard.

## The model

An egg is a shell round ten flat rings: six of white and four of yolk. Each runny ring has a spin of its own, and rubs on its neighbors 240 times a second. A ring that sets becomes part of the shell. Hands and the board's friction act on the shell alone. Spin is counted in whole numbers, so rounding can't make any.

It's a toy, and not a measurement. The stickiness and the friction are tuned by eye, and each layer sets after a fixed time in the spring. An egg stops cooking the moment it's lifted out, and nothing moves while the tab is hidden.

## The rules

These are **proved**, for frames of any length and for every call that returns, except where a rule says that a part is only tested.

They share one gap. The proofs start once the page knows which egg you mean and what you did to it. **Getting from a finger, a button or a key to that, and drawing the result, are only tested.** That includes which egg is chosen, what's under a finger and how fast it's going, and which dish or time it picks.

1. **Every layer is either runny or set, and a set layer never turns runny again.**
   - A layer is set just when its egg has had that layer's time in the spring, and outer layers set first. An egg cooks nowhere else, though a picked time counts as time there (rule 8).
   - A finger puts an egg in the spring only by dropping it there, or by tapping a raw one in Cook and spin's basket.
   - Only Eat it replaces an egg with a fresh one, and that disturbs no other egg or finger.
2. **A stopped egg restarts only from spin still held in its liquid.**
   - Only a twirl adds to the spin in an egg. All that a stopped shell gains, its liquid has lost.
   - A hand holds the shell still, or turns it at the hand's speed, up to six turns a second. It lets go when its time runs out. Off the board the shell doesn't turn, but the runny layers go on by their own spin.
   - A quick touch stops a hard egg, however fast it's going. It then stays still until it's twirled, and has no creep.
   - A stopped egg on the board starts again as soon as it's let go, if its outermost runny layer is still doing a twentieth of a turn a second. With only one or two runny layers, that has to be half a turn a second. That a quick touch leaves so much spin is only tested.
   - It starts the same way round as that layer, and doesn't turn back unless some of its liquid is going the other way.
   - A press on an egg on the board is a touch, unless another finger is on that egg, and a resting finger holds it still. A finger can twirl only its own egg, and only once it has moved further than a tap may. No gesture changes an egg's layers.
3. **The cutaway is given exactly the layers being simulated:** one ring for each, with no gaps, and with that layer's state, angle and speed.
4. **An egg's chart is never given a layer as runny that has set.** Until one sets, it's given all that's in the egg's record. Keeping that record is only tested.
5. **A test starts from rest, and twirls and touches the same way every time.**
   - It begins by stopping the egg's shell and every runny layer, where they are. It changes no other egg, and only Test takes that step. That a touch or a dip leaves the liquid its spin is only tested.
   - It twirls for half a second, lets go for a second, and then touches. Its reading is the creep two seconds after the touch ends, to the nearest degree.
   - So no earlier spin gets into a reading. That nothing else does either, but which layers have set, is only tested, after random runs of twirls, touches, moves, dips and picks. So are the figures that Breakfast's guide gives.
   - Any other twirl, touch or move cancels it, and only a finished test gives a new reading. An egg that's dipped or served has none.
   - An egg counts as just tested until it's next twirled, moved or cooked, or a touch finds its shell turning. That's when its tag is meant to show the reading. Any creep after that is counted from a later touch, and never from the test's own.
6. **Every breakfast that's dealt can be won without a miss, and none without the spring.** Each dish has an egg of its own that's right or too runny, and at least one dish has to wait for an egg to be cooked. The dealer draws until a deal passes that check, so the rule is checked on every deal. That it finds one, that the deals vary and that cooking those eggs wins are only tested.
7. **An egg is served once at most, and is judged by the layers that it has at that moment.**
   - Just the right doneness fills a dish, and a filled dish takes no other egg.
   - A served egg is never moved or cooked again. That Breakfast has no Eat it to replace one is only tested.
   - You win when every dish is filled, and lose when fewer eggs are left than open dishes. After that, nothing is served. Counting the wins in a row, and the size of the next breakfast, are only tested.
8. **An egg that's cooked from the strip is no different from one that's cooked in the spring, and a pick changes what's inside no egg but the chosen one, in any game.**
   - A later time than the egg has had leaves it at just that time, with the layers, spin, test, reading and creep that it would have after waiting in the spring. Any other time changes nothing inside it. Ending its chart is only tested.
   - An egg on the board or in the basket stays there, and one that's being carried is left alone. One in the spring is lifted out. If the board is full, that sends another egg to the basket, and cancels any test of it.
   - Outside Cook and spin, a pick changes no egg at all.
   - A pick leaves the same egg chosen. That a tap on the strip does nothing but pick is only tested.
   - The doneness that's worked out for the strip's mark is the one that an egg has at that time.

**In Breakfast, only its spin gives an egg away, until it's served or the breakfast ends.** Two parts of that are proved: a tap in the basket goes to the board, and the sound that's chosen for a secret egg depends only on its place and its shell's turning. The rest is only tested, by playing two deals alike and comparing their words, their sounds and their colors at some points of the scene.

It's also proved that no two eggs share a spot on the board, and that an egg's name for its doneness fits its layers. A round of Mystery eggs counts once, and adds to the streak only if all three guesses are right.

Two more are proved on Stet's model of a page, which is experimental:

- Each frame's time reaches the eggs once, after the fingers have taken hold.
- A game that you leave keeps its eggs, tests, charts and chosen egg as they are, whatever you do in the other two, and comes back that way. A new round starts with the eggs that it's given. It's only tested that the tabs and buttons ask for the right game and eggs, where an egg that was in the air ends up, and that eggs can be carried in every game but Mystery eggs.

Indexes, and numbers that could overflow, are **checked at run time** where the compiler couldn't prove them safe. Nothing proves that those checks never fail.

These are **only tested**:

- How much the liquid lags and drags. Each layer's speed and angle are compared with a plain model's, in plain_egg.tests, which shares only the table of layers with the real one. The cutaway's flecks are compared with it too.
- That a runnier egg creeps further after the same twirl and touch, and that every egg comes to rest.
- Turning the screen's frames into the model's ticks.
- Telling a tap from a flick or a carry, with several fingers and with interruptions.
- Drawing the cutaway, the chart, the creep line, the tags, the timer and the dishes, the sentences, and the layout on a phone, upright or sideways, with a mouse and with touch. The cutaway's test reads back each ring's color, edge, flecks and tails, and its figure in the list.
- That the strip, the buttons that choose an egg and Lift out keep still as an egg cooks, in windows from 320 to 1280 pixels wide, with a mouse and with touch.
- That every picture comes back after the browser's graphics restart. test/graphics_restart.py imitates one, and slow/gpu_crash.sh causes one.
- That nothing gives a mystery egg away, and that your best streaks are kept.
- That the mystery eggs that are judged are the ones on the board, whatever you did before, and that the breakfast eggs that have left the kitchen are the ones that were judged. Every page test checks that after each event.
- That each game looks and plays as it did after a visit to another.
- Which sound goes with what. Nobody has listened to the sounds themselves.

## The code

It's all in site/src, and each file's tests are beside it. The layouts' tests are in screens.tests. The scripts in test/ and slow/ drive Chromium from Python, since a page test can't restart its graphics.

| | |
|-|-|
| The rules, with their claims | layers, wheel, egg, piece, kitchen, hands, swirl, cutaway, doneness, history, quiz, dish, deal, breakfast |
| Other plain functions | layout, oval, point, story, words, cues, cast, mode, gauge, strip |
| The state | game, clock, mystery, orders, secrets, sound, keys |
| The views | app, stage, tags, toolbar, guesses, tray, panel, anatomy, speed_chart, timer, actions, readings, cut_egg |
| The canvases | draw/ |

The page uses Stet's look, icons, tabs, dialog, toasts, tooltips and shortcuts. It leaves extra/gestures, which merges all fingers into one pan or zoom, where here each finger turns or holds an egg of its own. It also leaves extra/data_table, since the list of layers is a bar chart in a fixed order, with nothing to sort or select, and the readings are one row of six. And it leaves extra/sortable, which reorders the rows of a list, where here an egg is dragged off a canvas to a dish. The timer strip isn't widgets/range_slider, which has two thumbs, or the browser's own slider, which commits at each arrow key, where here only Enter may cook the egg.
