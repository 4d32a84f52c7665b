# Spinning the Breakfast Eggs

Cooks tell a raw egg from a boiled one by spinning it, stopping it for a moment and letting go. A hard egg stays stopped, but the liquid in a runny one starts it turning again, and it creeps on. On this page you cook eggs in a hot spring and try that, while a cutaway and a chart show what each layer inside is doing.

The page has three games.

- In **Cook and spin**, you cook six eggs for as long as you like, spin them and look inside them.
- In **Mystery eggs**, you tell three eggs apart by spinning alone.
- In **Breakfast**, you get six eggs that were cooked for secret times. You test them, cook them longer if they need it, and serve each dish the egg that it wants.

## Running it

You need Stet, and Node 22.15 or later. Run this in the project's folder, and open http://127.0.0.1:8080.

    stet run --watch

The page opens on Cook and spin, with three eggs on the board. Click the name under an egg to choose it, and then click **Test**. The page twirls the egg, touches it and measures how far it creeps. About four seconds later, the egg's tag shows the reading. Do that for all three, and the tags say:

    Momo raw reads 515°
    Kuri soft reads 103°
    Sora hard reads 0°

The runnier an egg is, the further it creeps. To try it by hand, flick an egg to **twirl** it, and tap it to **touch** it. To **cook** one, drag it into the spring, where a minute takes two seconds, or **pick** a time on the timer strip to cook it at once. **Eat it** gets you a fresh one. You can also play with the buttons or the keyboard, and `?` lists the keys.

Stet's pages are experimental, and this one has been tried only in Chromium. These commands check it:

    stet prove --thorough               # proves the claims
    stet test --thorough --scripts      # also needs Chromium, and Python 3.10 or later
    slow/gpu_crash.sh                   # really crashes Chromium's graphics, in all three games

## What is proved

These rules are proved for frames of any length, and for every call that returns. Where a part of one is only tested, it says so.

The proofs start once the page knows which egg you mean and what you did to it. **Getting from a finger, a button or a key to that, and drawing the result, are only tested.**

1. **Every layer is either runny or set, and a set layer never turns runny again.**
   - A layer is set just when its egg has had that layer's time in the spring, or on the timer strip. Outer layers set first, and an egg's name for its doneness fits its layers.
   - A finger puts an egg in the spring only by dropping it there, or by tapping a raw one in Cook and spin's basket. No gesture changes an egg's layers by itself.
   - Only Eat it replaces an egg with a fresh one, and that disturbs no other egg or finger.
2. **A stopped egg restarts only from spin still held in its liquid.**
   - Only a twirl adds to the spin in an egg. All that a stopped shell gains, its liquid has lost.
   - A hand holds the shell still, or turns it at the hand's speed, up to six turns a second. It lets go when its time runs out. Off the board the shell doesn't turn, but the runny layers go on by their own spin.
   - A quick touch stops a hard egg, however fast it's going. It then stays still until it's twirled, and has no creep.
   - A stopped egg on the board starts again as soon as it's let go, if its outermost runny layer is still doing a twentieth of a turn a second. With only one or two runny layers, that has to be half a turn a second. That a quick touch leaves so much spin is only tested.
   - It starts the same way round as that layer, and doesn't turn back unless some of its liquid is going the other way.
   - A press on an egg on the board is a touch, unless another finger is on that egg, and a resting finger holds it still. A finger can twirl only its own egg, and only once it has moved further than a tap may.
3. **The cutaway is given exactly the layers being simulated.** It gets one ring for each, with no gaps, and with that layer's state, angle and speed.
4. **An egg's chart is never given a layer as runny that has set.** Until one sets, it's given all that's in the egg's record. Keeping that record is only tested.
5. **A test starts from rest, and twirls and touches the same way every time.**
   - It begins by stopping the egg's shell and every runny layer, where they are, so no earlier spin gets into a reading. It changes no other egg, and only Test takes that step.
   - It twirls for half a second, lets go for a second, and then touches. Its reading is the creep two seconds after the touch ends, to the nearest degree.
   - Any other twirl, touch or move cancels it, and only a finished test gives a new reading. An egg that's dipped or served has none.
   - The tag is given the reading, in place of the creep, until the egg is next twirled, moved or cooked, or a touch finds its shell turning. Any creep after that is counted from a later touch, and never from the test's own.
6. **Every breakfast that's dealt can be won without a miss, and none without the spring.** Each dish has an egg of its own that's right or too runny, and at least one dish has to wait for an egg to be cooked. The dealer draws until a deal passes that check, so the rule is checked on every deal.
7. **An egg is served once at most, and is judged by the layers that it has at that moment.**
   - Just the right doneness fills a dish, and a filled dish takes no other egg. A served egg is never moved or cooked again.
   - You win when every dish is filled, and lose when fewer eggs are left than open dishes. After that, nothing is served.
8. **An egg that's cooked from the timer strip is no different from one that's cooked in the spring.**
   - A later time than the egg has had leaves it at just that time, with the layers, spin, test, reading and creep that it would have after waiting in the spring. Any other time changes nothing inside it, so the strip can't uncook an egg.
   - An egg on the board or in the basket stays there, and one that's being carried is left alone. One in the spring is lifted out, even if the time is too early. If the board is full, that sends another egg to the basket, and cancels any test of it.
   - A pick changes what's inside no egg but the chosen one, and leaves the same egg chosen. Outside Cook and spin, it changes no egg at all.
   - The doneness that's worked out for the strip's mark is the one that an egg has at that time.
9. **No two eggs share a spot on the board.**
10. **A round of Mystery eggs counts once,** and adds to the streak only if all three guesses are right.

Two more are proved on Stet's model of a page, which is experimental.

- Each frame's time reaches the eggs once, after the fingers have taken hold.
- A game that you leave keeps its eggs, tests, charts and chosen egg as they are, whatever you do in the other two, and comes back that way. A new round starts with the eggs that it's given.

Indexes, and numbers that could overflow, are checked at run time where the compiler couldn't prove them safe. Nothing proves that those checks never fail.

## What is only tested

- **The liquid's lag and drag** are compared with a plain model's, in plain_egg.tests, which shares only the table of layers with the real one. Tests also show that a touch or a dip leaves the liquid its spin, that a runnier egg creeps further, and that every egg comes to rest.
- **A reading depends only on which layers have set.** That's tested after random runs of twirls, touches, moves, dips and picks. The figures in Breakfast's guide are tested too.
- **Only its spin gives away a mystery egg until it's cut open, or a breakfast egg until it's served or the breakfast ends.** For Breakfast, a test plays two deals alike, and compares their words, their sounds and some of their colors. Two parts are proved: a tap in the basket goes to the board, and the sound that's chosen for a secret egg depends only on its place and its shell's turning.
- **The eggs that are judged are the ones that you handled.** After each event, every page test checks that for the mystery eggs on the board, and for the breakfast eggs that have left the kitchen.
- **Dealing and keeping score** are tested. The dealer finds a deal, the deals vary, and cooking their eggs wins. Wins in a row set the size of the next breakfast, and your best streaks are kept.
- **Each game offers the right buttons, keys and help,** so Breakfast has no Eat it, and a mystery egg can't be carried. Each looks and plays the same after a visit to another, and no egg is left in the air.
- **Gestures** are tested with several fingers and with interruptions. That covers telling a tap from a flick or a carry, how fast a finger is going, and which egg, dish or time it picks. A tap on the strip does nothing but pick. Turning the screen's frames into the model's ticks is tested too.
- **The pictures, the sentences and the layout** are read back from the page, with a mouse and with touch, in windows from 320 to 1280 pixels wide. The cutaway's test compares each ring's color, edge, flecks, tails and listed speed with the plain model.
- **Every picture comes back after the browser's graphics restart.** test/graphics_restart.py imitates that, and slow/gpu_crash.sh causes it.
- **The right sound is chosen** for what happens. Nobody has listened to the sounds themselves.

## The fine print

These rules add to the ones above.

### Spinning

- You can twirl an egg by circling it, too. Twirl and its keys always go at four turns a second.
- A press that moves less than 19 CSS pixels is a touch or a tap. On a large screen, the limit grows to a 38th of the scene's width. A finger that's slower than a tenth of a turn a second counts as resting.
- A flick that stays off the board for a fifth of a second becomes a carry. A second finger on the same egg is ignored.
- A red line shows how far an egg creeps after a touch. A nearly hard egg needn't creep after a late one.
- An egg that's put down with enough spin left in its liquid starts by itself. The page says so, and draws no red line.
- **See inside** cuts every egg open where it lies, in Cook and spin. **Slow motion** runs at a quarter of the speed.

### Testing

- Cook and spin and Breakfast have Test. They list each egg's latest reading until it's dipped, eaten or served.
- Testing an egg again starts its test over, and its last reading stays in the list until there's a new one.
- A finger that's resting on an egg cancels its test at once, though the egg has been stilled by then.

### Cooking

- You can drag or tap an egg out of the spring whenever you like. If you drop it on the way out, it goes to the basket.
- An egg's chart stops at a dip. Once another layer sets, it's empty until you twirl the egg again.
- To pick a time on the timer strip, click, tap or drag, or Tab to it and use the arrow keys and Enter. Times go by 15 seconds, from 0:00 to 12:00.
- A pick counts as a dip, so a finger that's on the egg loses it. There's no splash or chime.
- A time that the egg has already had isn't a dip, even one with the same layers set. It leaves the egg's spin, test and reading alone. For an earlier time, the page says that you need a fresher egg, and doesn't swap one in.
- From a time between two steps, an arrow key goes to the next step that way. Home and End go to the ends. Enter does nothing until the mark has been moved.
- The mark goes back, and nothing is picked, if the touch is interrupted, you press Escape on the strip, the strip or the window loses the focus, or another egg is chosen or takes this one's place.
- A second finger on the strip is ignored, and a swipe up or down it scrolls the page.

### Breakfast

- Rice wants a raw egg, toast a soft one, ramen a jammy one and a lunch box a hard one. A wrong egg is lost, and the dish stays open. There are three dishes, and one more for each win in a row, up to six.
- The secret times are whole seconds. The eggs have names of their own, from Anko to Fuku.
- An egg's clock shows only the time that you've added. Its chart shows only the shell, and any dip empties it. No chime or dash tells of a layer setting.
- To serve an egg, drag it to a dish, or use the dish's button or number key. Outside the scene counts as off the board, so an egg can be carried straight from the board to a dish.
- A flick that ends over a dish serves nothing. An egg that's dropped on a filled dish goes back, as it would from bare ground.
- A served egg stays chosen, so that the panel shows it cut open, and a second press serves nothing. The key for the next egg passes over it.
- Once a breakfast is over, its leftover eggs can still be spun and cooked, and are shown as they are now.

### Screens and saving

- On a phone held sideways, the first screen has the whole scene, and the cutaway or Breakfast's dishes. The rest scrolls. If it's narrower than 844 pixels, you may have to scroll to reach Test.
- With touch, a phone's tabs and its buttons in Breakfast are about the size that they are with a mouse, and no button is smaller.
- At any size, the strip, the buttons that choose an egg and Lift out keep still as an egg cooks.
- The page saves only your best streak at Mystery eggs, and your best at Breakfast. The eggs and a streak in progress outlast a restart of the browser's graphics, but not a reload.

## Limits

These faults are known, and haven't been fixed.

- A pinch that starts on the timer strip can cook the egg.
- A light high-contrast theme hides the chosen guess in Mystery eggs, and the shell's line on the chart.
- Each time that the strip refuses adds a toast, and several toasts can cover part of a phone's screen.
- On a phone, the end of the strip's label "Raw" picks an underdone time.
- A jammy egg that's touched late creeps only a few degrees, and can look hard.

## The model

An egg is a shell round ten flat rings: six of white and four of yolk. Each runny ring has a spin of its own, and rubs on its neighbors 240 times a second. A ring that sets becomes part of the shell. Hands and the board's friction act on the shell alone. Spin is counted in whole numbers, so rounding can't make any.

It's a toy, and not a measurement. The stickiness and the friction are tuned by eye, and each layer sets after a fixed time in the spring. An egg stops cooking the moment it's lifted out, and nothing moves while the tab is hidden.

## The code

It's all in site/src. The table in mode.stet says what each game allows.

| | |
|-|-|
| The rules, with their claims | layers, wheel, egg, piece and its part trial, kitchen, hands, press, swirl, cutaway, doneness, history, quiz, dish, deal, breakfast |
| Other plain functions | mode, layout, poses, oval, point, story, words, cues, cast, gauge, strip |
| The state | game and its part swap, clock, names, mystery, orders, secrets, sound, keys |
| The views | app, stage, tags, toolbar, guesses, tray, panel, anatomy, speed_chart, timer, actions, readings, cut_egg |
| The canvases | draw/ |
| What the tests share | player, chart_reader, samples, plain_egg |

Each file's tests and styles are beside it, and the layouts' tests are in screens.tests. The spec functions, plain_egg.tests and chart_reader.tests repeat some of the code's numbers on purpose, so that one slip can't hide in both. The scripts in test/ and slow/ drive Chromium from Python, since a page test can't restart its graphics.

site/style.css names the shared colors, and the screens `phone` and `sideways`. It uses the Tailwind that comes with Stet for those two names, and for nothing else.

The page uses Stet's look, icons, tabs, dialog, toasts, tooltips and shortcuts. It leaves these parts:

- extra/gestures merges all fingers into one pan or zoom, where here each finger turns or holds an egg of its own.
- extra/data_table sorts and selects, where the list of layers is a bar chart in a fixed order, and the readings are one row of six.
- extra/sortable reorders the rows of a list, where here an egg is dragged off a canvas to a dish.
- widgets/range_slider has two thumbs, and the browser's own slider commits at each arrow key, where only Enter may cook the egg.
