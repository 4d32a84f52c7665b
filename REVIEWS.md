# Reviews

The four bugs below have since been fixed, and so have the first two points for the owner in the first review. The third is settled: an earlier time stays refused.

## 2027-01-09, of ad1b968

I read the rules, the state and the views, and played the served page in Chromium with mouse, key and emulated touch events. I tried the timer strip at 19 window sizes, with its labels, swipes, a pinch, earlier times and a full board. I also tried Test twice and with spin left over, three rounds of Mystery eggs, two breakfasts won by their readings alone, damaged saved streaks, and some thousands of random steps across the three games. Nothing panicked, and no proved rule failed. I had no real touch screen or screen reader, and didn't listen to the sounds.

### Bugs

Both are on a touch screen from 900 to 1120 pixels wide, such as a tablet at 1024 by 768. The widths may differ with other fonts. A mouse at 1024 by 768 shows neither.

**1. A tap on the strip chooses a different egg, so the next pick cooks the wrong one.**

- **Input:** on a fresh page at 1024 by 768 with touch, choose Momo. Tap the strip at 4:45, halfway down it. Then tap it at 5:00.
- **Right answer:** after the first tap the panel shows Momo, "Underdone · cooked for 4:45". After the second, Momo is soft at 5:00, and Hana is still raw. The ticket has a tap bring the chosen egg to that time, and says that picking a time changes what's inside no other egg. These are the two times that it gives as its reason.
- **What it did:** the first tap cooked Momo, but left the panel on Hana, "Raw · cooked for 0:00". The second cooked Hana to 5:00, which can't be undone, and Momo stayed underdone.
- The first tap did that 8 times in 8. Of the 17 times from 0:45 to 4:45, 12 chose another egg: Kuri, Sora, Yuzu or Hana. A tap at 1:15 and another at 8:00 turned Kuri jammy.

This gives `["Hana"]`, where it should give `["Momo"]`:

    stet eval site/src/app.stet <<'END'
    tab = open_blank_tab(); tab.add_touch_screen(); tab.resize(1024, 768); tab.visit("/"); wait(1s); tab.tap("Choose Momo"); box = tab.bounding_box(css(".time-picker")); tab.finger_down(css(".time-picker"), box.width * 285.0 / 720.0, 14.0); wait(80ms); tab.finger_up(); wait(500ms); tab.texts(css(".panel h2"))
    END

**2. Lift out jumps from under the finger while an egg cooks.**

- **Input:** at the same size, choose Yuzu and tap Into the spring. Four seconds later, tap the middle of where Lift out first appeared.
- **Right answer:** Yuzu is lifted out at about 2:00. SPEC.md lets the player lift an egg out whenever they like, and the button keeps still on a desk and on a phone.
- **What it did:** the tap missed, and Yuzu cooked on. The button is 44 pixels tall. It drops 41 pixels at 0:45, half off the screen, and jumps back at 5:00, just when someone who wants a soft egg would press it. The strip jumps too, so after a pick of 4:00, a tap where 5:00 had been chose Hana and cooked nothing.

### For the owner to decide

I saw each of these, and none breaks a written rule.

- **Leftover spin changes a test's reading, and nothing marks it.** A soft egg reads 103° from rest, 112° if Test is pressed again 0.4 s in, and 120° after three twirls. An underdone 4:00 egg that was just twirled backward read 107°. The nearest figure in Breakfast's guide is Soft's 103°, so it could be lost on toast. The guide's heading does say "from rest".
- **"crept 247°" still comes back.** Test Kuri, wait 20 s, and tap it, as you would to choose it. It doesn't move, but its tag goes from "reads 103°" to "crept 247°", the figure that the ticket calls misleading.
- **An earlier time is refused,** even 5:45 for a 6:00 egg, which has the same layers. This is README.md's open question. Each try adds another copy of the toast, and three cover the strip at 390 by 800, or most of the scene at 844 by 390.
- **A pinch that starts with one finger on the strip cooks the egg,** and doesn't zoom. At 390 by 800, one took Kuri from 6:00 to 9:15.
- **On a phone, the end of the label "Raw" picks an underdone time:** 0:45, or 1:00 at 667 by 375.
- **A pick for an egg in the spring can cancel another egg's test.** With a full board, it sends that egg to the basket, as Lift out does.

## 2027-01-09, of 8dbec5a

The code is as it was for the review above, so I looked elsewhere, with the built page in Chromium. I tried held keys, Caps Lock, keys after the focused button has gone, changing games with an egg in the air, and double taps on Next breakfast. I tried drags to a dish on a scrolled page, wide fingertips, blocked and full storage, two tabs, high contrast and a graphics reset. I watched for buttons that move at 35 window sizes, and won four breakfasts in a row by their readings, up to six dishes. Nothing panicked, no proved rule failed, and no button jumped but as in bug 2 above. I had no real phone or screen reader.

### Bugs

**1. After the browser's graphics restart, the scene stays broken until a reload.** That's rare, but a driver's crash or update can cause it.

- **Input:** open the page at 1280 by 800 with accelerated canvases, and send the DevTools command `Browser.crashGpuProcess`. With no GPU, start Chromium with `--enable-gpu --use-angle=swiftshader --enable-unsafe-swiftshader --ignore-gpu-blocklist --enable-gpu-rasterization`. The browser loses the four canvases, and restores them by itself.
- **Right answer:** the page looks and plays as before, since the game is still running and the canvases are back.
- **What it did,** 3 times in 3: the spring, the basket and the board were gone. The eggs were drawn at half size in the scene's top left quarter, away from their tags. The cutaway and the chart shrank too, and part of the cutaway was cut off. A click on Momo's picture did nothing, and a click on the blank where the basket had been started Yuzu cooking. Waiting, resizing and changing games didn't mend the scene. A reload did, but that loses the eggs and any streak in progress.

**2. With a touch screen, the phone layouts don't fit the first screen.** This one is small, since scrolling shows the rest. The sizes may differ with other fonts.

- **Input:** open Breakfast at 844 by 390 or 390 by 800, with touch.
- **Right answer:** README.md says that a phone held sideways has the whole scene and the cutaway on its first screen. screens.tests asks that of the list of readings too, at both of these sizes, but it never adds a touch screen.
- **What it did:** at both sizes, all six figures in the list of readings were below the screen's edge. The scene's last 8 pixels were cut off at 844 by 390, and at 740 by 360 and 932 by 430. At 667 by 375, Cook and spin's cutaway ran 9 pixels over, and Next breakfast stuck out past the right edge, which made the page wider than the screen.

This gives the foot of the scene and of a reading, as about `[398, 411]`. Without `add_touch_screen`, and with `click` for `tap`, it gives `[386, 387]`, which fits.

    stet eval site/src/app.stet <<'END'
    tab = open_blank_tab(); tab.add_touch_screen(); tab.resize(844, 390); tab.visit("/"); wait(1s); tab.tap("Breakfast"); [css("#scene"), css(".reading")].map(q => tab.bounding_boxes(q)[0]).map(b => b.y + b.height)
    END

### For the owner to decide

- **A flick that's let go a little late can cook or serve the egg.** README.md gives the limit, a fifth of a second off the board. I flicked Momo upward and let go 0.25 s after the mouse stopped. It fell in the spring, and was underdone 2 s later. In Breakfast, such a stroke ending over a dish served a jammy egg to the rice, and lost it. After only 0.1 s it served nothing, so a brisk drag to a dish does nothing too.
- **In Mystery eggs, a slow touch can make a jammy egg look nearly hard.** Its jammy egg is cooked for 8:30. In Cook and spin, such an egg crept 40° after a quick tap, 4° after a press of 0.8 s, and 2° when it was touched 7 s after the twirl. The clues don't say to touch soon. Its tag did always say "crept", and never "stayed still".
- **In a light high-contrast theme, guesses and the shell's line can't be seen.** With forced colors at 1024 by 768 or 390 by 800, a guess that's been made looks just like the other choices. The chart's line for the shell is white on white, so a secret egg's chart looks empty.
