# Reviews

## 2027-01-09, of ad1b968

I read the rules, the state and the views, and played the served page in Chromium with mouse, key and emulated touch events. I tried the timer strip at 19 window sizes, with its labels, swipes, a pinch, earlier times and a full board. I also tried Test twice and with spin left over, three rounds of Mystery eggs, two breakfasts won by their readings alone, damaged saved streaks, and some thousands of random steps across the three games. Nothing panicked, and no proved rule failed. I had no real touch screen or screen reader, and didn't listen to the sounds.

### Bugs

Both are on a touch screen from 900 to 1120 pixels wide, such as a tablet at 1024 by 768. The widths may differ with other fonts. A mouse at 1024 by 768 shows neither.

**1. A tap on the strip chooses a different egg, so the next pick cooks the wrong one.**

- **Input:** on a fresh page at 1024 by 768 with touch, choose Momo. Tap the strip at 4:45, halfway down it. Then tap it at 5:00.
- **Right answer:** after the first tap the panel shows Momo, "Underdone · cooked for 4:45". After the second, Momo is soft at 5:00, and Hana is still raw. The ticket has a tap bring the chosen egg to that time, and says that picking a time changes what's inside no other egg. These are the two times that it gives as its reason.
- **What it did:** the first tap cooked Momo, but left the panel on Hana, "Raw · cooked for 0:00". The second cooked Hana to 5:00, which can't be undone, and Momo stayed underdone.
- The first tap did that 8 times in 8. Of the 17 times from 0:45 to 4:45, 12 chose another egg: Kuri, Sora, Yuzu or Hana. A tap at 1:15 and another at 8:00 turned Kuri jammy.

This gives `["Hana"]`, where it should give `["Momo"]`:

    stet eval site/src/app.stet <<'END'
    tab = open_blank_tab(); tab.add_touch_screen(); tab.resize(1024, 768); tab.visit("/"); wait(1s); tab.tap("Choose Momo"); box = tab.bounding_box(css(".time-picker")); tab.finger_down(css(".time-picker"), box.width * 285.0 / 720.0, 14.0); wait(80ms); tab.finger_up(); wait(500ms); tab.texts(css(".panel h2"))
    END

**2. Lift out jumps from under the finger while an egg cooks.**

- **Input:** at the same size, choose Yuzu and tap Into the spring. Four seconds later, tap the middle of where Lift out first appeared.
- **Right answer:** Yuzu is lifted out at about 2:00. SPEC.md lets the player lift an egg out whenever they like, and the button keeps still on a desk and on a phone.
- **What it did:** the tap missed, and Yuzu cooked on. The button is 44 pixels tall. It drops 41 pixels at 0:45, half off the screen, and jumps back at 5:00, just when someone who wants a soft egg would press it. The strip jumps too, so after a pick of 4:00, a tap where 5:00 had been chose Hana and cooked nothing.

### For the owner to decide

I saw each of these, and none breaks a written rule.

- **Leftover spin changes a test's reading, and nothing marks it.** A soft egg reads 103° from rest, 112° if Test is pressed again 0.4 s in, and 120° after three twirls. An underdone 4:00 egg that was just twirled backward read 107°. The nearest figure in Breakfast's guide is Soft's 103°, so it could be lost on toast. The guide's heading does say "from rest".
- **"crept 247°" still comes back.** Test Kuri, wait 20 s, and tap it, as you would to choose it. It doesn't move, but its tag goes from "reads 103°" to "crept 247°", the figure that the ticket calls misleading.
- **An earlier time is refused,** even 5:45 for a 6:00 egg, which has the same layers. This is README.md's open question. Each try adds another copy of the toast, and three cover the strip at 390 by 800, or most of the scene at 844 by 390.
- **A pinch that starts with one finger on the strip cooks the egg,** and doesn't zoom. At 390 by 800, one took Kuri from 6:00 to 9:15.
- **On a phone, the end of the label "Raw" picks an underdone time:** 0:45, or 1:00 at 667 by 375.
- **A pick for an egg in the spring can cancel another egg's test.** With a full board, it sends that egg to the basket, as Lift out does.
