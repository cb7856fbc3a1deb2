# Reviews

## 2027-01-09, second review, at 0388170

**One small bug was found.** It loses no data and gives no wrong figure.

### The bug

**On a small phone held sideways, Over the fence and the show have no turnips.**

- **Input.** In a window of 568 by 320, start a new game and press Over the fence. Or pull the turnip up and press See the show.
- **Right answer.** A picture of the four turnips. README.md says that Over the fence "draws all four turnips at one scale" and that the show "has all four final turnips", and gives no smallest window. The same phone has the picture when it's upright, and so do windows of 512 by 320 and 600 by 320.
- **What it did.** Both dialogs have the figures, but the picture is 0 pixels high, so there's nothing to scroll to. It's the same at 513 by 320, 599 by 320 and 546 by 260, which is about what a small laptop has at 250% zoom. At 568 by 340 it's 20 pixels high, and at 592 by 360 it's 40.

### What was tried

All of it was on the released site in Chromium, with touch emulated at phones' sizes. The plain summer is the one in TICKET.md.

- **A tab from before the rivals,** built from 3bf8b81. Its save opened today, its year kept its prize, and 35 days of the same keys gave the same save in both builds. Once today's build had saved, the old tab's move was refused with "Your changes couldn't be saved on this device". So the almanac kept its scores and places, although README.md's limit says that they're dropped.
- **A killed browser,** three times. It reopened on a readable save from up to about 15 seconds earlier, which is within README.md's limit.
- **Other tabs.** Going Back to the page after another tab had played on, a frozen tab, and a harvest and sowing in one tab while the other had the fence or the show open.
- **Storage** that's blocked or cleared during play, two unreadable saves in turn, and an unreadable save in full storage. No unreadable save was lost.
- **Double taps where a chore moves the buttons.** Next day can slide under the finger, but a second tap within half a second did nothing. In 17 windows, the yes to an early harvest never lay where its button had been.
- **Some 15,000 mornings of random play,** with the timers sped up. At 390 by 760 the chores were always clear of the day's button, at the closest by under 2 pixels, and at 640 by 320 Grandpa's line was. Each of the 667 times that he said "room to spare" before a chore, a watering brought no warning.
- **Other settings.** Larger text, high contrast, dark mode, less motion, no audio, Caps Lock, and windows from 1200 by 150 to 3840 by 2160.

Other browsers, a real phone and a screen reader weren't tried.

### For the owner to decide

These are in addition to the five below.

1. **A sideways phone just under 320 high or 640 wide gets the layout that you complained of.** At 844 by 290 or 568 by 320, on day 28 of the plain summer with no chores done, the page opens on sky and leaves, with Grandpa's warning over them and the ring out of sight. That's outside what you asked for, but a browser's own bars can leave a phone that little. Should the sideways layout reach smaller windows?
2. **With the browser's text set larger, a short window loses controls.** At 640 by 320 with a default size of 20 pixels, Ask Grandma runs off the right edge. At 24 pixels the panel has no height, so there are no chores, bars or almanac. At 844 by 340 it's 46 pixels high. Should your rule for wide windows hold for larger text too?
3. **In high contrast, only the picked bar is filled.** With forced colors on that same day 28, the three other bars that will split look like the safe ones, apart from their numbers. The ring and Grandpa's warning are still right. Is that enough?
4. **The keys go by letter.** On a Russian layout, the key in N's place does nothing. Should they work on layouts that have no Latin letters?

## 2027-01-09, at ed46c65

**No bug was found.**

### What was tried

All of it was in Chromium, and most in real time. The plain summer is the one in TICKET.md.

- Twelve years of random play, some 800 moves, with chores, undos, Grandma, reloads and early harvests. A separate model agreed with the save, the twelve readings, the figures, the place and gap, the number of helpers and the verdict. Its amounts were taken from the code, so it doesn't vouch for those.
- A turnip of 3,572 kg with 30 helpers, one with twelve cracks, and an almanac of 300 years, sorted and scrolled to its end.
- N and G pressed without a break through a warning, Enter held down, G with each modifier and in each dialog, and 900 random steps.
- Double clicks on Grandma's button, and double clicks and taps on each dialog's way out, also where her button lies under it.
- Two tabs, a move in one while the other asks about an early harvest, and a reload during the last heave.
- Storage that fills and is freed again, saves that break the rules, and saves from before the rivals.
- Six mornings in each of 28 windows. What README.md promises of wide windows and of 390 by 760 held.

A killed browser and a tab from before the rivals weren't tried. The owner has accepted both limits.

### For the owner to decide

1. **Grandma often goes home early, or doesn't stay.** README.md says so, and it keeps SPEC.md's rule that strain is seen beforehand, but it can leave you the watering that you wanted to hand over. In the plain summer, G brings day 8 and then day 12. There G does nothing, however often it's pressed, and after Next day it does nothing on day 13 either. In the model, over 100 first summers left to her, 22% of the requests passed no day and 24% were cut short. Should she skip the watering on such a day, and stay?
2. **After a reload, Grandpa says "room to spare" on the morning after a crack.** In the plain summer, do no chores until day 29, when four patches have just split. Reload, or look at a second tab. He says "The skin has room to spare. More water, more turnip." The ticket says that he shouldn't on such a morning, and README.md has it as a limit. Is it worth a new field in the save?
3. **On many upright phones, the chores still need a scroll.** At 390 by 664, 375 by 667, 360 by 640 and 320 by 568, none of the six is both wholly in the window and clear of the day's buttons. The ticket only named 390 by 760, and README.md doesn't give this as a limit. Should shorter windows be mended too?
4. **A failed save is reported once, and the message covers the day's buttons.** Fill the storage at 390 by 760, and press G on day 1. The message lies over Next day and Ask Grandma, so it has to be dismissed. No later move brings it back, and a reload on day 16 opened on day 1. At 1280 by 800 it covers part of Grandpa's warning, though not the ring. Should it stay, somewhere out of the way, for as long as saves fail?
5. **A long almanac opens with its heading scrolled away,** and with it the only line that gives this year's seed. That's from five years at 390 by 760, and by sixteen at 1280 by 800. Scrolling up shows it. Should it open at the top?
