# Reviews

## 2027-01-09, at ed46c65

**No bug was found.**

### What was tried

All of it was in Chromium, and most in real time. The plain summer is the one in TICKET.md.

- Twelve years of random play, some 800 moves, with chores, undos, Grandma, reloads and early harvests. A separate model agreed with the save, the twelve readings, the figures, the place and gap, the number of helpers and the verdict. Its amounts were taken from the code, so it doesn't vouch for those.
- A turnip of 3,572 kg with 30 helpers, one with twelve cracks, and an almanac of 300 years, sorted and scrolled to its end.
- N and G pressed without a break through a warning, Enter held down, G with each modifier and in each dialog, and 900 random steps.
- Double clicks on Grandma's button, and double clicks and taps on each dialog's way out, also where her button lies under it.
- Two tabs, a move in one while the other asks about an early harvest, and a reload during the last heave.
- Storage that fills and is freed again, saves that break the rules, and saves from before the rivals.
- Six mornings in each of 28 windows. What README.md promises of wide windows and of 390 by 760 held.

A killed browser and a tab from before the rivals weren't tried. The owner has accepted both limits.

### For the owner to decide

1. **Grandma often goes home early, or doesn't stay.** README.md says so, and it keeps SPEC.md's rule that strain is seen beforehand, but it can leave you the watering that you wanted to hand over. In the plain summer, G brings day 8 and then day 12. There G does nothing, however often it's pressed, and after Next day it does nothing on day 13 either. In the model, over 100 first summers left to her, 22% of the requests passed no day and 24% were cut short. Should she skip the watering on such a day, and stay?
2. **After a reload, Grandpa says "room to spare" on the morning after a crack.** In the plain summer, do no chores until day 29, when four patches have just split. Reload, or look at a second tab. He says "The skin has room to spare. More water, more turnip." The ticket says that he shouldn't on such a morning, and README.md has it as a limit. Is it worth a new field in the save?
3. **On many upright phones, the chores still need a scroll.** At 390 by 664, 375 by 667, 360 by 640 and 320 by 568, none of the six is both wholly in the window and clear of the day's buttons. The ticket only named 390 by 760, and README.md doesn't give this as a limit. Should shorter windows be mended too?
4. **A failed save is reported once, and the message covers the day's buttons.** Fill the storage at 390 by 760, and press G on day 1. The message lies over Next day and Ask Grandma, so it has to be dismissed. No later move brings it back, and a reload on day 16 opened on day 1. At 1280 by 800 it covers part of Grandpa's warning, though not the ring. Should it stay, somewhere out of the way, for as long as saves fail?
5. **A long almanac opens with its heading scrolled away,** and with it the only line that gives this year's seed. That's from five years at 390 by 760, and by sixteen at 1280 by 800. Scrolling up shows it. Should it open at the top?
