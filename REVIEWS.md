# Reviews

The bugs below have since been fixed, and the owner has settled the questions. README.md says what holds today.

## 2027-01-09, of e05b1e4

A second review of the same code, looking where the one below didn't. That one says how to open a garden, and its bug is still open. All of this was seen on the built page in Chromium. Phones, touches and slow processors were Chromium's emulations.

### Bug 1: a tab that's slow to follow erases seasons that another saved seconds before

No save is refused here, so it isn't the earlier review's case.

1. Open garden 7 after 80 seasons of the starting habits in two windows, A and B. Slow B's processor six times.
2. In A, press **Keep these habits**, and wait until it stops. The save has 90 seasons.
3. One to three seconds later, press **Grow another patch** in B. Changing a patch that's already there does the same.

**Right answer:** all 90 seasons are kept. README.md says that a tab "takes up any seasons that another has saved before it saves a change", and that nothing you do with the other patch changes your own game. It excuses saves "at the same moment", but A had finished.

**What it did:** in six tries of six, the save fell from 90 seasons to 86, or once to 82, and A fell back with it. Nothing asked or warned. The slower B is, the longer the risk lasts. Slowed two times, it lost three seasons to a click after half a second. At full speed it lost one to a click within 0.2 seconds, and none after that.

### Bug 2: on a phone held sideways, the player is stuck at the sowing

1. On a touch screen of 844 by 390, cut the stalks, and have the tray in the middle of the screen.
2. Circle the tray, and let go. The soil appears.
3. Swipe up to reach **Sow the scoop**.

**Right answer:** the player can get to the button, since no gesture sows. The page is meant to work on a phone.

**What it did:** the picture is 428 pixels high, so it fills the screen, and no control shows. Eight swipes across its width scrolled nothing, and changed the depth from 3 cm to 8. The page scrolled only from the margin beside the picture, which is 11 pixels wide, so the player has to find that or turn the phone. It's the same at 915 by 330 and 667 by 320.

### Bug 3: one straight swipe from the tray swirls it at full strength

On a touch screen of 390 by 800, cut the stalks in garden 7's first season. Then swipe straight up by 250 pixels from the foot of the picture, as if to scroll. Swiping down by 280 does the same.

**Right answer:** the seed stays in the tray. The hint and README.md say to drag it "in circles", and one scene earlier this very swipe scrolls the page.

**What it did:** the swirl went from 5 to 10 and was carried out, so 335 seeds blew away in place of 178. The step can't be taken back, short of a reload. A swipe of 170 pixels did nothing.

### Bug 4: a pause before letting go of the tray gives another swirl than the one shown

In garden 7's first season, circle the tray until the panel says "7 of 10". Hold still for a second, as you might to read it. It still says 7. Let go, and move one pixel as you do.

**Right answer:** swirl 7, as shown. That's what it gives with the pause alone, or with the pixel alone.

**What it did:** it swirled at 1, and the season was saved so. 36 seeds blew away in place of 244. A pause of 0.3 seconds gave 4, and half a second gave 3. A finger gave 1 after a second too.

### For the owner to decide

- **One unchanged habit can get the credit for opposite changes.** In garden 3 after 60 seasons of day 18, cut, swirl 5, 0 cm, season 40 is "Thicker coats by sowing shallow", and season 60 is "Thinner coats by sowing shallow". At 0 cm each gene for a thick coat takes 24 in a thousand off the risk from birds, and adds only 10 to that of sleeping, so the thinning was luck. Gardens 0 to 29 have 24 such labels for thicker and 2 for thinner at 0 cm, 12 and 7 at 1 cm, and 4 and 26 at 2 cm. It follows the settled rule that a reason need only have pushed the same way, but README.md promises credit "only for what it really favors". Where two reasons pull against each other, should only the stronger count?
- **Moving the sun in the ending sets the other patch's day.** After garden 7's century on day 18, follow the hint and put the sun at day 30. **Try another patch beside this one** then begins at day 30, though the player was only looking. The slider shows it, and it can be changed.

### What I tried, and found sound

- A century of mixed habits in garden 999999999, saved by a build from before the other patch (2db4f6a). Today's build gives the same ending figures and cards.
- The labels and verdicts of 420 gardens, under 14 sets of habits from mild to ruinous, by `stet eval`. Nothing panicked.
- Seasons played out with their animations: a crop of 28 seeds, one seedling, a bare spring and the hundredth.
- The tab order, Enter held down on New patch, the parting list by keyboard, and two mouse buttons on the picture while the seasons go by.
- Odd addresses, and a new patch while the ledger is sorted and on a later page.
- Widths from 320 to 2,560 pixels. The page never scrolls sideways, though the tool buttons overflow their box at 320 with a desktop's scroll bar.
- 240 quick changes to a century's other patch. The heap stayed at about 34 MB.

## 2027-01-09, of eb4c94d

Habits are given as day, tool, swirl and depth. To open a garden below, put its diary under `garden` in the browser's local storage, as in `{"number":7,"seasons":[{},{}]}` for garden 7 after two seasons of the starting habits.

### Bug: a tab that once failed to save erases the seasons that another tab saves later

It needs the browser to refuse one save, so it will be rare. Seen on the built page in Chromium, with storage that was really full.

1. Open garden 7 after two seasons in tab A. Fill the site's local storage under another key, and play season 3. The page says "Your changes couldn't be saved on this device".
2. Free the storage, and leave A open.
3. In tab B, press **Keep these habits** twice. The save now has 20 seasons, but A stays at "Season 4 of 100".
4. In A, press **Grow another patch**. Or else play one season there.

**Right answer:** the 20 saved seasons are kept. README.md, as reviewed, says that another tab's save is taken up, that "before saving a change, a tab takes up any seasons that another has saved", and that seasons are discarded only after a yes. It excuses only two saves at the same moment, and these aren't. Without the refused save, A follows B to season 21.

**What it did:** the save went from 20 seasons to 3, or to 4 if a season was played. B fell back from "Season 21" to "Season 4" or "Season 5". Neither tab asked or warned, and no copy was kept.

### For the owner to decide

- **Side by side can put luck down to the depth of sowing.** Take garden 7 after 100 seasons of day 18, cut, swirl 0, 3 cm, with another patch from Wild at 8 cm. Bristles have a gap of +19.3, and the card says "Sowing has the largest part, with 8 cm against your 3 cm". But only birds care about bristles at the sowing, and they take nothing at 3 cm or deeper. Both patches' own cards say "by luck in the sowing". With the starting habits against 8 cm, five of gardens 5 to 11 give that sentence for a gap of over a point, garden 10 after ten seasons for one of −36.6. It's what the ticket asked for, but a player will learn something false from it. Should it say luck when neither setting can favor the trait?
- **README.md's open question decides most of the labels that still name luck.** Of the 400 labels of gardens 0 to 39 with the starting habits, 15 name luck, and the ticket's rule as written would give 14 of those a habit. In all, the two rules differ on 33.

### What I tried, and found sound

- In Chromium: some 2,800 random steps over 24 gardens, checking after each that the counts and bars add up, the named step is the largest, the label is its card's, and the save is what's shown.
- Going back to a cached page, and waking a frozen tab, after another tab had played on. Both take up the newer save. Also blocked storage, and another tab replacing the garden while Side by side is open.
- Changing the parting while a specimen is picked, a patch that dies and is changed to live, paging and sorting the ledger across patches, double clicks, a drag let go off the canvas, and a screen 340 pixels wide in dark mode.
- A century with another patch opens in half a second, and that patch catches up in 1.3 more.
- Two gaps that the owner has already settled. A cleared save gives a wild patch with no notice. A reason did under a quarter of its step's shift in 4 of 600 labels.
