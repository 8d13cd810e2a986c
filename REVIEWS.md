# Reviews

## 2027-01-09, of eb4c94d

Habits are given as day, tool, swirl and depth. To open a garden below, put its diary under `garden` in the browser's local storage, as in `{"number":7,"seasons":[{},{}]}` for garden 7 after two seasons of the starting habits.

### Bug: a tab that once failed to save erases the seasons that another tab saves later

It needs the browser to refuse one save, so it will be rare. Seen on the built page in Chromium, with storage that was really full.

1. Open garden 7 after two seasons in tab A. Fill the site's local storage under another key, and play season 3. The page says "Your changes couldn't be saved on this device".
2. Free the storage, and leave A open.
3. In tab B, press **Keep these habits** twice. The save now has 20 seasons, but A stays at "Season 4 of 100".
4. In A, press **Grow another patch**. Or else play one season there.

**Right answer:** the 20 saved seasons are kept. README.md, as reviewed, says that another tab's save is taken up, that "before saving a change, a tab takes up any seasons that another has saved", and that seasons are discarded only after a yes. It excuses only two saves at the same moment, and these aren't. Without the refused save, A follows B to season 21.

**What it did:** the save went from 20 seasons to 3, or to 4 if a season was played. B fell back from "Season 21" to "Season 4" or "Season 5". Neither tab asked or warned, and no copy was kept.

### For the owner to decide

- **Side by side can put luck down to the depth of sowing.** Take garden 7 after 100 seasons of day 18, cut, swirl 0, 3 cm, with another patch from Wild at 8 cm. Bristles have a gap of +19.3, and the card says "Sowing has the largest part, with 8 cm against your 3 cm". But only birds care about bristles at the sowing, and they take nothing at 3 cm or deeper. Both patches' own cards say "by luck in the sowing". With the starting habits against 8 cm, five of gardens 5 to 11 give that sentence for a gap of over a point, garden 10 after ten seasons for one of −36.6. It's what the ticket asked for, but a player will learn something false from it. Should it say luck when neither setting can favor the trait?
- **README.md's open question decides most of the labels that still name luck.** Of the 400 labels of gardens 0 to 39 with the starting habits, 15 name luck, and the ticket's rule as written would give 14 of those a habit. In all, the two rules differ on 33.

### What I tried, and found sound

- In Chromium: some 2,800 random steps over 24 gardens, checking after each that the counts and bars add up, the named step is the largest, the label is its card's, and the save is what's shown.
- Going back to a cached page, and waking a frozen tab, after another tab had played on. Both take up the newer save. Also blocked storage, and another tab replacing the garden while Side by side is open.
- Changing the parting while a specimen is picked, a patch that dies and is changed to live, paging and sorting the ledger across patches, double clicks, a drag let go off the canvas, and a screen 340 pixels wide in dark mode.
- A century with another patch opens in half a second, and that patch catches up in 1.3 more.
- Two gaps that the owner has already settled. A cleared save gives a wild patch with no notice. A reason did under a quarter of its step's shift in 4 of 600 labels.
