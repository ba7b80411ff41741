# Reviews

Of what's below, only bugs 3, 4 and 5 of the second review are still open. The other bugs are fixed, and so are the phone's warning and the red heart. The owner has settled the other questions by keeping things as they are.

## 2027-01-08, of 915016a

I drove the built page in headless Chromium, in real time, with mouse, wheel, key and touch events. Phones were only emulated.

These showed nothing wrong:
- 97 random blows through five banners, with random folds and chisels, against a separate model of folding and falling. Every cell agreed, and so did the report's counts and areas, and Undo. In the 45 that were offered bridges, leaving them saved all but crumbs of the chosen banner.
- Twelve banners with three full lines of words on a Fan, at the 5 mm limit. The longest pause was the blow's, at 1.4 s.
- Cutting off the whole hanging edge, and all but 1 mm of it. Words in both styles, odd characters, and a paste of 110,000. Spelling by a double click and a held Enter. A drag that ends off the bench, two tabs, a reload, the SVG, and twelve patterns on A4 and Letter.

### Bugs

In all three, paper drops from a banner that's off the bench before any preview has shown it. SPEC.md says that "the preview shows this before the cut", and README.md that "No paper drops unseen, even if that takes a second blow". Undo brings the paper back, if the loss is noticed before a reload.

They start from the same place:
1. At a first visit, add a Blank sheet and fold Flat. Cut with the 40 mm Crescent at (120, 90), turned 0°.
2. Add another Blank sheet, turn on Cut every banner, and set Turn to 165°. The report says "Nothing will drop from the others."
3. Give the bench the focus. R, or a notch of the wheel, will now close the ring in the first Blank sheet.

The right answer is the one that R, and Enter 0.1 s later, does get. Nothing is cut, the report says "Paper will drop from 2 others (9.3 cm²)", and a notice says to look and cut again.

**1. Enter drops paper unseen if it comes a little later.** Press R, and Enter 0.3 s after it. Every banner is cut, and the ring's middle, of 9.3 cm², drops from the first Blank sheet, with no notice. The report goes from "The others are checked when the chisel rests" straight to "There's no paper under the blade", and no frame has the warning. With five more Lace frames, which makes twelve banners, it happens at both 0.3 and 0.4 s. In another string of twelve it happened at 0.5 s too.

**2. A tap on the chisel doesn't wait for the others.** With the pointer on the chisel's middle, roll the wheel one notch or press R, and click 0.1 s later. The report says "The others are checked when the chisel rests" when the click comes, yet every banner is cut, and the same 9.3 cm² drops, with no warning or notice. That happened in five tries of five, with the press from 0.05 to 0.15 s after the turn.

**3. A double click on Cut counts as both blows.** With the pointer on the Cut button, press R, and double click 0.08 s later. Every banner is cut and the 9.3 cm² drops, with no frame of warning. The page then shows "Nothing was cut yet… Look, and cut again", which is false. Holding Enter down 0.1 s after R also cuts, at the key's first repeat, and leaves that notice up. There the warning shows for 0.4 s first.

### For the owner to decide

- **On a phone, the others' warning can be off the screen while a tap cuts them.** At 390 × 844, at a first visit, turn the switch on, scroll to the top, and tap the green bridge. Nothing is striped, and the screen ends with "Nothing will drop from this banner." The warning is just below its edge. A tap on the chisel then drops 97 cm² from the other four. Nothing on the bench shows that the switch is on.
- **Bridges can't be left for two banners in one blow,** as README.md says. In the case above, pressing a harmed banner's picture to give it a bridge clears the pink one's. And after a bridged cut in one banner, choosing another and giving the cut to them all goes through the first one's bridges. The report does warn of that.
- **A blow doesn't wait for the others' necks,** as README.md says. At a first visit, with the switch on, aim a 26 mm Crescent at (69, 60), and press Right and then Enter 0.1 s later. That leaves 30 necks in three other banners, down to 0.5 mm, with no warning.
- **A save that lacks just its last character loses every banner,** as README.md says, though all their paper is in the text. There's a notice, and the text is kept.
- **Choosing a banner in another tab clears this tab's Undo,** as README.md says. So a look at another banner there makes a blow through the whole string final.
- **The red heart ❤️ (U+2764) is refused,** with "You can't cut “❤️”." The card suit ♥️ is taken. README.md says that "the heart that a phone's keyboard types counts as ♥", and most people would take that to mean the red one.

## 2027-01-08, of da96bbb

The code is the same as in the review above, so its three bugs still stand. I looked where it didn't: dialogs and menus, two fingers, the string across the top, the rack, Fiesta, Back, and a full store. I drove the built page in headless Chromium. Phones were only emulated.

These showed nothing wrong:
- 351 random steps of aiming, cutting, spelling, adding, coloring, moving, the bin, the switch, Undo and Redo. There was no panic, and each Undo and Redo gave the right banners. After each step, the chosen banner's pattern matched its saved paper, cell for cell.
- 1,200 random cuts in the seven designs, a quarter of them words, at all four limits, through the rules alone. Taking the offers always saved every piece of 8 mm² or more.
- Dragging banners along the rack, Caps Lock, an accent typed by a dead key, keys behind dialogs, a tap on the chisel to close a menu, printing from behind a dialog, and a store that's full and then freed.

### Bugs

After either of the first two, Undo brings the paper back, if the loss is noticed before a reload.

**1. A double tap that closes Help can cut.** On a screen of 375 × 667, at a first visit, fold Flat, pick Words, type "FELIZ", and tap (120, 120) to put it there. Scroll to the top, open Help, and double tap "Back to the bench".
- Right: Help closes and nothing else happens, as with a single tap. Nobody asked for a cut, and README.md promises just this for the bin's answers.
- Seen: FELIZ is cut in the pink banner, which loses 13.5 cm², and that's saved. With Cut every banner on, all five are cut. It happened in four tries of four, with 0.1 to 0.25 s between the taps.
- If the button is over some other part of the bench, the chisel jumps there instead. At 1366 × 650, leave the first visit's bridge, open Help, and double click the button: the chisel goes from (89, 83) to (23.5, 96), and the bridge is gone. Undo doesn't bring those back. Fiesta's "Back to the bench" at 375 × 667 and "Copy of this banner" at 820 × 1180 move the chisel too.

**2. A pinch can cut.** On a screen of 390 × 844, at a first visit, rest one finger on the chisel's middle. Put a second on the bench, spread it about 110 pixels over half a second, as if to zoom, and lift both. The first finger strays under 4 pixels.
- Right: nothing is cut. README.md says that a tap cuts, and a pinch isn't one.
- Seen: the cut is made, and the daisy, of 56.6 cm², drops. With Cut every banner on, 206 cm² drops from the other four as well. It happened in three tries of three.

**3. A double click on the string chooses the wrong banner.** At 1440 × 900, at a first visit, double click the orange banner in the string across the top, just right of the pink one.
- Right: the orange one comes to the bench, as with a single click.
- Seen: the yellow one does, with 0.1 or 0.25 s between the clicks. A double click on the yellow one brings the blue one.

**4. A bridge that covers the whole cut gets a false report, and no Take back.** At a first visit, leave the bridge and cut. Aim a 6 mm Round at (70.5, 75.5), which is on that bridge, and set the limit for necks to 5 mm. The report says that 56.9 cm² will drop, and offers a bridge. Leave it.
- Right: the report says that the cut will skip the bridge, and offers Take back, as it does for a 5 mm Round at the 2 mm limit.
- Seen: it says "There's no paper under the blade", though the blade is over paper. Cut is disabled, and there's no Take back. This is rare, since none of the 1,200 random cuts had such a bridge.

**5. With the breeze off, Fiesta doesn't follow another tab.** Turn Breeze off, which it already is for anyone who asks for reduced motion, and open Fiesta. In a second tab, color the pink banner purple.
- Right: it turns purple in Fiesta, as it does with the breeze on. README.md says that tabs share one string.
- Seen: Fiesta's picture hadn't changed 3 s later. A cut doesn't show there either.

### For the owner to decide

- **Back brings the page up with Cut every banner still on.** Turn it on, go to another page, and press Back. If the browser has kept the page in memory, the switch is on, and the button says so. If it loads the page again, it's off. The ticket says that it's "off whenever the page opens".
- **Giving up a drag loses the bridges.** At a first visit, leave the bridge, drag the chisel a little, and press Escape. The chisel goes back exactly, but the bridge is gone, so the next blow drops the daisy. The report does warn of that.
- **On a phone, the report can hide every warning of thin necks.** At 390 × 844, at a first visit, pick Words, type "ANA", and turn the switch on. The report shows what will drop and the others' pictures. The necks, the bridges and "The words run off the packet" have to be scrolled to inside it, while Cut stays in view.
