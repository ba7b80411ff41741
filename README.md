# Cut Paper Fiesta Banners

A page for making papel picado, the lacy tissue banners of a Mexican fiesta. It's written in Stet, whose pages are experimental, and has been tried only in Chromium.

1. **Fold** the sheet in one of six ways. You can refold between cuts.
2. **Aim** one of six chisels, or your own words: drag it, and turn and size it by its knobs.
3. **Look.** Paper that would drop is striped, this cut's thin necks are ringed and older ones dotted, and green bridges show where to leave paper uncut. Tap a bridge to leave it.
4. **Cut** by tapping the chisel, or with the button or Enter.

Up to twelve banners flutter on the string, and are saved in the browser. **Print** gives full-size patterns (240 × 180 mm) or an SVG, **Fiesta** hangs them over a town square, and **Help** lists the keys.

    stet run --watch    # serves it at http://127.0.0.1:8080, and needs Node 22.15 or later
    stet prove
    stet test           # the page's tests need Chromium

## Words

Pick **Words**, beside the chisels, and type up to three lines of 16 characters: A to Z, Á É Í Ó Ú Ü Ñ, digits, spaces, and ¡ ! ¿ ? & - . ♥. Small letters become capitals, a phone's red heart ❤️ counts as one ♥, and an accent that's typed separately joins its letter. Empty lines, and spaces at a line's ends, don't count. Anything else gets a message, and can't be cut or spelled out.

- **Aim the block like a chisel.** Its size is a capital's height, from 12 to 90 mm, and its lines are centered on each other.
- **Holes** cuts the letters out. **Paper** cuts a window around each line, and leaves the letters standing in it.
- **Ties** are narrow strips of uncut paper that hold the middle of an O, or a standing letter, dot or accent. They come with the words, and Take back leaves them. They're checked for necks like any other paper.
- **Words are one cut,** under the same rules as any other. Over an old hole, a fold or an edge, a tie may hold nothing, and what would drop is striped and offered bridges. The report warns if the words run off the packet, or if the sheet is folded, which mirrors some copies. **Unfold** sets the fold to Flat. Neither warning stops the cut.
- **Spell it along the string** adds a Lace frame for each character, after the chosen banner, and chooses the first. A space or a line break gets an empty frame, and no new banner has a neighbor's color. If they wouldn't all fit, none is added. One Undo takes them all down.

## Cutting every banner

While the switch **Cut every banner** is on, a tap, Enter or the Cut button makes the cut in every banner on the string, and the button says so. Each is folded as the bench is and gets the same chisel or words, and the blade skips your bridges in each.

- **The cut can be made if any banner has paper under the blade,** even if the chosen one has none. If none has, nothing is cut, and Undo gets no step.
- **A blow is one step** to undo or redo. It changes no banner's color or place, nor which is chosen.
- **The preview covers every banner.** The same cut can be harmless in one and drop half of another, so the report shows what the others would lose, and their new thin necks, before the cut.
- **The bench says so too.** A line under it, in place of the hint, says that the blow cuts every banner and how much would drop from the others. It stays on the screen while any of the bench does.
- **No paper drops from the others unseen.** A blow that would drop some cuts only if the warning for that very cut has been on the screen for half a second. Otherwise nothing is cut, the warning is brought into view, and a notice says to look and cut again. The notice goes once a cut is made, or after five seconds. A blow that drops nothing from the others is made at once.
- **The switch is off whenever the page opens,** and each tab has its own. It stays as it is when another banner, fold or chisel is chosen. Flipping it keeps the aim and the bridges, and it has no effect on coloring, spelling or the bin.

## What the owner has decided

- **A damaged banner is lost alone.** Every banner whose paper and color can be read hangs as it was, in its order, and damaged paper isn't guessed at. The chosen one stays chosen, and if it's lost or can't be told, the first is. If nothing can be read, the page starts as on a first visit. A notice says what was lost, until it's dismissed. The damaged text stays in the browser, and moves to `garland.unread` at the next save.
- **The bin asks first,** in a dialog that shows the banner. Only that banner can come down, whatever another tab does meanwhile, and Undo brings it back.
- **The browser asks before unsaved work is left,** from when a change to the banners couldn't be saved until a save succeeds.
- **An offer doesn't say beforehand that its bridge would be thin.** The warning comes once it's left, before the cut. This cut's necks are painted blue and get a blue and white ring, drawn over the older ones, which get just a small white dot at their narrowest.
- **Only a deliberate blow cuts.** A double click or a held Enter is one blow. A touch during which two fingers were on the screen never cuts or leaves a bridge. A double click or tap that closes a dialog or a menu does just what a single one does.
- **Bridges are offered for the chosen banner alone,** and can't be combined for two. **A blow doesn't wait for the others' necks.**
- **A reload leaves the bench as it was:** the fold, the chisel, the words and their style, and the limit for necks, as last left in any tab, with no bridges. An open tab keeps its own. If they can't be read, the first visit's are used, with no notice.

Saving has three accepted limits:
- A browser that's killed can lose a minute of saves.
- Two tabs that save within milliseconds of each other can lose one change.
- If one tab couldn't save and another has saved since, the later save that succeeds wins. So the first keeps its unsaved string, and its next good save replaces the other's work. Only the bin refuses to make that save.

## The rules

The sheet is a grid of half-millimeter cells, and its top row is the hanging edge. Cells are connected if they share a side. The proofs are about that grid, and cover only the code in site/src/rules. It's only tested that the page gives that code the right sheet and cut, and shows its answers.

**Paper falls exactly when it has no connection left to the hanging edge, and the preview shows this first.**
- Proved: after any cut, a cell stays if and only if a trail of paper leads to it from the hanging edge, which is the whole top row. The preview marks every cell that will go, as punched out or as dropping, and marks none that will stay.
- Proved: each of the pieces that the report counts is one whole, connected piece of what drops. Every cell that drops is counted once, and the largest piece comes first.
- Proved: with Cut every banner on, the preview that's worked out for each of the other banners marks exactly the paper that it will lose.
- Only tested: drawing the preview and the other banners' pictures, turning cells into mm², and that Cut makes the cut that was previewed.

**No paper drops from a banner that's off the bench until that has been shown.**
- Proved: if a cut would drop paper from such a banner, the check allows it just when it's told that the warning for that very cut and string has been in sight for half a second. It allows every other cut at once.
- Checked by the compiler: the function that saves a blow through the string takes only a cut that this check has allowed.
- Only tested: what the check is told, which is when the blow was struck, and since when the warning has been on the screen and uncovered. So are the warning's words and figures, bringing it into view, and the notice. The tests use screens from 320 × 568 to 1440 × 900, and phones are only emulated.

**A pinch, or closing a dialog or a menu, never cuts.** This is only tested.
- Two fingers land and lift in every order, with one on the chisel, a bridge, Cut or an offer, and the other on or off the bench.
- Help and a menu are closed by a double click and a double tap, over the bench, the string, buttons, the switch and a slider. Fiesta, the bin and a notice are closed over the bench.

**Once the preview has been seen, a single tap, click or Enter makes that cut.** It's proved that the check above lets it through unchanged. That each of the three strikes, and that a double click or a held Enter strikes just once, is only tested.

**Every cut goes through all the layers beneath it.**
- Proved: a cell of paper is punched out if and only if it's one of the layers at a place under the blade. Each cell lies at just one place on the folded packet. The layers at a place are its mirror images, which the proof lists separately from the code that folds.
- Only tested: that those are the layers that folding by hand makes, and that the bench's creases match them, both for every cell and fold. So are the blades' shapes.

**A suggested bridge always reattaches the part it was offered for.**
- Checked on every call: the cut is tried with each bridge before that's offered. It's proved that an offer passes this check only if it saves the whole of a piece of 8 mm² or more. The paper that it's said to save is exactly what would drop without it and hangs with it.
- Proved: a bridge never saves just a part of a piece, and leaving more bridges never drops what it saves.
- All this is about the chosen banner. With Cut every banner on, the same bridge may hold nothing in the others.
- Only tested: that a bridge is found for each piece, that it's well placed, and when the page keeps or clears the bridges.

**A banner keeps its paper.**
- Proved: the sheet that's kept after a cut comes back from its banner the same, cell for cell. Coloring, or cutting with the switch off, changes only the chosen banner. Adding or taking down one leaves the rest as they were, and choosing or moving one changes none. A moved banner goes to the place that was asked for, and the rest keep their order.
- Checked on loading: a saved string counts as damaged unless each banner covers the whole grid and has its own id, and one of them is chosen.
- Only tested: the trip through JSON and the browser's storage, Undo, sharing between tabs, and asking before leaving.

**One blow cuts every banner, and changes nothing else.**
- Proved: each banner keeps just the paper that the same cut would leave in it alone. The colors, the order and the choice stay as they were. A banner with no paper under the blade doesn't change at all.
- Proved: the check that allows a blow finds paper under the blade if and only if some banner has paper there.
- Only tested: the switch, the button's label, and that a blow is one step of Undo and Redo.

**A saved banner that can be read comes back, whatever is wrong with the others.**
- Proved: the banners that were read from a damaged save all hang, up to twelve, in order and with the same paper and color, and no others do. The chosen one stays chosen if it's among them, and otherwise the first is.
- Only tested: reading each banner from the text, the notice and its count, and keeping the damaged text. If the text isn't valid JSON, as when it stops partway, no banner is read.

**The bin takes down only the banner that was shown.**
- Proved: taking a banner down removes the one with its id, paper and color, unless it's the last, and no other. If there's no such banner, nothing changes.
- Only tested: that the dialog shows that banner and waits for a yes, and what happens between tabs.

**Words never lose a part of themselves.**
- Proved: on a flat, uncut sheet, words that keep half a millimeter inside its edges drop nothing, whatever their text, style, size, place and turn. All the paper that's meant to stay in and around the letters still hangs. That's because any part that would come loose, such as a speck at the tip of a V's notch, is joined on by a hair of paper, half a millimeter wide. If no part would, no hair is left.
- Only tested: that it's the ties that hold each letter, and the hairs hold only specks. So are the letters' shapes, size, spacing and place on the grid, and that upright words of 20 mm or more make no neck at the 2 mm limit. The tests try every character alone, and random words. That the letters are easy to read was judged from pictures.
- Proved: words have at most three lines, of 1 to 16 characters, and text that gets a message gives no words. It's only tested that the words are what was typed, and which characters are taken, such as the red heart. So are the messages and the report's two warnings.

**Spelling adds every character in order, or nothing, and changes no banner that was there.**
- Proved: if the characters fit among the twelve, each gets a banner, in order and right after the chosen one, and the first is chosen. None has a neighbor's color, and the older banners are the same and in the same order. If they don't fit, nothing changes.
- Only tested: turning the lines into that list of characters, the message, and Undo. So is what each banner shows: every character, in both styles, is tested to be whole and clear of the lace, and a few for their size and baseline.

**Thin necks are warned of.** This is only tested, mostly against a slow model that tries every short tear.
- On every design and on random cuts, two holes get a neck just when the model says so, and with the same narrowest width.
- On small random sheets, each tear that would do harm is found at one end at least, and no harmless one is. How the tears are grouped into necks, and so the count, is tested only on chosen shapes and for symmetry.
- A bridge in open paper isn't a thin neck, at any of the limits. One on a narrow stem is, down to the smallest piece that's offered a bridge.
- On fringes and other fine patterns, the work stays within a limit that's in proportion to the outline's length.

Outlines, patterns, the marks, the controls and saving the bench are only tested.

## Choices where the brief is silent

- A bridge is a gap left in the cut that's being lined up, so it's in every layer, and goes if the chisel or the fold changes, or another banner comes to the bench. Only Undo puts paper back.
- Up to four bridges are offered at once, when the chisel is at rest. A piece under 8 mm² is reported, but isn't offered one. Nor is a thin neck, since nothing has dropped there.
- A bridge is 2 mm wider than the limit for necks, but it can still be thin where an older hole or another stretch of the cut narrows it, which is common in lace. It's offered anyway, since it does hold its piece. Once it's left, it's checked for necks like any other paper, before the cut.
- A thin neck is a place where a straight tear under the limit (2 to 5 mm) would join two holes, reach a free edge, or drop 8 mm² or more, which is the least that's offered a bridge. Widths are measured to the nearest half millimeter.
- A double click or tap does what a single one does, on the bench, Cut and the bin. So a tap that aims the chisel or leaves a bridge can't be followed by one that cuts, in the same place, for half a second.
- For half a second after a click that closes a dialog, a menu or a notice, a press on the page does nothing if it's within 20 pixels, or 48 for a finger or a pen.
- A second finger doesn't stop a drag. But if the first had only just brought the chisel to bare paper, the chisel goes back, with its bridges.
- Letting go of the chisel doesn't cut if a shortcut or the wheel was used while it was held.
- The hanging edge can be cut like any other paper. With all of it gone, the whole sheet drops.
- Tabs share one string, and which banner is on the bench. A change to either clears the other tabs' Undo. A tab that has slept through one drops its own next change, catches up, and says so.
- If another tab cuts, colors or takes down the banner that the bin is asking about, a yes takes nothing down, and the page says so. If it only chooses or moves one, the banner that's shown comes down.
- A save that isn't valid JSON, such as one whose text stops partway, can't be read as a whole. Damage to just the ids or the choice loses no banner, and gets no notice. Readable banners past the twelfth count as lost.
- A tab that's open when the save is damaged keeps its own string, with no notice, if that has every banner that can still be read. Its next save mends the damage.
- Choosing a banner, aiming or typing words isn't unsaved work, so none of them makes the browser ask.
- Words share the chisel's place, but keep their own size and turn, which start at 30 mm and upright. Their place is the middle of the dashed box around them, which takes in accents and windows. A drag anywhere in that box moves them, and a tap there cuts. Changing the text or the style clears the bridges.
- In Paper, a letter stands on ties at its foot, since ties above it too made it harder to read. Accents, hyphens and the upper parts of ¡ ! ¿ ? hang from the window's top.
- To keep a drag quick, necks are checked only once it ends if there are over 16 characters, counting each layer's copy. What would drop from the chosen banner is shown throughout.
- Either heart, U+2665 or U+2764, may be followed by U+FE0F or U+FE0E, which say how to draw it. Other emoji are refused, and named, even if they begin with a heart. A tab or a no-break space is refused, and named. A reload brings back the text as it was typed, even if it can't be cut.
- Spelled letters are 54 mm tall. The string repeats as it's shown, so for colors the first banner counts as the last one's neighbor. A double click spells once.
- With Cut every banner on, the bench and the open sheet still show the chosen banner. The report totals what would drop from the others, and their new necks, with a small picture of each banner that's harmed. Pressing one chooses it. Their older necks aren't listed.
- To keep aiming smooth, the others are checked when a drag ends, or a fifth of a second after the last step of a slider, the wheel, a key or typing. Their necks follow, a banner to a frame.
- A blow that comes before the others are checked, such as Enter during a drag, has them checked at once.
- The others' warning is on the screen while all of it can be read, under the bench or in the report. Its half second starts again if the cut or the string changes, or if it's scrolled away, covered or in a hidden tab. So a page that's zoomed in too far for it to fit has to be zoomed out before such a blow.
- A bridge that's left is skipped in every banner, but may hold nothing in another, and the report then shows what that one still drops. Choosing another banner clears the bridges, with the switch on too.

## Known limits

- A double click on the string across the top chooses the wrong banner.
- A bridge that covers the whole cut gets "There's no paper under the blade", and no Take back.
- With the breeze off, Fiesta doesn't follow another tab.
- In Fiesta, a notice's × lies over its text.
- The browser's Back can bring the page up with Cut every banner still on.
- Escape from a drag puts the chisel back without its bridges.
- On a phone, necks and offers can be out of sight until the report is scrolled.

## The code

In site/src, rules/ has the paper's logic, with no page in it. Start at sheet.stet and bridge.stet, which have the main claims. tearing.tests has the slow model of necks, and salvage.stet reads a damaged save. Words go from words.stet, which reads the text, through font.stet, spacing.stet and block.stet to stencil.stet, which makes the blade, and spelling.stet hangs them along the string. draw/ paints the canvases, and views/ has the markup. studio.stet keeps the banners, aim.stet the cut that's being lined up, others.stet what it would do to the other banners (from rules/forecast.stet), and hand.stet the pointer. warning.stet times the others' warning, for rules/outlook.stet to judge a blow by, and presses.stet drops the presses that nobody meant.

The page uses Stet's look, icons, dialog, menus, toasts, tooltips, shortcuts, sortable and undo. It leaves out zoomable and gestures, since on the bench a drag moves the chisel and the wheel turns it, and they have no turning. It leaves out tabs and panes, since the bench and its preview have to be seen together, and each fits itself to the window.
