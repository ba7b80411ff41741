# Cut Paper Fiesta Banners

This page is for making papel picado, the lacy tissue banners of a Mexican fiesta. You fold a sheet, aim a chisel or your own words at it, and cut through every layer. Before each cut, the page shows which paper would drop and which would be left too thin, and it suggests where to leave a bridge. Your banners flutter on a string, are saved in the browser, and can be printed as patterns.

The page is written in Stet, whose pages are experimental. It has been tried only in Chromium, and phones have only been emulated.

## Make your first banner

Start the page from this folder. It needs Node 22.15 or later.

    stet run --watch

1. Open http://127.0.0.1:8080.
2. Press **New banner**, and then **Blank sheet**. A purple sheet comes to the bench. At a first visit it's folded as a Rosette, and a Crescent is already aimed at it.
3. Look at the open sheet. Its middle is striped, and the report says "1 piece will drop (71.7 cm²)."
4. Press **Leave bridge**. The report now says "Nothing will drop."
5. Press **Cut**. The sheet now has a ring of crescents, and the bridges hold its middle.
6. Press **Print**, and then **This banner's pattern**. The pattern is at full size, which is 240 × 180 mm.

For your next cut, choose among the six folds and the six chisels. You can refold between cuts. Drag the chisel, and turn and size it by its knobs. Then tap it, or press Cut or Enter. **Print** also gives the whole string's patterns or an SVG, **Fiesta** hangs your banners over a town square, and **Help** lists the keys.

## What is proved, and what is only tested

The proofs cover only the code in site/src/rules, and are about the grid of cells that a sheet is kept as. It's only tested that the page gives that code the right sheet and cut, and shows its answers. Outlines, patterns, the marks, the controls and saving the bench are only tested too. These commands check it all, and the tests need Chromium and Python 3.

    stet prove
    stet test --scripts

**Paper falls exactly when it has no connection left to the hanging edge, and the preview shows this first.** This is proved, for the chosen banner and for the others. The preview marks every cell that will go, and none that will stay. It's also proved that the report's pieces are whole and connected, count each cell once, and come largest first. Drawing the preview, turning cells into mm², and that Cut makes the cut that was previewed are only tested.

**Every cut goes through all the layers beneath it, and no other paper.** This is proved, and so is that each cell lies at just one place on the packet. The proof lists the layers separately from the code that folds. It's only tested, for every cell and fold, that folding by hand makes those layers and that the bench's creases match them. The blades' shapes are only tested too.

**A suggested bridge always reattaches the part it was offered for, in the chosen banner.** This is checked on every call, by trying each bridge before it's offered. It's proved that one passes only if it saves the whole of a piece of 8 mm² or more, and that it saves exactly the paper that it's said to. It's also proved that a bridge never saves just a part of a piece, and that more bridges never drop what it saves. Finding a bridge for each piece, placing it well, and when the page clears the bridges are only tested.

**Thin necks are warned of.** This is only tested, mostly against a slow model that tries every short tear, on every design and on random cuts. How tears are grouped into necks, and so their count, is tested only on chosen shapes and for symmetry. Other tests show that a bridge is a neck on a narrow stem but never in open paper, and that on fine patterns the work stays in proportion to the outline's length.

**One blow cuts every banner, and changes nothing else.** It's proved that each banner keeps just the paper that the same cut would leave in it alone, that one which the blade misses doesn't change at all, and that the colors, order and choice stay. So is the check that some banner has paper under the blade. The switch, the button's label and Undo are only tested.

**No paper drops from a banner that's off the bench until that has been shown.** It's proved that the check allows such a cut just when it's told that the warning for that very cut and string has been in sight for half a second. It allows every other cut at once, and changes none. A type lets only a cut that it has allowed go through the string. The times that it's told, the warning itself, bringing that into view, and the notice are only tested, on screens from 320 × 568 to 1440 × 900.

**Only a deliberate blow cuts.** All the rules under Presses are only tested.

**Words never lose a part of themselves.** It's proved that on a flat, uncut sheet, any words that keep half a millimeter inside its edges drop nothing. That's because a part that would come loose, such as a speck at the tip of a V's notch, is joined on by a hair of paper, half a millimeter wide. If no part would, no hair is left. It's only tested that the ties hold each letter and the hairs hold only specks, for every character alone and for random words. So are the letters' shapes, size, spacing and place, and that upright words of 20 mm or more make no neck at the 2 mm limit. That they're easy to read was judged from pictures.

**Words have at most three lines of 1 to 16 characters, and text that gets a message gives no words.** This is proved. That the words are what was typed, which characters are taken, the messages and the report's warnings are only tested.

**Spelling adds every character in order, or nothing, and changes no banner that was there.** This is proved, along with where the new banners hang, which is chosen, and that none has a neighbor's color. Turning the lines into characters, the message, Undo, and that each character is whole and clear of the lace are only tested.

**A banner keeps its paper.** It's proved that a cut sheet comes back from its banner the same, cell for cell. Coloring, or cutting with the switch off, is proved to change only the chosen banner, and adding, choosing or moving one to change no other. A moved banner goes where it was asked to, and the rest keep their order. JSON, the browser's storage, Undo, sharing between tabs, and asking before leaving are only tested.

**The bin takes down only the banner that was shown.** It's proved that it removes the one with that id, paper and color, unless that's the last, and otherwise changes nothing. The dialog, and what happens between tabs, are only tested.

**A saved banner that can be read comes back, whatever is wrong with the others.** It's proved that the banners that were read all hang as they were, in order and up to twelve, that no others do, and which is chosen. Reading them from the text, the notice, and keeping the damaged text are only tested.

## The rules

### Paper and the preview

- The sheet is a grid of half-millimeter cells, which are connected if they share a side. Its whole top row is the hanging edge, which can be cut like any other paper. With all of that gone, the whole sheet drops.
- Paper that would drop is striped, even during a drag. Only Undo puts paper back.

### Bridges

- A bridge is a gap left in the cut that's being lined up, so it's in every layer. Offers are green, and a tap on one leaves it.
- Up to four are offered at once, while the chisel isn't being dragged. A piece under 8 mm² is reported, but isn't offered one. Nor is a thin neck, since nothing has dropped there.
- A bridge is 2 mm wider than the limit for necks, but an older hole or another stretch of the cut can narrow it, which is common in lace. It's offered anyway, since it does hold its piece, and the offer doesn't say that it would be thin. Once it's left, it's checked for necks like any other paper, before the cut.
- The bridges are cleared if the chisel, the fold, or the words' text or style changes, or if another banner comes to the bench.

### Thin necks

- A thin neck is a place where a straight tear under the limit would join two holes, reach a free edge, or drop 8 mm² or more. The limit is from 2 to 5 mm, and widths are measured to the nearest half millimeter.
- This cut's necks are painted blue, and get a blue and white ring. They're drawn over the older ones, which get just a small white dot at their narrowest.
- For words of over 16 characters, counting each layer's copy, necks are checked only once a drag ends.

### Presses

- Once the preview has been seen, a single tap, click or Enter makes that cut.
- A double click or tap does what a single one does on the bench, Cut, Spell and the bin, and a held Enter is one blow. So a tap that aims the chisel or leaves a bridge can't be followed by one that cuts, in the same place, for half a second.
- For half a second after a click that closes a dialog, a menu or a notice, a press on the page does nothing if it's within 20 pixels, or 48 for a finger or a pen.
- A touch during which two fingers were on the screen never cuts or leaves a bridge. A second finger doesn't stop a drag. But if the first had only just brought the chisel to bare paper, the chisel goes back, with its bridges.
- Letting go of the chisel doesn't cut if a shortcut or the wheel was used while it was held.
- Only the mouse's main button aims or cuts, and the wheel doesn't turn the chisel while Ctrl is held.

### Words

- **Words**, beside the chisels, takes up to three lines of 16 characters. They can be A to Z, Á É Í Ó Ú Ü Ñ, digits, spaces, and ¡ ! ¿ ? & - . ♥. Small letters become capitals, and an accent that's typed separately joins its letter. Empty lines, and spaces at a line's ends, don't count.
- The suit ♥ (U+2665) and a phone's red heart ❤️ (U+2764) each count as one ♥. Either may be followed by U+FE0F or U+FE0E, which say how to draw it.
- Any other text gets a message, and can't be cut or spelled. A refused character is named, even if it's a tab, a no-break space, or an emoji that begins with a heart.
- Words share the chisel's place, but keep their own size and turn, which start at 30 mm and upright. Their size is a capital's height, from 12 to 90 mm, and their lines are centered on each other.
- Their place is the middle of the dashed box around them, which takes in accents and windows. A drag anywhere in that box moves them, and a tap there cuts.
- **Holes** cuts the letters out. **Paper** cuts a window around each line, and leaves the letters standing in it.
- Ties are narrow strips of uncut paper that hold the middle of an O, or a standing letter, dot or accent. They come with the words, Take back leaves them, and they're checked for necks like any other paper. In Paper, a letter stands on ties at its foot, since ties above it too made it harder to read. Accents, hyphens and the upper parts of ¡ ! ¿ ? hang from the window's top.
- Words are one cut, under the same rules as any other. Over an old hole, a fold or an edge, a tie may hold nothing, and what would drop is striped and offered bridges.
- The report warns if the words run off the packet, or if the sheet is folded, which mirrors some copies. Neither warning stops the cut. **Unfold** sets the fold to Flat.
- **Spell it along the string** adds a Lace frame for each character, after the chosen banner, and chooses the first. Its letters are 54 mm tall, and a space or a line break gets an empty frame. No new banner has a neighbor's color, and the first banner counts as the last one's neighbor, since the string repeats as it's shown. If they wouldn't all fit, none is added. One Undo takes them all down.

### Cutting every banner

- While the switch **Cut every banner** is on, a blow cuts every banner on the string, and the button says so. Each is folded as the bench is, and gets the same chisel or words. The blow is one step to undo or redo, and changes no banner's color or place, nor which is chosen.
- The switch is off whenever the page opens, and each tab has its own. It stays as it is when another banner, fold or chisel is chosen. Flipping it keeps the aim and the bridges, and it has no effect on coloring, spelling or the bin.
- The cut can be made if any banner has paper under the blade, even if the chosen one has none. If none has, nothing is cut, and Undo gets no step.
- The bench and the open sheet still show the chosen banner. The report totals what would drop from the others, and their new necks, but not their older ones. It has a small picture of each banner that would be harmed, and pressing one chooses it.
- A line under the bench takes the hint's place. It says that the blow cuts every banner and how much would drop from the others, and it stays on the screen while any of the bench does.
- Bridges are offered for the chosen banner alone, and can't be combined for two, since choosing another clears them. The blade skips your bridges in every banner. They may hold nothing in another, and the report then shows what that one still drops.
- The others are checked when a drag ends, or a fifth of a second after the last step of a slider, the wheel, a key or typing. A blow that comes sooner has them checked at once. Their necks follow, a banner to a frame, and a blow doesn't wait for those.
- A blow that would drop paper from the others cuts only if the warning for that very cut has been on the screen for half a second. Otherwise nothing is cut, the warning is brought into view, and a notice says to look and cut again. The notice goes once a cut is made, or after five seconds. Any other blow is made at once.
- The warning is on the screen while all of it can be read, under the bench or in the report. Its half second starts again if the cut or the string changes, or if it's scrolled away, covered or in a hidden tab. So a page that's zoomed in too far for it to fit has to be zoomed out before such a blow.

### The string and the bin

- The string holds from one to twelve banners, and Undo goes back 200 steps.
- The bin asks first, in a dialog that shows the banner. Only that banner can come down, and Undo brings it back.
- If another tab cuts, colors or takes down that banner meanwhile, a yes takes nothing down, and the page says so. If the other tab only chooses or moves one, the banner that's shown comes down.

### Saving and tabs

- Tabs share one string, and which banner is on the bench. A change to either clears the other tabs' Undo. A tab that has slept through a change drops its own next one, catches up, and says so.
- A reload brings back the fold, the chisel, the words and their style, and the limit for necks, as they were last left in any tab, with no bridges. The words are as they were typed, even if they can't be cut. An open tab keeps its own settings. If the saved ones can't be read, the first visit's are used, with no notice.
- The browser asks before unsaved work is left, from when a change to the banners couldn't be saved until a save succeeds. Choosing a banner, aiming and typing words aren't such work.

### A damaged save

- A saved string counts as damaged unless each banner covers the whole grid and has its own id, and one of them is chosen. That's checked as it's loaded.
- A damaged banner is lost alone, and its paper isn't guessed at. Every banner whose paper and color can be read hangs as it was, in its order, though any past the twelfth count as lost. The chosen one stays chosen, and if it's lost or can't be told, the first is.
- If nothing can be read, the page starts as on a first visit. That's so for any text that isn't valid JSON, such as one that stops partway.
- A notice says what was lost, until it's dismissed. Damage to just the ids or the choice loses no banner, and gets no notice.
- The damaged text stays in the browser, and moves to `garland.unread` at the next save.
- A tab that's open when the save is damaged keeps its own string, with no notice, if that has every banner that can still be read. Its next save mends the damage.

## Known limits

The owner has accepted three limits of saving.

- A browser that's killed can lose a minute of saves.
- Two tabs that save within milliseconds of each other can lose one change.
- If one tab couldn't save and another has saved since, the later save that succeeds wins. So the first keeps its unsaved string, and its next good save replaces the other's work. Only the bin refuses to make that save.

Reviews found these, and they're still open.

- A double click on the string across the top chooses the wrong banner.
- A bridge that covers the whole cut gets "There's no paper under the blade", and no Take back.
- With the breeze off, Fiesta doesn't follow another tab.
- In Fiesta, a notice's × lies over its text.
- The browser's Back can bring the page up with Cut every banner still on.
- Escape from a drag puts the chisel back without its bridges.
- On a phone, necks and offers can be out of sight until the report is scrolled.

## Where things are in the code

The code is in site/src, and app.stet lays out the page.

**rules/ has the paper's logic, with no page in it.** Start at sheet.stet and bridge.stet, which have the main claims. tool.stet has what's aimed, which is a chisel or words, and setup.stet has the bench as it's saved. Words go from words.stet, which reads the text, through font.stet, spacing.stet and block.stet to stencil.stet, which makes the blade, and spelling.stet hangs them along the string. garland.stet is the string, and salvage.stet reads a damaged one. forecast.stet works out a cut in the other banners, and planned_blow.stet decides whether it may be made.

**The files beside app.stet keep the page's state.** A cut passes through them in this order.

1. hand.stet and grip.stet follow the pointer, and keys.stet the keys.
2. aim.stet keeps the fold, the tool and the limit for necks, and motion.stet says whether the aim is still changing. bridges.stet keeps the bridges that have been left.
3. preview.stet works out what the cut would do to the banner on the bench.
4. others.stet has the switch and does the same for the other banners, and warning.stet times their warning.
5. blow.stet makes the cut or holds it back, and falling.stet lets the scraps fall.
6. studio.stet has the banners' commands and Undo, and saving.stet deals with storage, other tabs and damage.

double_press.stet judges every double press, and says why its four cases differ. presses.stet drops the presses that nobody meant, before any control hears them.

**views/ has the markup, and draw/ paints the canvases.** The bench and the open sheet are both sized and repainted by views/easel.stet.

**Each file's tests are beside it,** so those of Cut every banner are in blow.tests, others.tests and warning.tests. The page's tests share their steps, screens and waits in steps.tests, and sample data is in rules/samples.tests. rules/tearing.tests has the slow model of necks. At the project's top, test/built_page.py tries the middle button, Ctrl with the wheel, and Undo's limit on the built page.

The page uses Stet's look, icons, dialog, menus, toasts, tooltips, shortcuts, sortable and undo. It leaves out zoomable and gestures, since on the bench a drag moves the chisel and the wheel turns it, and they have no turning. It leaves out tabs and panes, since the bench and its preview have to be seen together, and each fits itself to the window.
