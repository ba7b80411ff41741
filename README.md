# Cut Paper Fiesta Banners

A page for making papel picado, the lacy tissue banners of a Mexican fiesta. It's written in Stet, whose pages are experimental, and has been tried only in Chromium.

1. **Fold** the sheet in one of six ways. You can refold between cuts.
2. **Aim** one of six chisels: drag it, and turn and size it by its knobs.
3. **Look.** Paper that would drop is striped, thin necks are ringed, and green bridges show where to leave paper uncut. Tap a bridge to leave it.
4. **Cut** by tapping the chisel, or with the button or Enter.

Up to twelve banners flutter on the string, and are saved in the browser. **Print** gives full-size patterns (240 × 180 mm) or an SVG, **Fiesta** hangs them over a town square, and **Help** lists the keys.

    stet run --watch    # serves it at http://127.0.0.1:8080, and needs Node 22.15 or later
    stet prove
    stet test           # the page's tests need Chromium

## The rules

The sheet is a grid of half-millimeter cells, and its top row is the hanging edge. Cells are connected if they share a side. The proofs are about that grid.

**Paper falls exactly when it has no connection left to the hanging edge, and the preview shows this first.**
- Proved: after any cut, a cell stays if and only if a trail of paper leads to it from the hanging edge. The preview marks every cell that will go, as punched out or as dropping, and marks none that will stay.
- Only tested: that the page draws that preview, counts and measures its pieces, and keeps and saves just the paper that it showed would stay.

**Every cut goes through all the layers beneath it.**
- Proved: a cell of paper is punched out if and only if the fold lands it under the blade.
- Only tested: where a fold lands each cell, which is compared, for every cell and fold, with a model that moves piles of paper. So are the blades' shapes.

**A suggested bridge always reattaches the part it was offered for.**
- Checked on every call: the cut is tried with each bridge before that's offered. It's proved that all the paper that an offer names would drop without the bridge and hangs with it, and that leaving more bridges never drops any.
- Only tested: that a bridge is found for each piece, and that it's well placed.

Thin necks, outlines, patterns, saving, undo and the controls are only tested.

## Choices where the brief is silent

- A bridge is a gap left in the cut that's being lined up, so it's in every layer, and goes if the chisel or the fold changes, or another banner comes to the bench. Only Undo puts paper back.
- Up to four bridges are offered at once, when the chisel is at rest. A piece under 8 mm² is reported, but isn't offered one. Nor is a thin neck, since nothing has dropped there.
- A thin neck is a place where a straight tear under the limit (2 to 5 mm) would join two holes, reach a free edge, or drop 20 mm² or more. Widths are measured to the nearest half millimeter.
- The hanging edge can be cut like any other paper. With all of it gone, the whole sheet drops.
- Tabs share one string. A change in one clears the others' Undo.

## The code

In site/src, rules/ has the paper's logic, with no page in it. Start at sheet.stet and bridge.stet, which have the main claims. draw/ paints the canvases, and views/ has the markup. studio.stet keeps the banners, aim.stet the cut that's being lined up, and hand.stet the pointer.

The page uses Stet's look, icons, dialog, menus, toasts, tooltips, shortcuts, sortable and undo. It leaves out zoomable and gestures, since on the bench a drag moves the chisel and the wheel turns it, and they have no turning. It leaves out tabs and panes, since the bench and its preview have to be seen together, and each fits itself to the window.
