# Reviews

## 2027-01-08, at f1d2eab

Two bugs, both in Chromium on the built page. No time, count or chokepoint was worked out wrongly.

### Bugs

**1. With Arabic or Hebrew room names, the report shows routes backward.**

- *Input.* Three rooms: ساحة (Yard), بوابة (Gate) and برج (Tower). Yard–Gate is a corridor of 3 s,
  and a ladder from Gate up to Tower takes 6 s up and 2 s down. The attackers start in Yard and the
  defenders in Tower. The objectives are Tower and then Gate. Click the attackers' round trip to
  Tower. The lines below are what's on the screen from left to right, with the names translated.
- *Right answer.* Yard → Gate → Tower, 9 s, and Tower → Gate → Yard, 5 s, since each time is that of
  the route that's shown for it (TICKET.md). Between the objectives, A Tower → B Gate takes 2 s, and
  B Gate → A Tower takes 6 s.
- *What it did.* Each arrow points at the room that the team came from. The trip is shown as
  "Tower → Gate → Yard, 9 s" and "Yard → Gate → Tower, 5 s", so the climb gets the descent's time.
  The times between objectives are shown as "A Gate B → Tower, 2 s" and "B Tower A → Gate, 6 s", with
  the letters beside the wrong names too. With Hebrew names, and a drop from Gate to Tower in place
  of the ladder, the way out is shown climbing the drop. The page's text is in the right order, so
  this shows only in a picture, or in the words' positions.

**2. A link that's opened first thing after a browser crash loses its map.**

- *Input.* Edit a saved map, and kill the browser 1 or 20 seconds later. Start it again with the same
  profile, straight at a link to a map called "Link" that isn't saved yet.
- *Right answer.* The tab shows Link, and the menu has it beside the saved maps. Nobody deleted it,
  and README.md says that a map goes only after a yes.
- *What it did.* In four tries of four, the tab ended on the earlier map, and said "“Link” was deleted
  in another tab", though there was no other tab. Link wasn't in the menu or in storage, and its code
  was gone from the address. In a fifth, where a map had been added just before the crash, the tab
  showed that map in Link's place, with no message at all. The work from before the crash was kept
  each time. With the kill 70 seconds after the edit, all was well.

### For the owner to decide

- **Should a full storage warn again?** The first save that fails shows a notice. Once that's
  dismissed, later edits fail with no sign, and a reload loses them. A tab whose save has failed also
  goes on failing after another tab deletes a map to make room. It takes about 120 of the largest
  maps to fill the storage.
- **Should a misspelled field count as damage?** It's ignored, which matters since the page asks people
  to repair files by hand. A file with `"kimd":"drop"` opens with a plain corridor, and the team
  walks up it. A stored map with `"sightlimes"` opens with no sightlines. Neither gets a notice.
- **Should a tie in the way out go to the shorter round trip?** Join the start to the objective by a
  corridor of 6 s, and by a ladder of 6 s up and 2 s down. The trip takes 12 s if the corridor comes
  first in the map, and 8 s if the ladder does. The ticket allows both, but two halves of a map that
  mirror each other could get different times.
- **Should a ladder remember its top while it's a plain corridor?** Make a ladder from South up to
  Ramp into a corridor and then a drop, and it falls from South to Ramp. README.md allows that.
- README.md's question about round trips that go down a drop is still open. The page does as it says.

### What I tried

- 500 random maps of up to 11 rooms, opened by link, with ties, drops, ladders, closed and parallel
  corridors, sightlines, and shared or missing starts. I read back the arrivals, first contact, first
  sight, head starts, approaches, times between objectives, chokepoints, cover and 958 round trips.
  All agreed with a model of my own.
- The largest map (about 0.3 s an edit, and up to 0.6 s with 90 of them saved), 300 parallel
  corridors, and 120 rooms in a line with long names, at a width of 390 px. Touch, and sorting Rooms.
- Odd times and names. Typing and then clicking, dragging, reloading, closing or pressing Escape.
  Delete during a drag, Undo while joining rooms, and 205 edits followed by Undo to its end.
- Files that were cut short, empty, opened twice, or had a byte-order mark, markup or a repeated id.
  Damaged storage, full storage with two tabs, and Back to a tab that had missed an edit.
- Two tabs that save different maps at once. One edit was lost when they were 1 or 2 ms apart, as
  README.md warns, and none from 4 ms up.
