# Reviews

The four bugs below have since been fixed, and the owner has answered the questions. README.md has the
rules as they now stand.

## 2027-01-08, at f1d2eab

Two bugs, both in Chromium on the built page. No time, count or chokepoint was worked out wrongly.

### Bugs

**1. With Arabic or Hebrew room names, the report shows routes backward.**

- *Input.* Three rooms: ساحة (Yard), بوابة (Gate) and برج (Tower). Yard–Gate is a corridor of 3 s,
  and a ladder from Gate up to Tower takes 6 s up and 2 s down. The attackers start in Yard and the
  defenders in Tower. The objectives are Tower and then Gate. Click the attackers' round trip to
  Tower. The lines below are what's on the screen from left to right, with the names translated.
- *Right answer.* Yard → Gate → Tower, 9 s, and Tower → Gate → Yard, 5 s, since each time is that of
  the route that's shown for it (TICKET.md). Between the objectives, A Tower → B Gate takes 2 s, and
  B Gate → A Tower takes 6 s.
- *What it did.* Each arrow points at the room that the team came from. The trip is shown as
  "Tower → Gate → Yard, 9 s" and "Yard → Gate → Tower, 5 s", so the climb gets the descent's time.
  The times between objectives are shown as "A Gate B → Tower, 2 s" and "B Tower A → Gate, 6 s", with
  the letters beside the wrong names too. With Hebrew names, and a drop from Gate to Tower in place
  of the ladder, the way out is shown climbing the drop. The page's text is in the right order, so
  this shows only in a picture, or in the words' positions.

**2. A link that's opened first thing after a browser crash loses its map.**

- *Input.* Edit a saved map, and kill the browser 1 or 20 seconds later. Start it again with the same
  profile, straight at a link to a map called "Link" that isn't saved yet.
- *Right answer.* The tab shows Link, and the menu has it beside the saved maps. Nobody deleted it,
  and README.md says that a map goes only after a yes.
- *What it did.* In four tries of four, the tab ended on the earlier map, and said "“Link” was deleted
  in another tab", though there was no other tab. Link wasn't in the menu or in storage, and its code
  was gone from the address. In a fifth, where a map had been added just before the crash, the tab
  showed that map in Link's place, with no message at all. The work from before the crash was kept
  each time. With the kill 70 seconds after the edit, all was well.

### For the owner to decide

- **Should a full storage warn again?** The first save that fails shows a notice. Once that's
  dismissed, later edits fail with no sign, and a reload loses them. A tab whose save has failed also
  goes on failing after another tab deletes a map to make room. It takes about 120 of the largest
  maps to fill the storage.
- **Should a misspelled field count as damage?** It's ignored, which matters since the page asks people
  to repair files by hand. A file with `"kimd":"drop"` opens with a plain corridor, and the team
  walks up it. A stored map with `"sightlimes"` opens with no sightlines. Neither gets a notice.
- **Should a tie in the way out go to the shorter round trip?** Join the start to the objective by a
  corridor of 6 s, and by a ladder of 6 s up and 2 s down. The trip takes 12 s if the corridor comes
  first in the map, and 8 s if the ladder does. The ticket allows both, but two halves of a map that
  mirror each other could get different times.
- **Should a ladder remember its top while it's a plain corridor?** Make a ladder from South up to
  Ramp into a corridor and then a drop, and it falls from South to Ramp. README.md allows that.
- README.md's question about round trips that go down a drop is still open. The page does as it says.

### What I tried

- 500 random maps of up to 11 rooms, opened by link, with ties, drops, ladders, closed and parallel
  corridors, sightlines, and shared or missing starts. I read back the arrivals, first contact, first
  sight, head starts, approaches, times between objectives, chokepoints, cover and 958 round trips.
  All agreed with a model of my own.
- The largest map (about 0.3 s an edit, and up to 0.6 s with 90 of them saved), 300 parallel
  corridors, and 120 rooms in a line with long names, at a width of 390 px. Touch, and sorting Rooms.
- Odd times and names. Typing and then clicking, dragging, reloading, closing or pressing Escape.
  Delete during a drag, Undo while joining rooms, and 205 edits followed by Undo to its end.
- Files that were cut short, empty, opened twice, or had a byte-order mark, markup or a repeated id.
  Damaged storage, full storage with two tabs, and Back to a tab that had missed an edit.
- Two tabs that save different maps at once. One edit was lost when they were 1 or 2 ms apart, as
  README.md warns, and none from 4 ms up.

## 2027-01-08, at 3ed703e

A second look at the same code, where the review above didn't go. Two more bugs, both in Chromium on
the built page. The two above are still open.

### Bugs

**1. A link that loads while another tab saves loses its map, or undoes the other tab's edit.**

- *Input.* A page has links to two maps, North and South, which aren't saved yet. Ctrl-click one, and
  the other a second later. The site's script isn't cached, and takes 2 seconds to arrive, as on a
  slow connection. With no delay, open both links at the same moment, as from a folder of bookmarks.
- *Right answer.* One tab shows North and the other South, and the menu has both. README.md says that
  each tab has its own open map, and that bringing one in "changes only the Maps menu of the others".
- *What it did.* Both tabs showed the same map, with no message, in 8 tries of 8 with the slow script
  and 6 of 6 with no delay. The other map wasn't in storage, and its code was gone from the address,
  so a reload didn't bring it back. Someone who is comparing two versions sees one of them twice.
  Of four links that were opened at once, two were lost in each of three tries.
- *With an edit.* In Depot, open a link in a background tab, and press + on South–Ramp while that
  loads. The time went to 4.5 s, and then back to 4 s by itself, with Undo disabled and no message.
  That happened to presses up to about 0.1 s after the tab opened. With ten of the largest maps
  saved, presses from 0.15 to 0.25 s lost the link's map instead, and its tab said that it "was
  deleted in another tab". README.md warns only of two saves "within a few milliseconds".

**2. A link can open a saved map whose round trip differs from the link's own.**

- *Input.* Join Yard to Roof by a corridor of 6 s, and then by a ladder of 6 s up and 2 s down. The
  attackers start in Yard, and Roof is the objective. Their round trip is 12 s. Copy the link. Delete
  the corridor, draw it again from Yard to Roof, and give it 6 s. The trip is now 8 s, by the ladder.
  Copy that link too. In another browser profile, open the first link and then the second.
- *Right answer.* 8 s, as the sender sees, and as the second link gives in a fresh profile. Either
  side of the tie is allowed, but one link should give one report. README.md lets a saved map stand
  in for a link's only if it's "just the same".
- *What it did.* It stayed on the first link's map, and gave 12 s, with no message. This needs a tie,
  so it's rare. It goes with the question about ties, above.

### For the owner to decide

- **Should a corridor bend round a room that's in its way?** Put Yard, Mid and Base in a row, with
  Yard–Mid 3 s, Mid–Base 9 s and then Yard–Base 20 s, and start the teams at the two ends. The long
  corridor lies over the other two, and hides their colors. Its meeting, at 10 s, is marked in the
  middle of Mid, where nobody meets, and a click between Yard and Mid selects it. The report is right.
- **Should Ctrl+Z work after a time is entered?** Type a time and press Enter. The focus stays in the
  field, and Ctrl+Z there does nothing. The Undo button works.
- **Should a phone that's held sideways get the phone's layout?** At 932 by 360 px it gets the wide
  one, and the board is about 105 px high.

### What I tried

- 960 random moves by mouse and keyboard, on 12 maps. At 48 points, the drawing, all five tabs and
  every traced route were the same as in a fresh browser that opened the saved map. Traps, unreached
  rooms and the rooms' colors partway along the timeline agreed with a model of my own. Undo to the
  start and Redo to the end brought back each map exactly.
- A crash with no link afterward. No work was lost. But a new tab showed an earlier map than the one
  last opened, or said that a map deleted before the crash "was deleted in another tab". Try those
  along with the earlier review's bug 2.
- Storage that's blocked. A tab whose save had failed, which then didn't overwrite another's work.
- Downloads of maps with odd names, dropped back on the board together with a bad file. Ids that are
  negative, or near 2^31, 2^53 and 2^63. A duplicate whose name is over the limit.
- Japanese input in a name, Ctrl+Z on a Russian keyboard, and changing a kind by the arrow keys.
  Typing a time during Play, or just before + or Undo. A pinch, and dragging a room off the board.
- Play on the largest map (about 40 frames a second), its Rooms tab scrolled to the end, and a menu
  of 31 maps on a phone.
