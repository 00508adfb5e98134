# Reviews

Each review is of the commit that it names. README.md's Limits has what still holds today.

## 2027-01-09, at d476067

Three bugs were found, all in the seconds while a pie is being woven. None was found in the weave, the cuts or the sharing of templates.

### What was tried

All of it was on the built site in Chromium, apart from the search in question 6.

- The ticket's six cases, and each pattern at four settings of Longest piece.
- About 750 generated designs of up to three lines, over all the widths and dishes. Their templates were read back against the plan: each number once over and once under, alternation, top strands, lengths, counts, rows and overlaps. On some, flips were followed through a change of size and a reload.
- 60 lines with 860 crossings, printed to PDF on A4 and Letter. No page was shrunk, and a 61st line was refused.
- Retraced lines, tiny rings, odd and damaged links, two tabs, full storage, a save that was cut short, and using the page while it weaves.

### Bugs, worst first

Each starts from this pie, with 10 mm strips in a 23 cm dish. Choose Swirl, set 12 copies, and draw a level line from 3.5 cm left of the center to 3.5 cm right of it, which is (-300, 0) to (300, 0) in a link's units. It has 12 strips and 120 crossings, is cut to 7 mm, and takes about three seconds to weave.

1. **Copy link can give a link to a bare pie, so the baker loses their design.**
   - Input: reload, and press Copy link two seconds later, while "Weaving…" shows. Let the pie appear. Then choose Star, reload, and open the link.
   - Right: the link has the saved pie, or the page doesn't offer one yet. README.md says that Copy link puts all of the design in a link, and is the way to keep more than one pie.
   - Seen: "A link to this pie has been copied", but the link has no lines, and opens as 0 strips. Star has replaced the saved pie, so it's gone for good. Likewise, a link that's copied while a new dish size is being woven has the old size.
2. **Templates shows and prints the old pie while a change is being woven, with no warning.**
   - Input: move Dish size to 20 cm, open Templates, and press Print a second later.
   - Right: templates for the 20 cm dish that the baker set, or some sign that they aren't ready.
   - Seen: Print goes ahead with "Strips 7 mm wide, for a 23 cm dish", and that screen has no "Weaving…". Two seconds later it has 6 mm strips for 20 cm. Just after a reload, it says "There's nothing to cut yet. Draw a line on the pie", though the pie is saved.
3. **A slider loses its setting if weaving ends while it's held.**
   - Input: set Strip width to 12 mm. At once drag Dish size to 28 cm, hold it there until "Weaving…" goes, and let go.
   - Right: a 28 cm dish, as the same drag gives when nothing is being woven.
   - Seen: the figure goes back to "23 cm" while the thumb is still at 28. On release the thumb goes back too. The dish stays at 23 cm, and there's no notice.

### For the owner to decide

1. **Should Longest piece count as changing a pie from a link?** Open a friend's link, and set 20 cm in order to print it. That replaces the baker's own pie, in their other tab too, where Undo is disabled. The only warning goes ten seconds after the link opens. Undo in the link's tab brings it back, but doesn't outlast a reload.
2. **Should a line be joined at the nearest ring?** The claim allows any ring that it ends in. With 12 copies and 4 mm strips on a bare pie, draw through (0, -80), (0, -700) and (300, -620) to (40, -69), the very center of the next copy's ring. That's just inside its own ring too, and gives 12 loops in place of one knot. So does a near miss that's 5.5 mm from the copy's start and 9.5 mm from its own.
3. **Should the page say when it loses work in these ways?** A save that's cut short opens as Rosette. A line that's still being woven is gone after a reload. A link's flip that isn't on any crossing is dropped. None has a notice.
4. **Should an old notice still promise Undo?** Turn a flip over by adding a line, and change the width within ten seconds. It still says "Undo brings it back", but that now takes two.
5. **Should each arrow key on a slider start its own search?** With 36 lines through the center of a 30 cm dish, six presses from 10 to 16 mm took 46 seconds, where one search takes 8.
6. **Is a misplaced flip acceptable?** README.md says that a flip may be left on the wrong one of two strips' crossings, and that needn't call for a notice. A search of 500 generated changes of width, in a test, found no clear case.
7. **May a larger dish give narrower strips?** The rule covers only the width slider. The bugs' line, on a bare pie at 16 mm, gets 14 mm in a 25 cm dish, and 13 mm in a 26 cm one.
8. **Are covered names acceptable on a dense plan?** README.md names this limit. With 60 lines of 4 mm in a 30 cm dish, cut at 10 cm, numbers cover so much of some pieces' names that they can't be read, even at true size.

## 2027-01-09, at a977489

This looked where the review above didn't, and found three more bugs. The code hasn't changed since that one, so its bugs and questions still stand.

### What was tried

All of it was on the built site in Chromium. Touch was emulated.

- About 1,200 generated strokes, drawn with the mouse, with up to six copies. None was refused or lost a strip, and each count of crossings agreed with a separate count from the drawn strips.
- About 1,250 additions and changes of size on pies with flips, checked against their notices, and 260 reloads. The counts of dropped flips and of rings were always right, and every reload gave the same pie. No flip was clearly misplaced.
- Tight scribbles of up to 450 crossings. The slowest took 29 seconds, and the longest freeze at a reload was 1.4 seconds.
- Each pattern at five widths in three dishes, for refusals and for symmetry.
- Phones, shortcuts with the focus in various places, Back, seven notices at once, blocked storage, and a worker or Wasm file that won't load.
- Printed pages, looked at as PDFs, in dark mode too.
- Changing or undoing while a link is opening, or while a line is on its way to being refused.

### Bugs, worst first

"The dense pie" is the one that the bugs above start from: Swirl, and a level line from (-300, 0) to (300, 0) with 12 copies.

1. **A change to the baker's own pie, while a link is opening, replaces it with the link's pie.**
   - Input: make a link to the dense pie. Choose Star, and close the tab. Open the link in a new tab, which shows Star for about three seconds. In that time draw a line, or go to Templates, which has no "Weaving…", and set Longest piece to 20 cm. Let it finish, close the tab, and open the page again.
   - Right: Star is still the saved pie, with or without the change. README.md says that a pie from a link "only replaces the baker's own if they change it". The baker changed Star, before the link's pie or its warning had appeared.
   - Seen: the change is made to the link's pie, which is saved over Star. The page then says "This pie is from a link. If you change it, it will replace your own", as if it hadn't yet. Undo is offered, but nothing says that it's needed, and once the tab is closed Star is gone for good. Dish size does the same.
2. **Undo, pressed to take back a line that's then refused, takes away the line before it.**
   - Input: make the dense pie. Still with 12 copies, draw a ring of radius 2 cm round the center. A second later, while the ring and "Weaving…" show, press Undo once.
   - Right: the dense pie, with 12 strips and 120 crossings. The ring was the last thing that the baker did, and README.md says that after a refusal "the pie stays as it was". If the new line does have room, the same press takes back just that line.
   - Seen: eight seconds later the page says "There's no room to weave that line in", and has plain Swirl, with 6 strips and 24 crossings. The level line has gone from the saved pie too, with no word of that, so a reload loses it.
3. **A slider whose touch is canceled goes on showing a size that the pie doesn't have.**
   - Input: on a phone, drag Strip width from 10 to 7 mm, and have the touch canceled, as when the system interrupts it. Nothing is being woven.
   - Right: either 7 mm strips, or the slider back at 10 mm.
   - Seen: the thumb and its figure stay at "7 mm", but the pie and the saved design are still 10 mm.

### For the owner to decide

1. **Should Undo stop at 100 steps without saying so?** Each arrow key on a slider is a step. Choose a pattern over your own pie, and run Longest piece from 30 to 60, to 10 and back to 30 with the keys. Undo can then no longer reach your own pie. README.md names only a reload and another tab as limits.
2. **Should a save in another tab take away a pie from a link?** Have a friend's templates open, and flip a crossing of your own pie in another tab. The first tab changes to your own templates, with no notice. Undo is disabled, and the link is no longer in the address bar.
3. **Should scrolling on a phone be able to change a size?** A swipe down that begins on the track of Dish size changed it from 23 to 29 cm. On a pie from a link, that replaces the baker's own.
