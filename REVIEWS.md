# Reviews

## 9 January 2027, at 090693a

I read the rules and the views, and drove the built page in Chromium. Each case below starts from a
fresh example at 10:00 on 1 March 2027, unless it says otherwise.

These were right:

- The tiles, the "Can wait" badges, the day's plan, deferring in one go and the handover's critical
  failures, against a separate brute-force model on 150 random logbooks.
- Double clicks, a second tab changing things under the batch dialog, Undo after Back, a press just
  after 08:00, both of Chile's clock changes, a deferral until 9999 and estimates such as "1.5".
- Full storage, saved data and copies that were cut short, restoring a copy and undoing that, and the
  ticket's 200 lamps through "Load a list", on a phone's screen and after a reload.

### Bugs, worst first

**1. Ditto marks in pasted cells drop a defect, and the handover gives a false all clear.** Mark D-111,
D-112 and D-113 done. Paste these cells into "Load a list", with a tab for each `→`:

    ticket→equipment→defect→reported→notes
    D-120→Control room heater→No heat→2027-03-01→Since the storm
    D-121→Engineering laptop→Charger is dead→2027-03-01→"
    D-122→Main shutter motor→Burnt out→2027-03-01→"

- Right: all three load, or the list is held up, since it's "loaded whole or not at all". With "same"
  for each `"`, D-122 loads, and the handover opens with "Keep the dome closed".
- Seen: the dialog lists D-120 and D-121, and offers "Load 2 defects". Its only warning is that "notes"
  is ignored. D-122 appears nowhere. "Close the dome" has "1 backup", and the handover says "Every vital
  function has the backups that the crew requires."
- Ditto marks in the defect column lose the row too. Other quotes in pasted cells, as in
  `3" valve leaks`, get the whole list refused.

**2. Typing a part's exact name and Enter chooses another part, so an unsafe deferral is accepted.**
Report a defect in new equipment called "UPS". Add a function that requires 1 backup and has one need.
Type `UPS` and Enter for its main way, and `Grid feed` and Enter for its backup. Save it, and open the
new defect.

- Right: the way has UPS, which is listed under just that name. The function has no backup, so the
  deferral is refused.
- Seen: Enter takes the first suggestion, "Dome UPS", and the function is saved with it. Only the
  highlight and the chip show this. The tile says "1 backup", the answer is "Yes, it can wait until
  8 Mar. No vital function depends on UPS.", and the deferral is saved.
- A cover's "It relies on" does the same: `Oil pump 1` became "Oil pump 10", which was listed before
  it. Tab keeps the exact name there, and the report form keeps it with either key.

**3. An ordinary tracker's list is refused, for a reason that isn't true.** Paste:

    ticket,equipment,title,description
    D-130,Ion pump,Noisy,Rattles when cold

- Right: it loads and names the column that it ignores, or it says which two headings clash. The crew
  can't mend the list from a message that's false of it.
- Seen: "That can't be read as a table: two columns have the same name, on line 1." No two do, and
  neither is named. So too with `id` and `ticket`, `date` and `reported`, or `Falla` and `Descripción`.

### For the owner to decide

I saw each of these, and each could hurt a crew, though it may be meant.

1. **A second fault under an open ticket is dropped.** Load `N/A,Ion pump,Noisy`, and later a list with
   `N/A,Ion pump,Controller burnt out`. That row is "Already loaded" and its words aren't kept, so one
   repair would clear the pump. Within one list, one ticket with different words holds it up. Should
   it across lists?
2. **The plan counts today's repairs as done, even when they can't be.** Accept the plan, and wait until
   16:40. It says that they overrun by 5 h 10 min, but names no function that would stay short. The
   tiles still show three. Should it name them?
3. **Past 15 defects, the plan can miss the one repair that matters.** In a new logbook, the dome closes
   by a way with three broken parts of 3 h each, or by a winch of 4 h. A second function has 12 ways,
   each broken and of 10 h. With 7 h left, the page says "No repair was found that would help", and
   that it may fall short. With one 10 h estimate cleared, it proposes the winch. Should repairs that
   can't fit the day count toward the 15?
4. **A measure stands in for its part in every function.** Report Summit network, and record only the
   measure "Walk to the weather mast and read it", relying on "Night assistant". "Park the telescope"
   gets its backup back too, and "Call for help" gains one.
5. **Two names for one person make a backup.** Report Main shutter motor. Give it and D-111 the measure
   "Crank by hand", one relying on "Juan" and one on "Night assistant". The dome has "1 backup" with
   all three of its drives broken.
6. **A copy's warning leaves out "Fixing today".** Take a copy, accept the plan and restore the copy.
   The three repairs go back to the queue, and the question names none of them. Undo brings them back.
7. **A comma splits a new name.** `Hoist 2,5 t` in a way is saved as two parts, "Hoist 2" and "5 t",
   with no question. Neither is the name that a defect would be reported under.
8. **A killed browser loses a report.** One made 2 s before the kill was gone on reopening, unremarked.
9. **A long queue makes typing lag.** With 20 functions that share a refused defect's part, a 38-letter
   measure took 2 s with 40 more defects open, and 17 s with 200. With 1,000 open and 3,000 repaired,
   a key took 6 s and "Defer these" 14 s, after which its count wasn't on the screen.
