# Reviews

The five bugs below have been fixed. On the sixteen questions, the owner chose to leave the page as it
is, and README.md gives each limit.

## 9 January 2027, at 090693a

I read the rules and the views, and drove the built page in Chromium. Each case below starts from a
fresh example at 10:00 on 1 March 2027, unless it says otherwise.

These were right:

- The tiles, the "Can wait" badges, the day's plan, deferring in one go and the handover's critical
  failures, against a separate brute-force model on 150 random logbooks.
- Double clicks, a second tab changing things under the batch dialog, Undo after Back, a press just
  after 08:00, both of Chile's clock changes, a deferral until 9999 and estimates such as "1.5".
- Full storage, saved data and copies that were cut short, restoring a copy and undoing that, and the
  ticket's 200 lamps through "Load a list", on a phone's screen and after a reload.

### Bugs, worst first

**1. Ditto marks in pasted cells drop a defect, and the handover gives a false all clear.** Mark D-111,
D-112 and D-113 done. Paste these cells into "Load a list", with a tab for each `→`:

    ticket→equipment→defect→reported→notes
    D-120→Control room heater→No heat→2027-03-01→Since the storm
    D-121→Engineering laptop→Charger is dead→2027-03-01→"
    D-122→Main shutter motor→Burnt out→2027-03-01→"

- Right: all three load, or the list is held up, since it's "loaded whole or not at all". With "same"
  for each `"`, D-122 loads, and the handover opens with "Keep the dome closed".
- Seen: the dialog lists D-120 and D-121, and offers "Load 2 defects". Its only warning is that "notes"
  is ignored. D-122 appears nowhere. "Close the dome" has "1 backup", and the handover says "Every vital
  function has the backups that the crew requires."
- Ditto marks in the defect column lose the row too. Other quotes in pasted cells, as in
  `3" valve leaks`, get the whole list refused.

**2. Typing a part's exact name and Enter chooses another part, so an unsafe deferral is accepted.**
Report a defect in new equipment called "UPS". Add a function that requires 1 backup and has one need.
Type `UPS` and Enter for its main way, and `Grid feed` and Enter for its backup. Save it, and open the
new defect.

- Right: the way has UPS, which is listed under just that name. The function has no backup, so the
  deferral is refused.
- Seen: Enter takes the first suggestion, "Dome UPS", and the function is saved with it. Only the
  highlight and the chip show this. The tile says "1 backup", the answer is "Yes, it can wait until
  8 Mar. No vital function depends on UPS.", and the deferral is saved.
- A cover's "It relies on" does the same: `Oil pump 1` became "Oil pump 10", which was listed before
  it. Tab keeps the exact name there, and the report form keeps it with either key.

**3. An ordinary tracker's list is refused, for a reason that isn't true.** Paste:

    ticket,equipment,title,description
    D-130,Ion pump,Noisy,Rattles when cold

- Right: it loads and names the column that it ignores, or it says which two headings clash. The crew
  can't mend the list from a message that's false of it.
- Seen: "That can't be read as a table: two columns have the same name, on line 1." No two do, and
  neither is named. So too with `id` and `ticket`, `date` and `reported`, or `Falla` and `Descripción`.

### For the owner to decide

I saw each of these, and each could hurt a crew, though it may be meant.

1. **A second fault under an open ticket is dropped.** Load `N/A,Ion pump,Noisy`, and later a list with
   `N/A,Ion pump,Controller burnt out`. That row is "Already loaded" and its words aren't kept, so one
   repair would clear the pump. Within one list, one ticket with different words holds it up. Should
   it across lists?
2. **The plan counts today's repairs as done, even when they can't be.** Accept the plan, and wait until
   16:40. It says that they overrun by 5 h 10 min, but names no function that would stay short. The
   tiles still show three. Should it name them?
3. **Past 15 defects, the plan can miss the one repair that matters.** In a new logbook, the dome closes
   by a way with three broken parts of 3 h each, or by a winch of 4 h. A second function has 12 ways,
   each broken and of 10 h. With 7 h left, the page says "No repair was found that would help", and
   that it may fall short. With one 10 h estimate cleared, it proposes the winch. Should repairs that
   can't fit the day count toward the 15?
4. **A measure stands in for its part in every function.** Report Summit network, and record only the
   measure "Walk to the weather mast and read it", relying on "Night assistant". "Park the telescope"
   gets its backup back too, and "Call for help" gains one.
5. **Two names for one person make a backup.** Report Main shutter motor. Give it and D-111 the measure
   "Crank by hand", one relying on "Juan" and one on "Night assistant". The dome has "1 backup" with
   all three of its drives broken.
6. **A copy's warning leaves out "Fixing today".** Take a copy, accept the plan and restore the copy.
   The three repairs go back to the queue, and the question names none of them. Undo brings them back.
7. **A comma splits a new name.** `Hoist 2,5 t` in a way is saved as two parts, "Hoist 2" and "5 t",
   with no question. Neither is the name that a defect would be reported under.
8. **A killed browser loses a report.** One made 2 s before the kill was gone on reopening, unremarked.
9. **A long queue makes typing lag.** With 20 functions that share a refused defect's part, a 38-letter
   measure took 2 s with 40 more defects open, and 17 s with 200. With 1,000 open and 3,000 repaired,
   a key took 6 s and "Defer these" 14 s, after which its count wasn't on the screen.

## 9 January 2027, second review, at caea166

The code is as it was for the review above, so its findings stand and aren't repeated. I drove the
built page in Chromium with mouse, key and touch events. Each case starts from a fresh example at
10:00 on 1 March 2027, unless it says otherwise.

These were right:

- The answer to a week's deferral, "Only until", "It could wait once" and the chart of nights, against
  a separate brute-force model on 80 random logbooks with measures that run out.
- Half-typed and impossible dates, a name left unfinished as a way is removed or a form is sent,
  accents typed in the note, dragging priorities, and sorting and searching the tables.
- Lists with semicolons, `#` tickets, blank columns and line breaks, a copy with a byte-order mark,
  the downloaded handover, and printing it from dark mode.
- Undo back through eight kinds of step, a frozen tab, and blocked storage.
- 20 functions, 1,000 parts, 80 open defects and 3,000 repaired: no screen took much over 1 s, and
  loading 200 more took 2 s.

### Bugs, worst first

**1. Restoring a copy from another computer loses a defect, and the warning doesn't say so.** On
computer A, start a logbook called Tololo, keeping the functions. Download a copy and restore it on B.
On the same day, and with no tickets, report "Main shutter motor: Gearbox is cracked" on A and "Main
shutter motor: Label is peeling" on B. The page calls both LOCAL-1. Restore B's new copy on A.

- Right: the warning says that the copy lacks A's defect, since it "names what it would set back". If
  B has reported nothing, it does say "The copy lacks some or all of the record of LOCAL-1."
- Seen: it says only "This replaces Tololo and its logbook, which has 1 defect." The cracked gearbox
  is then nowhere. Mark the label done, and the handover says "Every vital function has the backups
  that the crew requires."
- If B's report was "Control room heater: Rattles", it says "It would change the equipment, measure or
  plan of LOCAL-1", as if that were a correction. The motor counts as sound at once.
- README.md says that titles aren't compared. But these are two defects, the page chose the ticket
  that they share, and it offers a copy as the way to take a logbook to another computer.

**2. A cover can be saved on other equipment than it was written for, and the handover gives a false
all clear.** Mark D-111, D-112 and D-113 done. In a second tab, report "Control room heater: No heat".
In the first, cover it with "Use the portable heater", relying on `Heater` and Tab. Press "Cover it",
and leave the question "Add “Heater” as a new name?" open. In the second tab, undo the report, and
report "Main shutter motor: Burnt out". "Close the dome" now has no backup. Press "Add it" in the first.

- Right: nothing is covered, and the page says that the defect has changed, as it does for a batch or
  a plan. Nobody wrote or saw a cover for the motor.
- Seen: "LOCAL-1 is covered until 8 Mar." The handover has "LOCAL-1 Main shutter motor: Use the
  portable heater". It drops "Keep the dome closed", names no critical failure and gives the all clear.
- The same happens if the second tab corrects the report's equipment to Main shutter motor.

### For the owner to decide

I saw each of these, and each could hurt a crew, though it may be meant.

1. **A typed estimate is dropped by the decision above it.** Change D-111's "Work left" to 6 h. Without
   saving that, choose "Fix today" and "Add to today's repairs". The field still showed 6, but the plan
   goes by 2 h: "finishing at 15:30. It leaves nothing short." With 6 h saved, the camera stays short.
   Should a decision save the estimate, or ask?
2. **A report under part of a listed name counts against nothing.** In a new logbook with the example's
   functions, report "Main shutter: Burnt out". The form's small print says to check the spelling, and
   then the answer is "Yes, it can wait until 8 Mar". A function or a cover asks first about such a
   name. Should a report?
3. **Shortening a cover undermines another deferral, unremarked.** Cover D-113 for 30 days, and then
   extend D-102 for 30 days, which that allows. Cover D-113 again for 1 day. The answer is that every
   function keeps its backups, with no word of D-102, which is "At risk" next morning and deferred
   until 31 Mar. Should the answer name it?
4. **The handover lists a measure that doesn't count as if it did.** Report a second defect in Roof rain
   sensor. D-108's measure is listed as before, though rain is now watched by "only Weather mast +
   Summit network". A measure whose helper is out says "It doesn't count tonight". Should this one?
5. **A note written just before 08:00 vanishes at 08:00,** from the field and the handover, since it
   belonged to the night that was ending. Should an early crew be warned, or offered it back?
6. **Tomorrow is accepted as a report's date at any hour,** from the form or a list, and can't be
   corrected. One defect read "Repaired on 1 Mar · reported 2 Mar". A list's `0027-02-01` passes too.
7. **Two folders of one host share a logbook.** With the site in /a/ and /b/, as for two telescopes,
   the logbook started in one is the one that the other opens. README.md says only that it "works in
   any folder". Should they be apart?
