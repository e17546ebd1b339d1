# Can This Repair Wait

A queue of observatory defects to fix or defer. It shows when deferrals that are harmless apart
combine to leave a vital function with no backup. It plans the day's repairs, and it writes the night
operator's handover.

It's a web page with no server, written in Stet, whose pages are experimental. Everything is kept in
the browser. It opens on an invented observatory, where **Skip to tomorrow** shows deferrals expiring.

    stet run --watch    # serves it at http://127.0.0.1:8080
    stet release        # writes the site to site/dist, which works in any folder of a static host

## Using it

1. **Functions.** Describe each vital function, and how many backups it requires. A function takes
   all of its *needs*, such as power. Any one *way* meets a need, whether it's the main one, a backup
   or a spare. A way takes all of its equipment. Press a part to see what its failure would do.
   Put the functions in order of priority, and give each a restriction for when it's short.
2. **Queue.** Report defects, or load them from CSV or pasted cells. Each comes up to be fixed today,
   deferred, or covered by a temporary measure. The page says whether it can wait, which defects it
   combines with, and which single failures would then be critical. Give each its work left, and
   **Today's plan** proposes what to repair in the hours that remain. **Defer all that can wait** puts
   off the small stuff with one date and one reason.
3. **Logbook.** See the next two weeks, and every defect with its dates and extensions.
4. **Handover.** Add a note, and copy, print or download it.

**Observatory** starts a logbook of your own, and saves or restores a copy.

## The rules

The owner has settled these points that the brief left open:

- **Undecided defects count against a deferral,** since a broken backup isn't working, whatever has
  been decided about it. The page shows the count with only the deferred ones too.
- **A defect can't wait while a function that depends on it is short for any reason.** Defects that
  the function doesn't depend on can.
- **Both original dates are kept** and shown: when a defect was reported, and when it was first due.
- **A new measure has words, and names at least one thing that it relies on,** equipment or a person.
  Until then nothing can be covered or recorded. A saved measure that names nothing still counts
  until its date, but has to name something to be renewed. There are two limits: a measure stands in
  for its part in every function, and two names for one thing count as two things.
- **A listed ticket that's marked done here holds up the list** until the crew chooses "Reopen" or "It
  is repaired". Neither is preselected, and one choice can be applied to all such rows. Reopening
  returns the defect to the queue with its title, dates and extensions. It happens only as the list
  loads, in the same Undo step, even if no row is new.
- **Before a list loads, every ignored column is named,** and each new defect shows the date that it
  will get. If no date column is recognized and some column is ignored, the list is held up until the
  crew chooses which has the reported dates, or "None, date them today". The chosen column is checked
  like any date column.
- **Where several headings mean one thing,** the first of these that the list has is used, wherever it
  stands. The others are ignored columns, so a list with no date column is held up for them too. A
  heading that appears twice refuses the list, and the message names it. These headings are the same
  whatever their case, accents and spaces, and any other only if it's written alike.
  - ticket, folio, id
  - equipment, equipo, part
  - defect, falla, title, description, descripción
  - reported, fecha, date
- **A ditto mark refuses the list.** That's a quote that opens a cell, with only spaces between it and
  the next separator or the line's end. The message names its line, and asks for the words. So a quoted
  cell can't begin with a separator or a line break. The page can't tell any other stray quote, as in
  `"same`, from a cell of several lines: if a later cell ends in a quote, the rows between become part
  of one row. A row that runs over several lines shows its first and last, and the crew has to check it.
- **A listed name that's typed in full means that part,** in every equipment field, by Enter, Tab or
  leaving the field. Another part is chosen only by a click or the arrow keys. In a way or a cover, Enter
  on a partly typed name takes the first suggestion. A comma or a semicolon there ends a name, unless
  it's being typed as part of a listed one. So `Hoist 2,5 t` becomes two names if it's new or pasted.
- **A cover is saved only on the defect that the crew saw.** If anything about it but its estimate has
  changed since "Cover it" or "Record the measure only" was pressed, nothing is saved, not even a new
  name, and the page says that the defect has changed. Another name for its equipment is such a change.
- **Undo asks first,** naming the step and its ticket, function, equipment or number of defects.
  Declining changes nothing. There's no Redo.
- **Saved data that can't be read is offered as a download,** exactly as it was, in its warning and
  afterwards under Observatory.
- **The page uses the browser's ordinary storage.** A browser that's killed can lose its last minute
  of saves. There's room for about 5 MB, including any unreadable data, and the page says when a save
  fails. If unreadable data is too large to be set aside, nothing is saved until the crew has
  downloaded it and cleared this site's data. A downloaded copy is the safeguard.
- **A refusal names the deferral first.** If other open defects would do as much without this one, it
  then names a set of them that alone leaves the function in that state, with none to spare.
- **An old copy may be restored,** after a warning that names what it would set back.
- **If a copy has another title or other equipment under a ticket,** the warning says that the report
  here would be lost, and gives its ticket, equipment and title. It names up to five, and counts the
  rest. Equipment is compared by name. The page can't tell a correction or a renamed part from another
  defect, as when two computers each make a LOCAL-1, so all of them get this warning.
- **Nothing is replaced if another tab makes a change while the question is open,** and the page says
  so. That goes for a copy, a fresh example and an empty logbook.

### Deferring all that can wait

- **The button is there only while a defect under "To decide" is marked "Can wait".** Its dialog lists
  those defects as they were when it opened, in the queue's order, each ticked. The date starts a week
  ahead.
- **"Defer these" defers the ticked defects** until that date, with that reason, as one Undo step. They
  keep their "Work left" and "Not before". Only defects that were listed and ticked are changed. There's
  one limit: equipment is known here by its number. If another tab undoes a ticked report on new
  equipment, and reports the same words on other new equipment, that defect is deferred in its place.
- **The page says how many were deferred,** and names each ticked defect that wasn't, and why. One Undo
  takes back all that were.
- **A defect that has been decided in another tab meanwhile is left as it is.**
- **If the reason is blank, the date isn't after today or nothing is ticked,** the dialog stays open and
  says so. Cancelling changes nothing.
- **Each deferral is tested for the date that was given.** "Can wait" only speaks for tonight, so a
  defect is refused if, say, another's cover runs out first. The rest are still deferred.
- **The button never ends a temporary measure that's in force,** as a plain deferral would. That defect
  has to be decided by itself, and the dialog says so beside it. A measure that has already run out
  holds nothing up, and is dropped as in any plain deferral.
- **A defect is left if anything but its estimate has changed since it was listed,** as by a
  correction, since it may not be the one that the crew ticked.
- **A message that names skipped defects stays until it's dismissed.** If all were skipped, there's no
  Undo step.
- **The defect that's up stays up, unless it was deferred.** Then the head of the queue comes up.

### The day's plan

- **An open defect can have "Work left",** from 1 minute to 200 hours, and a "Not before" date.
  Setting or clearing them changes no deferral, measure or answer. Marking it done clears both.
  Correcting a defect keeps its estimate, even if it moves to other equipment.
- **"Work left" doesn't count down by itself,** so a crew that's on schedule can be told that it
  overruns. An overrun reminds them to lower the work left on a repair that's under way.
- **Repairs are done one after another,** from the current minute until "Work ends". The plan knows
  nothing of crews that work side by side, or of breaks. "Work ends" is from 08:00 on, and sunset is
  used if it's blank or later than that. An empty logbook starts with it blank. Skipping a day in the
  example doesn't move the sunset.
- **What's under "Fixing today" comes first,** whatever its "Not before". If one of those has no
  estimate, the page asks for it in place of a plan. If they overrun, nothing more is proposed. An
  overrun is today's work less the time left. So after hours, it's all of that work.
- **Then comes the best set of other open defects that fits,** among those with an estimate and no
  "Not before" after today. The order of the functions is their priority. Sets are compared by
  tonight's state with their repairs done, and the first of these that differs decides:
  1. Going down the functions, the first that works with only one of the sets.
  2. Going down again, the first that has more backups, counting none beyond those required.
  3. Less work, then fewer repairs, then having the earliest-logged defect that the other lacks.
- **A function is "worse off" without a repair** if it would stop, or lose a backup that's required.
  Proposed repairs are listed by the first function that they help, and then as they were logged.
- **If over 15 such defects bear on short functions,** the plan may fall short of the best, and says
  so. It still fits, and has nothing to spare. The limit counts the defects that could be proposed, and
  that a function depends on which would still be short once today's repairs are done. Those that are
  too long for the time left count too.
- **A plan repairs nothing.** Accepting it puts the proposed defects under "Fixing today", as one Undo
  step. If it has changed since it was shown, nothing happens, and the page says so. It has changed
  if anything that it shows has, apart from its times of day.
- **The handover opens with the restriction of each function that's short tonight,** or says that it
  has none. It marks the deferrals that are "At risk".
- Undo and copies cover all of these, and data from before them opens as it did.

### Other limits that the owner has accepted

- A second fault that's listed under an open ticket, on the same equipment, shows as "Already loaded"
  and isn't added. Give it a ticket of its own.
- When today's repairs overrun, the plan doesn't name the functions that they'd leave short.
- "Work left" and "Not before" are kept only by "Save the estimate". A decision drops what's typed there.
- A report under part of a listed name, such as "Main shutter", is new equipment that nothing depends
  on. The form says so, but doesn't ask.
- Shortening a cover doesn't name the deferrals that relied on it. They're "At risk" once it runs out.
- The handover lists a measure as usual when a second defect in its part stops it from counting.
- The handover's note is for one night, so one that's written before 08:00 goes at 08:00, unannounced.
- A report's date can be tomorrow, or any day in the past, and can't be corrected.
- Two folders of one host share one logbook.
- A long queue makes typing lag. With 20 functions that share the part, a measure of 38 letters took
  2 s with 40 more defects open, and 17 s with 200. With 1,000 open and 3,000 repaired, a key took 6 s,
  and "Defer these" 14 s, after which its count wasn't on the screen.

### Proved of the rules

These hold for any functions, defects and dates. The claims are in site/src/rules. A function is
*short* if it has stopped, or has fewer backups than it requires. A *cover* is a deferral with a
temporary measure.

#### Backups

- **A function works when each of its needs has a way whose parts all work.** A broken part counts as
  working only if each of its defects has a measure, and nothing that those rely on is broken. Another
  defect or failure never helps.
- **A function depends on** the parts that its ways list, and those that their measures rely on.
  Nothing else can hurt it.
- **A function has N backups if it would still work after any N more failures.** So two ways that
  share a part don't back each other up. The count is exact up to 3, where it stops.
- **Measures that rely on the same thing never back each other up,** so long as they give it the same
  name.
- **The parts named as critical** are exactly those whose failure alone would stop a working function.

#### Decisions

- **A deferral or a cover is accepted exactly when** the defect is open, its date is ahead, its reason
  or measure is filled in, and every function that depends on the part would keep its required backups
  on every night until then. A refusal leaves the logbook as it was. An open defect can always be
  planned for today or marked done.
- **The answer to a cover is never yes while its measure is blank or relies on nothing.** The page asks
  for what's missing in place of a yes.
- **The counts under an answer include all of the other open defects,** as they'd be on the deferral's
  last night. They show a function as short just when the deferral is refused for too few backups.
- **A refusal blames the right defects.** Those that it names would, by themselves, leave the function
  as badly off as all of the open defects do, and it takes every one of them. That's also true of any
  that it says would do as much without this defect.
- **A repair counts only once it's marked done.** No other decision closes a defect, and every open
  defect counts as a fault.
- **A deferral is back in the queue's list from its date on.** No decision changes when a defect was
  reported, rewrites an earlier deferral or lowers its count of extensions. The count goes up by one
  whenever a deferral moves the date later.
- **A deferral ends if its defect is moved to other equipment, or its measure changes.** A measure
  counts only on the nights before its date.
- **The queue's badges are true tonight.** "Can wait" and "Can't wait" say whether a plain deferral
  until tomorrow would be accepted. A deferral is "At risk" just when a function that depends on it
  is short. An open defect in any part that a short function lists carries a warning.

#### The handover

- **The handover has a line for every open defect,** every measure in force and every function. It
  warns of every critical failure, with the functions that it would stop, and of no false one. It gives
  the all clear just when there are functions and each has its backups. The copied text has every
  line. How a part is named, and the rest of each line's words, are only tested.
- **The handover gives a restriction for just the functions that are short tonight,** in their order,
  or says that none is set. It marks a defect "At risk" just when it's deferred and a function that
  depends on it is short. The copied text has both.

#### Today's plan

The plan supposes that everything under "Fixing today" gets done, even when that overruns.

- **Proposed repairs fit the time left,** after those under "Fixing today". Each is of an open defect,
  takes that defect's estimate and isn't waiting for a date. The time left ends at "Work ends" or at
  sunset, whichever is first. Reading the minute and the sunset from the clock is only tested.
- **Every proposed repair is needed.** Each lists exactly the functions that would be worse off without
  it, and there's at least one. The plan lists exactly the functions that would still be short once
  all of its repairs are done. That marking them done has the predicted effect is only tested.
- **No other set that fits is better,** by the three tests under "The day's plan", unless the plan says
  that it may fall short. It says so just when there's time to plan and over 15 defects bear on short
  functions. It may then propose nothing, though a repair would help.
- **Accepting a plan puts exactly the proposed defects under "Fixing today",** which ends any deferral
  that they had. It repairs nothing, and changes no other defect. If the plan has changed since it was
  shown, nothing happens.
- **An estimate changes nothing else about its defect.** Marking it done clears it, and no other
  decision touches it.

#### Deferring in one go

- **Deferring in one go changes only ticked defects.** One is deferred exactly when it's still in the
  queue as it was listed, apart from its estimate, has no measure in force, and is safe until the date.
  Which others are ticked makes no difference. It gets that date and reason, and keeps its estimate.
  Nothing changes if the reason is blank, the date isn't ahead or nothing is ticked.
- **The count of those deferred is the number of defects that changed,** and every other ticked one is
  listed as skipped. What's broken and what's covered stay as they were, from tonight on. Reading the
  ticks from the dialog, the reason given for a skip and the message's words are only tested.

#### Lists, functions and copies

These start from the rows that the page has read, and the parts that a form shows as chosen. Getting
those from pasted or typed text is only tested, apart from the first two points.

- **A list's columns count as ignored just when nothing is to be read from them.**
- **When a listed name is typed in full for a way or a cover, that part is the first suggestion.** What
  each key then chooses is only tested.
- **A list is loaded whole or not at all.** Each row's equipment then has an open defect, unless the
  crew has said that it's repaired. A row whose ticket is already open on that equipment counts as
  loaded, even if its words differ, and those words aren't kept.
- **Loading a list changes no defect that was there,** except a done one that the crew chose to reopen.
  A name becomes new equipment only if they said so. A list is refused if two of its rows have one
  ticket and different words.
- **A function is saved with the needs, ways, parts, required backups and restriction that its editor
  shows.** Unless the saved data is damaged, it overwrites only the version that the editor opened.
  Deleting a function and renaming a part also touch only what was shown.
- **A function, a cover, a report or a correction is refused if a part that it names has been renamed**
  since it was chosen. That each field remembers the part that was chosen is only tested.
- **A copy is restored only if it's consistent,** and any readable one that's consistent passes. That
  means that no id, equipment name or exact ticket is used twice, all the equipment that it refers to
  is listed, each defect's extensions and measure agree with its deferrals, and only the example's
  calendar runs ahead. Reading the file is only tested.
- **The page finds these things that a copy would set back.** That its warning names up to five of each
  kind is only tested, as is finding a deferral that would come back, or another order of functions.
  - A defect whose report date, deferrals or extensions the copy lacks.
  - A report that has another title or other equipment in the copy, and no report that hasn't.
  - A defect that it would close, reopen, move to other equipment or cover differently.
  - A function that it would drop or change, or a part that it would rename.
  - An estimate that it would lose or change, or another time for work to end.

### Proved of every handler on the page

These claims are in site/src/app.stet, and cover any handler that's added later. They rely on Stet's
model of a page, which is experimental.

- **No change loses a defect,** or its report date, its deferrals or its extensions.
- **A new deferral is saved only if every function that depends on its part keeps its backups.** That
  goes by the saved functions, and by the day that the clock gives at that moment, plus any days skipped
  in the example. The day turns over at 08:00.
- **A new deferral has a reason, and a new or renewed measure has words and relies on something.**
- **A defect's measure, equipment and estimate change only by a decision on that defect,** in a step
  that changes no other. Only the decision controls can send one. Only sending the cover form can set
  a measure, and only saving a correction can move a defect to other equipment. The one exception is
  that "Defer these" drops a measure that has already run out.
- **A defect gets a new measure only if it's as the form noted it,** apart from its estimate, and its
  equipment has the same name. That the form notes it as the button is pressed, that the crew is told of
  a change, and that a cover is saved if there's been none, are only tested.
- **A defect is closed only by marking that defect done.**
- **A reopened defect is back in the queue** with its report, dates and extensions. No deferral or
  measure comes back into force.
- **A function is changed or dropped only in a step that saves or deletes one.** Moving one changes
  only their order. Where it lands is only tested.
- **A consistent observatory stays consistent,** so its own copy passes the checks.
- **The logbook is replaced only once the crew has confirmed,** and only by a checked copy, the example
  or an empty one. A step is undone only once they've confirmed, too.

### Where the proofs stop

- They're about calls that return. Saving to the browser and reading back are only tested.
- Undo, a restored copy and a fresh start each replace the whole logbook, so the claims about a change
  don't apply to them. That Undo brings back the state before is only tested, as is that the example
  is consistent. If the browser's own data isn't consistent, the page says so and goes on using it.
- A restored deferral isn't tested again, since the functions may have changed since it was made. If
  it's unsafe tonight, it's marked "At risk". The warning about an old copy doesn't compare the note
  or what's under "Fixing today", and is left out when a real copy replaces the example.
- No claim says what a screen draws, which functions and day it's drawn for, which decision a button
  sends and for which defect, or what a question asks. Page tests read those back.

### Only tested

- A refusal gives each short function's state on the deferral's last night. It says first if the
  function is short with nothing broken, or with this defect alone, and then what makes it worse.
  Where several sets of defects would do, it prefers deferred ones.
- While a measure is unfinished, the counts and the circuit below it are those of a plain deferral, and
  the page says so. The answer above them still tries the measure, to say if it couldn't be enough.
- The order of the proposed repairs, the plan's times, and for a function that stays short, its state
  and the defects that lack an estimate or are waiting. The plan follows the clock within a second,
  or 20 seconds after a computer wakes, and accepting it reads the clock afresh.
- Past the limit of 15, the plan takes one function at a time, and prefers short repairs. With time for
  everything, it does as much as the best.
- The plan's speed is only measured, as JavaScript. For 15 defects that 20 functions all share, it took
  0.4 to 1.2 s, depending on how tangled they were. For one-minute defects, it took 0.2 s with 300
  open, 0.7 s with 1,000 and 1.3 s with 3,000.
- Deferring in one go is one Undo step. Its speed is only measured: 1,003 defects took about 4 s in
  Chromium, under test and with the redrawing.
- The advice gives every single repair that would allow the deferral, and the latest date that would.
- The handover sends the operator to each way that still works, for every need with a part out.
- A covered part is already out, so wherever it's named as the next failure, it's named as its cover.
- A measure that isn't enough can be recorded, and then counts, but its defect stays in the queue.
- A deferral that was safe stays deferred if a function later becomes short.
- The time is Chile's, by the device's clock, so a night is never split. A repair that wasn't finished
  is back in the queue the next morning. The sunset is an estimate, for the Elqui valley.
- Loading a list again adds no open defect twice, unless it had no ticket and has been corrected here.
  A row with no ticket gets one that neither the logbook nor the list uses. Dates are written as
  2027-01-08.
- "It is repaired" and "Reopen" last only while the list's dialog is open, and lapse if the row's
  words change.
- Which heading is used for each thing, and which column has a list's dates. The choice of that column
  lapses if the headings change.
- A ditto mark refuses a list. In a list that's read, each line below the headings is blank, or is in
  one row that's shown.
- Nothing is replaced if another tab has made a change since the question was asked.
- Names match whatever their case, accents and kinds of space. A function or a cover asks before it
  adds new equipment whose name is part of a listed one.
- The dialogs for functions, reports and lists ask before Back or a reload discards what's been typed.
  A half-filled decision isn't kept when another defect or screen is opened, and nor is the dialog for
  deferring all that can wait.
- If saved data has been unreadable more than once, each text has its own download.
- A copy with a field that the page doesn't know is refused.
- A defect can't be deleted. Correct it, or Undo it. Undo forgets its steps when another tab makes a
  change, and leaves the handover's note alone unless it's undoing a replacement.
- The wording of every answer, and the drawings.

The page knows only what the crew describes. It can't see a shared cable that nobody listed, or tell
whether a measure really does a part's job. List a spare only if it can be fitted during the night.

## The code

site/src/rules has the rules, with no state or views. Begin with faults.stet, backups.stet and
logbook.stet, and for the day's plan, with ranking.stet and day_plan.stet. batch.stet defers in one
go. site/src/desk.stet has the saved state, which a handler changes by `desk.change`, and
site/src/views has the screens.

    stet prove --thorough
    stet test --thorough --scripts

It uses Stet's look, dialogs, toasts, tabs, comboboxes, uploads, icons, data tables, sortable list
and undo. These parts were left out:

- extra/tree_view and extra/zoomable, for the circuits. A tree can't show ways in parallel, and the
  circuits wrap to fit, so there's nothing to pan.
- extra/data_table, for the chart of nights, whose bars span columns, and for the review of a loaded
  list, which has to stay in the file's order with no row hidden. Nor is the day's plan one: it's a
  short list in the order of priority, with nothing to sort or filter.
- extra/sortable, for the queue. Its order is worked out, and a deferral needs a date and a test, which
  a drag can't give.
