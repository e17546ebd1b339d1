# Can This Repair Wait

An observatory's day crew can't fix every defect before sunset. This page keeps their queue of
defects, and says which of them can wait. It refuses a deferral that would leave a vital function
with too few backups, even when that defect is harmless by itself. It also plans the day's repairs,
and writes the handover for the night operator.

The page is written in Stet. It has no server, and keeps everything in the browser.

## Terms

- A **function** is something that the observatory must be able to do, such as closing the dome. It
  takes all of its **needs**, such as power. Any one **way** meets a need, whether it's the main
  one, a backup or a spare. A way takes all of its **parts**, which the page calls equipment.
- A function has N **backups** if it would still work after any N more failures. A part is
  **critical** if its failure alone would stop a function that works.
- A function is **short** if it has stopped, or has fewer backups than the crew requires. Its
  **restriction** is the crew's order to the night operator for when it's short.
- A **defect** is a fault in one part, and is known by its **ticket**. It's **open** until its
  repair is marked done. Its **estimate** is its "Work left" and its "Not before" date.
- A **deferral** puts a repair off until a date. One that moves that date later is an **extension**.
- A **measure** is something temporary that does a broken part's job. A **cover** is a deferral with
  a measure.
- The **logbook** holds every defect. A **copy** is a downloaded file of the logbook, the functions
  and the equipment.

## Running it

    stet run --watch    # serves the page at http://127.0.0.1:8080
    stet release        # writes it to site/dist, which works in any folder of a static host

### From a refused deferral to the handover

The page first opens on an invented observatory, whose dates count from that day. If you have opened
it before, press **Observatory**, **Open a fresh example** and **Replace**. That replaces the
logbook in this browser, so download a copy first if it's a real one.

1. D-111, a frayed cable on the portable shutter winch, is the first defect to come up. The answer
   is "No, it can't wait.", and **Defer it** is disabled. The page says why:

   > It's harmless on its own, but together with D-097 (Auxiliary shutter motor, already deferred) it
   > leaves “Close the dome” with no backup. The crew requires 1 backup.

2. Choose **Cover**, and type `Close it with the chain hoist` as the temporary measure. Under "It
   relies on", type `Chain hoist` and press Enter. The answer now begins "With this measure, it can
   wait". Press **Cover it**.
3. D-112 comes up, and it can't wait either. Choose **Fix today** and press **Mark done**. Do the
   same for D-113.
4. The three defects that are left can wait. Press **Defer all that can wait**, give the reason
   `Parts on order`, and press **Defer these**. The page says "Nothing left to decide".
5. Press **Read the handover**. It says "Every vital function has the backups that the crew
   requires.", and lists the chain hoist among the temporary measures. You can add a note, and copy,
   print or download it.

In the example, **Skip to tomorrow** lets you watch deferrals expire.

### For your own observatory

Press **Start your own** for an empty logbook. Under **Functions**, describe each vital function,
and put them in order of priority. Pressing a part there shows what its failure would do. Under
**Queue**, report the defects, or load them from a CSV file or pasted cells. Give each its work
left, and **Today's plan** proposes what to repair. **Logbook** shows the next two weeks, and every
defect with its dates. **Observatory** downloads and restores copies.

## The rules

A rule under "Proved" holds for any functions, defects and dates. A rule under "Only tested" has
been tried on examples. [Where the proofs stop](#where-the-proofs-stop) applies to all of them.

### Counting backups

Proved:

- A function works when each of its needs has a way whose parts all work. A broken part counts as
  working only if each of its defects has a measure, and nothing that those measures rely on is
  broken. Another defect or failure never helps.
- Every open defect counts as a fault, whether it's undecided, deferred or being fixed today.
- A function depends on the parts that its ways list, and on those that their measures rely on.
  Nothing else can hurt it.
- The count of backups is exact up to 3, where it stops. Two ways that share a part don't back each
  other up, and nor do two measures that rely on the same thing.
- Every critical part is named as critical, and no other part is.

### Deferring and repairing a defect

Proved:

- A deferral or a cover is accepted exactly when the defect is open, the date is after today, the
  reason or the measure is filled in, and no function that depends on the part would be short, for
  any reason, on any night before that date. A refusal leaves the logbook as it was.
- The counts under an answer are for the deferral's last night. One has only the deferred defects,
  and one has all that are open. The latter shows a function as short just when the deferral is
  refused for too few backups.
- The defects that a refusal blames would, by themselves, leave the function as badly off as all of
  the open defects do, and it takes every one of them. The same goes for any that it says would do
  as much without this defect.
- "Can wait" and "Can't wait" say whether a plain deferral until tomorrow would be accepted. A
  deferral is "At risk" just when a function that depends on it is short tonight. So an open defect
  in any part that a short function lists carries a warning.
- A deferral is back in the queue from its date on. It ends sooner if its defect is moved to other
  equipment, or its measure changes.
- No change loses a defect, alters the date of its report, rewrites an earlier deferral or lowers
  its count of extensions. That count goes up by one with each extension.
- An open defect can always be put under "Fixing today" or marked done. Only marking that defect
  done closes it.
- A reopened defect is back in the queue with its report, dates and extensions. No deferral or
  measure comes back into force.
- A defect's measure, equipment and estimate change only by a decision on that defect, in a step
  that changes no other. Only the decision controls can send one, only the cover form sets a
  measure, and only a correction moves a defect to other equipment. The one exception is that "Defer
  these" drops a measure that has run out.

Only tested:

- A refusal gives the state of each short function. It says first if the function is short with
  nothing broken, or with this defect alone, and then what makes it worse. Where it has a choice, it
  blames deferred defects. If other open defects would do as much without this one, it names those
  last.
- The advice under a refusal gives every single repair that would allow the deferral, and the latest
  date that would.
- A deferral that was safe stays deferred if a function later becomes short.
- A defect shows when it was reported and when it was first due.
- A repair that wasn't marked done is back in the queue the next morning.

### Measures

Proved:

- A new or renewed measure has words, and relies on at least one part or person. Until it does, the
  answer to a cover is never yes, and nothing can be covered or recorded.
- A measure counts only on the nights before its date, and a plain deferral ends it.
- A defect gets a new measure only if it's as the form noted it, apart from its estimate, and its
  equipment has the same name.

Only tested:

- The form notes the defect when "Cover it" or "Record the measure only" is pressed. If it has
  changed since, the page says so and saves nothing, not even a new name. Otherwise the measure is
  saved.
- While a measure is unfinished, the page asks for what's missing, or says that it couldn't be
  enough. The counts and the drawing below are then those of a plain deferral, and the page says so.
- A measure that isn't enough can be recorded. It then counts, but its defect stays in the queue.
- A measure in old data that relies on nothing still counts until its date.
- A covered part is already out, so wherever it's the next thing that could fail, it's named as its
  cover.

### Deferring all that can wait

Proved:

- "Defer these" changes only defects that were listed and ticked. **This has one limit,** since it
  doesn't compare the names of equipment. Suppose that "Kettle: Dead" is ticked, and another tab
  undoes that report and reports "Sump pump: Dead". If both were new equipment, the sump pump is
  taken for the kettle, and is deferred if that's safe.
- A ticked defect is deferred exactly when it's still in the queue as it was listed, apart from its
  estimate, has no measure in force, and is safe until the date. So one that can wait tonight may
  still be skipped, as when another defect's cover runs out first. Which others are ticked makes no
  difference.
- Each deferred defect gets the one date and reason, and keeps its estimate. What's broken and
  what's covered stay as they were, from tonight on.
- Nothing changes if the reason is blank, the date isn't after today or nothing is ticked.
- The count of those deferred is the number of defects that changed, and every other ticked one is
  listed as skipped.

Only tested:

- The button is there only while a defect under "To decide" is marked "Can wait". The dialog lists
  those defects as they were when it opened, in the queue's order and all ticked, with a date a week
  ahead. It says beside a defect with a measure that it has to be decided by itself.
- The dialog stays open to say what's wrong with the form, and cancelling changes nothing.
- Renaming a defect's equipment meanwhile doesn't stop its deferral.
- The message gives that count, and why each other defect was skipped. If any was, it stays until
  it's dismissed.
- All of the deferrals are one step for Undo. If every defect was skipped, there's no step.
- The defect that's up stays up, unless it was deferred. Then the head of the queue comes up.

### Today's plan

Repairs are planned one after another, starting with those under "Fixing today". The plan supposes
that those all get done, even when they overrun.

Proved:

- "Work left" is from 1 minute to 200 hours. Setting or clearing an estimate changes nothing else
  about its defect. Marking the defect done clears it, and no other decision touches it, not even a
  move to other equipment.
- The time left runs until "Work ends", which is from 08:00 on, or until sunset if that's earlier or
  "Work ends" is blank.
- What's under "Fixing today" is in the plan, whatever its "Not before". There's no plan while one
  of those lacks an estimate.
- The proposed repairs fit in the time that remains after those, so an overrun leaves none. Each is
  of an open defect that has a "Work left" and no "Not before" after today.
- No other set that fits is better. Sets are compared by tonight's state with their repairs done,
  and the first of these tests on which they differ decides:
  1. Going down the functions in order of priority, the first that works with only one of the sets
     decides for that set.
  2. Going down again, the first that has more backups with one set decides for it. Backups beyond
     those required don't count.
  3. Less work wins, then fewer repairs, and then having the earliest-logged defect that the other
     set lacks.
- The exception is when there's time to plan and over 15 defects bear on short functions. Just then,
  the plan says that it may fall short of the best, and it may even propose nothing though a repair
  would help. The 15 count each defect that could be proposed, however long it would take, if a
  function that depends on it would still be short after today's repairs.
- Every proposed repair is needed. It lists exactly the functions that would stop or lose a required
  backup without it, and there's at least one. The plan also lists exactly the functions that would
  still be short once all of its repairs are done.
- Accepting a plan puts exactly the proposed defects under "Fixing today", which ends any deferral
  that they had. It repairs nothing, and changes no other defect. Nothing happens if the plan has
  changed since it was shown.

Only tested:

- The plan starts from the current minute. It follows the clock within a second, or 20 seconds after
  a computer wakes, and accepting it reads the clock afresh. The sunset is an estimate for the Elqui
  valley, and skipping a day in the example doesn't move it. An empty logbook has "Work ends" blank.
- The page asks for an estimate that the plan lacks. Accepting a plan is one step for Undo. If
  anything that it shows has changed, apart from its times of day, the page says that it wasn't
  accepted.
- An overrun is today's work less the time left, so after hours it's all of that work. "Work left"
  doesn't count down by itself, so a crew that's on schedule can be told that it overruns. The page
  then reminds them to lower it.
- Proposed repairs are listed by the first function that they help, and then as they were logged.
  Marking them done has the effect that the plan predicts.
- For a function that stays short, the plan gives its state, and the defects that lack an estimate
  or are waiting for a date.
- Past 15 defects, the plan takes one function at a time, and prefers quick repairs. With time for
  everything, it does as much as the best.

### The handover

Proved:

- The handover gives the restriction of just the functions that are short tonight, in their order,
  or says that one has none.
- It gives the all clear just when there are functions and none of them is short.
- It has a line for every open defect, every measure in force and every function, and marks just the
  deferrals that are at risk.
- It warns of every critical part, with the functions that its failure would stop, and of no other.
- The copied text has every line. How a part is named, and the rest of a line's words, aren't
  proved.

Only tested:

- The handover opens with the restrictions. For every need with a part out, it sends the operator to
  each way that still works.

### Functions and equipment

Proved:

- A function is saved with the needs, ways, parts, required backups and restriction that its editor
  shows. Unless the saved data is damaged, it overwrites only the version that the editor opened.
  Deleting a function and renaming a part also touch only what was shown.
- A function is changed or dropped only in a step that saves or deletes one. Moving one changes only
  their order.
- A function, a cover, a report or a correction is refused if a part that it names has been renamed
  since it was chosen.
- When a listed name is typed in full for a way or a cover, that part is the first suggestion.

Only tested:

- A function has to have a name that no other has, and at least one need. Each need has to be named
  too.
- A function that's moved lands where it was put, and each field remembers the part that was chosen.
- Names match whatever their case, accents and kinds of space.
- In every equipment field, a listed name that's typed in full means that part, whether it's ended
  by Enter, by Tab or by leaving the field. Another part is chosen only by a click or the arrow
  keys.
- In a way or a cover, Enter on a partly typed name takes the first suggestion. A comma or a
  semicolon there ends a name, unless it's being typed as part of a listed one.
- A function or a cover asks before it adds new equipment whose name is part of a listed one.

### Loading a list

Proved, of the rows that the page has read:

- A list is loaded whole or not at all. Each row's equipment then has an open defect, unless the
  crew has said that it's repaired. A name becomes new equipment only if they said so.
- A row whose ticket is already open on that equipment counts as loaded. Its words aren't kept, even
  if they differ, so give a second fault a ticket of its own.
- A list is refused if two of its rows have one ticket and different words.
- Loading changes no defect that was there, except a done one that the crew chose to reopen.
- A column counts as ignored just when nothing is to be read from it.

Only tested:

- Each thing is read from the first of its headings here that the list has, wherever that stands.
  The others are ignored. These headings match whatever their case, accents and spaces.

  | Thing | Headings |
  |-|-|
  | The ticket, which is optional | ticket, folio, id |
  | The equipment | equipment, equipo, part |
  | What's wrong | defect, falla, title, description, descripción |
  | The date, which is optional and written as 2027-01-08 | reported, fecha, date |

- A heading that appears twice refuses the list, and the message names it. One that isn't in the
  table counts as repeated only if it's written alike. A file that isn't UTF-8 is refused too.
- Before a list loads, every ignored column is named, and each new defect shows the date that it
  will get. If there's no date column and some column is ignored, the crew has to choose which one
  has the dates, or "None, date them today". The chosen column is checked like any date column, and
  the choice lapses if the headings change.
- A ticket that's marked done here holds up the list until the crew chooses "Reopen" or "It is
  repaired". Neither is preselected, and one choice can be applied to all such rows. A choice lasts
  only while the dialog is open, and lapses if the row's words change. Reopening happens as the list
  loads, in the same step for Undo, even if no row is new.
- A ditto mark refuses the list, and the message names its line and asks for the words. That's a
  quote that opens a cell, with only spaces between it and the next separator or the line's end. So
  a quoted cell can't begin with a separator or a line break.
- Each line below the headings is blank, or is in one row that's shown. A row that takes several
  lines shows its first and last.
- Loading a list again adds no open defect twice, unless it had no ticket and has been corrected
  here. A row with no ticket gets one that neither the logbook nor the list uses.

### Undo, copies and starting again

Proved:

- A step is undone, or the logbook replaced, only once the crew has confirmed. It's replaced only by
  a checked copy, the example or an empty logbook.
- A readable copy passes the checks exactly when it's consistent. That means that no id, equipment
  name or exact ticket is used twice, all the equipment that it refers to is listed, each defect's
  extensions and measure agree with its deferrals, and only the example's calendar runs ahead. Every
  change keeps an observatory consistent, so its own copy passes.
- The page finds these things that an old copy would set back:
  - It finds a defect whose report date, deferrals or extensions the copy lacks.
  - It finds a report that would be lost because the copy has another title or other equipment under
    its ticket, and it says this of no other. Equipment is compared by name.
  - It finds a defect that the copy would close, reopen, move to other equipment or cover
    differently.
  - It finds a function that would be dropped or changed, and a part that would be renamed.
  - It finds an estimate that would be lost or changed, and another time for work to end.

Only tested:

- Undo's question names the step and its ticket, function, equipment or number of defects. Declining
  changes nothing, accepting brings back the state before, and there's no Redo. A defect can't be
  deleted, so correct or undo a mistaken report.
- Undo forgets its steps when another tab makes a change. It leaves the handover's note alone,
  unless it's undoing a replacement.
- An old copy may be restored, after a warning that names up to five of each kind of thing that it
  would set back, and counts the rest. It gives a lost report's ticket, equipment and title. It also
  finds a deferral that would come back, and another order of functions.
- Nothing is replaced if another tab makes a change while the question is open, and the page says
  so.
- A copy with a field that the page doesn't know is refused.
- A restored deferral isn't tested again, since the functions may have changed since it was made. If
  it's unsafe tonight, it's marked as at risk.
- Undo and copies cover estimates, restrictions, priorities and "Work ends". Data that was saved
  without them still opens.

### Time and saved data

Proved:

- A day turns over at 08:00, so a night is never split. A deferral is tested against the saved
  functions, on the day that the clock gives at that moment, plus any days skipped in the example.

Only tested:

- The time is Chile's, by the device's clock.
- Saved data that can't be read is offered as a download, exactly as it was, in its warning and
  afterwards under Observatory. If that has happened more than once, each text has its own download.
- If saved data can be read but isn't consistent, the page says so and goes on using it. The example
  is consistent.
- The dialogs for functions, reports and lists ask before Back or a reload discards what's been
  typed.

### Where the proofs stop

- The proofs are about calls that return. Those that cover every control, including any that's added
  later, rely on Stet's model of a page, which is experimental.
- They start from the values that a form or a list hands over. Reading typed text, ticks, files and
  the clock is only tested, and so is saving to the browser and reading back.
- No proof says what a screen draws or how it's worded, which functions and day it's drawn for,
  which decision a button sends and for which defect, or what a question asks. Page tests read those
  back.
- Undo, a restored copy and a fresh start each replace the whole logbook, so the rules about what a
  change keeps don't apply to them.

## Limits

The page knows only what the crew describes.

- It can't see a shared cable that nobody listed, or tell whether a measure really does a part's
  job. List a spare only if it can be fitted during the night.
- A measure stands in for its part in every function, and two names for one thing count as two
  things.
- A report under part of a listed name, such as "Main shutter", is new equipment that nothing
  depends on. The form says so, but doesn't ask.
- In a way or a cover, `Hoist 2,5 t` becomes two names if it's new or pasted.
- A report's date can be tomorrow or any day in the past, and can't be corrected.
- In a list, a stray quote with words after it, as in `"same`, looks like a cell of several lines.
  If a later cell ends in a quote, the rows between become part of one row, which the crew has to
  check.
- The plan knows nothing of breaks, or of crews that work side by side.

There are things that it doesn't warn of.

- Shortening a cover doesn't name the deferrals that relied on it. They're at risk once it runs out.
- When today's repairs overrun, the plan doesn't name the functions that they'd leave short.
- The handover lists a measure as usual when a second defect in its part stops it from counting.
- The handover's note is for one night, so one that's written before 08:00 goes at 08:00.
- An estimate is kept only by "Save the estimate", and a decision drops what's typed there. A
  half-filled decision is dropped when another defect or screen is opened, and so is the dialog for
  deferring all that can wait.
- The warning about an old copy doesn't compare the note or what's under "Fixing today", and is left
  out when a real copy replaces the example. It can't tell a correction or a renamed part from
  another defect, as when two computers each make a LOCAL-1, so it calls all of those lost.

It uses the browser's ordinary storage, so a downloaded copy is the safeguard.

- A browser that's killed can lose its last minute of saves.
- There's room for about 5 MB, including any unreadable data, and the page says when a save fails.
  If unreadable data is too large to be set aside, nothing is saved until the crew has downloaded it
  and cleared this site's data.
- Two folders of one host share one logbook.

A long queue is slow. These times are only measured.

- With 20 functions that share the part, typing a measure of 38 letters took 2 s with 40 more
  defects open, and 17 s with 200.
- Deferring 1,003 defects in one go took about 4 s. With 1,000 open and 3,000 repaired, a key took 6
  s and "Defer these" took 14 s, after which its count wasn't on the screen.
- The plan took 0.4 to 1.2 s for 15 defects that 20 functions all share. For one-minute defects, it
  took 0.2 s with 300 open, 0.7 s with 1,000 and 1.3 s with 3,000.

## The code

site/src/rules has the rules, their claims and their tests, with no state or views. Begin with
faults.stet, which says what works, backups.stet, which counts backups, and logbook.stet, which
accepts or refuses a decision. Then go by subject:

| Subject | Files in site/src/rules |
|-|-|
| The answer and its reasons | assessment.stet, verdict.stet |
| Deferring all that can wait | batch.stet, sighting.stet |
| Today's plan | ranking.stet, day_plan.stet |
| The handover | handover.stet |
| Reading, judging and loading a list | sheet.stet, list_review.stet, defect_list.stet |
| Checking a copy, and what it would set back | copies.stet, losses.stet |
| Comparing names, and wording lists | words.stet |

site/src/desk.stet has the saved state, which a handler edits through `desk.change`.
site/src/app.stet has the claims that cover every handler, and site/src/views has the screens. The
page tests are in site/src, with a file for each subject, and share the steps in steps.tests.
readme.tests follows the example above. A change has to pass these:

    stet prove --thorough
    stet test --thorough --scripts

The page uses Stet's look, dialogs, toasts, tabs, comboboxes, uploads, icons, data tables, sortable
list and undo. It does without Stet's parts in these places:

- The drawings of functions don't use extra/tree_view, which can't show ways in parallel, or
  extra/zoomable, since they wrap to fit.
- extra/data_table doesn't suit the chart of nights, whose bars span columns, or the review of a
  list, which has to stay in the file's order with no row hidden. Today's plan has nothing to sort
  or filter.
- The queue doesn't use extra/sortable. Its order is worked out, and a deferral needs a date and a
  test, which a drag can't give.
