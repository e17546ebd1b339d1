# Can This Repair Wait

A queue of observatory defects to fix or defer. It shows when deferrals that are harmless apart
combine to leave a vital function with no backup, and it writes the night operator's handover.

It's a web page with no server, written in Stet, whose pages are experimental. Everything is kept in
the browser. It opens on an invented observatory, where **Skip to tomorrow** shows deferrals expiring.

    stet run --watch    # serves it at http://127.0.0.1:8080
    stet release        # writes the site to site/dist, which works in any folder of a static host

## Using it

1. **Functions.** Describe each vital function, and how many backups it requires. A function takes
   all of its *needs*, such as power. Any one *way* meets a need, whether it's the main one, a backup
   or a spare. A way takes all of its equipment. Press a part to see what its failure would do.
2. **Queue.** Report defects, or load them from CSV or pasted cells. Each comes up to be fixed today,
   deferred, or covered by a temporary measure. The page says whether it can wait, which defects it
   combines with, and which single failures would then be critical.
3. **Logbook.** See the next two weeks, and every defect with its dates and extensions.
4. **Handover.** Add a note, and copy, print or download it.

**Observatory** starts a logbook of your own, and saves or restores a copy.

## Open questions

- **Which defects should a refusal name, if this one does the harm together with a deferral, and
  others in the queue do as much without it?** Here it names the deferral, and adds that other open
  defects would do that even without this one. Naming those too would leave some to spare.

## The rules

The owner has settled three points that the brief left open:

- **Undecided defects count against a deferral,** since a broken backup isn't working, whatever has
  been decided about it. The page shows the count with only the deferred ones too.
- **A defect can't wait while a function that depends on it is short for any reason.** Defects that
  the function doesn't depend on can.
- **Both original dates are kept** and shown: when a defect was reported, and when it was first due.

These are proved, for any functions, defects and dates. The claims are in site/src/rules.

- **A deferral or a cover is accepted exactly when** the defect is open, its date is ahead, and every
  function that depends on the part would keep its required backups on every night until then. A
  refusal changes nothing. A function that doesn't depend on the part can't be hurt by it.
- **The answer to a cover is never yes while its measure is blank.** If it would have been, the page
  asks what the measure is.
- **A function has N backups if it would still work after any N more failures.** So two ways that
  share a part don't back each other up. The count is exact up to 3, where it stops.
- **The parts named as critical** are exactly those whose failure alone would stop a working function.
- **The defects that are blamed for a short function** would, with no others open, leave it in the
  state that it has with all of them: stopped, or with that many backups. It would be better off
  without any one of them. Gathering the open defects for this, and the words, are only tested.
- **A repair counts only once it's marked done.** No other decision closes a defect, and every open
  defect counts as a fault.
- **A deferral is back in the queue's list from its date on.** No decision changes when a defect was
  reported, rewrites an earlier deferral or lowers its count of extensions. The count goes up by one
  whenever a deferral moves the date later.
- **A deferral ends if its defect is moved to other equipment, or its measure changes.** A measure
  counts only on the nights before its date.

The proofs take "working" and "depends on" as rules/faults.stet defines them, which is only tested.
They're about calls that return, and about the logbook's own changes. Undo, a restored copy and a
fresh start each replace the whole logbook.

These are only tested:

- A refusal gives each short function's state on the deferral's last night. It says first if the
  function is short with nothing broken, or with this defect alone, and then what makes it worse.
  Where several sets of defects would do, it prefers deferred ones. It says so if other defects do as
  much without this one.
- A covered part is already out, so wherever it's named as the next failure, it's named as its cover.
- A measure stands in for its part only while all that it relies on has no defect. One that isn't
  enough can be recorded, and then counts, but its defect stays in the queue.
- A deferral that was safe stays deferred if a function later becomes short, and is marked "at risk".
- The day turns over at 08:00 in Chile, by the device's clock, so a night is never split. A repair that
  wasn't finished is then back in the queue. The sunset is an estimate, for the Elqui valley.
- A list is loaded only once every row is understood, so a misspelled name can't pass for harmless
  equipment. Loading a ticket again leaves it as it was. Dates are written as 2027-01-08.
- A defect is never deleted. Correct it, or Undo it. Undo forgets its steps when another tab makes a
  change.
- The wording of every answer, the advice, the drawings, the handover, saving, and all else that the
  page shows or passes to the rules.

The page knows only what the crew describes. It can't see a shared cable that nobody listed, or tell
whether a measure really does a part's job. List a spare only if it can be fitted during the night.

## The code

site/src/rules has the rules, with no state or views. Begin with faults.stet, backups.stet and
logbook.stet. site/src/desk.stet has the saved state, and site/src/views has the screens.

    stet prove --thorough
    stet test --thorough --scripts

It uses Stet's look, dialogs, toasts, tabs, comboboxes, uploads, icons, data tables and undo. These
parts were left out:

- extra/tree_view and extra/zoomable, for the circuits. A tree can't show ways in parallel, and the
  circuits wrap to fit, so there's nothing to pan.
- extra/data_table, for the chart of nights, whose bars span columns, and for the review of a loaded
  list, which has to stay in the file's order with no row hidden.
- extra/sortable, for the queue. Its order is worked out, and a deferral needs a date and a test, which
  a drag can't give.
