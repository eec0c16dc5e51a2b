# Gradebook With Fair Drops

A keyboard gradebook that tells missing work from excused work, and drops whichever scores help each student most. That isn't always the lowest: with 2/5, 13/20 and 45/50, dropping the 40% leaves 82.9%, and dropping the 65% leaves 85.5%.

It's one web page, with no server, and saves its classes in the browser. It's written in Stet, whose pages are experimental, and it has been tried only in Chromium.

    stet run --watch    # serves it at http://127.0.0.1:8080, with Node 22.15 or later
    stet test           # with --scripts, also checks printouts and contrast themes, by Python and Chromium
    stet prove
    stet release        # writes the site to site/dist

## Rules that the owner has settled

- **A pasted plain score leaves late work late,** as typing does, and a pasted blank leaves its cell alone. Any other pasted mark replaces the cell. So copied cells don't always come back as they were. The message counts the cells that weren't blank, and the plain scores that stayed late.
- **On more than one cell, L and the Late button pass over missing and excused work.** The other cells become late, or on time if they're all late already.
- **While a category that has weight has no assignments, the boxes with the scores needed and the missing work name it and its weight,** and say that it's left out. The panel and the report then never say "safe", "the last assignment" or "No work remains", and "Out of reach" reads "Not in reach yet". The numbers are the same.
- **"1,000" is refused as points,** since it could be either of two numbers.
- **A reload opens the class that was last chosen in any tab.**
- **What's typed in a cell stays open while the teacher is in another tab or window.** A click elsewhere on this page enters it.
- **A double click that closes a form, a question, a menu or the preview leaves the grid as one click does.** A double click on a button never opens the cell behind it. One that begins on a cell still opens it for editing.
- **Sorting by last name ignores a final Jr, Sr, II, III or IV,** spelled just so, with any comma before it or period after it, unless that's the whole name. The last name is then what comes before a comma, or else the last word. Other names can be written as "Last, First", such as "de la Cruz, Ana".
- **A last name sorts before any longer one that begins with it.** Students who share one stay together, ordered by the rest of their names, whichever way those are written.
- **Deleting a student or an assignment that has marks, or a student who has a comment, asks first.** The question names it, counts every cell that isn't blank, and says if a comment will go. It's asked again if another tab has raised that count or added a comment meanwhile. With nothing to lose, it doesn't ask. Undo brings either back.
- **Saved classes that can't be read are offered as a download,** from a warning, exactly as they were stored. The warning stays, across changes and reloads, until it's dismissed. If it happens twice, each has its own download. Dismissing erases nothing, but only the browser's developer tools can then reach them.
- **A score above the points possible is shown in magenta, in case it's a slip.** Typing one gives a brief message with the student, the score and the points possible, and the typing goes on. It counts as extra credit.
- **In a contrast theme, the current cell, the other selected cells and the rest each look different.** The first is outlined and the others are filled. Their marks stay legible, dropped ones are struck through, and extra credit is ringed.

### Missing work

- **Each category says what missing work counts as,** a whole percentage from 0 to 100, in Weights and drops. It's 0 in a new category, in the sample, and in older classes and backups. It's saved with the class and in backups, and Undo takes back a change.
- **An M counts as that percentage of the assignment's points,** with any part of a hundredth going to the student, and no late penalty. It may be dropped. It's still missing work, so it shows, copies and exports as M, and is listed as missing.
- **The setting is a floor: after any late penalty, a score counts for at least what an M would there,** in saved classes too. So giving missing work any score, late or not, never lowers the course grade. Drops, averages, forecasts, reports and exported grades all go by the lifted score, but it shows, copies and exports as typed.
- **Changing that setting changes no mark, and raising it never lowers a grade.** Excused and ungraded work gets nothing from it, and at 0 an M is a zero and no score is lifted.
- **Where it isn't 0, the category's heading gives it,** in the grid and on a report. The line under the grid and the report give the points that an M or a lifted score counts as, and nothing calls work a zero when it isn't one. The form and the help explain the floor.
- **The panel lists each missing assignment, dropped or not, with the grade and letter if it alone were handed in for full marks.** It counts as late, and the drops are chosen afresh. The highest comes first, with ties in the grid's order. It says where the grade wouldn't change, and with two or more it gives the grade for all together.
- **Below the top letter, missing work in a category that has weight brings a second score needed.** That's the lowest whole percentage, on each missing and each remaining assignment, that reaches the next letter, or else what full marks would make. The first is labeled "With missing work left at zero", or "With missing work not handed in" if the student has an M in a category where the setting isn't 0. Nobody with such work is told "No work remains".
- **A letter is called safe only if it's kept whatever becomes of the remaining work.** That may be cautious where the work has a floor.
- **Doing just what one of these forecasts says gives the grade, or reaches the letter, that it shows.** Scoring higher, or having the lateness forgiven, never gives less. The caution under the forecasts is enough for work that turns out late or excused.

### Progress reports

- **The panel, the ⋯ menu and Find open a preview,** for the selected student, everyone, those with missing work, or those below a letter. A student with no grade isn't below any. Reports come in the grid's order. If nobody fits, there's nothing to print.
- **Whenever the chosen letter isn't in the open class's scale, "Those below a letter" uses C,** or the lowest letter if there's no C.
- **The preview hides the grid, and no key or paste changes a mark meanwhile.** It follows another tab's changes, and Escape returns to the same cell.
- **A report is for a parent who has never seen the page.** It has the date, the grade and the scale, each category, each assignment in words, the panel's forecasts and cautions, and the teacher's comment.
- **A report never depends on another student's name, marks or comment.** Its grade, letter and drops are the grid's, and no report, forecast or comment changes a mark.
- **A comment has up to 500 characters, and keeps its line breaks.** It's saved with the class and in backups, but not in the CSV export. Undo takes it back.
- **Print prints only the reports, each from a new page, in black and white.** One for the sample class, with no comment, fits a page of Letter or A4. A longer one runs on.

## Using it

It opens on a sample class, so just start typing. **New class** starts your own.

| Key | What it does |
|-|-|
| A number, then Enter | Enters a score, and goes down the column |
| M, L, E | Marks work as missing, late or excused. L again makes it on time, and ungraded if it has no score |
| Delete, F2 | Clears a cell, or edits it |
| Arrows, with Shift | Moves, or selects a block to mark |
| Ctrl+C, Ctrl+V | Copies to a spreadsheet, or pastes from one |
| Ctrl+Z, Ctrl+Shift+Z | Undoes or redoes |
| / | Finds a student, an assignment or a command |
| ? | Shows the help |

Dropped scores are struck through. The panel beside the grid shows the selected student's grade, the score that they need for the next letter, what their missing work is worth, and a slider to try other scores. Its **Progress report** button opens the preview, where you write comments and print. Click an assignment's heading to edit it. **Weights and drops** has each category's late penalty too, and what its missing work counts as, which is the least that a score does too. The **⋯** menu has the reports, the letter scale, sorting, a CSV export and backups.

## The rules, and what's proved

These are proved for any course and any marks. The first three are SPEC.md's, and are stated in [promises.stet](site/src/rules/promises.stet).

- **Excused and ungraded work never counts as zero.** The course grade is just what it would be if that work had never been set.
- **Raising a score never lowers the course grade.** Nor does forgiving lateness, or giving missing work any score, late or not, whatever the settings.
- **A category never drops more scores than it allows, and keeps at least one if any are graded.**
- **The drops are the best ones.** No other allowed choice gives a higher grade in that category ([drops.stet](site/src/rules/drops.stet)).
- **The course grade is the weighted average** of the categories that have something graded, rounded as described below. A student has one just when some work counts in a category that has weight.
- **A grade gets the highest letter that it has reached,** and the next letter is the nearest one above. Writing that letter's name, or F, is only tested.
- **The class averages leave out excused and ungraded work,** and students who have no grade ([summary.stet](site/src/rules/summary.stet)).

### What missing work counts as

The setting here is a category's "Missing counts as, %". These are in promises.stet and [marks.stet](site/src/rules/marks.stet). The form, saving the setting, and the words about it are only tested.

- **An M gives the same course grade, category grade and drops as typing that percentage of its points,** rounded up to a hundredth, as work that's on time. So at 0 it's a zero, and it's never worth more than the points possible.
- **A score counts as the greater of that and what's left after its late penalty.** So at 0 it's never lifted. Excused and ungraded work gets nothing.
- **Raising the setting never lowers a course grade.**

Changing the setting changes no mark, and the other proved rules hold whatever it is.

### The forecasts

These are in [outlook.stet](site/src/rules/outlook.stet), [missing_work.stet](site/src/rules/missing_work.stet) and promises.stet. They're about the numbers. Which letter the page aims for, and the words that it uses, are only tested.

**The score needed** is one percentage, to be scored on each remaining assignment.

- **The remaining work is just the work that has no score yet,** isn't missing or excused, and is in a category that has weight.
- **Scoring at least what's shown on each one reaches the letter,** however the drops then move. It allows for work that's already marked late. If it's 0%, the work may also be late or missing.
- **Scoring a whole percent less, or worse, on each one falls short,** even if some of that work goes missing. So do full marks, if the letter is "out of reach".
- **A letter that's called safe is kept,** whether the remaining work is scored, late, missing, excused or never graded. Where none of that work has a floor, a letter is safe just when zeros would keep it, apart from the next rule.
- **No letter is called safe while a category that has weight has no assignments,** and just those categories are listed as left out.

**The missing-work forecasts** say what handing that work in would do.

- **The list has all of the missing work and nothing else, with the highest grade first.** The order of ties, and saying that a grade wouldn't change, are only tested.
- **Handing in one assignment, or all of them, late and for full marks gives exactly the grade that's listed.** Extra credit, forgiven lateness or any other raised score gives no less.
- **A second score needed is worked out just when some missing work is in a category that has weight.** Hiding it at the top letter is only tested.
- **Scoring at least that second score on each missing and each remaining assignment reaches the letter,** whether or not the missing work counts as late. A whole percent less on each, with that work late or still missing, falls short. So do full marks, if it's "out of reach".

**What no forecast promises:**

- Either score needed may not be enough if more of the remaining work turns out late, or some work is excused.
- Less may be enough with extra credit, an excuse or forgiven lateness.
- A new or edited assignment, new settings or a changed mark can undo any forecast, though raising a score, or giving one to an M, never loses a letter.

### What goes into a report

These are in [progress.stet](site/src/rules/progress.stet), and are about the data that a report is drawn from. Drawing it, passing on the student or letter that the teacher chose, and that the preview changes no mark, are only tested.

- **It's the same whoever else is in the class,** whatever their names, marks and comments.
- **Its grade and drops follow the rules above,** and its scale is the class's. That the grid shows the same ones is only tested.
- **Reports keep the grid's order, and choosing one student gives nobody else's.** "Those with missing work" gives exactly the students who have an M. "Those below a letter" never gives one who has no grade, but the rest of that choice, and "Everyone", are only tested.
- **The letter to be below is one of the class's own,** if it has any: the one that was chosen, or else C, or else the lowest.

### Changes to a class

These are in [book.stet](site/src/rules/book.stet) and [shelf.stet](site/src/rules/shelf.stet). They're about each change to the data. Which cell, student or class a key or a form picks is only tested. So are Undo, Redo and what's saved in the browser, since these proofs don't stop code from replacing a whole class, as Undo does, or all of them.

- **Setting a mark changes that cell and no other.**
- **No other change alters or loses a mark,** apart from those of a student or an assignment that's deleted. That covers adding, editing or moving an assignment, a category's settings, a sort, and any kind of change that's added later. A new student or assignment starts ungraded.
- **Setting a comment changes that student's comment and nothing else of any student's.** No other change alters or loses one, apart from removing its student.
- **Only a change to the categories alters the weights, drops, late penalties or what missing work counts as.**
- **Only editing or deleting an assignment alters its name, its points or its category.**
- **No two students, assignments or categories in a class share an id,** and nor do two classes. Saved classes and backups are checked for this at run time, as they're read, and are refused if they break it.
- **Changing, adding or deleting a class leaves the others as they were.**
- **A class is deleted only after the teacher has answered yes to a question.** That the question names that class is only tested.
- **A student or an assignment is deleted only after a check for marks,** and a count of no marks means that all of their cells are blank. The rest of the check is only tested: that it looks at the right marks and the comment, asks first, and gives the right number.

### Marking many cells

These are in [marking.stet](site/src/rules/marking.stet). Finding the cells, reading the clipboard and the counts in the message are only tested.

- **A pasted score gives the same mark as typing it, and a pasted blank changes nothing.** No other cell changes. That the keys use this same rule is only tested.
- **L never changes a score's points, and on more than one cell it never changes missing or excused work.** The other selected cells all become late, or on time if they were all late, and no more change.

### Ending, and overflow

**Working out a grade, its drops, both scores needed, whether a letter is safe, what missing work is worth, the averages and the comparison with dropping the lowest always ends, and never overflows or panics** ([limits.stet](site/src/rules/limits.stet)). That's proved for up to 100 million students, categories, and assignments in a category, which is far more than a browser can store. How long it takes isn't proved. The other proofs are about calls that return, and other arithmetic, such as counting out ids, is checked at run time.

### Only tested

Everything else is only tested: reading what's typed or pasted, the keys, double clicks, the forms, Undo, the browser's storage, the warning about unreadable classes, two tabs at once, the order that a sort gives, the answer of the comparison with dropping the lowest, the export, and all that the page draws, including the words in the box with the score needed. The tests can't really switch tabs or windows, so they send the event that a browser would. It hasn't been tried with a screen reader.

[test/print.py](test/print.py) prints reports to PDF from dark mode, and reads back each page. [slow/print_150.sh](slow/print_150.sh) does that for 150 students and 100 assignments, which takes over a minute. [test/contrast.py](test/contrast.py) compares pictures of the grid in Chromium's imitation of light and dark contrast themes.

## Where the spec was silent

- A category's grade is its points earned over its points possible, so larger assignments count for more.
- A score is dropped only if that helps.
- Late work loses a percentage of its score. Each category sets that, and it starts at 0. Late work that has no score yet is ungraded, and typing its score leaves it late.
- L on one cell of missing or excused work says that it has now been handed in, so missing work is left out until it's scored. L again leaves it on time and ungraded, and doesn't bring back the M or the E. Undo does.
- Weights are scaled to make 100%, among the categories that have something graded for that student.
- A category's grade is rounded up to a billionth, and the course grade to the nearest tenth of a percent. The letter goes by what's shown, so 89.95% is 90.0%.
- Points go up to 10,000, with two decimals.
- The remaining work is whatever has been added and is still ungraded. The score needed is the same percentage on each of those, and allows for the drops that it would change.
- A letter is safe if zeros would keep it with no floor in the categories that have work remaining, since a lifted zero can hold up a grade that an excuse wouldn't. If it takes those floors, and no category is left out, the page says that keeping it takes 0%, "if none of what's left is excused or stays ungraded".
- "With missing work not handed in" goes by any M in a category where the setting isn't 0, even one that's dropped or has no weight. A report's footnote calls missing work a zero only while the setting is 0 in every category.
- The second score needed is before the late penalty, as it would be typed. The slider leaves missing work as it is.
- The preview always opens on the selected student. If another tab removes that student it shows nobody, and if it deletes the class the preview closes. Brief messages are hidden meanwhile, since they can name a student.
- "Those with missing work" counts work that's dropped or has no weight. "Below B" means below its cutoff, so that includes a B-. The chosen letter comes back in a scale that has it.
- A comment's characters are Unicode code points, so a line break is one, and some emoji are several. One that's all blank is no comment.
- In the preview, Ctrl+Z and Ctrl+Shift+Z undo or redo only a comment on one of the reports that it has. From the grid, a message says whose comment changed.
- Sorting happens once, so rows don't move while scores are typed. Last names that differ only in capitals are the same, but López comes after every Lopez.
- A selected block is let go whenever rows or columns are added, deleted or moved.
- Any character that isn't a command or a space begins an entry, so a slip is refused in its cell.
- An open form follows another tab's changes, except in the fields that the teacher has changed. It closes if its student, assignment or class is deleted.
- The browser asks before a reload or a closed tab loses what's typed in a cell or a form, or changes that couldn't be saved. A phone may not ask.
- Undo is forgotten at a reload, in another class, or when another tab makes a change. Deleting a class can't be undone, so it asks first.

## The code

In site/src, `rules/` has the grading and its proofs, with no vars or views. `state/` has the saved classes, the cursor and the keys. `views/` draws the page, and `forms/` its dialogs.

It uses Stet's look, icons, dialogs, toasts, menus, tooltips, shortcuts, combobox, file button and undo. These parts were left:

- **extra/data_table's table and grid.** They edit only the fields of a row's type, and here the columns are made as the page runs. So the markup is this page's own, on that package's `cells` and `clipboard_text`, which do the moving, selecting and pasting. A report's table is a plain one, since it's for paper, and has nothing to sort or select.
- **The shortcuts' palette,** whose prompt is always "Search commands". Find is mostly for names, so it uses the combobox.
- **extra/panes,** since the student's panel has one width, and on a phone it scrolls with the page.
- **extra/sortable,** which draws lists. The roster is a table's rows, and is sorted from the menu.
