# Gradebook With Fair Drops

This is a gradebook for a teacher who types scores from the keyboard. It tells missing work from excused work, shows what each student needs for the next letter, and prints progress reports for parents.

It also drops whichever scores help each student most, which aren't always the lowest. With 2/5, 13/20 and 45/50, dropping the 40% leaves 82.9%, but dropping the 65% leaves 85.5%.

It's one web page with no server, and it saves your classes in the browser. It's written in Stet, whose pages are experimental, and it has been tried only in Chromium.

## Start it, and enter a column of scores

You need Stet, and Node 22.15 or later. Run this in the project's folder, and then open http://127.0.0.1:8080.

    stet run --watch

The first visit opens a sample class, with the cursor on Isla Donnelly's Evolution quiz. Enter goes down the column, so these keys grade four students in turn.

| Type | What it enters | What happens to the grade |
|-|-|-|
| `24`, Enter | Isla gets 24 out of 25. | It goes from 89.6% B+ to 90.1% A-. |
| `M`, Enter | Zoë's quiz is missing, and is struck through because it's dropped. | It goes from 75.2% C to 74.7% C. |
| `E`, Enter | Priya is excused. | It stays at 95.9% A. |
| `22.5`, Enter | Caleb gets 22.5. | It goes from 64.0% D to 64.8% D. |

Now click Isla's name. The panel beside the grid says that keeping the A- takes 91%, and has a slider to try other scores. Its **Progress report** button opens a preview, where you write comments and print.

**New class** starts your own, and clicking an assignment's heading edits it. **Weights and drops** has each category's settings. The **⋯** menu has the letter scale, sorting, a CSV export and backups.

| Key | What it does |
|-|-|
| M, L, E | Marks work as missing, late or excused |
| Delete, F2 | Clears a cell, or edits it |
| Arrows, with Shift | Moves, or selects a block to mark |
| Ctrl+C, Ctrl+V | Copies to a spreadsheet, or pastes from one |
| Ctrl+Z, Ctrl+Shift+Z | Undoes or redoes |
| / | Finds a student, an assignment or a command |
| ? | Shows the help |

## What is proved, and what is only tested

**The numbers are proved,** for any course and any marks. That covers the grades, the drops, the letters, the averages and the forecasts. It's also proved that no change to a class loses a mark in passing, and that a report has nothing of another student's. The rules below say just what's proved of each subject.

Working out those numbers, and the comparison with dropping the lowest, is proved to end with no overflow or panic, for up to 100 million students, categories, and assignments in a category. How long it takes isn't proved. The other proofs are about calls that return, and other arithmetic is checked at run time.

**Everything between the teacher and those numbers is only tested.** That means reading what's typed or pasted, the keys, the pointer, the forms, and which cell, student, letter or class they pick. It also means Undo, the browser's storage, two tabs at once, the order of a sort, the export, and all that the page draws or says. So is gathering the forecasts for the page, with the choice of a letter to aim for, and the answer of the comparison with dropping the lowest.

The tests can't really switch tabs or windows, so they send the event that a browser would. Printouts are read back from Chromium's PDFs, and contrast themes are Chromium's imitation. The page hasn't been tried with a screen reader.

## The rules

The rules marked **Proved** must always hold, and the others are only tested.

### Grades and drops

Proved:

- Excused and ungraded work never counts as zero. The course grade is what it would be if that work had never been set.
- Raising a score never lowers the course grade. Nor does forgiving lateness, or giving missing work any score, late or not.
- A category never drops more scores than it allows, and keeps at least one if any are graded. No other allowed choice gives it a higher grade.
- A category's grade is its points earned over its points possible. The course grade is the weighted average of the categories that have something graded, with their weights scaled to make 100%. A student has one just when some work counts in a category that has weight.
- A category's grade is rounded up to a billionth, and the course grade to the nearest tenth of a percent. That gets the highest letter that it has reached, so 89.95% counts as 90.0%. The next letter is the nearest one above.
- Late work loses its category's percentage of its score. Until it has a score, it's ungraded.
- The class averages leave out excused and ungraded work, and students who have no grade.

Only tested:

- A score is dropped only if that helps.
- The late penalty starts at 0.

### The floor

Each category's **floor** is its "Missing counts as" setting, a whole percentage from 0 to 100.

Proved:

- An M gives the same grades and drops as that percentage of its points, rounded up to a hundredth and on time. A score counts for at least as much, after any late penalty. Excused and ungraded work gets nothing. So at 0 an M is a zero, and no score is lifted.
- Raising a floor never lowers a course grade.

Only tested:

- The floor is 0 in a new category, in the sample, and in older classes and backups. It's saved with the class and in backups, and Undo takes back a change.
- An M or a lifted score shows, copies and exports as it was typed, and every grade goes by what it counts as. The line under the grid and a report give those points.
- A floor that isn't 0 is in its category's heading, and the form and the help explain it. Nothing calls work a zero when it isn't one, and a report's footnote does so only while every floor is 0.

### Forecasts

The **remaining work** has been added but has no score yet, isn't missing or excused, and is in a category that has weight. A **score needed** is the lowest whole percentage that reaches a letter if it's scored on each assignment, before any late penalty.

Proved:

- Scoring at least the first score needed on all of the remaining work reaches the letter, however the drops then move. It allows for work that's already marked late, and if it's 0%, the work may also be late or missing.
- There's a second score needed just when some missing work has weight. Scoring at least that on all of the missing and remaining work reaches the letter, whether or not the missing work counts as late.
- A whole percent less than either, or worse, on each of its assignments falls short, even if some go missing, so long as no lateness is forgiven. So do full marks, if the letter is "out of reach".
- A category is left out just when it has weight but no assignments.
- A letter that's called safe is kept, whether the remaining work is scored, late, missing, excused or never graded. It's safe just when no category is left out, and zeros would keep it with no floor in the categories that still have work. Choosing which floors to set aside is only tested.
- The missing-work list has every M and nothing else, dropped or not, with the highest grade first. Handing in one of them, or all, late and for full marks gives exactly the grade that's listed. Extra credit, forgiven lateness or any other raised score gives no less.

Only tested:

- The page aims for the next letter. At the top one it shows how to keep that, with no second score needed. If a letter is out of reach, it says what full marks would make.
- If missing work has weight, the first score needed is labeled "With missing work left at zero". That becomes "With missing work not handed in" if any of the student's Ms has a floor above 0, even one that's dropped or has no weight. Such a student is never told "No work remains". The slider leaves missing work as it is.
- If only lifted zeros would keep a letter, and no category is left out, the page says that it takes 0%, "if none of what's left is excused or stays ungraded".
- The boxes with the scores needed and the missing work name each category that's left out, with its weight. The page then never says "the last assignment" or "No work remains", and "Out of reach" reads "Not in reach yet".
- The list has ties in the grid's order, says where the grade wouldn't change, and gives the grade for all together if there are two or more.

A score needed may not be enough if more work turns out late or excused, as the caution under the forecasts says. Less may be enough with extra credit, an excuse or forgiven lateness. A new or edited assignment, new settings or a changed mark can undo any forecast.

### Entering marks

Proved:

- Setting a mark changes that cell and no other.
- A pasted blank changes nothing. A pasted plain score leaves late work late, and any other pasted mark replaces its cell. No other cell changes.
- L never changes a score's points. On more than one cell, it passes over missing and excused work. The other selected cells become late, or on time if they were all late, and no more change.

Only tested:

- A typed score gives the same mark as a pasted one. The message after a paste counts the cells that weren't blank, and the plain scores that stayed late.
- L on one cell of missing or excused work says that it has been handed in, so it's left out until it's scored. L again makes it on time and ungraded, and only Undo brings back the M or the E. The Late button does what L does.
- Points go up to 10,000, with two decimals. "1,000" is refused, since it could be either of two numbers.
- Any character that isn't a command or a space begins an entry, so a slip is refused in its cell.
- A score above the points possible counts as extra credit. In case it's a slip, it's shown in magenta, and typing one gives a brief message with the student, the score and the points possible.
- What's typed in a cell stays open while the teacher is in another tab or window. A click elsewhere on the page enters it.
- A double click on a cell opens it for editing. One that closes a form, a question, a menu or the preview leaves the grid as one click does.
- A selected block is let go whenever rows or columns are added, deleted or moved.
- In a contrast theme, the current cell is outlined and the other selected cells are filled. Their marks stay legible, dropped ones are struck through, and extra credit is ringed.

### Changing a class

Proved, of each change to the data but not of Undo or other code that replaces a whole class:

- Apart from setting it, no change alters or loses a mark or a comment, unless its student or assignment is deleted. That includes any kind of change that's added later. Setting a comment changes nothing else of any student's, and a new student or assignment starts ungraded.
- Only a change to the categories alters their settings. Only editing or deleting an assignment alters its name, points or category.
- No two students, assignments or categories in a class share an id, and nor do two classes. Saved classes and backups are checked for this as they're read, and are refused if they break it.
- Changing, adding or deleting a class leaves the others as they were.
- A class is deleted only after a yes to a question. A student or an assignment is deleted only after a check, and a count of no marks means that all of its cells are blank.

Only tested:

- That check asks first if any marks or a comment would go, and otherwise doesn't ask. The question names what's being deleted, counts the cells that aren't blank, and mentions a comment. It's asked again if another tab has raised that count or added a comment meanwhile.
- Undo brings back a student or an assignment, but not a class. It's forgotten at a reload, in another class, or when another tab makes a change.
- Sorting happens once, so rows don't move while scores are typed.
- Sorting by last name ignores a final Jr, Sr, II, III or IV, spelled just so, with any comma before it or period after it, unless that's the whole name. The last name is then what comes before a comma, as in "de la Cruz, Ana", or else the last word. It sorts before any longer one that begins with it. Capitals make no difference, but López comes after every Lopez. Students who share a last name go by the rest of their names.

### Saving, and other tabs

Only tested:

- A reload opens the class that was last chosen in any tab.
- An open form follows another tab's changes, except in the fields that the teacher has changed. It closes if its student, assignment or class is deleted.
- The browser asks before a reload or a closed tab loses what's typed in a cell or a form, or changes that couldn't be saved. A phone may not ask.
- Saved classes that can't be read are offered as a download, exactly as they were stored, with one download for each time that it has happened. The warning stays until it's dismissed. Dismissing erases nothing, but only the browser's developer tools can then reach them.

### Progress reports

Proved, of the data that a report is drawn from:

- A report is the same whoever else is in the class, whatever their names, marks and comments. Its grade and drops follow the rules above, and its scale is the class's.
- Reports keep the grid's order, and choosing one student gives nobody else's. "Those with missing work" gives exactly the students who have an M, even one that's dropped or has no weight. "Those below a letter" never gives one who has no grade.
- The letter to be below is the chosen one whenever the class's scale has it, or else C, or else the lowest.

Only tested:

- The panel, the ⋯ menu and Find open the preview, always on the selected student. It can also show everyone, or either group above. "Below B" means below its cutoff, so that includes a B-. If nobody fits, there's nothing to print.
- A report is for a parent who has never seen the page. It has the date, the grid's grade and drops, the scale, each category, each assignment in words, the panel's forecasts and cautions, and the teacher's comment.
- The preview hides the grid and any brief messages, since they can name a student. No key or paste changes a mark meanwhile, and nor does any report, forecast or comment. Escape returns to the same cell.
- The preview follows another tab's changes. It shows nobody if its one student is removed, and closes if the class is deleted.
- A comment has up to 500 Unicode code points, and keeps its line breaks. One that's all blank is no comment. It's saved with the class and in backups, but not in the CSV export.
- In the preview, Undo and Redo change only a comment on one of its reports. From the grid, a message says whose comment they changed.
- Print prints only the reports, each from a new page, in black and white. One for the sample class, with no comment, fits a page of Letter or A4, and a longer one runs on.

## Known limits

- **The notice about full storage doesn't come back once it's dismissed,** though later scores still aren't saved.
- **On a phone, scoring an L or an M means erasing the letter first.** A second tap opens the cell with the letter in it, and "L30" is refused. Late work then needs the Late button again.
- **Ctrl+C copies nothing in a Russian keyboard layout,** so Ctrl+V pastes whatever was copied before.
- **Tab after a score at a row's end stays in that cell, with no message,** so the next score replaces it.
- **The comparison with dropping the lowest breaks ties by the order of the columns,** so it can claim a gain where the usual rule could have done as well.

## The code

    stet test           # with --scripts, also checks printouts and contrast themes, by Python and Chromium
    stet prove
    stet release        # writes the site to site/dist
    slow/print_150.sh   # prints 150 students with 100 assignments, outside the gate

In site/src, `rules/` has the grading, with no vars or views. `state/` has the saved classes, the cursor, the keys and the pointer. `views/` draws the page, and `forms/` its dialogs.

- [promises.stet](site/src/rules/promises.stet) states SPEC.md's three rules, and lists the other promises about grades and forecasts. [limits.stet](site/src/rules/limits.stet) has the claims about ending, and the rest are beside the code that they're about.
- A new control in the grid or the bar under it acts through `run` in [pointer.stet](site/src/state/pointer.stet), which ignores a stray double click.
- Tests are beside their subject, and the page tests share [helpers.tests](site/src/helpers.tests).

The page uses Stet's look, icons, dialogs, toasts, menus, tooltips, shortcuts, combobox, file button and undo. It doesn't use these parts:

- **extra/data_table's table and grid** edit only the fields of a row's type, and here the columns are made as the page runs. So the markup is this page's own, on that package's `cells` and `clipboard_text`. A report's table is a plain one, since it's for paper.
- **The shortcuts' palette** always says "Search commands". Find is mostly for names, so it uses the combobox.
- **extra/panes** isn't needed, since the panel has one width, and on a phone it scrolls with the page.
- **extra/sortable** draws lists. The roster is a table's rows, and is sorted from the menu.
