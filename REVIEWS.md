# Reviews

These findings are still open, and the rest have been fixed or settled, as README.md says:

- **From the first review:** the question about a warning while scores aren't being saved.
- **From the second:** bugs 3 and 4, and the questions about Tab at a row's end and about ties.

## 2027-01-08, at a3d978a

I found two small bugs. I found no wrong grade, drop or forecast.

### What I tried

All of it was on the built site, in Chromium.

- **The proved rules:** 700 random students in 70 classes, against a separate model that tries every choice of drops in exact fractions. They had 0.01 to 10,000 points, extra credit, weights of 0, and late penalties and missing work from 0 to 100%. The grades, both scores needed and each missing assignment's worth all agreed.
- **Input:** odd numbers in cells and forms, pastes with blank lines and uneven rows, odd names through a reload and the export, and printing very long names and comments.
- **Saved work:** two tabs, changing class in the middle of a score, keys behind a dialog, and full storage. Backups were restored twice, cut short, empty and with a repeated id.
- **150 students and 100 assignments:** typing ahead of the page lost no key. Marking every cell, undoing that, and pasting every cell each took under 3 seconds.

### Bugs, worst first

**1. "Those below a letter" can say that nobody fits while students are failing.**

- Input: in the sample, open Progress report, and choose "Those below a letter" and C-. That gives Caleb Johnson and Rafael Santos. Close it, and choose ⋯, Letter scale, Plain letters, Save. Open Progress report, and choose "Those below a letter" again.
- Right answer: a letter of this class's scale is chosen, and those below it are shown. Rafael is below every letter, so no choice gives nobody.
- What it did: the letter's box was blank, with "0 reports" and "Nobody fits, so there's nothing to print." It does the same on going from the sample to another class that has plain letters. Choosing a letter brings the reports back.

**2. Sorting by last name can put a longer last name before one that it begins with.**

- Input: add "Le, Minh", "Le Blanc, Paul", "Lopez, Ana" and "Lopez Garcia, Ben", and choose ⋯, Sort by last name.
- Right answer: Le, Le Blanc, Lopez, Lopez Garcia. README.md says that the last name is what comes before the comma.
- What it did: Le Blanc, Le, Lopez Garcia, Lopez. It can also split students who share a last name, as in "Ana Lopez", "Lopez Garcia, Ben", "Maria Lopez". A column that's pasted from a list in the right order would then go to the wrong students.

### For the owner to decide

These are gaps that README.md names. The cases use the tests' small class.

- **Should handing work in ever cost a student?** This is README.md's open question. With Exams' missing work at 50% and Ada's Final M, she has 73.2% C, and typing 30 there gives 67.2% D.
- **Should a letter be called safe while handing in missing work could lose it?** With Exams at 50%, give Ada a blank, 20, 50, M and 70, for 76.0% C. The page says "The C is safe, even with zeros on what's left", and suggests handing in the Midterm. Handed in late for 20, it gives 66.4% D. The caution under the forecasts mentions only late and excused work.
- **Is that caution enough for the score needed?** Ada is told "Keeping the B takes 73%", and 73L on the Final gives 77.9% C.
- **Should a warning stay in view while scores aren't being saved?** With the browser's storage full, "Your changes couldn't be saved on this device" appears. Once it's dismissed, later scores aren't saved and it doesn't come back. If another tab then saves, the first still saves nothing, even after there's room. That leaves only the browser's question on leaving, which a phone may not ask. I had to fill the storage by hand, as real classes would seldom do it.

## 2027-01-08, at def0c83

A second look at the same code, where the review above didn't go. I found four small bugs, all in entering marks, and no wrong grade for the marks that were entered. I didn't try the bugs above again.

### What I tried

All of it was on the built site, in Chromium. Touch, contrast themes and keyboard layouts were emulated.

- **Keys and Undo:** 1,800 random moves, selections, marks and undos agreed with a separate model, and so did undoing and redoing them all. 6,400 random clicks and keys across the dialogs gave no error, and a reload kept the grid each time.
- **Other ways in:** touch, double clicks, Caps Lock, a Russian layout, a contrast theme, and windows from 320 pixels wide. The current cell stayed clear of the frozen edges, except in windows 325 pixels high or less, which have room for only part of a row.
- **Other browsers' settings:** German, Arabic, Persian and Turkish, a time zone across the date line, an unknown one, and blocked storage.
- **Saved work:** Undo after Back, when another tab had saved meanwhile. A half-typed score while another tab sorted the rows or moved the columns.
- **The rest:** copying blanks, pasting over a larger block, Find, the letter scale's limits, the focus around comments, and the panel's words for ties, extra credit and no weight.
- **Size:** 30 classes of 35 students by 100 assignments, 180 assignments with 20 drops, and 600 students. A score took half a second at most, and previewing everyone under 3 seconds.

### Bugs, worst first

**1. A double click on a form's button opens the cell behind it, and the next scores overwrite other marks.**

- Input: in the sample, in a window of 1366 by 768, choose Add assignment, type a name and double-click Add. Then type 9, 7 and 6, each with Enter.
- Right answer: they go to the first three students in the new column, as they do after one click.
- What it did: it opened Sofia Novak's Reading 2 for editing. Her 8 became 89, Kwame Osei's E became 7, and Jun Park's 7.5 became 6. Kwame fell from 93.0% A to 92.4% A-. The only message was that 89 is extra credit. At 1920 by 950 the scores went to three students' Food webs, with no message. The cursor does show where they're going, and Undo takes them back.

**2. In a contrast theme, the grid has no cursor and shows no selection.**

- Input: with forced colors on, as in Windows' contrast themes, open the sample. Click Theo Brandt's Genetics, and Shift+click Isla Donnelly's Evolution.
- Right answer: the current cell and the 12 selected cells can be told from the rest, since the keys act on them.
- What it did: they look like every other cell. Isla's name is bold, and the line under the grid names her cell, but nothing shows the block. Delete then cleared all 12, with no message.

**3. On a phone, typing the score for late work is refused.**

- Input: in the sample, by touch, tap Leo Marchetti's Field notes, which is an L with no score. Tap it again, which is how a phone types in a cell, and enter 30.
- Right answer: 30L. README.md says of such work that "typing its score leaves it late", and a keyboard gives that.
- What it did: "“L30” isn't a score. Type a score such as 8.5 or 8.5L", though the cell asks for a number pad, which has no L. Erasing it all and typing 30 gives work that's on time, so the teacher has to remember to press Late again.

**4. With a Russian keyboard layout, Ctrl+C copies nothing, and Ctrl+V then pastes what was copied before.**

- Input: in the tests' small class, with 3 on the clipboard and that layout on, press Ctrl+C on Ada's 13 in Cells, and Ctrl+V on Cy's. I sent the keys as that layout does, with the code KeyC and the Cyrillic letter "с".
- Right answer: Cy gets 13. Ctrl+V and Ctrl+Z both work in that layout.
- What it did: Cy got 3, with "Pasted 1 cell."

### For the owner to decide

The cases use the tests' small class.

- **Should Tab say that a row has ended?** On Ada's Final, type 90, Tab, 3, Tab, as if going on to Ben's Pop. The cursor stays, and the 3 replaces the 90 with no message, for 59.1% F. At the foot of a column, Enter says "That's the last student."
- **How should the comparison with dropping the lowest treat a tie?** README.md says that its answer is only tested. Give Ada M, 13 and M in Quizzes. The panel drops Genes for 52.0%, and says "Dropping the lowest by percentage (Pop) would give only 18.6%." But Genes is at 0% too, so the usual rule could give the same 52.0%. The grade is right, but the gain that's claimed depends on the order of the columns.
- **Should a tab keep its class at a reload?** With two classes open in two tabs, reloading either gives the class that was chosen last in any tab.
