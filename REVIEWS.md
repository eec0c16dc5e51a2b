# Reviews

## 2027-01-08, at a3d978a

I found two small bugs. I found no wrong grade, drop or forecast.

### What I tried

All of it was on the built site, in Chromium.

- **The proved rules:** 700 random students in 70 classes, against a separate model that tries every choice of drops in exact fractions. They had 0.01 to 10,000 points, extra credit, weights of 0, and late penalties and missing work from 0 to 100%. The grades, both scores needed and each missing assignment's worth all agreed.
- **Input:** odd numbers in cells and forms, pastes with blank lines and uneven rows, odd names through a reload and the export, and printing very long names and comments.
- **Saved work:** two tabs, changing class in the middle of a score, keys behind a dialog, and full storage. Backups were restored twice, cut short, empty and with a repeated id.
- **150 students and 100 assignments:** typing ahead of the page lost no key. Marking every cell, undoing that, and pasting every cell each took under 3 seconds.

### Bugs, worst first

**1. "Those below a letter" can say that nobody fits while students are failing.**

- Input: in the sample, open Progress report, and choose "Those below a letter" and C-. That gives Caleb Johnson and Rafael Santos. Close it, and choose ⋯, Letter scale, Plain letters, Save. Open Progress report, and choose "Those below a letter" again.
- Right answer: a letter of this class's scale is chosen, and those below it are shown. Rafael is below every letter, so no choice gives nobody.
- What it did: the letter's box was blank, with "0 reports" and "Nobody fits, so there's nothing to print." It does the same on going from the sample to another class that has plain letters. Choosing a letter brings the reports back.

**2. Sorting by last name can put a longer last name before one that it begins with.**

- Input: add "Le, Minh", "Le Blanc, Paul", "Lopez, Ana" and "Lopez Garcia, Ben", and choose ⋯, Sort by last name.
- Right answer: Le, Le Blanc, Lopez, Lopez Garcia. README.md says that the last name is what comes before the comma.
- What it did: Le Blanc, Le, Lopez Garcia, Lopez. It can also split students who share a last name, as in "Ana Lopez", "Lopez Garcia, Ben", "Maria Lopez". A column that's pasted from a list in the right order would then go to the wrong students.

### For the owner to decide

These are gaps that README.md names. The cases use the tests' small class.

- **Should handing work in ever cost a student?** This is README.md's open question. With Exams' missing work at 50% and Ada's Final M, she has 73.2% C, and typing 30 there gives 67.2% D.
- **Should a letter be called safe while handing in missing work could lose it?** With Exams at 50%, give Ada a blank, 20, 50, M and 70, for 76.0% C. The page says "The C is safe, even with zeros on what's left", and suggests handing in the Midterm. Handed in late for 20, it gives 66.4% D. The caution under the forecasts mentions only late and excused work.
- **Is that caution enough for the score needed?** Ada is told "Keeping the B takes 73%", and 73L on the Final gives 77.9% C.
- **Should a warning stay in view while scores aren't being saved?** With the browser's storage full, "Your changes couldn't be saved on this device" appears. Once it's dismissed, later scores aren't saved and it doesn't come back. If another tab then saves, the first still saves nothing, even after there's room. That leaves only the browser's question on leaving, which a phone may not ask. I had to fill the storage by hand, as real classes would seldom do it.
