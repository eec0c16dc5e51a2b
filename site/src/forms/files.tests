import test_tabs { BrowserTab, css }
import ../helpers {
  add_assignment, change_assignment, click_each, comments, count_missing_as, give, grades,
  open_report, open_small_class, press_each, row, write_comment,
}

with test_tabs

fn open_files(tab: BrowserTab) {
  tab.click("More")
  tab.click("Export and back up…")
}

fn choose_file(tab: BrowserTab, contents: [u8]) {
  tab.add_file("backup.json", "application/json", contents)
  tab.type(css("input[type=file]"), "backup.json")
}

test "the spreadsheet has every grade, mark and drop" {
  tab = open_small_class()
  open_files(tab)
  tab.click("Download a spreadsheet")
  expect tab.downloads()[0].name == "Biology.csv"
  expect tab.downloads()[0].body.starts_with("\u{feff}Student")
  expect tab.downloads()[0].text().lines() == [
    "Student,Grade,Letter,Quizzes (40%),Exams (60%),"
      + "Pop /5,Cells /20,Genes /50,Midterm /100,Final /100,Dropped",
    "Ada,82.2,B,85.5,80.0,2,13,45,80,,Cells",
    "Ben,69.8,D,80.0,63.0,M,E,40,70L,,Pop",
    "Cy,,,,,,,,,,",
  ]
}

test "a backup is restored beside the newer work" {
  tab = open_small_class()
  open_files(tab)
  tab.click("Download a backup")
  tab.click("Close")
  tab.press("m")
  open_files(tab)
  choose_file(tab, tab.downloads()[0].body)
  expect row(tab, 2) == ["M dropped", "E", "40", "70L", ""] and row(tab, 3)[0] == ""
  tab.click("Biology (restored)")
  tab.click("Biology")
  expect row(tab, 3)[0] == "M"
}

test "a backup that breaks a rule is refused" {
  tab = open_small_class()
  open_files(tab)
  tab.click("Download a backup")
  (sound, broken) = each(
    (`"possible":5.00`, `"possible":0`),
    ("categories", "other"),
    (`"id":9`, `"id":8`),  // Two students
    (`"id":2`, `"id":1`),  // Two categories
    (`"id":6`, `"id":3`),  // A quiz and an exam
    (`"id":8`, `"id":3`),  // A student and a quiz
    (`"next_id":11`, `"next_id":10`),
    (`"missing_percent":0`, `"missing_percent":101`),
    (`"name":"Cy"`, `"name":"Cy","comment":"` + "x".repeat(501) + `"`),
  )
  choose_file(tab, tab.downloads()[0].text().replace(sound, broken))
  expect tab.is_visible("That file isn't a backup from this gradebook.")
}

test "a stray mark in a backup doesn't land on the next assignment that's added" {
  tab = open_small_class()
  open_files(tab)
  tab.click("Download a backup")
  tampered = tab.downloads()[0].text().replace(`[3,"missing"]`, `[11,"missing"]`)
  expect tampered.contains(`[11,"missing"]`) and tampered.contains(`"next_id":11`)
  choose_file(tab, tampered)
  add_assignment(tab, "Plants")
  expect row(tab, 2) == ["", "E", "40", "", "70L", ""]
}

test "a spreadsheet won't take a dropped assignment's name for a date" {
  tab = open_small_class()
  change_assignment(tab, "Cells", "Name", "3-1")
  open_files(tab)
  tab.click("Download a spreadsheet")
  ada = tab.downloads()[0].text().lines()[1].replace(`"`, "")
  expect ada == "Ada,82.2,B,85.5,80.0,2,13,45,80,,'3-1"
}

test "a comment is in a backup, and not in the spreadsheet" {
  tab = open_small_class()
  open_files(tab)
  click_each(tab, ["Download a spreadsheet", "Close"])
  open_report(tab, "Ben")
  write_comment(tab, "Ben", "Much improved.\nEmail me <any time>.")
  tab.click("Close")
  open_files(tab)
  click_each(tab, ["Download a spreadsheet", "Download a backup"])
  expect tab.downloads()[1].body == tab.downloads()[0].body
  choose_file(tab, tab.downloads()[2].body)
  open_report(tab, "Ben")
  expect tab.has_text(css(".report"), "Biology (restored)")
  tab.click("Edit the comment for Ben")
  expect tab.value("Comment") == "Much improved.\nEmail me <any time>."
}

fn open_older(tab: BrowserTab, class: Str, is_backup: Bool) {
  if is_backup {
    open_files(tab)
    choose_file(tab, class)
  } else {
    tab.store(:local, "gradebook", `{"books":[` + class + `],"next_id":2}`)
    tab.reload()
  }
}

test "a class and a backup from before there were comments still open" {
  older = `{"id":1,"name":"Art","categories":[{"id":1,"name":"Work","weight":100.00,"drops":0,`
    + `"late_penalty":0,"assignments":[{"id":2,"name":"Sketch","possible":5.00}]}],`
    + `"students":[{"id":3,"name":"Di","marks":[[2,{"scored":4.00}]]}],`
    + `"scale":{"letters":[{"name":"A","cutoff":80.0}]},"next_id":4}`
  tab = open_small_class()
  open_older(tab, older, is_backup: each(false, true))
  open_report(tab, "Di")
  expect tab.texts(css(".course-grade b")) == ["80.0% A"] and comments(tab) == []
}

test "what missing work counts as is in the exported grades and in a backup, and the M stays" {
  tab = open_small_class()
  give(tab, 1, "2 13 45 80 M")
  count_missing_as(tab, 2, 50)
  open_files(tab)
  click_each(tab, ["Download a spreadsheet", "Download a backup"])
  expect tab.downloads()[0].text().lines()[1] == "Ada,73.2,C,85.5,65.0,2,13,45,80,M,Cells"
  choose_file(tab, tab.downloads()[1].body)
  expect tab.is_visible("Biology (restored)") and grades(tab)[0] == "73.2% C"
  tab.click("Weights and drops")
  expect tab.value("Missing counts as in category 2") == "50"
}

test "a lifted score is copied and exported as it was typed, beside the lifted grades" {
  tab = open_small_class()
  count_missing_as(tab, 2, 50)
  give(tab, 1, "2 13 45 80 30")
  press_each(tab, "end ctrl+c")
  expect tab.copied() == "30\r\n"
  open_files(tab)
  tab.click("Download a spreadsheet")
  expect tab.downloads()[0].text().lines()[1] == "Ada,73.2,C,85.5,65.0,2,13,45,80,30,Cells"
}

test "missing work is still a zero in a class or a backup from before it could count for more" {
  older = `{"id":1,"name":"Art","categories":[{"id":1,"name":"Work","weight":100.00,"drops":0,`
    + `"late_penalty":10,"assignments":[{"id":2,"name":"Sketch","possible":5.00},`
    + `{"id":3,"name":"Clay","possible":5.00}]}],`
    + `"students":[{"id":4,"name":"Di","marks":[[2,{"scored":4.00}],[3,"missing"]]}],`
    + `"scale":{"letters":[{"name":"A","cutoff":80.0}]},"next_id":5}`
  tab = open_small_class()
  open_older(tab, older, is_backup: each(false, true))
  expect grades(tab) == ["40.0% F"]
  tab.click("Weights and drops")
  expect tab.value("Missing counts as in category 1") == "0"
}
