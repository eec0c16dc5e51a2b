import ./book { Place }

// Classes were saved like this before their ids had claims, which are tested as they're read.
const saved_earlier = `{"books":[{"id":1,"name":"Art","categories":[`
  + `{"id":1,"name":"Homework","weight":30.00,"drops":1,"late_penalty":0,`
  + `"assignments":[{"id":4,"name":"Sketch","possible":10.00}]}],`
  + `"students":[{"id":5,"name":"Di","marks":[[4,{"late":9.00}]]}],`
  + `"scale":{"letters":[{"name":"A","cutoff":93.0}]},"next_id":6}],"next_id":2}`

test "classes that an earlier version saved are read, and written back with missing work at 0" {
  saved = json.decode<Shelf>(saved_earlier)
  expect saved.books[0].mark(Place { student_id: 5, assignment_id: 4 }) == :late(9)
  expect json.encode(saved)
    == saved_earlier.replace(`"late_penalty":0,`, `"late_penalty":0,"missing_percent":0,`)
}
