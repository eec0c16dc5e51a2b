import widgets/toasts
import ./state/gradebook
import ./views/cell_bar { CellBar }
import ./views/sheet { Sheet }
import ./views/student_panel { StudentPanel }

view Page() {
  <div class="app">
    <header><h1>{gradebook.book.name}</h1></header>
    <main>
      <section class="scores"><Sheet/><CellBar/></section>
      <StudentPanel/>
    </main>
    <toasts.ToastList/>
  </div>
}
