import widgets/toasts
import ./state/gradebook
import ./views/cell_bar { CellBar }
import ./views/sheet { Sheet }

view Page() {
  <div class="app">
    <header><h1>{gradebook.book.name}</h1></header>
    <main>
      <section class="scores"><Sheet/><CellBar/></section>
    </main>
    <toasts.ToastList/>
  </div>
}
