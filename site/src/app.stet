import ./state/gradebook
import ./views/sheet { Sheet }

view Page() {
  <div class="app">
    <header><h1>{gradebook.book.name}</h1></header>
    <main>
      <section class="scores"><Sheet/></section>
    </main>
  </div>
}
