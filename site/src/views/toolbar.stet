// The bar across the top of the page.
import icons { Icon }
import ../state/commands { run }
import ../state/gradebook

pub view Toolbar() {
  <header>
    <img src="/icon.svg" alt="Gradebook With Fair Drops" width="30" height="30"/>
    <h1>{gradebook.book.name}</h1>
    <div class="tools">
      <button
        class="ghost icon"
        aria-label="Undo"
        data-tip="Undo"
        disabled={not gradebook.can_undo}
        on.click={run(:undo)}
      >
        <Icon name={icons.undo_2}/>
      </button>
      <button
        class="ghost icon"
        aria-label="Redo"
        data-tip="Redo"
        disabled={not gradebook.can_redo}
        on.click={run(:redo)}
      >
        <Icon name={icons.redo_2}/>
      </button>
    </div>
  </header>
}
