// The bar across the top of the page.
import icons { Icon }
import widgets/menus
import ../state/commands { Action, run }
import ../state/gradebook
import ../state/sorting { Order }

pub view Toolbar() {
  <header>
    <img src="/icon.svg" alt="Gradebook With Fair Drops" width="30" height="30"/>
    <h1><ClassMenu/></h1>
    <WordButton label="New class" does={:open(:new_class)}><Icon name={icons.plus}/></WordButton>
    <div class="tools">
      <IconButton label="Undo" does={:undo} disabled={not gradebook.can_undo}>
        <Icon name={icons.undo_2}/>
      </IconButton>
      <IconButton label="Redo" does={:redo} disabled={not gradebook.can_redo}>
        <Icon name={icons.redo_2}/>
      </IconButton>
      <WordButton label="Add assignment" does={:open(:add_assignment)}>
        <Icon name={icons.file_plus}/>
      </WordButton>
      <WordButton label="Add students" does={:open(:add_students)}>
        <Icon name={icons.user_plus}/>
      </WordButton>
      <WordButton label="Weights and drops" does={:open(:categories)}>
        <Icon name={icons.scale}/>
      </WordButton>
      <IconButton label="Find a student or assignment" does={:open(:find)} data-tip-keys="/">
        <Icon name={icons.search}/>
      </IconButton>
      <IconButton label="Help" does={:open(:help)} data-tip-keys="?">
        <Icon name={icons.keyboard}/>
      </IconButton>
      <MoreMenu/>
    </div>
  </header>
}

view IconButton(label: Str, does: Action, children: view(), ...button) {
  <button class="ghost icon" aria-label={label} data-tip={label} on.click={run(does)} ...>
    children()
  </button>
}

// A narrow window has room only for its icon.
view WordButton(label: Str, does: Action, children: view()) {
  <button class="ghost worded" aria-label={label} on.click={run(does)}>
    children() <span>{label}</span>
  </button>
}

view ClassMenu() {
  <menus.Menu class="ghost class-name" popup_label="Classes">
    view label() {
      <span>{gradebook.book.name}</span> <Icon name={icons.chevron_down}/>
    }
    for it in gradebook.classes {
      <menus.RadioItem checked={it.id == gradebook.book.id} on.click={run(:open_class(it.id))}>
        {it.name}
      </menus.RadioItem>
    }
    <hr/>
    <menus.MenuItem on.click={run(:open(:edit_class))}>
      "Rename or delete this class…"
    </menus.MenuItem>
  </menus.Menu>
}

view MoreMenu() {
  <menus.Menu class="ghost icon" aria-label="More">
    view label() { <Icon name={icons.ellipsis}/> }
    <menus.MenuItem on.click={run(:preview_reports)}>"Progress reports…"</menus.MenuItem>
    <menus.MenuItem on.click={run(:open(:scale))}>"Letter scale…"</menus.MenuItem>
    <menus.MenuItem on.click={run(:open(:files))}>"Export and back up…"</menus.MenuItem>
    <hr/>
    for order in Order.all {
      <menus.MenuItem on.click={run(:sort(order))}>{order.label}</menus.MenuItem>
    }
  </menus.Menu>
}
