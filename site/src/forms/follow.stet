// Keeps a form's field up to date with what's saved, unless the teacher has changed it. Otherwise
// saving the form would undo another tab's change.
pub view Follow<T: Equal + Copy + Owned>(edit field: T, saved: T) {
  var last_saved = saved

  task catch_up {
    restart on saved

    if @field == @last_saved { @field = saved }
    @last_saved = saved
  }
}
