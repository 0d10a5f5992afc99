// Makes the line longer by that many places, as commands do that come and are then suspended.
pub fn add_places(count: Int) -> io.Folder {
  folder = io.Folder.open_to_read("db")
  mark_number(folder, next_number(folder) + count - 1, :shared)
  folder
}
