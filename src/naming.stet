// Reports and menus go by names, so two rows of one kind can't share one.
import calls
import unicode

// `own_id` is the row that's being saved, which may keep its name.
pub fn check_is_free<T>(name: Str, own_id: Str, rows: Map<Text, T>, name_of: fn(T) -> Text) {
  key = unicode.name_key(name)
  if rows.any((id, row) => id != own_id and unicode.name_key(name_of(row)) == key) {
    fail calls.invalid("That name is already in use.", field: "name")
  }
}
