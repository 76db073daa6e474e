// The buttons at the end of a row of symptoms or remedies.
import icons
import widgets/dialog
import ./layout { IconButton }

pub view RowActions(name: Str, on.change, on.delete) {
  <IconButton icon={icons.pencil} label="Edit {name}" on.click={on.change()}/>
  <IconButton
    icon={icons.trash_2}
    label="Delete {name}"
    on.click={
      if await dialog.confirm("Delete “{name}”?", accept: "Delete", is_destructive: true) {
        await on.delete()
      }
    }
  />
}
