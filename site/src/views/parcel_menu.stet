// Choosing, starting, renaming and deleting parcels.
import icons { Icon }
import unicode
import widgets/dialog
import widgets/menus
import ../rules/parcel { Parcel }
import ../rules/shelf { Folder }
import ../store/parcels

pub view ParcelMenu(folder: Folder, on.start) {
  var is_renaming = false

  <menus.Menu class="ghost parcel-name" aria-label="Parcel: {folder.name}">
    view label() {
      <span>{folder.name}</span><Icon name={icons.chevron_down}/>
    }
    for other in parcels.folders {
      <menus.RadioItem checked={other.id == folder.id} on.click={parcels.open(other.id)}>
        {other.name}
      </menus.RadioItem>
    }
    <hr/>
    <menus.MenuItem on.click={on.start()}>"New parcel…"</menus.MenuItem>
    <menus.MenuItem on.click={@is_renaming = true}>"Rename…"</menus.MenuItem>
    <menus.MenuItem on.click={ask_to_delete(folder)}>"Delete…"</menus.MenuItem>
  </menus.Menu>
  if @is_renaming {
    <NameForm
      title="Rename this parcel"
      accept="Rename"
      start={folder.name}
      on.name={parcels.rename(folder.id, value)}
      on.close={@is_renaming = false}
    />
  }
}

action ask_to_delete(folder: Folder) {
  skip if running

  detail = "Its stones and pairs will be gone from this device. This can't be undone."
  if await dialog.confirm(
    "Delete “{folder.name}”?",
    detail: detail,
    accept: "Delete",
    is_destructive: true,
  ) {
    parcels.discard(folder.id)
  }
}

pub view NewParcelForm(on.close) {
  <NameForm
    title="Start a parcel"
    accept="Start"
    start=""
    on.name={parcels.add(value, Parcel())}
    on.close={on.close()}
  />
}

view NameForm(title: Str, accept: Str, start: Str, on.name: Text, on.close) {
  var name: Text = start

  live trimmed: Text = unicode.trim(@name)

  <dialog.Dialog aria-label={title} on.close={on.close()}>
    <form
      on.submit={
        on.name(@trimmed)
        on.close()
      }
    >
      <h2>{title}</h2>
      <label>
        "Name"
        <input
          autofocus
          maxlength="60"
          autocomplete="off"
          placeholder="To Nimal, January"
          value={edit @name}
        />
      </label>
      <footer>
        <button type="button" on.click={on.close()}>"Cancel"</button>
        <button class="primary" disabled={@trimmed.is_empty()}>{accept}</button>
      </footer>
    </form>
  </dialog.Dialog>
}
