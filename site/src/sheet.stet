import icons
import widgets/dialog

// A dialog with a heading and a button to close it.
pub view Sheet(title: Str, on.close, children: view()) {
  <dialog.Dialog class="wide-sheet" aria-label={title} on.close={on.close()}>
    <header>
      <h2>{title}</h2>
      <button class="ghost icon" aria-label="Close" on.click={on.close()}>
        <icons.Icon name={icons.x}/>
      </button>
    </header>
    children()
  </dialog.Dialog>
}
