import icons { Icon }
import widgets/dialog

// A dialog with a title and a button that closes it.
pub view Leaf(title: Str, is_wide: Bool = false, children: view(), on.close) {
  <dialog.Dialog class.spread={is_wide} aria-label={title} on.close={on.close()}>
    <div class="row">
      <h2>{title}</h2>
      <button class="ghost icon end" aria-label="Close" on.click={on.close()}>
        <Icon name={icons.x}/>
      </button>
    </div>
    children()
  </dialog.Dialog>
}
