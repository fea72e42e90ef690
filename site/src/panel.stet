// A dialog that has a title and a button to close it.
import icons { Icon }
import widgets/dialog { Dialog }

pub view Panel(title: Str, on.close, children: view()) {
  <Dialog class="panel" aria-label={title} on.close={on.close()}>
    <header>
      <h2>{title}</h2>
      <button class="ghost icon" aria-label="Close" on.click={on.close()}>
        <Icon name={icons.x}/>
      </button>
    </header>
    <div class="stack">children()</div>
  </Dialog>
}
