import icons { Icon }

// A dialog's heading, with the button that closes it.
pub view DialogTop(children: view(), on.close) {
  <div class="top">
    children()
    <button class="ghost icon" aria-label="Close" on.click={on.close()}>
      <Icon name={icons.x}/>
    </button>
  </div>
}
