import icons { Icon }

pub view DialogHeading(title: Str, children: view(), on.close) {
  <header class="dialog-heading">
    <hgroup><h2>{title}</h2><p>children()</p></hgroup>
    <button class="ghost icon" aria-label="Close" on.click={on.close()}>
      <Icon name={icons.x}/>
    </button>
  </header>
}
