import ../grammar/role { ListStyle }

pub view StyleChoice(chosen: ListStyle?, on.choose: ListStyle) {
  <div class="styles" role="group" aria-label="List style">
    for style in ListStyle.all {
      <button
        class="plain choice"
        aria-label={style.label}
        aria-pressed={chosen == style}
        on.click={on.choose(style)}
      >
        <span class="example">{style.listing("Hats", "coats", "boots")}</span>
        <small>{style.label}</small>
      </button>
    }
  </div>
}
