import icons { Icon }

// A button that's only an icon, and tells its label in a tooltip.
pub view Tool(label: Str, icon: icons.Drawing, ...button) {
  <button class="ghost icon" aria-label={label} data-tip={label} ...><Icon name={icon}/></button>
}
