// A button that shows only an icon.
import icons { Icon }

// It needs a `tip` or a `label`. A screen reader says the label, or else the tip. A tip goes in a
// data attribute, where Stet allows only text that's written in the source.
pub view IconButton(
  icon: icons.Drawing,
  tip: Literal? = none,
  label: Str? = none,
  is_small: Bool = true,
  ...button,
) {
  <button class="ghost icon" class.small={is_small} aria-label={label else tip} data-tip={tip} ...>
    <Icon name={icon}/>
  </button>
}
