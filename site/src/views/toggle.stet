// A button that turns a fault on and off. `subject` tells a screen reader whose fault it is.
pub view Toggle(label: Str, subject: Str, is_on: Bool, on.toggle: Bool, ...button) {
  <button
    class="small"
    aria-label="{label}: {subject}"
    aria-pressed={is_on}
    on.click={on.toggle(not is_on)}
    ...
  >
    {label}
  </button>
}
