// A row of buttons, of which one is chosen.
pub view Choice<T: Equal + Owned + Copy>(title: Str, items: [T], edit chosen: T, label: view(T)) {
  <div class="segmented" role="group" aria-label={title}>
    for index, item in items key index {
      <button aria-pressed={item == @chosen} on.click={@chosen = item}>label(item)</button>
    }
  </div>
}
