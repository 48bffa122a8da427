// A button that shows only an icon. Its tooltip is its label, unless it's given a shorter one.
pub view IconButton(label: Str, tip: Str? = none, children: view(), ...button) {
  <button class="ghost icon" aria-label={label} data-tip={tip else label} ...>children()</button>
}
