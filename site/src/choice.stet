// One radio button in a `.choices` fieldset.
pub view Choice(
  group: HtmlName,
  is_chosen: Bool,
  takes_focus: Bool = true,
  on.choose,
  children: view(),
) {
  <label class="choice">
    <input
      type="radio"
      name={group}
      checked={is_chosen}
      autofocus={is_chosen and takes_focus}
      on.change={on.choose()}
    />
    <span>children()</span>
  </label>
}
