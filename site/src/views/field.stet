// One cell of a form's `.fields`, with a label above its control and a hint beneath.

pub view Field(label: Str, hint: Str, children: view()) {
  // A mistake's message is put after the label, so the div keeps the two in one cell.
  <div><label>{label} children() <small>{hint}</small></label></div>
}
