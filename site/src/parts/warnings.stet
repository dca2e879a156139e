// What a form has against an entry that can still be logged.
pub view Warnings(heading: Str, warnings: [Text]) {
  if warnings.is_empty() { return }

  <div class="alert warning" role="status">
    <div>
      <strong>{heading}</strong>
      <ul>
        for warning in warnings { <li>{warning}</li> }
      </ul>
    </div>
  </div>
}
