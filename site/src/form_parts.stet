// Pieces for any screen's forms and dialogs.

// An input and its label. If what's typed is refused, Stet puts the reason after the label, inside
// the div.
pub view Field(label: Str, ...input) {<div><label>{label} <input .../></label></div>}

// Begins a dialog whose controls are at its end. A dialog opens scrolled to whatever has the focus,
// which would otherwise be the first of those.
pub view DialogHeading(children: view()) { <h2 tabindex="-1" autofocus>children()</h2> }
