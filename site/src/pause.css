/* Only the help scrolls, so the focus can be on "Carry on" while the heading is in view. */
.pause[open] { display: flex; flex-direction: column }
.help { overflow-y: auto }
