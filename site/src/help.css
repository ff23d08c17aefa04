h2 { outline: none }

/* The look would dim the paragraph that follows a dialog's heading. */
p { color: inherit }
