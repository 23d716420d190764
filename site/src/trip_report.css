legend { font-weight: 600 }
.particulars p { margin: 0 }

/* On a phone the button goes below, so that a reason has the whole width. */
li { flex-wrap: wrap }
li > div { flex: 1 1 18rem }
