.revisions { max-height: 28rem; overflow-y: auto }
.revisions li { align-items: start }
.revisions p { margin: 0 }
.revisions li > span { flex: none }
@media print { .revisions { max-height: none } }
