.revisions { max-height: 28rem; overflow-y: auto }
.revisions li { flex-wrap: wrap; align-items: start; row-gap: 0 }
.revisions p { flex: 1 0 100%; margin: 0 }
@media print { .revisions { max-height: none } }
