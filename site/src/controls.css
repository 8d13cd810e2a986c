.caption { display: flex; align-items: baseline; justify-content: space-between; margin: 0 }
.caption :global(label) { font-size: 1rem; font-weight: 400 }
input { width: 100% }
.segmented { display: flex; width: 100% }
.segmented button { flex: 1 }
