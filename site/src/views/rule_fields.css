.sentence { display: flex; flex-wrap: wrap; align-items: center; gap: 0.4rem }
.sentence select { width: auto; max-width: 100% }
.sentence .length { width: 4rem }
.sentence .anchor { flex: 1 1 12rem; min-width: 0 }
