.new-hearing { display: flex; flex-flow: row wrap; align-items: center; gap: 0.5rem; max-width: none }
.new-hearing input { flex: none; width: 11.4rem }
.new-hearing .date { width: 9.4rem }
