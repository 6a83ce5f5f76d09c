.step { display: flex; flex: 1; align-items: center; justify-content: space-between; gap: 0.5rem }
