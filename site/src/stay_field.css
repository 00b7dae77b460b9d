label { display: flex; flex: none; align-items: center; gap: 0.5rem }
input { width: 4.5rem }
