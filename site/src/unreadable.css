.unreadable { display: flex; flex-wrap: wrap; gap: 8px 16px; align-items: center }
