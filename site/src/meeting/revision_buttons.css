.revise { display: flex; flex-wrap: wrap; gap: 6px; padding: 0 18px 10px }
.add { margin-inline-start: auto }
