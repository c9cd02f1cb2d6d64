.revise { display: flex; justify-content: end; gap: 6px }
