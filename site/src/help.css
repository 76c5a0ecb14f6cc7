header { display: flex; align-items: center; justify-content: space-between }
ul { display: grid; gap: 0.4rem; margin-block: 0.8rem; padding-inline-start: 1.1rem }
