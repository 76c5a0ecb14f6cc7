.slide { display: flex; flex-wrap: wrap; justify-content: center; gap: 0.4rem }
