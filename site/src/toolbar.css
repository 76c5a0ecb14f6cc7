.toolbar { display: flex; flex-wrap: wrap; margin-inline-start: auto }
.preset { display: grid; padding-block: 0.2rem; text-align: start }
